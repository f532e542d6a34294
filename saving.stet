// Saves a table as bytes, so that it can be built on one machine and used on another.
//
// Numbers are little-endian:
//
//   4 bytes   "KEYL"
//   1 byte    the format's version, which is 1
//   1 byte    the width of a cell in bits
//   8 bytes   the seed
//   4 bytes   the number of keys
//   4 bytes   the number of values
//   4 bytes   the number of cells in a segment
//   4 bytes   the number of windows, which is two fewer than the segments
//   8 bytes   for each value, in the order of their codes
//   the cells, lowest bit first, and padded with zeros to a whole byte
//   4 bytes   the CRC-32 of all that comes before
//
// The version also stands for how a key is hashed, pointed at its cells and given a fingerprint.
// version_1.tests spells those out.

part of keyless

import crc

const magic = "KEYL"
const format_version: u8 = 1
const header_size = 30
const value_size = 8
const checksum_size = 4

pub type LoadError = not_a_table | unknown_version(u8) | damaged

LoadError is Shown {
  fn text(self) -> Text {
    match self {
      :not_a_table => "these bytes aren't a saved table"
      :unknown_version(version) => "the table is in version {version} of the format, and only version {format_version} can be read"
      :damaged => "the saved table is damaged or incomplete"
    }
  }
}

// The number of bytes that `to_bytes` returns. The table takes about as much memory.
pub fn Table.byte_size(self) -> Int {
  header_size + @values.size * value_size + packed_size(@cells.count, @cells.width) + checksum_size
}

// The size of the whole saved table, with its header and its list of values, divided among its
// keys. It's infinite for a table of no keys.
pub fn Table.bits_per_key(self) -> F64 { 8.0 * F64(@byte_size()) / F64(@key_count) }

pub fn Table.to_bytes(self) -> List<u8> {
  claim result.size == @byte_size()

  var bytes = List<u8>()
  bytes.reserve(@byte_size())
  bytes.extend(magic)
  bytes.extend([format_version, u8(@cells.width)])
  bytes.put_le64(@seed)
  bytes.put_le32(u32(@key_count))
  bytes.put_le32(u32(@values.size))
  bytes.put_le32(@layout.segment_size)
  bytes.put_le32(@layout.window_count)
  for value in @values { bytes.put_le64(u64.wrap(value)) }
  bytes.extend(@cells.packed())
  bytes.put_le32(crc.crc32(0, bytes))
  bytes
}

// Loads what `to_bytes` saved. The table keeps its cells in the list that it's given, so a device
// doesn't need room for a second copy. The checksum catches accidents, and not forgeries.
pub fn Table.from_bytes(take bytes: List<u8>) -> Table fails LoadError {
  claim never panics
  claim terminates
  claim if succeeds { result.byte_size() == old bytes.size }

  if not bytes.starts_with(magic) { fail :not_a_table }
  version = bytes.get(4) else fail :damaged
  if version != format_version { fail :unknown_version(version) }

  end = bytes.size - checksum_size
  if end < header_size or bytes.load_le32(end) != crc.crc32(0, bytes[..end]) { fail :damaged }

  width = Width.of(bytes[5]) else fail :damaged
  seed = bytes.load_le64(6)
  key_count = KeyCount.of(bytes.load_le32(14)) else fail :damaged
  value_count = Int(bytes.load_le32(18))
  layout = Layout.of(bytes.load_le32(22), bytes.load_le32(26)) else fail :damaged
  if value_count > key_count or code_width(value_count) > width { fail :damaged }

  cells_start = header_size + value_count * value_size
  if cells_start + packed_size(layout.cell_count(), width) != end { fail :damaged }

  values = bytes[header_size..cells_start].load_le64s(value => Int.wrap(value))
  bytes.truncate(end)
  bytes.remove_range(0, cells_start)
  Table {
    seed,
    key_count,
    values,
    layout,
    cells: Cells.from_packed(layout.cell_count(), width, bytes),
  }
}
