// Saves a table as bytes, so that it can be built on one machine and used on another.
//
// The version says whether the table has stages and whether it has a default, as `Version` lists.
// Numbers are little-endian. Version 1 has a single row:
//
//   4 bytes   "KEYL"
//   1 byte    the format's version, which is 1
//   1 byte    the width of a cell in bits
//   8 bytes   the seed
//   4 bytes   the number of keys
//   4 bytes   the number of values
//   4 bytes   the number of cells in a segment
//   4 bytes   the number of windows, which is two fewer than the segments
//   8 bytes   for each value, in the order of their codes
//   the cells, lowest bit first, and padded to a whole byte with zeros, which a reader ignores
//   4 bytes   the CRC-32 of all that comes before
//
// Version 2 has stages:
//
//   4 bytes   "KEYL"
//   1 byte    the format's version, which is 2
//   1 byte    the kind, which is 0 for weighted
//   8 bytes   the seed
//   4 bytes   the number of keys
//   4 bytes   the number of values
//   8 bytes   the number of stages
//   8 bytes   for each value, in the order of their ranks
//   for each stage:
//     1 byte    its role, which is 0 for a fingerprint, 1 for a filter and 2 for a digit
//     1 byte    the width of a cell in bits
//     4 bytes   its first rank
//     4 bytes   the number of cells in a segment
//     4 bytes   the number of windows
//   for each stage:
//     1 byte    its salt
//     its cells, packed and padded as in version 1
//   4 bytes   the CRC-32 of all that comes before
//
// Versions 3 and 4 are versions 1 and 2 with a default, which comes just before the checksum:
//
//   8 bytes   its value
//   4 bytes   the number of keys that have it
//
// Version 4 also holds a plain table that sifts out its default's keys, and then its kind is 1.
// Such a table may have more ranks than values, and the rest give the default.
//
// The version also stands for how a key is hashed, pointed at its cells and given a fingerprint.
// version_1.tests and version_2.tests spell those out.

part of keyless

import crc

const magic = "KEYL"
const header_size = 30
const value_size = 8
const checksum_size = 4

// A table is saved in the version that has just what it needs, so that earlier releases can read it
// if they know all of that.
table Version         | number: u8 | is_staged: Bool | has_default: Bool {
  row                 | 1          | false           | false
  staged              | 2          | true            | false
  row_with_default    | 3          | false           | true
  staged_with_default | 4          | true            | true
}

fn Table.version(self) -> Version {
  claim result.is_staged == (@body is :staged(_, _))
    and result.has_default == (@default is not none)

  match @body {
    :row(_) => if @default is none { :row } else { :row_with_default }
    :staged(_, _) => if @default is none { :staged } else { :staged_with_default }
  }
}

// This follows the version in a table of stages. Version 2 only had weighted tables, and left the
// byte at 0, so plain ones took 1 when they came to have stages.
fn kind_byte(kind: Kind) -> u8 {
  if kind == :plain { 1 } else { 0 }
}

pub type LoadError = not_a_table | unknown_version(u8) | damaged

LoadError is Shown {
  fn text(self) -> Text {
    match self {
      :not_a_table => "these bytes aren't a saved table"
      :unknown_version(version) => "the table is in version {version} of the format, and only versions 1 to {Version.all.size} can be read"
      :damaged => "the saved table is damaged or incomplete"
    }
  }
}

fn Body.byte_size(self) -> Size {
  match self {
    :row(row) => packed_size(row.cells.count, row.cells.width)
    :staged(_, staged) => Int(plan.byte_size(staged.plan.stages))
  }
}

// The body is all that comes between the values and the default or the checksum.
fn size_with(value_count: KeyCount, body_size: Size, has_default: Bool) -> Int {
  header_size + value_count * value_size + body_size + default_size(has_default) + checksum_size
}

fn default_size(has_default: Bool) -> Size {
  if has_default { value_size + 4 } else { 0 }
}

pub fn Table.to_bytes(self) -> List<u8> {
  claim never panics
  claim result.size == @byte_size() and @is_saved_as(result)

  var bytes = List<u8>()
  bytes.reserve(@byte_size())
  bytes.extend(magic)
  match @body {
    :row(row) => bytes.extend([@version().number, u8(row.cells.width)])
    :staged(kind, _) => bytes.extend([@version().number, kind_byte(kind)])
  }

  bytes.put_le64(@seed)
  bytes.put_le32(u32(@key_count))
  bytes.put_le32(u32(@values.size))
  match @body {
    :row(row) => {
      bytes.put_le32(row.layout.segment_size)
      bytes.put_le32(row.layout.window_count)
    }
    :staged(_, staged) => bytes.put_le64(u64(staged.plan.stages.size))
  }

  spec header = bytes
  prove @is_header(header)
  for at, value in @values {
    invariant bytes.size == header_size + at * value_size and bytes[..header_size] == header
    invariant has_values(bytes, @values[..at])

    bytes.put_le64(u64.wrap(value))
  }

  put_body(edit bytes, @body)
  put_default(edit bytes, @default)
  spec body = bytes
  bytes.put_le32(crc.crc32(0, bytes))
  prove bytes[..bytes.size - checksum_size] == body and bytes[..header_size] == header
  bytes
}

fn put_body(edit bytes: List<u8>, body: Body) {
  claim bytes.size == old bytes.size + body.byte_size() and (old bytes).is_prefix_of(bytes)
  claim body.is_saved_as(bytes[old bytes.size..])

  spec before = bytes
  match body {
    :row(row) => bytes.extend(row.cells.packed())
    :staged(_, staged) => {
      for at, stage in staged.plan.stages {
        invariant bytes.size == before.size + at * plan.description_size
          and before.is_prefix_of(bytes)
        invariant has_stages(bytes[before.size..], staged.plan.stages[..at])

        put_stage(edit bytes, stage)
      }

      bytes.extend(staged.rows())
    }
  }
}

fn put_stage(edit bytes: List<u8>, stage: Stage) {
  claim bytes.size == old bytes.size + plan.description_size and (old bytes).is_prefix_of(bytes)
  claim has_stage(bytes, old bytes.size, stage)

  bytes.extend([u8(Int(stage.role)), u8(stage.width)])
  bytes.put_le32(stage.first)
  bytes.put_le32(stage.layout.segment_size)
  bytes.put_le32(stage.layout.window_count)
}

fn put_default(edit bytes: List<u8>, default: Default?) {
  claim bytes.size == old bytes.size + default_size(default is not none)
  claim (old bytes).is_prefix_of(bytes) and has_default_at(bytes, old bytes.size, default)

  given = default else return
  bytes.put_le64(u64.wrap(given.value))
  bytes.put_le32(u32(given.key_count))
}

// Loads what `to_bytes` saved. The table keeps its cells in the list that it's given, so a device
// doesn't need room for a second copy. The checksum catches accidents, and not forgeries.
pub fn Table.from_bytes(take bytes: List<u8>) -> Table fails LoadError {
  claim never panics
  claim terminates
  claim if succeeds { result.byte_size() == old bytes.size }

  // It accepts exactly the bytes that some table is saved as, and returns that table.
  claim if succeeds { result.is_saved_as(old bytes) }
  claim every saved: Table {
    if saved.is_saved_as(old bytes) { succeeds and result == saved }
  }

  version = load_version(bytes)
  end = bytes.size - checksum_size
  if end < header_size or bytes.load_le32(end) != crc.crc32(0, bytes[..end]) { fail :damaged }

  seed = bytes.load_le64(6)
  key_count = KeyCount.of(bytes.load_le32(14)) else fail :damaged
  value_count = Int(bytes.load_le32(18))
  body_start = header_size + value_count * value_size
  body_end = end - default_size(version.has_default)
  if value_count > key_count or body_start > body_end { fail :damaged }

  default: Default? = if version.has_default {
    load_default(bytes, body_end, key_count)
  } else {
    none
  }

  values = bytes[header_size..body_start].load_le64s(value => Int.wrap(value))
  bytes.truncate(body_end)
  body = if version.is_staged {
    load_staged(bytes, body_start, value_count)
  } else {
    load_row(bytes, body_start, value_count)
  }

  // A plain table only has stages to sift out its default's keys.
  if body is some(:staged(:plain, _)) and default is none { fail :damaged }
  Table { seed, key_count, values, default, body: body else fail :damaged }
}

fn load_version(bytes: [u8]) -> Version fails LoadError {
  if not bytes.starts_with(magic) { fail :not_a_table }
  number = bytes.get(4) else fail :damaged
  Version.all.first_where(version => version.number == number) else fail :unknown_version(number)
}

fn load_default(bytes: [u8], start: Size, table_key_count: KeyCount) -> Default fails LoadError {
  proved require start + default_size(true) <= bytes.size

  key_count = bytes.load_le32(start + value_size)
  if key_count > table_key_count { fail :damaged }
  Default { value: Int.wrap(bytes.load_le64(start)), key_count }
}

// Like `load_staged`, this takes a saved table up to the end of its body.
fn load_row(take bytes: List<u8>, body_start: Size, value_count: KeyCount) -> Body? {
  proved require header_size <= body_start <= bytes.size
  claim never panics
  claim if result is some(body) {
    body is :row(_) and body.is_saved_in(old bytes, body_start, value_count)
  }

  claim every saved: Body {
    if saved is :row(_) and saved.is_saved_in(old bytes, body_start, value_count) {
      result == saved
    }
  }

  width = try Width.of(bytes[5])
  layout = try Layout.of(bytes.load_le32(22), bytes.load_le32(26))
  if code_width(value_count) > width { return none }
  if body_start + packed_size(layout.cell_count(), width) != bytes.size { return none }

  bytes.remove_range(0, body_start)
  :row(SingleRow { layout, cells: Cells.from_packed(layout.cell_count(), width, bytes) })
}

fn load_staged(take bytes: List<u8>, body_start: Size, value_count: KeyCount) -> Body? {
  proved require header_size <= body_start <= bytes.size
  claim never panics
  claim if result is some(body) {
    body is :staged(_, _) and body.is_saved_in(old bytes, body_start, value_count)
  }

  claim every saved: Body {
    if saved is :staged(_, _) and saved.is_saved_in(old bytes, body_start, value_count) {
      result == saved
    }
  }

  stage_count = try Size.of(bytes.load_le64(22))
  rows_start = body_start + stage_count * plan.description_size
  kind: Kind = if bytes[5] == kind_byte(:plain) { :plain } else { :weighted }
  if bytes[5] != kind_byte(kind) or rows_start > bytes.size { return none }

  stages = try load_stages(bytes[body_start..], stage_count)
  planned = try Plan.of(stages, rank_count_for(kind, value_count))
  if plan.rows_size(planned.stages) != bytes.size - rows_start { return none }

  bytes.remove_range(0, rows_start)
  :staged(kind, Cascade.from_rows(planned, bytes))
}

fn load_stages(bytes: [u8], stage_count: Size) -> List<Stage>? {
  proved require stage_count * plan.description_size <= bytes.size
  claim never panics
  claim if result is some(stages) { stages.size == stage_count and has_stages(bytes, stages) }
  claim every saved: List<Stage> {
    if saved.size == stage_count and has_stages(bytes, saved) { result == saved }
  }

  var stages = List<Stage>()
  stages.reserve(stage_count)
  for at in 0..stage_count {
    stages.push(try load_stage(bytes, at * plan.description_size))
  }

  stages
}

fn load_stage(bytes: [u8], start: Size) -> Stage? {
  proved require start + plan.description_size <= bytes.size
  claim never panics
  claim if result is some(stage) { has_stage(bytes, start, stage) }
  claim every saved: Stage {
    if has_stage(bytes, start, saved) { result == saved }
  }

  Stage {
    role: try plan.Role.all.get(bytes[start]),
    width: try plan.StageWidth.of(bytes[start + 1]),
    first: bytes.load_le32(start + 2),
    layout: try Layout.of(bytes.load_le32(start + 6), bytes.load_le32(start + 10)),
  }
}

// The format at the top of this file. It says nothing of the bits that pad the cells' last byte.
spec fn Table.is_saved_as(self, bytes: [u8]) -> Bool {
  end = bytes.size - checksum_size
  body_end = end - default_size(@default is not none)
  body_end >= header_size
    and @is_header(bytes)
    and has_values(bytes, @values)
    and @body.is_saved_in(bytes[..body_end], header_size + @values.size * value_size, @values.size)
    and has_default_at(bytes, body_end, @default)
    and bytes.load_le32(end) == crc.crc32(0, bytes[..end])
}

spec fn Table.is_header(self, bytes: [u8]) -> Bool {
  bytes.size >= header_size
    and bytes[..4] == magic.bytes
    and bytes[4] == @version().number
    and bytes.load_le64(6) == @seed
    and bytes.load_le32(14) == @key_count
    and bytes.load_le32(18) == @values.size
    and @body.is_in_header(bytes)
}

spec fn Body.is_in_header(self, bytes: [u8]) -> Bool {
  bytes.size >= header_size and match self {
    :row(row) => bytes[5] == row.cells.width
      and bytes.load_le32(22) == row.layout.segment_size
      and bytes.load_le32(26) == row.layout.window_count
    :staged(kind, staged) =>
      bytes[5] == kind_byte(kind) and bytes.load_le64(22) == staged.plan.stages.size
  }
}

// `bytes` is a saved table up to the end of its body.
spec fn Body.is_saved_in(self, bytes: [u8], start: Size, value_count: KeyCount) -> Bool {
  @suits(value_count)
    and @is_in_header(bytes)
    and start <= bytes.size
    and @is_saved_as(bytes[start..])
}

spec fn Body.is_saved_as(self, bytes: [u8]) -> Bool {
  match self {
    :row(row) => bytes == row.cells.packed()
    :staged(_, staged) => has_stages(bytes, staged.plan.stages)
      and bytes[staged.plan.stages.size * plan.description_size..] == staged.rows()
  }
}

spec fn has_stages(bytes: [u8], stages: [Stage]) -> Bool {
  bytes.size >= stages.size * plan.description_size
    and every at in 0..stages.size { has_stage(bytes, at * plan.description_size, stages[at]) }
}

spec fn has_stage(bytes: [u8], start: Int, stage: Stage) -> Bool {
  0 <= start <= bytes.size - plan.description_size
    and bytes[start] == Int(stage.role)
    and bytes[start + 1] == stage.width
    and bytes.load_le32(start + 2) == stage.first
    and bytes.load_le32(start + 6) == stage.layout.segment_size
    and bytes.load_le32(start + 10) == stage.layout.window_count
}

spec fn has_default_at(bytes: [u8], start: Int, default: Default?) -> Bool {
  given = default else return true
  0 <= start <= bytes.size - default_size(true)
    and Int.wrap(bytes.load_le64(start)) == given.value
    and bytes.load_le32(start + value_size) == given.key_count
}

spec fn has_values(bytes: [u8], values: [Int]) -> Bool {
  bytes.size >= header_size + values.size * value_size and every code in 0..values.size {
    Int.wrap(bytes.load_le64(header_size + code * value_size)) == values[code]
  }
}
