// A row of numbers that all have the same width, packed with no gaps and lowest bit first.

must not panic

// A cell can start at any bit of a byte, so it's read from the nine bytes that could hold it. The
// last cell needs this many spare bytes behind it for that.
const padding = 9

pub type Width = Int where 0 <= it <= 63
pub type CellCount = Int where 0 <= it <= 1 << 32

pub type Cells { pub readonly count: CellCount, pub readonly width: Width, bytes: List<u8> }
  where bytes.size == packed_size(count, width) + padding

// The bytes that the cells take, without the padding.
pub fn packed_size(count: CellCount, width: Width) -> Size { (count * width + 7) / 8 }

pub fn Cells.zeroed(count: CellCount, width: Width) -> Cells {
  Cells { count, width, bytes: List.filled(packed_size(count, width) + padding, u8(0)) }
}

pub fn Cells.from_packed(count: CellCount, width: Width, take bytes: List<u8>) -> Cells {
  require bytes.size == packed_size(count, width)

  bytes.grow_by(padding, 0)
  Cells { count, width, bytes }
}

pub fn Cells.packed(self) -> [u8] { @bytes[..@bytes.size - padding] }

// Keeps as many of a number's low bits as a cell has.
pub fn Cells.truncate(self, number: u64) -> u64 { number & ((u64(1) << @width) - 1) }

pub inline fn Cells.get(self, index: Size) -> u64 {
  require index < @count

  first_bit = index * @width
  at = first_bit / 8
  shift = first_bit % 8
  @truncate((@bytes.load_le64(at) >> shift) | (u64(@bytes[at + 8]) <<% 1 <<% (63 - shift)))
}

// Flips the bits of a cell that are set in `bits`, and ignores any beyond its width.
pub inline fn Cells.xor(edit self, index: Size, bits: u64) {
  require index < @count

  first_bit = index * @width
  at = first_bit / 8
  shift = first_bit % 8
  flips = @truncate(bits)
  @bytes.store_le64(at, @bytes.load_le64(at) ^ (flips <<% shift))
  @bytes[at + 8] ^= u8.wrap(flips >> 1 >> (63 - shift))
}
