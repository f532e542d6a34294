// A row of numbers that all have the same width, packed with no gaps and lowest bit first.

must not panic

part proofs/cells

// A cell can start at any bit of a byte, so it's read from the nine bytes that could hold it. The
// last cell needs this many spare bytes behind it for that.
pub const padding = 9

pub type Width = Int where 0 <= it <= 63
pub type CellCount = Int where 0 <= it <= 1 << 32

pub type Cells { pub readonly count: CellCount, pub readonly width: Width, bytes: List<u8> }
  where bytes.size == packed_size(count, width) + padding
  // The padding stays empty, so two rows with the same packed bytes are equal.
  claim every at in packed_size(@count, @width)..@bytes.size { @bytes[at] == 0 }

// The bytes that the cells take, without the padding.
pub fn packed_size(count: CellCount, width: Width) -> Size { (count * width + 7) / 8 }

pub fn Cells.zeroed(count: CellCount, width: Width) -> Cells {
  Cells { count, width, bytes: List.filled(packed_size(count, width) + padding, u8(0)) }
}

pub fn Cells.from_packed(count: CellCount, width: Width, take bytes: List<u8>) -> Cells {
  require bytes.size == packed_size(count, width)
  claim result.count == count and result.width == width and result.packed() == old bytes

  bytes.grow_by(padding, 0)
  Cells { count, width, bytes }
}

pub fn Cells.packed(self) -> [u8] { @bytes[..@bytes.size - padding] }

// Keeps as many of a number's low bits as a cell has.
pub fn Cells.truncate(self, number: u64) -> u64 { low_bits(number, @width) }

pub fn low_bits(number: u64, width: Width) -> u64 { number & ((u64(1) << width) - 1) }

pub inline fn Cells.get(self, index: Size) -> u64 {
  require index < @count
  claim result == @cell(index) and result == @truncate(result)

  read_cell(@bytes, index, @width)
}

// Cells that are read where they lie, at the start of some borrowed bytes.
pub data CellsView { count: CellCount, width: Width, bytes: [u8] }
  where packed_size(count, width) + padding <= bytes.size

pub inline fn Cells.view(self) -> CellsView {
  CellsView { count: @count, width: @width, bytes: @bytes }
}

pub inline fn CellsView.get(self, index: Size) -> u64 {
  require index < @count
  claim result == @cell(index) and result == low_bits(result, @width)

  read_cell(@bytes, index, @width)
}

inline fn read_cell(bytes: [u8], index: Size, width: Width) -> u64 {
  require index * width / 8 + padding <= bytes.size
  claim result == number_at(bytes, index * width, width) and result == low_bits(result, width)

  first_bit = index * width
  at = first_bit / 8
  shift = first_bit % 8
  loaded = (bytes.load_le64(at) >> shift) | (u64(bytes[at + 8]) <<% 1 <<% (63 - shift))
  proof {
    loaded_bits(bytes, at, shift)
    same_bits(low_bits(loaded, width), number_at(bytes, first_bit, width))
  }

  low_bits(loaded, width)
}

// Flips the bits of a cell that are set in `bits`, and ignores any beyond its width.
pub inline fn Cells.xor(edit self, index: Size, bits: u64) {
  require index < @count
  claim @count == old @count and @width == old @width
  claim @cell(index) == (old self).cell(index) ^ @truncate(bits)
  claim every other in 0..@count { other == index or @cell(other) == (old self).cell(other) }

  spec before = @bytes
  flips = @truncate(bits)
  flip_bits(edit @bytes, index * @width, flips)
  proof {
    padding_is_kept(before, @bytes, @count, @width, index, flips)
    cell_is_flipped(before, @bytes, @width, index, flips)
    prove every other in 0..@count {
      other == index
        or number_at(@bytes, other * @width, @width) == number_at(before, other * @width, @width)
    } by {
      other_cell_is_kept(before, @bytes, @width, index, flips, other)
    }
  }
}

inline fn flip_bits(edit bytes: [u8], first_bit: Size, flips: u64) {
  require first_bit / 8 + 9 <= bytes.size
  claim is_flipped(old bytes, bytes, first_bit, flips)

  at = first_bit / 8
  shift = first_bit % 8
  bytes.store_le64(at, bytes.load_le64(at) ^ (flips <<% shift))
  bytes[at + 8] ^= u8.wrap(flips >> 1 >> (63 - shift))
  proof stored_bits(old bytes, bytes, at, shift, flips)
}

// What a cell holds, worked out one bit at a time.
pub spec fn Cells.cell(self, index: Int) -> u64 { number_at(@bytes, index * @width, @width) }

pub spec fn CellsView.cell(self, index: Int) -> u64 { number_at(@bytes, index * @width, @width) }

pub spec fn number_at(bytes: [u8], first_bit: Int, width: Int) -> u64 {
  opaque

  require 0 <= width <= 64
  claim every bit in 0..64 {
    has_bit(result, bit) == (bit < width and is_set(bytes, first_bit + bit))
  }

  if width == 0 { return 0 }
  lower = number_at(bytes, first_bit, width - 1)
  proof set_bit_if(lower, width - 1, is_set(bytes, first_bit + width - 1))
  lower | (if is_set(bytes, first_bit + width - 1) { u64(1) <<% (width - 1) } else { 0 })
}

spec fn is_set(bytes: [u8], bit: Int) -> Bool {
  opaque
  0 <= bit < 8 * bytes.size and has_bit(bytes[bit / 8], bit % 8)
}
