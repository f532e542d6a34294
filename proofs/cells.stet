// Why a packed cell reads and changes like a number of its own. Words are compared a bit at a time.

part of cells

// `after` is `before` with the bits of `flips` flipped, from `first_bit` on.
spec fn is_flipped(before: [u8], after: [u8], first_bit: Int, flips: u64) -> Bool {
  after.size == before.size and every bit: Int {
    is_set(after, bit) == (is_set(before, bit) != has_bit(flips, bit - first_bit))
  }
}

proof fn same_bits(a: u64, b: u64) {
  claim if every bit in 0..64 { has_bit(a, bit) == has_bit(b, bit) } { a == b } by bits
}

proof fn word_bit(bytes: [u8], at: Size, bit: Int) {
  require at + 8 <= bytes.size, 0 <= bit < 64
  claim has_bit(bytes.load_le64(at), bit) == is_set(bytes, 8 * at + bit)

  word = bytes.load_le64(at)
  prove has_bit(word, bit) == has_bit(byte_of(word, bit / 8), bit % 8) by bits
}

proof fn loaded_bits(bytes: [u8], at: Size, shift: Int) {
  require at + 9 <= bytes.size, 0 <= shift < 8

  spec loaded = (bytes.load_le64(at) >> shift) | (u64(bytes[at + 8]) <<% 1 <<% (63 - shift))
  claim every bit in 0..64 { has_bit(loaded, bit) == is_set(bytes, 8 * at + shift + bit) } by {
    if bit + shift < 64 { word_bit(bytes, at, bit + shift) }
  }
}

proof fn low_flip(word: u64, flips: u64, shift: Int, bit: Int) {
  require 0 <= shift < 8, 0 <= bit < 64
  claim has_bit(word ^ (flips <<% shift), bit)
    == (has_bit(word, bit) != has_bit(flips, bit - shift)) by bits
}

proof fn high_flip(byte: u8, flips: u64, shift: Int, bit: Int) {
  require 0 <= shift < 8, 0 <= bit < 8
  claim has_bit(byte ^ u8.wrap(flips >> 1 >> (63 - shift)), bit)
    == (has_bit(byte, bit) != has_bit(flips, 64 + bit - shift)) by bits
}

proof fn stored_bits(before: [u8], after: [u8], at: Size, shift: Int, flips: u64) {
  require after.size == before.size, at + 9 <= before.size, 0 <= shift < 8
  require after.load_le64(at) == before.load_le64(at) ^ (flips <<% shift)
  require after[at + 8] == before[at + 8] ^ u8.wrap(flips >> 1 >> (63 - shift))
  require every i in 0..before.size { at <= i <= at + 8 or after[i] == before[i] }
  claim is_flipped(before, after, 8 * at + shift, flips)

  prove every bit: Int {
    is_set(after, bit) == (is_set(before, bit) != has_bit(flips, bit - (8 * at + shift)))
  } by {
    offset = bit - 8 * at
    if 0 <= offset < 64 {
      word_bit(before, at, offset)
      word_bit(after, at, offset)
      low_flip(before.load_le64(at), flips, shift, offset)
    } else {
      if 64 <= offset < 72 { high_flip(before[at + 8], flips, shift, offset - 64) }
    }
  }
}

// The number has no bits beyond the width.
spec fn fits(number: u64, width: Int) -> Bool {
  every bit in 0..64 { bit < width or not has_bit(number, bit) }
}

proof fn cell_is_flipped(before: [u8], after: [u8], width: Width, index: Size, flips: u64) {
  require fits(flips, width), is_flipped(before, after, index * width, flips)
  claim number_at(after, index * width, width) == number_at(before, index * width, width) ^ flips

  was = number_at(before, index * width, width)
  same_bits(number_at(after, index * width, width), was ^ flips)
}

proof fn other_cell_is_kept(
  before: [u8],
  after: [u8],
  width: Width,
  index: Size,
  flips: u64,
  other: Size,
) {
  require fits(flips, width), is_flipped(before, after, index * width, flips)
  claim other == index
    or number_at(after, other * width, width) == number_at(before, other * width, width)

  // Cells don't overlap, so none of this one's bits is flipped.
  prove other == index
    or other * width + width <= index * width
    or index * width + width <= other * width
}

proof fn padding_is_kept(
  before: [u8],
  after: [u8],
  count: CellCount,
  width: Width,
  index: Size,
  flips: u64,
) {
  require index < count, fits(flips, width), is_flipped(before, after, index * width, flips)
  require before.size == packed_size(count, width) + padding
  claim every at in packed_size(count, width)..before.size { after[at] == before[at] } by {
    prove every bit in 0..8 { has_bit(after[at], bit) == has_bit(before[at], bit) } by {
      unfold is_set(after, 8 * at + bit)
    }
  }
}

// A cell reads the same from any bytes that start with the packed cells.
pub proof fn cell_is_packed(row: Cells, bytes: [u8], index: Size) {
  require index < row.count, row.packed().is_prefix_of(bytes)
  claim number_at(bytes, index * row.width, row.width) == row.cell(index)

  prove every bit in 0..row.width {
    is_set(bytes, index * row.width + bit) == is_set(row.bytes, index * row.width + bit)
  }
}
