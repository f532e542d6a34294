test "three cells of three bits, worked by hand" {
  var cells = Cells.zeroed(3, 3)
  for index, bits in [u64(6), 1, 4] { cells.xor(index, bits) }
  expect cells.bytes[..2] == [0b00_001_110, 0b1]
  expect cells.get(0) == 6 and cells.get(1) == 1 and cells.get(2) == 4
}

// Nine cells are enough to start at every bit of a byte.
type Index = Int where 0 <= it < 9

test "it behaves like a list of numbers" (width: Width, flips: List<(Index, u64)>) {
  var cells = Cells.zeroed(9, width), model = [u64(0); 9]
  for (index, bits) in flips {
    cells.xor(index, bits)
    model[index] ^= bits % u64(2).pow(width)
  }

  for index, expected in model { expect cells.get(index) == expected }
}

test "a full cell leaves its neighbors alone, at every width" {
  for width in 0..=63 {
    for full in 0..9 {
      var cells = Cells.zeroed(9, width)
      cells.xor(full, u64.max_value())
      for index in 0..9 {
        expect cells.get(index) == if index == full { u64(2).pow(width) - 1 } else { 0 }
      }
    }
  }
}
