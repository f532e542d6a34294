// Decides how many cells a table has, and which three each key points to.
//
// The cells are split into segments of equal size. A key's hash picks a window of three segments in
// a row, and one cell in each. The segments at the two ends are in fewer windows, so peeling starts
// there and works inward, which succeeds with fewer cells than if keys could point anywhere. This
// is the layout of Graf and Lemire's binary fuse filters. With just one window it's that of their
// xor filters, which is the smaller of the two for a few thousand keys.

import splitmix
import ./cells { CellCount }

// The builder numbers keys and cells with 32 bits, and there are more cells than keys.
pub const max_keys = 1 << 31

const min_keys_for_windows = 20_000

pub type KeyCount = Int where 0 <= it <= max_keys

pub type Layout { pub readonly segment_size: u32, pub readonly window_count: u32 }
  where is_possible(segment_size, window_count)

fn is_possible(segment_size: u32, window_count: u32) -> Bool {
  segment_size > 0 and window_count > 0 and (i128(window_count) + 2) * segment_size <= 1 << 32
}

pub fn Layout.of(segment_size: u32, window_count: u32) -> Layout? {
  if is_possible(segment_size, window_count) { Layout { segment_size, window_count } } else { none }
}

// The curves here were fitted to trials from 2 keys to 10 million. They leave enough spare cells
// that fewer than one seed in ten stalls. A saved table holds its layout, so they're free to
// change.
pub fn Layout.for_keys(key_count: KeyCount) -> Layout {
  claim never panics
  claim terminates

  keys = F64(key_count)
  if key_count >= min_keys_for_windows and with_windows(keys) is some(layout) { return layout }

  // One window works for any number of keys, though a large table would be a tenth larger.
  segment_size = round_up((1.222 * keys + 2.0 * keys.sqrt() + 16.0) / 3.0) else never
  Layout { segment_size, window_count: 1 }
}

// Returns none if the curves give an impossible layout. Tests find that they never do, but the
// prover can't follow `pow`.
fn with_windows(keys: F64) -> Layout? {
  cells = keys * (1.1 + 3.2 * keys.pow(-0.325))
  segments = try round_up(cells / (3.0 * keys.pow(0.576)))
  Layout.of(try round_up(cells / F64(segments)), try segments.checked_sub(2))
}

fn round_up(number: F64) -> u32? { u32.of(try number.ceil().to_int()) }

pub fn Layout.cell_count(self) -> CellCount { (Int(@window_count) + 2) * @segment_size }

// The first cell never goes down as the hash goes up, so keys that are sorted by their hashes visit
// the cells from one end to the other.
pub inline fn Layout.cells_of(self, hash: u64) -> [Size; 3] {
  // If two of them were the same cell, it would cancel out of the key's exclusive-or.
  claim result[0] < result[1] < result[2] < @cell_count()

  size = Int(@segment_size)
  start = Int(hash.mul_high(@window_count)) * size
  mixed = splitmix.mix(hash)
  [
    start + Int((hash *% u64(@window_count)).mul_high(@segment_size)),
    start + size + Int(mixed.mul_high(@segment_size)),
    start + 2 * size + Int(mixed.rotate_left(32).mul_high(@segment_size)),
  ]
}

pub spec fn Layout.points_to(self, hash: u64, cell: Int) -> Bool {
  opaque
  [a, b, c] = @cells_of(hash)
  cell == a or cell == b or cell == c
}
