// Decides the stages of a weighted table, from nothing but the number of keys for each value.
//
// The values are ranked, with the commonest at 0, and given a prefix code in which a lower rank
// never has more digits. Each stage is a row of cells like a plain table's, which holds one digit
// for each key that needs it. A lookup starts at rank 0 and goes through the stages in order. At
// each one, a rank below its `first` is the answer, and each of the others branches into one for
// every digit.
//
// A digit takes at least a bit, which is too much for a value that has most of the keys. So a
// filter comes before that digit. It only holds the rarer values' keys, and a key that it doesn't
// match has the common value. The digit is then only needed for the few that it matches by chance.

import ./cells { packed_size }
import ./layout { KeyCount, Layout, max_keys }

// A role is saved as its position here. A key that a `fingerprint` stage doesn't match is a
// stranger, and one that a `filter` doesn't match has the rank `first`.
pub type Role = fingerprint | filter | digit

pub type StageWidth = Int where 0 <= it <= 32

pub data Stage { role: Role, first: u32, width: StageWidth, layout: Layout }

// What's saved to describe a stage, apart from its row.
pub const description_size = 14

// A stage's row is one byte of salt, and then its cells.
pub fn Stage.row_size(self) -> Size { 1 + packed_size(@layout.cell_count(), @width) }

pub type Plan { pub readonly stages: List<Stage>, pub readonly value_count: KeyCount }

// Returns none unless the stages' digits lead to each of the values, and to nothing else.
pub fn Plan.of(take stages: List<Stage>, value_count: KeyCount) -> Plan? {
  var first = 0, rank_count = 1
  for at, stage in stages {
    if stage.first < first or stage.first >= rank_count or rank_count > value_count { return none }
    if stage.role == :fingerprint and at > 0 { return none }

    first = stage.first
    if stage.role == :digit {
      rank_count = first + (rank_count - first) * (1 << stage.width)
    }
  }

  if rank_count == value_count { Plan { stages, value_count } } else { none }
}

pub fn Plan.fingerprint_bits(self) -> StageWidth {
  if @stages.first() is some(stage) and stage.role == :fingerprint { stage.width } else { 0 }
}

// `counts` has the number of keys for each value, by rank. A saved table holds its plan, so how
// it's chosen is free to change.
pub fn Plan.for_counts(counts: [Int], fingerprint_bits: StageWidth) -> Plan {
  require counts.size > 0, every count in counts { count > 0 }, counts.sum() <= max_keys

  var stages = List<Stage>(), keys_left = counts.sum()
  if fingerprint_bits > 0 {
    stages.push(stage_for(:fingerprint, 0, fingerprint_bits, keys_left))
  }

  // Each value in turn takes one of the codes that are still open. A run's values share theirs out
  // as if there were no others, and its last value then shares its code with all that are rarer.
  var open = 1, run_end = 0
  for rank, count in counts {
    if rank == run_end { run_end = end_of_run(counts, rank, keys_left) }

    var width = 0
    while 2 * open <= run_end - rank and not deserves_code(count, open, keys_left) {
      open *= 2
      width += 1
    }

    if width > 0 { stages.push(stage_for(:digit, rank, width, keys_left)) }
    keys_left -= count
    if open > 1 {
      open -= 1
    } else if rank < counts.size - 1 {
      stages.extend(smallest_split(rank, count, keys_left))
    }
  }

  Plan { stages, value_count: counts.size }
}

// Whether a value has at least two thirds of the keys that an open code would have on average.
// In trials, that came within a few percent of Huffman's code, and it needs no tree.
fn deserves_code(count: KeyCount, open: KeyCount, keys_left: KeyCount) -> Bool {
  count * open >= (2 * keys_left).ceil_div(3)
}

// A run ends with the first value that has twice the keys of all the rarer ones together, which is
// where a filter starts to save room.
fn end_of_run(counts: [Int], start: Size, keys_from_start: KeyCount) -> Size {
  var keys_left = keys_from_start
  for rank in start..counts.size {
    if deserves_code(counts[rank], 1, keys_left) { return rank + 1 }
    keys_left -= counts[rank]
  }

  counts.size
}

// The stages that tell one value's keys from all the rarer ones in the least room.
fn smallest_split(rank: KeyCount, common: KeyCount, rare: KeyCount) -> List<Stage> {
  var best: List<Stage> = [stage_for(:digit, rank, 1, common + rare)]
  for width in 1..=32 {
    // The size is fixed before anyone knows how many keys the filter will match by chance, so the
    // digit has room for four standard deviations more than usual. Any more might stall it.
    expected = common.ceil_div(1 << width)
    matched = min(common, expected + 4 * expected.isqrt())
    filtered: List<Stage> = [
      stage_for(:filter, rank, width, rare),
      stage_for(:digit, rank, 1, matched + rare),
    ]
    if byte_size(filtered) < byte_size(best) { best = filtered }
  }

  best
}

fn stage_for(role: Role, first: KeyCount, width: StageWidth, key_count: KeyCount) -> Stage {
  Stage { role, first: u32(first), width, layout: Layout.for_keys(key_count) }
}

// The bytes that some stages add to a saved table.
pub fn byte_size(stages: [Stage]) -> i128 { stages.size * description_size + rows_size(stages) }

// A damaged table could describe more rows than an Int can add up.
pub fn rows_size(stages: [Stage]) -> i128 { stages.sum(stage => i128(stage.row_size())) }
