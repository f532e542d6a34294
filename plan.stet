// Decides a table's stages, from nothing but the number of keys for each value. Stages serve to
// weight a table's values, or to sift out its default's keys, which a plain table can do too.
//
// The values are ranked, and each stage is a row of cells that holds one digit of the rank for each
// key that needs it. A lookup starts at rank 0 and goes through the stages in order. At each one, a
// rank below its `first` is the answer, and each of the others branches into one for every digit.
//
// A weighted plan has the commonest value at 0, and a prefix code in which a lower rank never has
// more digits. A plain one gives all of its values a single digit of the same width.
//
// A digit takes at least a bit, which is too much for a value that has most of the keys. So a
// filter comes before that digit. It only holds the rarer values' keys, and a key that it doesn't
// match has the common value. The digit is then only needed for the few that it matches by chance.
//
// A sifted plan puts the default before either, at rank 0. Its first filter and digit send most
// strangers there too, so they serve as fingerprints, which the default's own keys don't pay for.
// Those keys can't just be dropped, since the ones that matched by chance would get another value.

part proofs/plan

import ./cells { packed_size }
import ./layout { KeyCount, Layout, max_keys }

// A role is saved as its position here. A key that a `fingerprint` stage doesn't match is a
// stranger, and one that a `filter` doesn't match has the rank `first`.
pub type Role = fingerprint | filter | digit

pub type StageWidth = Int where 0 <= it <= 32

pub data Stage { role: Role, first: u32, width: StageWidth, layout: Layout }

// What's saved to describe a stage, apart from its row.
pub const description_size = 14

// A stage's row is one byte of salt, and then its cells.
pub fn Stage.row_size(self) -> Size { 1 + packed_size(@layout.cell_count(), @width) }

// A weighted table has a rank for each value. A sifted plain one has a rank for its default, and
// one for each code of up to 31 bits, so its ranks may outnumber its values.
pub type RankCount = Int where 0 <= it <= max_keys + 1

pub type Plan { pub readonly stages: List<Stage>, pub readonly rank_count: RankCount }
  claim is_complete(@stages, @rank_count)

// The stages' digits lead to each of the ranks, and to nothing else.
pub spec fn is_complete(stages: [Stage], rank_count: Int) -> Bool {
  is_orderly(stages, rank_count) and count_ranks(stages) == rank_count
}

spec fn is_orderly(stages: [Stage], rank_count: Int) -> Bool {
  every at in 0..stages.size {
    stages[at].first < count_ranks(stages[..at]) <= rank_count
      and (at == 0
        or (stages[at - 1].first <= stages[at].first and stages[at].role != :fingerprint))
  }
}

// How many ranks a lookup may have when it has been through some stages.
pub spec fn count_ranks(stages: [Stage]) -> Int {
  last = stages.last() else return 1
  before = count_ranks(stages[..stages.size - 1])
  if last.role == :digit { last.first + (before - last.first) * (1 << last.width) } else { before }
}

pub fn Plan.of(take stages: List<Stage>, rank_count: RankCount) -> Plan? {
  claim never panics
  claim (result is not none) == is_complete(old stages, rank_count)
  claim if result is some(checked) {
    checked.stages == old stages and checked.rank_count == rank_count
  }

  var first = 0, reached = i128(1)
  for at, stage in stages {
    invariant reached == count_ranks(stages[..at]) and is_orderly(stages[..at], rank_count)
    invariant first == if at == 0 { 0 } else { stages[at - 1].first }

    if stage.first < first or stage.first >= reached or reached > rank_count { return none }
    if stage.role == :fingerprint and at > 0 { return none }

    first = stage.first
    if stage.role == :digit { reached = first + (reached - first) * (1 << stage.width) }
  }

  if reached == rank_count { Plan { stages, rank_count } } else { none }
}

pub spec fn has_no_fingerprint(stages: [Stage]) -> Bool {
  every stage in stages { stage.role != :fingerprint }
}

// This is 0 for a sifted plan, however many bits were asked for, since its sieve takes the place of
// a fingerprint stage. Use `Plan.chance_of` to learn how many strangers a plan lets through.
pub spec fn fingerprint_stage_width(stages: [Stage]) -> Int {
  if stages.size > 0 and stages[0].role == :fingerprint { stages[0].width } else { 0 }
}

// The chance that a stranger ends with a rank in `start..end`, given that it reads a random word
// from each stage.
pub fn Plan.chance_of(self, start: Size, end: Size) -> F64 {
  // The ranks in `first..first + open` aren't answered yet, and each has the chance `on_course`.
  var first = 0, open = 1, on_course = 1.0, chance = 0.0
  for stage in @stages {
    chance += F64(overlap(start, end, first, stage.first)) * on_course
    open -= stage.first - first
    first = stage.first

    one_word = 2.0.powi(-stage.width)
    if stage.role == :digit { open *= 1 << stage.width }
    if stage.role == :filter and start <= first < end {
      chance += F64(open) * on_course * (1.0 - one_word)
    }

    on_course *= one_word
  }

  chance + F64(overlap(start, end, first, first + open)) * on_course
}

// How many ranks are in both of two ranges.
fn overlap(start: Int, end: Int, other_start: Int, other_end: Int) -> Int {
  max(0, min(end, other_end) - max(start, other_start))
}

// `counts` has the number of keys for each value, by rank. A saved table holds its plan, so how
// it's chosen is free to change.
pub fn Plan.for_counts(counts: [Int], fingerprint_bits: StageWidth) -> Plan {
  require counts.size > 0, every count in counts { count > 0 }, counts.sum() <= max_keys
  claim never panics
  claim terminates
  claim result.rank_count == counts.size
    and fingerprint_stage_width(result.stages) == fingerprint_bits
  claim if fingerprint_bits == 0 { has_no_fingerprint(result.stages) }

  var stages = List<Stage>(), keys_left = counts.sum()
  if fingerprint_bits > 0 {
    stages.push(stage_for(:fingerprint, 0, fingerprint_bits, keys_left))
  }

  // Each value in turn takes one of the codes that are still open. A run's values share theirs out
  // as if there were no others, and its last value then shares its code with all that are rarer.
  var open = 1, run_end = 0
  for rank, count in counts {
    invariant keys_left == counts[rank..].sum() and rank <= run_end <= counts.size
    invariant open == 1 or 1 < open <= run_end - rank
    invariant count_ranks(stages) == min(rank + open, counts.size)
      and is_orderly(stages, counts.size)
    invariant every stage in stages { stage.first <= rank }
    invariant fingerprint_stage_width(stages) == fingerprint_bits
    invariant if fingerprint_bits == 0 { has_no_fingerprint(stages) }

    if rank == run_end { run_end = end_of_run(counts, rank, keys_left) }

    spec was_open = open
    var width = 0
    while 2 * open <= run_end - rank and not deserves_code(count, open, keys_left) {
      invariant 0 <= width <= 31 and open == was_open * (1 << width) and 1 <= open <= run_end - rank
      decreases run_end - open

      open *= 2
      width += 1
    }

    if width > 0 { stages.push(stage_for(:digit, rank, width, keys_left)) }
    keys_left -= count
    if open > 1 {
      open -= 1
    } else if rank < counts.size - 1 {
      stages.extend(smallest_split(rank, count, keys_left))
    }
  }

  Plan { stages, rank_count: counts.size }
}

// Gives every key a code of the same width, as a single row does.
pub fn Plan.for_codes(key_count: KeyCount, width: StageWidth) -> Plan {
  proved require width <= 31
  claim never panics
  claim result.rank_count == 1 << width and has_no_fingerprint(result.stages)

  stages: List<Stage> = if width == 0 { [] } else { [stage_for(:digit, 0, width, key_count)] }
  Plan { stages, rank_count: 1 << width }
}

// Puts a default before this plan's values, which have `other_count` keys between them.
pub fn Plan.sifted(
  self,
  default_count: KeyCount,
  other_count: KeyCount,
  fingerprint_bits: StageWidth,
) -> Plan {
  proved require default_count + other_count <= max_keys
  proved require 0 < @rank_count <= max_keys and has_no_fingerprint(@stages)
  claim never panics
  claim result.rank_count == @rank_count + 1

  sieve = smallest_split(0, default_count, other_count, min_bits: fingerprint_bits)
  later = @stages.map(stage => Stage { ..stage, first: stage.first + 1 })
  proof stays_complete(sieve + later, sieve.size, @stages, @rank_count)
  Plan { stages: sieve + later, rank_count: @rank_count + 1 }
}

// Whether a value has at least two thirds of the keys that an open code would have on average.
// In trials, that came within a few percent of Huffman's code, and it needs no tree.
fn deserves_code(count: KeyCount, open: KeyCount, keys_left: KeyCount) -> Bool {
  count * open >= (2 * keys_left).ceil_div(3)
}

// A run ends with the first value that has twice the keys of all the rarer ones together, which is
// where a filter starts to save room.
fn end_of_run(counts: [Int], start: Size, keys_from_start: KeyCount) -> Size {
  proved require start < counts.size and keys_from_start == counts[start..].sum()
  proved require every count in counts { count > 0 }
  claim never panics
  claim start < result <= counts.size

  var keys_left = keys_from_start
  for rank in start..counts.size {
    if deserves_code(counts[rank], 1, keys_left) { return rank + 1 }
    keys_left -= counts[rank]
  }

  counts.size
}

// The stages that tell one value's keys from all the rarer ones in the least room, and whose widths
// add up to at least `min_bits`.
fn smallest_split(
  rank: KeyCount,
  common: KeyCount,
  rare: KeyCount,
  min_bits: StageWidth = 0,
) -> List<Stage> {
  proved require common + rare <= max_keys
  claim never panics
  claim is_split(result, rank) and result.sum(stage => stage.width) >= min_bits

  var best: List<Stage> = [stage_for(:digit, rank, 1, common + rare)]
  for width in 1..=32 {
    // The size is fixed before anyone knows how many keys the filter will match by chance, so the
    // digit has room for four standard deviations more than usual. Any more might stall it.
    expected = common.ceil_div(1 << width)
    matched = min(common, expected + 4 * expected.isqrt())
    filtered: List<Stage> = [
      stage_for(:filter, rank, width, rare),
      stage_for(:digit, rank, 1, matched + rare),
    ]
    if width < min_bits or byte_size(filtered) < byte_size(best) { best = filtered }
  }

  best
}

// A digit of one bit, perhaps after a filter.
spec fn is_split(stages: [Stage], rank: Int) -> Bool {
  (stages.size == 1 or (stages.size == 2 and stages[0].role == :filter))
    and stages[stages.size - 1].role == :digit
    and stages[stages.size - 1].width == 1
    and every stage in stages { stage.first == rank }
}

fn stage_for(role: Role, first: KeyCount, width: StageWidth, key_count: KeyCount) -> Stage {
  Stage { role, first: u32(first), width, layout: Layout.for_keys(key_count) }
}

// The bytes that some stages add to a saved table.
pub fn byte_size(stages: [Stage]) -> i128 { stages.size * description_size + rows_size(stages) }

// A damaged table could describe more rows than an Int can add up.
pub fn rows_size(stages: [Stage]) -> i128 { stages.sum(stage => i128(stage.row_size())) }
