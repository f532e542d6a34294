import ./slow_models

fn Plan.shape(self) -> List<(Role, Int, Int)> {
  @stages.map(stage => (stage.role, Int(stage.first), Int(stage.width)))
}

test "values that halve take one more digit each, and even ones share a digit" {
  expect Plan.for_counts([4000, 2000, 1000, 1000], 0).shape()
    == [(:digit, 0, 1), (:digit, 1, 1), (:digit, 2, 1)]
  expect Plan.for_counts(List.filled(16, 1000), 8).shape() == [(:fingerprint, 0, 8), (:digit, 0, 4)]
}

test "a value that has most of the keys that are left gets a filter" {
  expect Plan.for_counts([9_900_000, 100_000], 0).shape() == [(:filter, 0, 6), (:digit, 0, 1)]
  expect Plan.for_counts([240_000, 240_000, 240_000, 10_000], 0).shape()
    == [(:digit, 0, 1), (:digit, 1, 1), (:filter, 2, 4), (:digit, 2, 1)]
}

test "a filter is left out if it would cost more than it saves" {
  expect Plan.for_counts([30, 10], 0).shape() == [(:digit, 0, 1)]
}

// These give counts of every size, and up to nearly 2^31 keys in all.
type Scale = Int where 0 <= it <= 25
type Draws = List<(u8, Scale)> where 1 <= it.size <= 60

fn counts_of(draws: Draws) -> List<Int> {
  draws.map(((part, scale)) => 1 + (Int(part) << scale) / 256).sorted().reversed()
}

test "a plan's digits lead to exactly its values" (draws: Draws, bits: StageWidth) {
  planned = Plan.for_counts(counts_of(draws), bits)
  expect Plan.of(planned.stages, draws.size) == planned
  expect Plan.of(planned.stages, draws.size + each(-1, 1)) is none
}

test "stages that are out of order, or that no key would reach, aren't a plan" {
  (split, rest) = (stage_for(:digit, 0, 1, 9), stage_for(:digit, 1, 1, 9))
  fingerprint = stage_for(:fingerprint, 0, 8, 9)
  expect Plan.of([fingerprint, split, rest], 3) is not none
  expect Plan.of([split, fingerprint, rest], 3) is none
  expect Plan.of([split, rest, split], 6) is none
  expect Plan.of([split, stage_for(:digit, 2, 1, 9)], 2) is none
  expect Plan.of(List.filled(3, stage_for(:digit, 0, 32, 9)), max_keys) is none
  expect Plan.of([stage_for(:digit, 0, 31, 9), stage_for(:digit, 0, 32, 9)], max_keys) is none
}

// Shannon's bound, which no table can beat.
fn information_in_bytes(counts: [Int]) -> F64 {
  var bits = 0.0
  for count in counts { bits += F64(count) * (F64(counts.sum()) / F64(count)).log2() }
  bits / 8.0
}

test "any split takes little more room than the information in it" (draws: Draws) {
  counts = counts_of(draws)
  size = F64(byte_size(Plan.for_counts(counts, 0).stages))
  expect size <= 1.4 * information_in_bytes(counts) + 100.0 * F64(counts.size)
}

test "the ranks' chances add up to that of passing the fingerprint" (
  draws: Draws,
  bits: StageWidth,
) {
  planned = Plan.for_counts(counts_of(draws), bits)
  var total = 0.0
  for rank in 0..draws.size { total += planned.chance_of(rank, rank + 1) }
  expect (total / 2.0.powi(-bits) - 1.0).abs() < 0.000_000_001
}

test "the chance of some ranks is exactly the sum of the chances of each" (
  draws: Draws,
  bits: StageWidth,
) {
  counts = counts_of(draws)
  sifted = Plan.for_counts(counts, 0).sifted(1000, counts.sum(), bits)
  expect sifted.chance_of(0, 1) == slow_models.chance_of_rank(sifted.stages, 0)

  // A sifted default's chance is so near 1 that adding the others' would round. No table does that.
  (planned, first_start) = each((Plan.for_counts(counts, bits), 0), (sifted, 1))
  for start in first_start..=planned.rank_count {
    var total = 0.0
    expect planned.chance_of(start, start) == 0.0
    for last in start..planned.rank_count {
      total += slow_models.chance_of_rank(planned.stages, last)
      expect planned.chance_of(start, last + 1) == total
    }
  }
}

// The builder makes no such plan, but a table that's loaded may have one.
test "a filter turns strangers away from every rank that's still open" {
  planned = try Plan.of([stage_for(:digit, 0, 2, 9), stage_for(:filter, 1, 1, 9)], 4)
  expect planned.chance_of(1, 2) == 0.5 and planned.chance_of(0, 4) == 1.0
}

test "a sieve takes the place of fingerprints, and is wider if that saves room" {
  others = Plan.for_codes(1_000_000, 2)
  (bits, filter_width) = each((32, 31), (8, 7), (2, 3), (0, 3))
  expect others.sifted(9_000_000, 1_000_000, bits).shape()
    == [(:filter, 0, filter_width), (:digit, 0, 1), (:digit, 1, 2)]
  expect others.sifted(10, 1_000_000, 1).shape() == [(:digit, 0, 1), (:digit, 1, 2)]
}

test "a sifted plan has one more rank, which nearly all strangers get" (
  draws: Draws,
  default_scale: Scale,
  bits: StageWidth,
) {
  counts = counts_of(draws)
  others = each(Plan.for_counts(counts, 0), Plan.for_codes(counts.sum(), each(0, 31)))
  planned = others.sifted(1 << default_scale, counts.sum(), bits)
  expect Plan.of(planned.stages, others.rank_count + 1) == planned
  expect planned.chance_of(0, 1) >= 1.0 - 2.0.powi(-bits)
}
