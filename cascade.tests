fn random_keys(counts: [Int], seed: u64) -> List<Ranked> {
  var state = splitmix.mix(seed), ranked = List<Ranked>()
  for rank, count in counts {
    for _ in 0..count {
      ranked.push(Ranked { hash: splitmix.next(edit state), rank: u32(rank) })
    }
  }

  ranked
}

type Scale = Int where 0 <= it <= 11
type Scales = List<Scale> where 1 <= it.size <= 12

test "every key gets its own rank" (scales: Scales, bits: plan.StageWidth, seed: u64) {
  counts = scales.map(scale => 1 << scale).sorted().reversed()
  ranked = random_keys(counts, seed)
  solved = solve(ranked, Plan.for_counts(counts, bits)) else panic("every salt stalled")
  for key in ranked { expect solved.rank_of(key.hash) == key.rank }
}

const two_filters: List<Int> = [9000, 900, 30, 30, 20, 9, 1]

test "a stranger gets one of the ranks, unless it has the wrong fingerprint" {
  bits = each(0, 3)
  planned = Plan.for_counts(two_filters, bits)
  expect planned.stages.count(stage => stage.role == :filter) == 2

  solved = solve(random_keys(two_filters, 1), planned) else panic("every salt stalled")
  ranks = random_keys([40_000], 2).filter_map(stranger => solved.rank_of(stranger.hash))
  expect ranks.all(rank => 0 <= rank < two_filters.size)
  expect if bits == 0 { ranks.size == 40_000 } else { (ranks.size - 5000).abs() <= 4 * 66 }
}

test "a stage that stalls is tried with another salt" {
  counts = [20, 10]
  var salted = 0
  for seed in 0..300 {
    ranked = random_keys(counts, u64(seed))
    solved = solve(ranked, Plan.for_counts(counts, 0)) else panic("every salt stalled")
    for key in ranked { expect solved.rank_of(key.hash) == key.rank }
    salted += Int(solved.rows()[0] > 0)
  }

  expect salted > 0
}

test "two keys that share a hash and not a rank can't be solved" {
  var ranked = random_keys(two_filters, 1)
  ranked[each(0, 9000, 9900)].hash = ranked[ranked.size - 1].hash
  expect solve(ranked, Plan.for_counts(two_filters, 0)) is none
}
