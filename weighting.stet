// Builds a weighted table from the distinct keys.

part of keyless

// Returns none if the seed stalls.
fn weighted_table(
  hashed: [Hashed],
  codes: [u32],
  values: [Int],
  counts: [Int],
  take planned: Plan,
  seed: u64,
) -> Table? {
  proved require every item in hashed {
    item.position < codes.size and codes[item.position] < values.size
  }

  proved require planned.value_count == counts.size == values.size
    and values.size <= hashed.size <= max_keys
  proved require (every count in counts { count > 0 }) and plan.rows_size(planned.stages) <= 1 << 40
  claim never panics
  claim terminates
  claim if result is some(built) {
    built.seed == seed
      and built.key_count == hashed.size
      and is_permutation(built.values, values)
      and built.body is :weighted(staged)
      and staged.plan == old planned
  }

  claim if result is some(built) {
    every item in hashed { built.value_for(item.hash) == values[codes[item.position]] }
  }

  (by_rank, rank_of) = rank_values(values, counts)
  ranked = hashed.map(item => Ranked { hash: item.hash, rank: rank_of[codes[item.position]] })
  staged = try cascade.solve(ranked, planned)
  prove every k in 0..hashed.size {
    staged.rank_from(0, 0, hashed[k].hash) == Int(ranked[k].rank)
  }

  Table { seed, key_count: hashed.size, values: by_rank, body: :weighted(staged) }
}

// Returns the values with the commonest first, and each code's rank. Values with the same count
// stay in the order that they first appeared.
fn rank_values(values: [Int], counts: [Int]) -> (List<Int>, List<u32>) {
  proved require counts.size == values.size <= max_keys and every count in counts { count > 0 }
  claim never panics
  claim is_permutation(result.0, values) and result.0.size == values.size == result.1.size
  claim every code, rank in result.1 { rank < values.size and result.0[rank] == values[code] }

  var codes_by_rank = List.filled_by(values.size, code => code)
  spec unsorted = codes_by_rank
  codes_by_rank.sort_by_int(code => -counts[code])
  prove every code in 0..values.size { codes_by_rank.has(unsorted[code]) }

  var rank_of = List.filled(values.size, u32(0))
  for rank, code in codes_by_rank {
    invariant every done in codes_by_rank[..rank] {
      rank_of[done] < values.size and codes_by_rank[rank_of[done]] == done
    }

    rank_of[code] = u32(rank)
  }

  by_rank = codes_by_rank.map(code => values[code])
  proof {
    permutation_map(codes_by_rank, unsorted, code => values.get(code) else 0)
    prove unsorted.map(code => values.get(code) else 0) == values
    prove codes_by_rank.map(code => values.get(code) else 0) == by_rank
  }

  (by_rank, rank_of)
}

// The number of keys that have each code.
fn count_by_code(hashed: [Hashed], codes: [u32], value_count: Size) -> List<Int> {
  proved require value_count <= max_keys and hashed.size <= max_keys
  proved require every item in hashed {
    item.position < codes.size and codes[item.position] < value_count
  }

  claim never panics
  claim result.size == value_count and result.sum() == hashed.size
  claim are_counts_by_code(result, hashed, codes)

  var counts = List.filled(value_count, 0)
  for at, item in hashed {
    invariant counts.sum() == at and are_counts_by_code(counts, hashed[..at], codes)

    counts[codes[item.position]] += 1
  }

  counts
}
