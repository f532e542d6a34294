// Builds a weighted table from the distinct keys.

part of keyless

// Returns none if the seed stalls.
fn weighted_table(
  hashed: [Hashed],
  codes: [u32],
  values: [Int],
  counts: [Int],
  take planned: Plan,
  seed: u64,
) -> Table? {
  // Values with the same count stay in the order that they first appeared.
  var codes_by_rank = List.filled_by(values.size, code => code)
  codes_by_rank.sort_by_int(code => -counts[code])

  var rank_of = List.filled(values.size, u32(0))
  for rank, code in codes_by_rank { rank_of[code] = u32(rank) }

  ranked = hashed.map(item => Ranked { hash: item.hash, rank: rank_of[codes[item.position]] })
  Table {
    seed,
    key_count: hashed.size,
    values: codes_by_rank.map(code => values[code]),
    body: :weighted(try cascade.solve(ranked, planned)),
  }
}

// The number of keys that have each code.
fn count_by_code(hashed: [Hashed], codes: [u32], value_count: Size) -> List<Int> {
  var counts = List.filled(value_count, 0)
  for item in hashed { counts[codes[item.position]] += 1 }
  counts
}
