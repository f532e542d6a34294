// Builds a table in stages from the distinct keys, to weight its values or sift out its default.

part of keyless

// Builds a single row if stages would save nothing. Returns none if the seed stalls.
fn smaller_table(
  take hashed: List<Hashed>,
  codes: [u32],
  values: [Int],
  seed: u64,
  fingerprint_bits: FingerprintBits,
  kind: Kind,
  default: Default?,
) -> Table? {
  proved require are_coded(hashed, codes, values.size)
  proved require every count in count_by_code(hashed, codes, values.size) { count > 0 }
  proved require if default is some(given) { given.key_count <= hashed.size }
  claim never panics
  claim terminates
  claim if result is some(built) {
    built.is_table_of(hashed, codes, values, seed)
      and built.default == default
      and built.byte_size() == size_for(
        rank_counts(count_by_code(hashed, codes, values.size)),
        fingerprint_bits,
        kind,
        default?.key_count,
      )
  }

  counts = count_by_code(hashed, codes, values.size)
  prove rank_counts(counts).size == values.size
  staging = staging_for(rank_counts(counts), fingerprint_bits, kind, default?.key_count else 0)
    else return plain_table(hashed, codes, values, seed, fingerprint_bits, default)

  first = if staging.is_sifted { default?.value } else { none }
  (by_rank, rank_of) = rank_values(values, counts, first)
  ranked = hashed.map(item => Ranked { hash: item.hash, rank: rank_of[codes[item.position]] })

  // As in `plain_table`, the hashes are freed before peeling.
  _ = take hashed

  staged = try cascade.solve(ranked, staging.plan)
  Table {
    seed,
    key_count: ranked.size,
    values: by_rank,
    body: :staged(staging.kind, staged),
    default,
  }
}

// Returns the values with `first` and then the commonest ahead, and each code's rank. Values with
// the same count stay in the order that they first appeared.
fn rank_values(values: [Int], counts: [Int], first: Int?) -> (List<Int>, List<u32>) {
  proved require counts.size == values.size <= max_keys and every count in counts { count > 0 }
  claim never panics
  claim is_permutation(result.0, values) and result.0.size == values.size == result.1.size
  claim every code, rank in result.1 { rank < values.size and result.0[rank] == values[code] }

  var codes_by_rank = List.filled_by(values.size, code => code)
  spec unsorted = codes_by_rank
  codes_by_rank.sort_by_int(code => if first == values[code] {
    Int.min_value()
  } else {
    -counts[code]
  })

  var rank_of = List.filled(values.size, u32(0))
  for rank, code in codes_by_rank {
    invariant every done in codes_by_rank[..rank] {
      rank_of[done] < values.size and codes_by_rank[rank_of[done]] == done
    }

    rank_of[code] = u32(rank)
  }

  by_rank = codes_by_rank.map(code => values[code])
  prove unsorted.map(code => values.get(code) else 0) == values
  (by_rank, rank_of)
}

// The number of keys that have each code.
fn count_by_code(hashed: [Hashed], codes: [u32], value_count: Size) -> List<Int> {
  proved require are_coded(hashed, codes, value_count)
  claim never panics
  claim result.size == value_count and result.sum() == hashed.size
  claim are_counts_by_code(result, hashed, codes)

  var counts = List.filled(value_count, 0)
  for item in hashed { counts[codes[item.position]] += 1 }
  counts
}
