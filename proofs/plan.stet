// Why a sifted plan is complete: after its sieve, a lookup always has one more rank to choose from
// than it had at the same stage of the plan for the other values.

part of plan

// `stages` has some that lead to two ranks, and then each of `others`, one rank further on.
spec fn is_sifted(stages: [Stage], sieve_size: Int, others: [Stage]) -> Bool {
  1 <= sieve_size
    and stages.size == sieve_size + others.size
    and is_split(stages[..sieve_size], 0)
    and every at in sieve_size..stages.size {
      stages[at].role == others[at - sieve_size].role
        and stages[at].width == others[at - sieve_size].width
        and stages[at].first == others[at - sieve_size].first + 1
    }
}

proof fn has_one_more_rank(stages: [Stage], sieve_size: Int, others: [Stage], end: Int) {
  require is_sifted(stages, sieve_size, others), sieve_size <= end <= stages.size
  claim count_ranks(stages[..end]) == count_ranks(others[..end - sieve_size]) + 1

  if end > sieve_size { has_one_more_rank(stages, sieve_size, others, end - 1) }
}

proof fn stays_complete(stages: [Stage], sieve_size: Int, others: [Stage], rank_count: Int) {
  require is_sifted(stages, sieve_size, others), rank_count > 0
  require is_complete(others, rank_count), has_no_fingerprint(others)
  claim is_complete(stages, rank_count + 1)

  has_one_more_rank(stages, sieve_size, others, stages.size)

  // Each stage after the sieve is entered with the ranks that it had, and one for the default.
  prove every at in sieve_size..stages.size {
    count_ranks(stages[..at]) == count_ranks(others[..at - sieve_size]) + 1
  }
}
