// Slow and obvious versions, written from the spec's words, for the tests to compare with.

import ./keys { Conflict, Entry }
import ./plan { Stage }

// Each key is given as its three cells. Says whether they can all be peeled off, by taking away one
// key at a time that has a cell which no other key uses.
pub fn can_peel(keys: [[Size; 3]]) -> Bool {
  var left = copy keys
  while left.find_where(key => key.any(cell => left.count(other => other.has(cell)) == 1))
      is some(at) {
    _ = left.remove(at)
  }

  left.is_empty()
}

// Reads the entries in order, and stops at the first whose key has already had another value.
pub fn first_conflict(entries: [Entry]) -> Conflict? {
  for second, later in entries {
    for first, earlier in entries[..second] {
      if earlier.key == later.key and earlier.value != later.value {
        return Conflict { first, second }
      }
    }
  }

  none
}

// A stranger ends with a rank if it reads the one word that leads there from every stage on the
// way, or if that rank's filter turns it away. This is for the builder's plans, in which only one
// rank reaches a filter.
pub fn chance_of_rank(stages: [Stage], rank: Size) -> F64 {
  var filtered = 0.0, on_course = 1.0
  for stage in stages {
    if rank < stage.first { break }

    one_word = 2.0.powi(-stage.width)
    if stage.role == :filter and stage.first == rank { filtered += on_course * (1.0 - one_word) }
    on_course *= one_word
  }

  filtered + on_course
}
