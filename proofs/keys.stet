// Why one pass over the sorted hashes finds every repeat and every conflict: a key's first entry
// comes before its others, and only items with the same hash lie between them.

part of keys

// The position of the first entry that has the same key as the one at `at`.
spec fn first_of(entries: [Entry], at: Int) -> Int {
  opaque

  require 0 <= at < entries.size
  claim result <= at and have_same_key(entries, result, at) and is_first(entries, result)

  found = entries.find_where(entry => entry.key == entries[at].key) else at
  proof unfold is_first(entries, found)
  found
}

proof fn first_is_least(entries: [Entry], first: Int, other: Int) {
  claim if is_first(entries, first) and have_same_key(entries, first, other) { first <= other }
}

// Each entry has one item. They're in order of their hashes, and a key's are in the order given.
spec fn is_in_order(sorted: [Hashed], entries: [Entry]) -> Bool {
  opaque
  sorted.size == entries.size
    and (every item in sorted { item.position < entries.size })
    and (every at in 0..entries.size {
      any item in sorted { item.position == at }
    })
    and sorted.count(item => is_first(entries, item.position)) == count_keys(entries)
    and every later in 0..sorted.size {
      every i in 0..later { comes_before(sorted[i], sorted[later], entries) }
    }
}

spec fn comes_before(a: Hashed, b: Hashed, entries: [Entry]) -> Bool {
  a.hash <= b.hash
    and if have_same_key(entries, a.position, b.position) {
      a.hash == b.hash and a.position < b.position
    }
}

// `kept` has the first entry of each key among the first `done` items, in the same order.
spec fn is_kept(kept: [Hashed], sorted: [Hashed], done: Int, entries: [Entry]) -> Bool {
  0 <= done <= sorted.size
    and kept == sorted[..done].filter(item => is_first(entries, item.position))
}

// What find_key relies on to stop at the first other hash.
spec fn can_precede(kept: [Hashed], item: Hashed, entries: [Entry]) -> Bool {
  item.position < entries.size
    and (every other in kept {
      other.position < entries.size and comes_before(other, item, entries)
    })
    and every later in 0..kept.size {
      every k in 0..later { kept[k].hash <= kept[later].hash }
    }
}

// Leaving items out keeps the rest in order.
proof fn kept_in_order(kept: [Hashed], sorted: [Hashed], done: Int, entries: [Entry]) {
  require is_in_order(sorted, entries), is_kept(kept, sorted, done, entries)
  claim every item in kept {
    is_first(entries, item.position) and any i in 0..done { sorted[i] == item }
  }

  claim every i in 0..done {
    if is_first(entries, sorted[i].position) { kept.has(sorted[i]) }
  }

  claim every later in 0..kept.size {
    every k in 0..later { comes_before(kept[k], kept[later], entries) }
  }

  if done > 0 {
    kept_in_order(
      sorted[..done - 1].filter(item => is_first(entries, item.position)),
      sorted,
      done - 1,
      entries,
    )
  }
}

proof fn looks_up_next(kept: [Hashed], sorted: [Hashed], done: Int, entries: [Entry]) {
  require is_in_order(sorted, entries), is_kept(kept, sorted, done, entries), done < sorted.size

  spec item = sorted[done]
  claim can_precede(kept, item, entries)
  claim every other in kept {
    if have_same_key(entries, other.position, item.position) {
      other.position == first_of(entries, item.position)
        and is_kept(kept, sorted, done + 1, entries)
    }
  } by {
    first_is_least(entries, other.position, first_of(entries, item.position))
    first_is_least(entries, first_of(entries, item.position), other.position)
    first_is_least(entries, item.position, other.position)
  }

  claim if every other in kept { not have_same_key(entries, other.position, item.position) } {
    item.position == first_of(entries, item.position)
      and is_kept(kept + [item], sorted, done + 1, entries)
  }

  unfold is_in_order(sorted, entries)
  kept_in_order(kept, sorted, done, entries)
  first = first_of(entries, item.position)
  prove any other in sorted { other.position == first }
  if sorted.find_where(other => other.position == first) is some(i) {
    prove i <= done
    prove i == done or kept.has(sorted[i])
  }
}

proof fn kept_all(kept: [Hashed], sorted: [Hashed], entries: [Entry]) {
  require is_in_order(sorted, entries), is_kept(kept, sorted, sorted.size, entries)
  claim has_each_key_once(kept, entries) and kept.size == count_keys(entries)
  claim every item in kept { sorted.has(item) }

  unfold is_in_order(sorted, entries)

  // This gives the size of `kept`. A user's release needs it, though the package's own doesn't.
  filter_is(sorted, item => is_first(entries, item.position))

  kept_in_order(kept, sorted, sorted.size, entries)
  prove every at in 0..entries.size {
    any item in kept { have_same_key(entries, item.position, at) }
  } by {
    first = first_of(entries, at)
    prove any item in sorted { item.position == first }
    if sorted.find_where(item => item.position == first) is some(i) { prove kept.has(sorted[i]) }
  }

  prove every later in 0..kept.size {
    every k in 0..later {
      not have_same_key(entries, kept[k].position, kept[later].position)
    }
  } by {
    first_is_least(entries, kept[later].position, kept[k].position)
  }
}

// Whether an entry's value differs from that of its key's first entry.
spec fn contradicts(entries: [Entry], at: Int) -> Bool {
  0 <= at < entries.size and entries[first_of(entries, at)].value != entries[at].value
}

spec fn is_earliest_so_far(
  earliest: Conflict?,
  sorted: [Hashed],
  done: Int,
  entries: [Entry],
) -> Bool {
  0 <= done <= sorted.size
    and if earliest is some(found) {
      contradicts(entries, found.second)
        and found.first == first_of(entries, found.second)
        and every i in 0..done {
          if contradicts(entries, sorted[i].position) { found.second <= sorted[i].position }
        }
    } else {
      every i in 0..done { not contradicts(entries, sorted[i].position) }
    }
}

proof fn noted_all(earliest: Conflict?, sorted: [Hashed], entries: [Entry]) {
  require is_in_order(sorted, entries), is_earliest_so_far(earliest, sorted, sorted.size, entries)
  claim (earliest is not none) == has_conflict(entries)
  claim if earliest is some(found) { is_earliest_conflict(entries, found.first, found.second) }

  end = if earliest is some(found) { found.second } else { entries.size }
  prove every at in 0..end { not contradicts(entries, at) }
}

// Whether an item's entry has a value, and its key is among those of the first `end` entries.
pub spec fn is_counted(item: Hashed, entries: [Entry], value: Int, end: Int) -> Bool {
  item.position < entries.size
    and entries[item.position].value == value
    and first_of(entries, item.position) < end
}

// Each entry that's the first with its key stands for exactly one of the items.
pub proof fn counts_each_key_once(hashed: [Hashed], entries: [Entry], value: Int, end: Int) {
  require has_each_key_once(hashed, entries), not has_conflict(entries), 0 <= end <= entries.size
  claim hashed.count(item => is_counted(item, entries, value, end))
    == range_list(0, end).count(at => is_first_with(entries, at, value))

  if end == 0 { return }
  last = end - 1
  counts_each_key_once(hashed, entries, value, last)
  if is_first(entries, last)
      and hashed.find_where(item => have_same_key(entries, item.position, last)) is some(k) {
    count_differs_at(
      hashed,
      k,
      item => is_counted(item, entries, value, end),
      item => is_counted(item, entries, value, last),
    )
  } else {
    count_same(
      hashed,
      item => is_counted(item, entries, value, end),
      item => is_counted(item, entries, value, last),
    )
  }
}
