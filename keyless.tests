// What `build` gives and refuses. The other subjects are in sizing.tests, strangers.tests,
// saving.tests and releases.tests.

import random
import ./helpers {
  Scale, Scales, counts_of, entries_of, entries_with, numbered, or_loaded, some_seeds,
}
import ./slow_models
import ./version_1

// The message that a build fails with, or none if it succeeds.
fn failure_of(entries: [Entry], seeds: [u64], kind: Kind, default: Int?) -> Text? {
  _ = build(entries, seeds, kind: kind, default: default) catch e { return "{e}" }
  none
}

// ---- Known keys

test "each key returns its own value" {
  entries = [
    Entry { key: "heron", value: 404 },
    Entry { key: "Heron", value: -1 },
    Entry { key: "heron\0", value: Int.max_value() },
    Entry { key: "", value: Int.min_value() },
    Entry { key: "\0", value: 0 },
    Entry { key: "żuraw", value: 404 },
  ]

  built = build(entries, some_seeds)
  expect built.key_count == 6
  for entry in entries { expect built.get(entry.key) == entry.value }
}

test "it answers like a Map" (model: Map<List<u8>, Int>, bits: FingerprintBits) {
  var entries = List<Entry>()
  for key, value in model { entries.push(Entry { key, value }) }
  built = build(entries, some_seeds, bits)
  for key, value in model { expect built.get(key) == value }
}

test "each key returns its value in both layouts, and where a code needs one more bit" {
  names = numbered("name", each(1, 300, 19_999, 20_000))
  value_count = each(1, 2, 3, 256, 257, 20_000)
  built = build(entries_of(names, value_count), some_seeds, each(0, 32))
  for i, name in names { expect built.get(name) == i % value_count }
}

// The claims take the hash as given. If it skipped part of a key, they'd let every seed stall.
test "long keys that differ in just one byte each get their own value" {
  size = each(100, 5000, 100_000)
  places = List.filled_by(41, i => i * (size - 1) / 40)
  names = places.map(at => "a".repeat(at) + "b" + "a".repeat(size - 1 - at))
  built = build(entries_of(names, names.size), some_seeds)
  saved = built.to_bytes()
  for i, name in names {
    expect built.get(name) == i and version_1.get(saved, name) == i
  }
}

test "a key that has the default returns it, even if the fingerprints would let it in" {
  names = numbered("name", 10_000)
  entries = entries_with(names, [9000, 600, 200, 200])
  (bits, kind) = (each(0, 1, 8), each(Kind.all))
  dropped = build(entries[9000..], some_seeds, bits, kind, default: 0)
  expect entries.any(entry => dropped.get(entry.key) != entry.value)

  built = or_loaded(build(entries, some_seeds, bits, kind, default: 0))
  expect entries.all(entry => built.get(entry.key) == entry.value)
}

// ---- Repeats, order and conflicts

test "a repeated entry counts once" {
  names = numbered("name", 50)
  entries = entries_of(names, 3)
  expect build(entries.repeat(each(2, 3, 300)), some_seeds) == build(entries, some_seeds)
}

test "sorted entries give the same bytes, whatever order they were in" (
  scales: Scales,
  bits: FingerprintBits?,
  seed: u64,
) {
  counts = counts_of(scales)
  names = numbered("name", counts.sum())
  entries = entries_with(names, counts)
  var shuffled = entries + entries[entries.size / 2..], rng = random.new(seed)
  rng.shuffle(edit shuffled)

  kind = each(Kind.all)
  default: Int? = each(none, 0)
  first = build(entries.sorted_by(entry => entry.key), some_seeds, bits, kind, default)
  second = build(shuffled.sorted_by(entry => entry.key), some_seeds, bits, kind, default)
  expect first.to_bytes() == second.to_bytes()
}

test "a key with two values is refused, and the failure says where" {
  names = numbered("name", 1000)
  entries = entries_of(names, 3) + [Entry { key: "name 7", value: 2 }]
  expect build(entries, some_seeds) fails :conflict(Conflict { first: 7, second: 1000 })
  expect "{BuildError.conflict(Conflict { first: 7, second: 1000 })}"
    == "entries 7 and 1000 have the same key but different values"
}

test "a conflict is reported even if the only seed would stall" {
  names = numbered("name", 30)
  bad = List.filled_by(200, i => u64(i)).filter(seed => single_row_stalls(names, seed))
  entries = entries_of(names, 3) + [Entry { key: "name 0", value: 1 }]
  expect build(entries, bad[..1]) fails :conflict(Conflict { first: 0, second: 30 })
}

test "a weighted build reports a conflict as a plain one does" {
  entries = [("a", 1), ("b", 1), ("c", 2), ("b", 2)].map(((key, value)) => Entry { key, value })
  expect build(entries, some_seeds, 0, :weighted) fails :conflict(Conflict { first: 1, second: 3 })
}

test "a key that has both the default and another value is refused" {
  names = numbered("name", 1000)
  entries = entries_with(names, [990, 10]) + [Entry { key: "name 7", value: 1 }]
  expect build(entries, some_seeds, 8, each(Kind.all), default: each(0, 1)) fails :conflict(
    Conflict { first: 7, second: 1000 }
  )
}

test "the earliest conflict is reported, unless there are no seeds" {
  entries = [("a", 1), ("b", 1), ("b", 2), ("a", 2)].map(((key, value)) => Entry { key, value })
  kind = each(Kind.all)
  default: Int? = each(1, none)
  expect failure_of(entries, [], kind, default) == "no seeds were given for hashing the keys"
  expect failure_of(entries, some_seeds, kind, default)
    == "entries 1 and 2 have the same key but different values"
}

// ---- Seeds

test "it needs a seed" {
  expect build([Entry { key: "heron", value: 1 }], [], 0, each(Kind.all)) fails :no_seeds
}

fn single_row_stalls(names: [Text], seed: u64) -> Bool {
  layout = Layout.for_keys(names.size)
  not slow_models.can_peel(names.map(name => layout.cells_of(keys.hash(name, seed))))
}

test "it uses the first seed that doesn't stall, and fails if they all do" {
  names = numbered("name", 30)
  entries = entries_of(names, 5)
  seeds = List.filled_by(200, i => u64(i))
  bad = seeds.filter(seed => single_row_stalls(names, seed))
  good = seeds.filter(seed => not bad.has(seed))
  expect bad.size >= 2

  expect build(entries, bad) fails :every_seed_stalled
  for i, seed in good {
    built = build(entries, bad + good[i..])
    expect built.seed == seed
    for entry in entries { expect built.get(entry.key) == entry.value }
  }
}

// Whether a key gets past the first stage of a table, if that's a filter.
fn is_matched(built: Table, key: [u8]) -> Bool {
  :staged(_, staged) = built.body else panic("the table is weighted")
  filter = staged.plan.stages[0]
  rows = copy staged.rows()[..filter.row_size()]
  plan_alone = Plan.of([Stage { ..filter, role: :fingerprint }], 1) else panic("it has one value")
  Cascade.from_rows(plan_alone, rows).rank_of(keys.hash(key, built.seed)) is not none
}

test "a weighted table uses the first seed that doesn't stall, and fails if they all do" {
  // Hardly any seed stalls by chance. So the common names are picked to get past the filter of
  // seeds 1 and 2, which leaves too many for the next stage.
  names = numbered("name", 20_000)
  probes = [u64(1), 2].map(seed => build(entries_with(names, [10, 1000]), [seed], 0, :weighted))
  picked = probes.flat_map(probe => names[10..].filter(name => is_matched(probe, name))[..200])
  chosen = names[..10] + Set.of(picked + numbered("other", 1000)).keys()[..1000]
  entries = entries_with(chosen, [10, 1000])

  expect build(entries, [1, 2], 0, :weighted) fails :every_seed_stalled
  built = build(entries, [2, 1, 4, 3], 0, :weighted)
  expect built.seed == 4 and built.kind() == :weighted
  for entry in entries { expect built.get(entry.key) == entry.value }
}

test "a table with a default uses the first seed that doesn't stall, and fails if they all do" {
  names = numbered("name", 30)
  entries = entries_of(names, 5)
  kind = each(Kind.all)
  expect failure_of(entries, [8, 11], kind, -1)
    == "peeling stalled with every seed, so try some others"

  built = build(entries, [8, 11, 1, 2], kind: kind, default: -1)
  expect built.seed == 1 and built.byte_size() == 177 and built.kind() == :plain
}

// ---- Which kind is built

test "a table is plain unless a weighted one is asked for" {
  names = numbered("name", 1000)
  expect build(entries_with(names, [990, 10]), some_seeds).kind() == :plain
}

test "if weighting would save nothing, the table is the plain one" {
  counts: List<Int> = each([], [1], [500], [5, 1], [600, 400], List.filled(16, 100))
  names = numbered("name", counts.sum())
  entries = entries_with(names, counts.reversed())
  bits = each(0, 8)
  built = build(entries, some_seeds, bits, :weighted)
  expect built.kind() == :plain and built == build(entries, some_seeds, bits)
}

test "a table that sifts out its default is only weighted if that's asked for and saves room" {
  names = numbered("name", 10_000)
  uneven = entries_with(names, [8000, 1990, 10])
  for kind in Kind.all {
    expect or_loaded(build(uneven, some_seeds, 8, kind, default: 0)).kind() == kind
  }

  even = entries_with(names, [8000, 1000, 1000])
  expect build(even, some_seeds, 8, :weighted, default: 0) == build(even, some_seeds, 8, default: 0)
}

// ---- Leaving out the fingerprint bits

test "a table only gets fingerprints unasked if it has a default and no number is given" {
  entries = [Entry { key: "heron", value: 1 }, Entry { key: "otter", value: 2 }]
  kind = each(Kind.all)
  unasked = build(entries, some_seeds, kind: kind, default: 0)
  expect unasked.to_bytes().size == 89 and unasked.get("teapot") == 0

  no_bits = build(entries, some_seeds, 0, kind, default: 0)
  expect no_bits.to_bytes().size == 65 and no_bits.get("teapot") == 1
  expect no_bits.false_accept_chance() == 1.0

  no_default = build(entries, some_seeds, kind: kind)
  expect no_default.to_bytes().size == 53 and no_default == build(entries, some_seeds, 0, kind)
}

test "leaving out the bits is asking for 8 with a default, and for 0 without" (
  scales: Scales,
  default_scale: Scale,
  seed: u64,
) {
  default_count: Int? = each(none, (1 << default_scale) - 1)
  (counts, kind, seeds) = (counts_of(scales), each(Kind.all), [seed] + some_seeds)
  all_counts = counts + [default_count else 0]
  names = numbered("name", all_counts.sum())
  entries = entries_with(names, all_counts)
  default = default_count.map(_ => counts.size)

  built = build(entries, seeds, kind: kind, default: default)
  expect default is none or built.false_accept_chance() <= 0.004
  expect built == build(entries, seeds, if default is none { 0 } else { 8 }, kind, default)
  expect built.to_bytes().size == saved_size(counts, kind: kind, default_count: default_count)
}
