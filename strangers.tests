// What unknown keys get, and the chance that a table reports for that.

import ./helpers { entries_of, entries_with, expect_likely, numbered, or_loaded, some_seeds }
import ./keyless { Entry, FingerprintBits, Kind, Table, build }

test "a table of no keys accepts nothing" (key: List<u8>, bits: FingerprintBits) {
  built = build([], some_seeds, bits, each(Kind.all))
  expect built.get(key) is none and built.false_accept_chance() == 0.0
}

test "strangers are accepted as often as the table says" {
  (value_count, bits, chance) = each(
    (1, 0, 1.0),
    (4, 0, 1.0),
    (5, 0, 0.625),
    (1, 1, 0.5),
    (3, 4, 0.046875),
    (16, 8, 0.00390625),
    (2, 32, 2.0.powi(-32)),
  )

  // With only a few keys, most of the cells are zero, which mustn't favor any answer.
  names = numbered("name", each(value_count, 25_000))
  built = build(entries_of(names, value_count), some_seeds, bits)
  expect (built.false_accept_chance() / chance - 1.0).abs() < 0.00001

  accepted = numbered("stranger", 50_000).count(name => built.get(name) is not none)
  expect_likely(accepted, 50_000, chance)
}

test "strangers are accepted by a weighted table as often as it says, and get one of its values" {
  names = numbered("name", 5000)
  (bits, chance) = each((0, 1.0), (1, 0.5), (8, 0.00390625), (32, 2.0.powi(-32)))
  built = build(entries_with(names, [4500, 300, 100, 50, 50]), some_seeds, bits, :weighted)
  expect built.kind() == :weighted
  expect (built.false_accept_chance() / chance - 1.0).abs() < 0.00001
  expect built.bits_per_key() == F64(built.to_bytes().size * 8) / 5000.0

  answers = numbered("stranger", 50_000).filter_map(name => built.get(name))
  expect_likely(answers.size, 50_000, chance)
  expect answers.all(value => 0 <= value < 5)
}

// This is too rare to count. But with a billion keys, it adds a quarter to what 32 bits let in.
test "the estimate allows for a stranger that has a known key's hash" {
  built = build(entries_of(numbered("name", 1 << 14), 1), some_seeds, 32)

  // The keys have 2^14 of the 2^64 hashes.
  beyond_fingerprint = built.false_accept_chance() - 2.0.powi(-32)
  expect (beyond_fingerprint / 2.0.powi(-50) - 1.0).abs() < 0.00001
}

test "a lookup that would return nothing returns the default" {
  entries = [Entry { key: "heron", value: 1 }, Entry { key: "otter", value: 2 }]
  kind = each(Kind.all)
  default: Int? = each(none, 0, Int.min_value(), Int.max_value())
  built = or_loaded(build(entries, some_seeds, 32, kind, default))
  expect built.get("heron") == 1 and built.get("otter") == 2
  expect built.get("teapot") == default and built.get("") == default
  expect built.default_value() == default
}

test "a table of no keys gives every key its default" (key: List<u8>) {
  built = or_loaded(build([], some_seeds, each(0, 8), each(Kind.all), default: -7))
  expect built.get(key) == -7 and built.false_accept_chance() == 0.0
}

// Each stranger has to get a value from 0 to 4.
fn expect_true_chance(built: Table, stranger_count: Size) {
  var others = 0
  for i in 0..stranger_count {
    answer = built.get(u64(i).le_bytes())
    expect answer is some(0..=4)
    others += Int(answer != built.default_value())
  }

  expect_likely(others, stranger_count, built.false_accept_chance())
}

test "strangers get a default that no entry has as often as the table says" {
  set_time_limit(120s)
  names = numbered("name", 100_000)
  entries = entries_with(names, [0, 25_000, 25_000, 25_000, 25_000])
  built = or_loaded(build(entries, some_seeds, 8, each(Kind.all), default: 0))
  expect entries.all(entry => built.get(entry.key) == entry.value)
  expect built.false_accept_chance() <= 0.004
  expect_true_chance(built, 2_000_000)
}

test "strangers get the default as often as the table says, however many entries have it" {
  set_time_limit(120s)
  counts: List<Int> = each([4500, 300, 199, 1], [2000, 2000, 1000], [3, 2, 1])
  names = numbered("name", counts.sum())
  bits = each(0, 1, 2, 8, 32)
  built = build(entries_with(names, counts), some_seeds, bits, each(Kind.all), each(0, 1, 3, 4))
  expect built.false_accept_chance() <= 1.00001 * 2.0.powi(-bits)
  expect_true_chance(built, 20_000)
}

test "nearly all strangers get the default if no number of bits is given" {
  names = List.filled_by(1000, i => "host{i}.example.com")
  entries = names.map(name => Entry { key: name, value: 1 })
  kind = each(Kind.all)
  built = build(entries, some_seeds, kind: kind, default: 0)
  expect names.all(name => built.get(name) == 1)

  answers = List.filled_by(10_000, i => built.get("host{i}.example.org"))
  expect answers.count(answer => answer == 0) == 9965
  expect answers.count(answer => answer == 1) == 35

  saved = built.to_bytes()
  expect saved.size == 1356 and saved == build(entries, some_seeds, 8, kind, default: 0).to_bytes()
}

// How many of 10,000 strangers get each value, from 0 up.
fn tally_strangers(built: Table, value_count: Size) -> List<Int> {
  strangers = numbered("stranger", 10_000)
  List.filled_by(value_count, value => strangers.count(name => built.get(name) == value))
}

test "the chance allows for more fingerprint bits than were asked for" {
  names = numbered("name", 10_000)
  built = build(entries_with(names, [9000, 1000]), some_seeds, 0, each(Kind.all), default: 0)
  expect built.to_bytes().size == 940 and built.kind() == :plain
  expect built.false_accept_chance().to_fixed(4) == "0.0625"
  expect tally_strangers(built, 2) == [9355, 645]
}

test "nearly all strangers get the default, even if it's the rarest value" {
  (kind, size, tallies) =
    each((Kind.plain, 15_519, [3, 10, 11, 9976]), (Kind.weighted, 13_402, [30, 0, 3, 9967]))

  names = numbered("name", 10_000)
  entries = entries_with(names, [9000, 600, 300, 100])
  built = build(entries, some_seeds, kind: kind, default: 3)
  expect entries.all(entry => built.get(entry.key) == entry.value)
  expect built.to_bytes().size == size and tally_strangers(built, 4) == tallies
}

test "the estimate doesn't count a stranger that has the hash of a key with the default" {
  names = numbered("name", 1 << 15)
  entries = entries_with(names, [1 << 14, 1 << 14])
  built = or_loaded(build(entries, some_seeds, 32, each(Kind.all), default: 0))
  beyond_fingerprint = built.false_accept_chance() - 2.0.powi(-32)
  expect (beyond_fingerprint / 2.0.powi(-50) - 1.0).abs() < 0.00001
}

test "the chances of two tables with different seeds can be multiplied" {
  names = numbered("name", 5000)
  entries = entries_with(names, [4500, 300, 100, 100])
  kind = each(Kind.all)
  default: Int? = each(none, 0)
  first = build(entries, some_seeds, 2, kind, default)
  second = build(entries, some_seeds.map(seed => seed + 8), 2, kind, default)

  in_both = numbered("stranger", 50_000)
    .count(name => first.get(name) != default and second.get(name) != default)
  expect_likely(in_both, 50_000, first.false_accept_chance() * second.false_accept_chance())
}
