// How large a table is, and the size that's told for it beforehand.

import random
import ./helpers {
  Scale, Scales, counts_of, entries_of, entries_with, numbered, or_loaded, some_seeds,
}

fn zipf_counts(largest: Int) -> List<Int> { List.filled_by(200, i => largest / (i + 1)) }

const five_categories: List<Int> = [9_000_000, 600_000, 200_000, 100_000, 100_000]

test "the size that's told for a plain table" {
  expect saved_size(five_categories) == 4_188_794
  expect saved_size(five_categories, 8) == 15_358_712
  expect saved_size([9_900_000, 100_000]) == 1_396_290
  expect saved_size(zipf_counts(200_000)) == 1_334_872
  expect saved_size([999_999, 1]) == 142_045
  expect saved_size([0, 1000, 0]) == 42 and saved_size([1 << 31]) == 42
  expect saved_size([]) == 34 and saved_size([0]) == 34
}

test "the size that's told for a weighted table is within its limit" {
  expect saved_size(five_categories, 0, :weighted) <= 1_100_000
  expect saved_size(five_categories, 8, :weighted) <= 12_400_000
  expect saved_size([9_900_000, 100_000], 0, :weighted) <= 160_000
  expect saved_size(zipf_counts(200_000), 0, :weighted) <= 1_100_000
  expect saved_size([999_999, 1], 0, :weighted) <= 1000
  expect saved_size(List.filled(16, 62_500), 0, :weighted) == 568_139
  expect saved_size([], 0, :weighted) == 34 and saved_size([1 << 31], 0, :weighted) == 42
}

test "a size is told for as many keys as a table can have" {
  counts: List<Int> =
    each([(1 << 31) - 1, 1], [1 << 30, 1 << 29, 1 << 28, 1 << 28], zipf_counts(365_000_000))
  bits = each(0, 32)
  expect saved_size(counts, bits, :weighted) < saved_size(counts, bits)
}

test "no size is told for a negative count, or for too many keys" {
  kind = each(Kind.all)
  expect saved_size([5, -1], 0, kind) fails :negative_count
  expect saved_size([1 << 31, 1, Int.min_value()], 0, kind) fails :negative_count
  expect saved_size([1 << 31, 1], 0, kind) fails :too_many_keys
  expect saved_size([1, Int.max_value(), Int.max_value()], 0, kind) fails :too_many_keys
  expect saved_size([1 << 31, 1], 0, kind, default_count: -1) fails :negative_count
  expect saved_size(
    [1],
    0,
    kind,
    default_count: each(1 << 31, Int.max_value()),
  ) fails :too_many_keys
}

// The message that `saved_size` fails with, or none if it succeeds.
fn size_failure(counts: [Int], kind: Kind) -> Text? {
  _ = saved_size(counts, kind: kind) catch e { return "{e}" }
  none
}

test "the failure says why no size is told" {
  kind = each(Kind.all)
  expect size_failure([5, -1], kind) == "a value can't have a negative number of keys"
  expect size_failure([2_147_483_648, 1], kind) == "a table can't have more than 2,147,483,648 keys"
}

test "the size that's told is the size that's saved" (scales: Scales, bits: FingerprintBits) {
  counts = counts_of(scales)
  names = numbered("name", counts.sum())
  kind = each(Kind.all)
  built = build(entries_with(names, counts), some_seeds, bits, kind)
  expect built.to_bytes().size == saved_size(counts, bits, kind)
}

test "with a default, each key returns its value, and the size is the one that's told" (
  scales: Scales,
  default_scale: Scale,
  bits: FingerprintBits,
  seed: u64,
) {
  (counts, default_count) = (counts_of(scales), (1 << default_scale) - 1)
  names = numbered("name", counts.sum() + default_count)
  var entries = entries_with(names, counts + [default_count]), rng = random.new(seed)
  entries += copy entries[entries.size / 2..]
  rng.shuffle(edit entries)

  kind = each(Kind.all)
  built = build(entries, [seed] + some_seeds, bits, kind, default: counts.size)
  expect entries.all(entry => built.get(entry.key) == entry.value)
  expect built.key_count == names.size

  saved = built.to_bytes()
  expect saved.size == saved_size(counts, bits, kind, default_count)
  expect Table.from_bytes(saved) == built
}

test "weighting never adds to the size, and the counts' order and zeros don't change it" (
  scales: Scales,
  bits: FingerprintBits,
  seed: u64,
) {
  factor = each(1, 3, 100_000)
  counts = counts_of(scales).map(count => count * factor)
  size = saved_size(counts, bits, :weighted)
  expect size <= saved_size(counts, bits)

  var shuffled = counts + [0, 0], rng = random.new(seed)
  rng.shuffle(edit shuffled)
  expect saved_size(shuffled, bits, :weighted) == size
}

fn weighted_size(entries: [Entry], seeds: [u64]) -> Int {
  build(entries, seeds, 0, :weighted).to_bytes().size
}

test "a weighted table's size doesn't depend on repeats, order, long names or seeds" {
  set_time_limit(120s)
  size = saved_size([99_000, 1000], 0, :weighted)
  expect saved_size([1000, 0, 99_000], 0, :weighted) == size

  names = numbered("name", 100_000)
  var entries = entries_with(names, [99_000, 1000])
  expect weighted_size(entries, some_seeds) == size
  expect weighted_size(entries + entries[99_000..].repeat(199), some_seeds) == size
  expect weighted_size(entries, some_seeds.map(seed => seed + 10)) == size

  longer = names.map(name => name + "x".repeat(100))
  expect weighted_size(entries_with(longer, [99_000, 1000]), some_seeds) == size

  var rng = random.new(1)
  rng.shuffle(edit entries)
  expect weighted_size(entries, some_seeds) == size
}

test "the size that's told allows for a default's bits, unless a number is given" {
  kind = each(Kind.all)
  expect saved_size([1000], kind: kind, default_count: 0) == 1356
  expect saved_size([1000], kind: kind) == 42
  expect saved_size([1000], 0, kind, default_count: 0) == 54
}

test "a default is sifted out whichever of the values with the same count it is" {
  names = numbered("name", 9010)
  entries = entries_with(names, [3000, 3000, 3000, 10])
  kind = each(Kind.all)
  built = build(entries, some_seeds, 8, kind, default: each(0, 1, 2))
  expect entries.all(entry => built.get(entry.key) == entry.value)
  expect built.byte_size() == saved_size([3000, 3000, 10], 8, kind, default_count: 3000)
  expect built.byte_size() < saved_size([3000, 3000, 3000, 10], 8, kind)
}

test "a default adds at most 12 bytes, and weighting adds nothing to that" (
  scales: Scales,
  default_scale: Scale,
  bits: FingerprintBits,
) {
  factor = each(1, 3, 100_000)
  counts = counts_of(scales).map(count => count * factor)
  default_count = (1 << default_scale) / 2 * factor
  kind = each(Kind.all)
  size = saved_size(counts, bits, kind, default_count)
  expect size <= saved_size(counts + [default_count], bits, kind) + 12
  expect size <= saved_size(counts, bits, :plain, default_count)
}

test "a table is about the size of its other entries, whether its default is common or rare" {
  others: List<Int> = each(five_categories[1..], [1_000_000], zipf_counts(200_000))
  (bits, kind) = (each(8, 32), each(Kind.all))
  size = saved_size(others, bits, kind, default_count: each(0, 1, 100_000, 9_000_000))
  expect size <= saved_size(others, bits, kind) * 101 / 100
}

test "keys that have the default pay for no fingerprints, and are still counted" {
  names = numbered("name", 100_000)
  entries = entries_with(names, [99_000, 1000])
  kind = each(Kind.all)
  built = or_loaded(build(entries, some_seeds, 32, kind, default: 0))
  size = built.to_bytes().size
  expect size <= 6000 and size == saved_size([1000], 32, kind, default_count: 99_000)
  expect built.key_count == 100_000 and built.bits_per_key() == F64(size * 8) / 100_000.0
  expect entries.all(entry => built.get(entry.key) == entry.value)
}

test "if every key has the default, the table takes next to no room" {
  names = numbered("name", 1000)
  entries = names.map(name => Entry { key: name, value: 5 })
  built = or_loaded(build(entries, some_seeds, 8, each(Kind.all), default: 5))
  expect (names + numbered("stranger", 1000)).all(name => built.get(name) == 5)
  expect built.key_count == 1000 and built.to_bytes().size <= 100
  expect built.false_accept_chance() == 0.0
}

test "bits per key is the size of all that's saved, however long the keys are" {
  names = numbered("long".repeat(each(0, 100)), 1000)
  built = build(entries_of(names, 4), some_seeds, 6)

  // There are 1,302 cells of 8 bits, 4 values, the header and the checksum.
  expect built.to_bytes().size == 1302 + 32 + 30 + 4
  expect built.bits_per_key() == 10.944
}

test "a table of no keys has no finite size for each" {
  expect build([], some_seeds).bits_per_key() == F64.infinity()
}

test "a table of no keys takes 64 bytes with a default" {
  kind = each(Kind.all)
  built = build([], some_seeds, kind: kind, default: -7)
  expect built.to_bytes().size == 64 and saved_size([], kind: kind, default_count: 0) == 64
  expect built.kind() == :plain and built.bits_per_key() == F64.infinity()
}
