// Tables that earlier releases saved still load, and devices that have those releases can read
// what's saved today.

import codec
import random
import ./helpers { Scales, counts_of, entries_of, entries_with, numbered, some_seeds }
import ./keyless { Entry, FingerprintBits, Kind, Table, build }
import ./version_1
import ./version_2

// Devices hold tables that were saved by earlier releases. If this fails, the format or the hashing
// has changed, and needs a new version.
test "a table that was saved in version 1 still gives its answers" {
  header = "4b45594c"
    + "01"
    + "07"
    + "0807060504030201"
    + "03000000"
    + "03000000"
    + "08000000"
    + "01000000"
  values = "0700000000000000" + "feffffffffffffff" + "2c01000000000000"
  packed = "00001ac00700000080040000000000000000000000"
  loaded = Table.from_bytes(try codec.from_hex(header + values + packed + "fc7b3337"))
  expect loaded.get("heron") == 7 and loaded.get("otter") == -2
  expect loaded.get("a rather longer name") == 300 and loaded.get("gull") is none
}

// It has 26 windows, and was saved by the first release. Don't make it again from later code.
const saved_with_windows: [u8] = embed "golden/version_1_windows.keyl"

test "a table of many windows that was saved in version 1 still gives its answers" {
  loaded = Table.from_bytes(saved_with_windows)
  expect loaded.seed == 0xfedc_ba98_7654_3210 and loaded.key_count == 20_000
  expect loaded.kind() == :plain and loaded.default_value() is none
  for i, name in numbered("name", 20_000) { expect loaded.get(name) == i % 3 }

  strangers = numbered("stranger", 1000)
  expect strangers.count(name => loaded.get(name) is not none) == 379
  for name in strangers {
    expect loaded.get(name) == version_1.get(saved_with_windows, name)
  }
}

test "a plain table is built byte for byte as the first release built it" {
  built = build(entries_of(numbered("name", 20_000), 3), [0xfedc_ba98_7654_3210], 1)
  expect built.to_bytes() == saved_with_windows
}

type ValueCount = Int where 1 <= it <= 300

test "what's saved today is read rightly by a device that knows version 1" (
  value_count: ValueCount,
  bits: FingerprintBits,
  seed: u64,
) {
  names = numbered("name", each(300, 20_000))
  built = build(entries_of(names, value_count), [seed] + some_seeds, bits)
  saved = built.to_bytes()
  for i, name in names[..300] { expect version_1.get(saved, name) == i % value_count }
  for name in numbered("stranger", 100) { expect version_1.get(saved, name) == built.get(name) }
}

// It has a stage of each role, and was saved by the first release that had weighted tables. Don't
// make it again from later code.
const saved_weighted: [u8] = embed "golden/version_2.keyl"

test "a table that was saved in version 2 still gives its answers" {
  loaded = Table.from_bytes(saved_weighted)
  expect loaded.kind() == :weighted and loaded.seed == 0xfedc_ba98_7654_3210
  expect loaded.default_value() is none

  names = numbered("name", 25_000)
  for entry in entries_with(names, [500, 22_000, 500, 1400, 300, 290, 10]) {
    expect loaded.get(entry.key) == entry.value
  }

  for name in numbered("stranger", 1000) {
    expect loaded.get(name) == version_2.get(saved_weighted, name)
  }
}

test "a weighted table is built byte for byte as it was before there were defaults" {
  names = numbered("name", 25_000)
  entries = entries_with(names, [500, 22_000, 500, 1400, 300, 290, 10])
  expect build(entries, [0xfedc_ba98_7654_3210], 1, :weighted).to_bytes() == saved_weighted
}

test "each key returns its value from a weighted table, also on a device that knows version 2" (
  scales: Scales,
  bits: FingerprintBits,
  seed: u64,
) {
  // The first value is common enough that weighting always saves room.
  counts = [20_000, 1] + counts_of(scales)
  names = numbered("name", counts.sum())
  var entries = entries_with(names, counts), rng = random.new(seed)
  for edit entry in entries { entry.value = Int.wrap(seed) ^ entry.value }
  rng.shuffle(edit entries)

  built = build(entries, [seed] + some_seeds, bits, :weighted)
  expect built.kind() == :weighted and built.key_count == names.size
  expect entries.all(entry => built.get(entry.key) == entry.value)

  saved = built.to_bytes()
  expect Table.from_bytes(saved) == built
  for entry in entries[..300] { expect version_2.get(saved, entry.key) == entry.value }
  for name in numbered("stranger", 100) { expect version_2.get(saved, name) == built.get(name) }
}

test "a table in version 3 is built byte for byte as it first was, and still gives its answers" {
  header = "4b45594c0309010000000000000002000000020000000800000001000000"
  values = "0100000000000000" + "0200000000000000"
  packed = "00ce0100000000808a000000000000000000000000000000000000"
  default = "0000000000000000" + "00000000"
  saved = try codec.from_hex(header + values + packed + default + "1bf427a0")
  expect saved.size == 89

  entries = [Entry { key: "heron", value: 1 }, Entry { key: "otter", value: 2 }]
  expect build(entries, some_seeds, kind: each(Kind.all), default: 0).to_bytes() == saved

  loaded = Table.from_bytes(saved)
  expect loaded.get("heron") == 1 and loaded.get("otter") == 2 and loaded.get("teapot") == 0
}

// These sift out their default, and were saved by the first release that had defaults. Don't make
// them again from later code.
const saved_sifted_plain: [u8] = embed "golden/version_4_plain.keyl"
const saved_sifted_weighted: [u8] = embed "golden/version_4_weighted.keyl"

test "a table that was saved in version 4 still gives its answers" {
  (saved, kind, tallies) = each(
    (saved_sifted_plain, Kind.plain, [18, 952, 15, 15]),
    (saved_sifted_weighted, Kind.weighted, [0, 940, 60, 0]),
  )

  loaded = Table.from_bytes(saved)
  expect loaded.kind() == kind and loaded.default_value() == 1 and loaded.key_count == 5000

  names = numbered("name", 5000)
  expect entries_with(names, [10, 4000, 980, 10]).all(entry => loaded.get(entry.key) == entry.value)

  strangers = numbered("stranger", 1000)
  for value, tally in tallies {
    expect strangers.count(name => loaded.get(name) == value) == tally
  }
}

test "a table with a default and a number of bits is built byte for byte as it first was" {
  (saved, kind) = each((saved_sifted_plain, Kind.plain), (saved_sifted_weighted, Kind.weighted))
  names = numbered("name", 5000)
  entries = entries_with(names, [10, 4000, 980, 10])
  expect build(entries, [0xfedc_ba98_7654_3210], 4, kind, default: 1).to_bytes() == saved
}
