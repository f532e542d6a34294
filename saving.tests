// Saving and loading, and refusing damaged bytes. releases.tests has the tables that earlier
// releases saved.

import codec
import sim
import ./helpers { entries_of, entries_with, numbered, some_seeds }

test "a saved table loads as the same table" (
  model: Map<List<u8>, Int>,
  bits: FingerprintBits,
  seed: u64,
) {
  var entries = List<Entry>()
  for key, value in model { entries.push(Entry { key, value }) }
  built = build(entries, [seed] + some_seeds, bits)
  loaded = Table.from_bytes(built.to_bytes())
  expect loaded == built
  for key, value in model { expect loaded.get(key) == value }
}

test "loading takes room for the values, and none for the cells" {
  (key_count, value_count) = each((0, 0), (1, 1), (20_000, 3))
  built = build(entries_of(numbered("name", key_count), value_count), some_seeds, 32)

  // This has no spare room, so the cells would have to move if loading made the list any longer.
  var saved = built.to_bytes()
  saved.shrink_to_fit()

  var loaded: Table? = none
  allocated = sim.bytes_allocated(() => { loaded = Table.from_bytes(saved.take()) })
  expect allocated <= 8 * value_count
  expect loaded == built
}

test "loading a table of stages takes room for the values and stages, and none for the cells" {
  names = numbered("name", 20_000)
  kind = each(Kind.all)
  default: Int? = if kind == :plain { 0 } else { each(none, 1) }
  built = build(entries_with(names, [19_000, 600, 400]), some_seeds, 32, kind, default)
  var saved = built.to_bytes()
  saved.shrink_to_fit()

  var loaded: Table? = none
  allocated = sim.bytes_allocated(() => { loaded = Table.from_bytes(saved.take()) })
  expect allocated <= 8 * 3 + 32 * 4
  expect loaded == built and built.kind() == kind
}

fn plain_sample() -> List<u8> {
  build(entries_of(numbered("name", 9), 3), some_seeds, 5).to_bytes()
}

// If it's weighted and has no default, it has a stage of each role.
fn uneven_sample(kind: Kind, default: Int? = none) -> List<u8> {
  names = numbered("name", 600)
  build(entries_with(names, [594, 3, 3]), some_seeds, 1, kind, default).to_bytes()
}

fn samples() -> List<List<u8>> {
  [plain_sample(), uneven_sample(:weighted)]
    + Kind.all.flat_map(kind => [-7, 0].map(default => uneven_sample(kind, default)))
}

fn with_checksum_mended(take bytes: List<u8>) -> List<u8> {
  bytes.store_le32(bytes.size - 4, crc.crc32(0, bytes[..bytes.size - 4]))
  bytes
}

test "a weighted table says that it's in a version that earlier releases don't know" {
  var bytes = uneven_sample(:weighted)
  expect bytes[..5] == "KEYL".bytes + [2]

  bytes[4] = 5
  expect Table.from_bytes(with_checksum_mended(bytes)) fails :unknown_version(5)
}

test "a default is saved before the checksum, in a version that earlier releases don't know" {
  (kind, version) = each((Kind.plain, u8(3)), (Kind.weighted, u8(4)))
  var expected = uneven_sample(kind)
  expected[4] = version
  expected.truncate(expected.size - 4)
  expected.extend(try codec.from_hex("f9ffffffffffffff" + "00000000" + "00000000"))
  expect uneven_sample(kind, -7) == with_checksum_mended(expected)
}

// The message that loading fails with, or none if it succeeds.
fn load_failure(bytes: [u8]) -> Text? {
  _ = Table.from_bytes(copy bytes) catch e { return "{e}" }
  none
}

test load_failure {
  ""       => "these bytes aren't a saved table"
  "KEYL"   => "the saved table is damaged or incomplete"
  "KEYL\0" => "the table is in version 0 of the format, and only versions 1 to 4 can be read"
}

test "any flipped bit is refused" {
  saved = each(samples())
  for bit in 0..saved.size * 8 {
    var bytes = copy saved
    bytes[bit / 8] ^= u8(1) << (bit % 8)
    match bit / 8 {
      0..=3 => expect Table.from_bytes(bytes) fails :not_a_table
      4 if bytes[4] is not 1..=4 => expect Table.from_bytes(bytes) fails :unknown_version(_)
      else => expect Table.from_bytes(bytes) fails :damaged
    }
  }
}

test "a table that's cut short or has more after it is refused" {
  saved = each(samples())
  for size in 0..4 { expect Table.from_bytes(saved[..size]) fails :not_a_table }
  for size in 4..saved.size { expect Table.from_bytes(saved[..size]) fails :damaged }
  expect Table.from_bytes(saved + [0]) fails :damaged
}

test "an impossible header is refused, even with the right checksum" {
  var bytes = plain_sample()
  bytes.store_le32(each(14, 18, 22, 26), each(0, 0xffff_ffff))
  expect Table.from_bytes(with_checksum_mended(bytes)) fails :damaged
}

test "cells that are too narrow for the values' codes are refused" {
  var bytes = plain_sample()
  bytes[5] = 0
  bytes.remove_range(header_size + 3 * value_size, bytes.size - checksum_size)
  expect Table.from_bytes(with_checksum_mended(bytes)) fails :damaged
}

test "an impossible weighted table is refused, even with the right checksum" {
  var bytes = uneven_sample(:weighted)
  expect Table.from_bytes(bytes).kind() == :weighted

  // Its stages are a fingerprint, a filter and two digits.
  (at, byte) = each(
    (4, 1),  // The version
    (5, 1),
    (17, 0xff),  // The number of keys
    (18, 2),     // The number of values
    (22, 3),     // The number of stages
    (22, 0xff),
    (29, 0xff),
    (54, 3),   // The fingerprint's role
    (55, 33),  // Its width
    (55, 2),
    (64, 0),  // Its number of windows
    (68, 0),  // The filter's role
    (68, 2),
    (70, 1),  // Its first rank
    (98, 0),  // The last digit's first rank
    (98, 2),
  )

  bytes[at] = u8(byte)
  expect Table.from_bytes(with_checksum_mended(bytes)) fails :damaged
}

test "a default that's missing or has too many keys is refused, even with the right checksum" {
  var missing = each(build([], some_seeds).to_bytes(), plain_sample(), uneven_sample(:weighted))
  missing[4] += 2
  expect Table.from_bytes(with_checksum_mended(missing)) fails :damaged

  var too_many = uneven_sample(each(Kind.all), -7)
  too_many.store_le32(too_many.size - 8, each(601, 0xffff_ffff))
  expect Table.from_bytes(with_checksum_mended(too_many)) fails :damaged
}
