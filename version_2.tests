// Reads version 2 of the saved format one bit at a time, for the tests to compare with. Like
// version_1.tests, it must never change to follow the package, and shares only SipHash with it.

import siphash
import ./version_1 { cells_of, mix, number_at }

const golden_ratio: u64 = 0x9e37_79b9_7f4a_7c15

pub fn get(saved: [u8], key: [u8]) -> Int? {
  var sip_key = [u8(0); 16]
  sip_key[..8].copy_from(saved[6..14])
  code = try rank_of(saved, siphash.siphash13(sip_key, 0, key))
  Int.wrap(number_at(saved, 30 + 8 * code, 8))
}

fn rank_of(saved: [u8], key_hash: u64) -> Int? {
  stage_count = Int(number_at(saved, 22, 8))
  stages = saved[30 + 8 * Int(number_at(saved, 18, 4))..]
  var rank = 0, row_start = 14 * stage_count
  for number in 0..stage_count {
    stage = stages[14 * number..]
    (role, width, first) = (stage[0], Int(stage[1]), Int(number_at(stage, 2, 4)))
    (segment_size, window_count) = (Int(number_at(stage, 6, 4)), Int(number_at(stage, 10, 4)))
    if rank < first { return rank }

    hash = mix(key_hash +% u64(256 * number + stages[row_start]) *% golden_ratio)
    var word = mix(hash +% golden_ratio) % u64(2).pow(width)
    for cell in cells_of(hash, segment_size, window_count) {
      for bit in 0..width {
        at = cell * width + bit
        word ^= u64((stages[row_start + 1 + at / 8] >> (at % 8)) & 1) << bit
      }
    }

    if role == 0 and word != 0 { return none }
    if role == 1 and word != 0 { return first }
    if role == 2 {
      rank = first + (rank - first) * Int(2).pow(width) + Int(word)
    }

    row_start += 1 + ((window_count + 2) * segment_size * width).ceil_div(8)
  }

  rank
}
