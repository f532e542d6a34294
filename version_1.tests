// Reads version 1 of the saved format one bit at a time, for the tests to compare with. Devices
// hold tables in this format, so this file must never change to follow the package. It shares no
// code with the package, apart from std's SipHash, which the saved tables in the tests pin.

import siphash

pub fn number_at(bytes: [u8], at: Int, size: Int) -> u64 {
  var number = u64(0)
  for byte in reverse bytes[at..at + size] { number = number * 256 + byte }
  number
}

// SplitMix64's finalizer.
pub fn mix(number: u64) -> u64 {
  once = (number ^ (number >> 30)) *% 0xbf58_476d_1ce4_e5b9
  twice = (once ^ (once >> 27)) *% 0x94d0_49bb_1331_11eb
  twice ^ (twice >> 31)
}

pub fn cells_of(hash: u64, segment_size: Int, window_count: Int) -> List<Int> {
  whole = i128(1) << 64
  window = i128(hash) * window_count / whole
  fractions = [i128(hash) * window_count % whole, i128(mix(hash)), i128(mix(hash).rotate_left(32))]
  List.filled_by(3, i => Int((window + i) * segment_size + fractions[i] * segment_size / whole))
}

pub fn get(saved: [u8], key: [u8]) -> Int? {
  width = Int(saved[5])
  value_count = Int(number_at(saved, 18, 4))
  packed = saved[30 + 8 * value_count..]

  var sip_key = [u8(0); 16]
  sip_key[..8].copy_from(saved[6..14])
  hash = siphash.siphash13(sip_key, 0, key)

  var code = mix(hash +% 0x9e37_79b9_7f4a_7c15) % u64(2).pow(width)
  for cell in cells_of(hash, Int(number_at(saved, 22, 4)), Int(number_at(saved, 26, 4))) {
    for bit in 0..width {
      at = cell * width + bit
      code ^= u64((packed[at / 8] >> (at % 8)) & 1) << bit
    }
  }

  if code < value_count { Int.wrap(number_at(saved, 30 + 8 * Int(code), 8)) } else { none }
}
