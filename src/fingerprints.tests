// NH, a pair of words at a time.
fn plain_nh(bytes: [u8], key: [u8]) -> u64 {
  var padded = copy bytes, sum = u64(0)
  padded.grow_to(bytes.size.round_up(row_bytes), 0)
  for at in 0..padded.size by 8 {
    words = (padded.load_le64(at) +% key.load_le64(at)).le_bytes()
    sum = sum +% u64(words.load_le32(0)) * u64(words.load_le32(4))
  }

  sum
}

test "a fingerprint is NH, under the key and under the key moved along" (size: u8) {
  (key, bytes) = (Key.random(size), Random.bytes(size))
  expect key.fingerprint(bytes) == Fingerprint {
    first: plain_nh(bytes, key.bytes),
    second: plain_nh(bytes, key.bytes[row_bytes..]),
  }
}

test "a change to any one bit shows" {
  key = Key.random(150)
  gray = List.filled(each(1, 64, 150), each(u8(0), 128, 255))
  for bit in 0..8 * gray.size {
    var changed = copy gray
    changed[bit / 8] ^= u8(1) << (bit % 8)
    expect key.fingerprint(changed) != key.fingerprint(gray)
  }
}

test "moving a byte shows, though it leaves their sum as it was" {
  key = Key.random(150)
  seen = Set.of(List.filled_by(150, at => {
    print = key.fingerprint(List.filled_by(150, i => if i == at { u8(255) } else { 128 }))
    (print.first, print.second)
  }))

  expect seen.size == 150
}

test "each key is a new one" {
  expect Key.random(1).fingerprint("a") != Key.random(1).fingerprint("a")
}
