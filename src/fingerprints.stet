// Tells whether some bytes are the same as they were, without keeping them.
//
// This is the NH hash of UMAC (RFC 4418), taken twice with the key moved along. Under a random key,
// any two different runs of bytes of one size have the same fingerprint with a chance of at most
// 1 in 2^64. The key never leaves the process, so no change can be chosen to get past it.
import cpu/simd512

const row_pairs = 8
const row_bytes = 8 * row_pairs

// Each u64 is a pair of 32-bit words.
type Row = [u64; row_pairs]

pub data Fingerprint { first: u64 = 0, second: u64 = 0 }

pub type Key { bytes: List<u8> }

// Returns a key for runs of up to that many bytes.
pub fn Key.random(most_bytes: Size) -> Key {
  Key { bytes: Random.bytes(most_bytes.round_up(row_bytes) + row_bytes) }
}

inline fn load_row(bytes: [u8]) -> Row {
  require bytes.size == row_bytes

  var row = [u64(0); row_pairs]
  for k in 0..row_pairs { row[k] = bytes.load_le64(8 * k) }
  row
}

// UMAC adds the key to each word apart. Adding it to both at once is quicker, and just as safe: the
// sum is as random, and NH's bound holds whatever is carried into the high word.
inline fn mix(pair: u64, key: u64) -> u64 {
  sum = pair +% key
  (sum & 0xffff_ffff) * (sum >> 32)
}

// `key` is one row longer than `rows`.
simd fn sums_of(rows: [u8], key: [u8]) -> Fingerprint {
  require key.size == rows.size + row_bytes

  simd512.enable()

  var first = [u64(0); row_pairs], second = [u64(0); row_pairs]
  var own_key = load_row(key[..row_bytes])
  for index in 0..rows.size / row_bytes {
    row = load_row(rows.chunk(index, row_bytes))
    next_key = load_row(key.chunk(index + 1, row_bytes))
    for k in 0..row_pairs {
      first[k] = first[k] +% mix(row[k], own_key[k])
      second[k] = second[k] +% mix(row[k], next_key[k])
    }

    own_key = next_key
  }

  var total = Fingerprint {}
  for k in 0..row_pairs {
    total = total.plus(Fingerprint { first: first[k], second: second[k] })
  }

  total
}

inline fn Fingerprint.plus(self, other: Fingerprint) -> Fingerprint {
  Fingerprint { first: @first +% other.first, second: @second +% other.second }
}

pub fn Key.fingerprint(self, bytes: [u8]) -> Fingerprint {
  whole = bytes.size - bytes.size % row_bytes
  var total = Fingerprint {}
  if whole > 0 { total = sums_of(bytes[..whole], @bytes[..whole + row_bytes]) }
  if whole == bytes.size { return total }

  var last = [u8(0); row_bytes]
  last[..bytes.size - whole].copy_from(bytes[whole..])
  total.plus(sums_of(last, @bytes[whole..whole + 2 * row_bytes]))
}
