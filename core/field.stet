// Arithmetic on bytes in which any but 0 can be divided by, which is known as GF(256). To add or
// subtract is to XOR.

part proofs/field

// Every byte but 0 is a power of 2, and there are this many.
const order = 255

pub fn times(a: u8, b: u8) -> u8 {
  claim never panics
  claim result == product(a, b)

  if a == 0 or b == 0 { 0 } else { powers[Int(logs[a]) + Int(logs[b])] }
}

// What a byte has to be multiplied by to make 1. Nothing does that to 0, which gives 0.
pub fn inverse(a: u8) -> u8 {
  claim never panics
  claim result == reciprocal(a)

  if a == 0 { 0 } else { powers[order - Int(logs[a])] }
}

// Proofs use these two, so that they only see the laws in proofs/field.stet and not the tables.
pub spec fn product(a: u8, b: u8) -> u8 {
  opaque

  claim (result == 0) == (a == 0 or b == 0)

  if a == 0 or b == 0 { 0 } else { powers[(Int(logs[a]) + Int(logs[b])) % order] }
}

pub spec fn reciprocal(a: u8) -> u8 {
  opaque
  if a == 0 { 0 } else { powers[order - Int(logs[a])] }
}

// Adds each of some bytes, times a factor, to its sum. The two lookups are a shuffle each.
pub simd fn add_multiple(edit sums: [u8], bytes: [u8], factor: u8) {
  require sums.size == bytes.size
  claim never panics
  claim every at in 0..sums.size { sums[at] == (old sums)[at] ^ product(factor, bytes[at]) }

  var low = [u8(0); 16], high = [u8(0); 16]
  low.copy_from(products[factor].low)
  high.copy_from(products[factor].high)
  for at, byte in bytes { sums[at] ^= low[byte & 15] ^ high[byte >> 4] }
}

fn doubled(a: u8) -> u8 {
  (a <<% 1) ^ if a >= 0x80 { 0x1d } else { 0 }
}

// This goes round twice, so that a sum of two logarithms is an index.
const powers: Powers = list_powers()
const logs: Logs = list_logs()

// The build checks what these types say of every entry.
type Powers = [u8; 512]
  where it[0] == 1,
    every exponent in 0..511 { it[exponent + 1] == doubled(it[exponent]) },
    every exponent in 0..512 { it[exponent] != 0 and it[exponent] == it[exponent % order] }

type Logs = [u8; 256]
  where every byte in 0..256 { it[byte] < order and (byte == 0 or powers[it[byte]] == byte) },
    every exponent in 0..order { it[powers[exponent]] == exponent }

// A factor's product with each value of a byte's low half, and of its high half.
data Products { low: [u8; 16], high: [u8; 16] }

const products: AllProducts = list_products()

type AllProducts = [Products; 256]
  where every factor in 0..256 {
    every byte in 0..256 { it[factor].gives(u8(factor), u8(byte)) }
  }

fn Products.gives(self, factor: u8, byte: u8) -> Bool {
  (@low[byte & 15] ^ @high[byte >> 4]) == times(factor, byte)
}

fn list_powers() -> [u8; 512] {
  var all = [u8(1); 512]
  for exponent in 1..all.size { all[exponent] = doubled(all[exponent - 1]) }
  all
}

fn list_logs() -> [u8; 256] {
  var all = [u8(0); 256]
  for exponent in 0..order { all[powers[exponent]] = u8(exponent) }
  all
}

fn list_products() -> [Products; 256] {
  var all = [Products { low: [0; 16], high: [0; 16] }; 256]
  for factor in 0..256 {
    for half in 0..16 {
      all[factor].low[half] = times(u8(factor), u8(half))
      all[factor].high[half] = times(u8(factor), u8(16 * half))
    }
  }

  all
}
