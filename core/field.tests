// Long multiplication without carries, and then the remainder by x^8 + x^4 + x^3 + x^2 + 1.
fn plain_times(a: u8, b: u8) -> u8 {
  var product = u32(0)
  for bit in 0..8 {
    if ((b >> bit) & 1) == 1 { product ^= u32(a) << bit }
  }

  for bit in reverse 8..16 {
    if ((product >> bit) & 1) == 1 { product ^= u32(0x11d) << (bit - 8) }
  }

  u8(product)
}

test "every product is the one that long multiplication gives" {
  bytes = List.filled_by(256, byte => u8(byte))
  for factor in bytes {
    expect bytes.all(byte => times(factor, byte) == plain_times(factor, byte))

    var sums = copy bytes
    add_multiple(edit sums, bytes, factor)
    expect sums == bytes.map(byte => byte ^ plain_times(factor, byte))
  }
}

test "every byte but 0 has an inverse" {
  for byte in 1..256 { expect plain_times(u8(byte), inverse(u8(byte))) == 1 }
}
