import random
import ./helpers { Edits, LargeSize, WorldSize, churn, make_edits, plain_apply, plain_differences }

// Applies differences to a world that's also their baseline, and as a full state, and compares both
// with the plain version.
fn apply_differences(differences: [u8], edit world: [u8]) -> Bool {
  var baseline = copy world, flips = RowLog.new(world.size, 2), patches = new_patches(world.size)
  baseline.grow_to(pages.count_for(world.size) * page_size, 0)
  var stale = List.filled(flips.block_count * block_pages, u32(0))
  var since = copy baseline, full = copy baseline, zeros = List.filled(world.size, u8(0))
  update = concat([[u8(0xee); header.size], differences])

  is_whole = plain_apply(differences, edit world) & plain_apply(differences, edit zeros)
  expect apply_since(update, world.size, baseline, edit stale, edit patches, edit since, edit flips)
    == is_whole
  expect apply_full(update, world.size, true, edit full, edit flips) == is_whole
  if is_whole {
    expect since[..world.size] == world and full[..world.size] == zeros
  }

  is_whole
}

test "differences turn one world into the other" (size: WorldSize, earlier: Edits, later: Edits) {
  var world = List.filled(size.bytes, u8(0))
  make_edits(edit world, earlier)
  var target = copy world
  make_edits(edit target, later)

  expect apply_differences(plain_differences(world, target), edit world)
  expect world == target
}

test "a large world's differences, whole or damaged, are read as the plain version reads them" (
  size: LargeSize,
  seed: u32,
) {
  var rng = random.new(seed), world = rng.bytes(size.bytes)
  var target = copy world
  for _ in 0..3 { churn(edit target, edit rng) }
  differences = plain_differences(world, target)

  // Damage is harder on the decoder in a page's head, and the first of those is at the start.
  for reach in [8, differences.size] {
    var damaged = copy differences, scratch = copy world
    if edit damaged.get(rng.below(reach + 1)) is some(byte) { byte = u8(rng.below(256)) }
    _ = apply_differences(damaged, edit scratch)
  }

  expect apply_differences(differences, edit world)
  expect world == target
}

test "a gap of more than 127 pages" {
  var world = List.filled(200 * page_size, u8(0))
  var target = copy world
  target[199 * page_size] = 1
  expect apply_differences(plain_differences(world, target), edit world)
  expect world == target
}

// Whether differences fit a world of one page and two bytes.
fn fits(differences: [u8]) -> Bool {
  var world = [u8(0); page_size + 2]
  apply_differences(differences, edit world)
}

const last_byte: List<u8> = [1, 1, 0, 0, 0, 0b10, 0, 7]

test "differences that are cut short are refused" {
  expect fits(last_byte)
  expect not fits(last_byte[..each(1..8)])
  expect not fits([0x80])
}

test "differences that reach outside the world are refused" {
  expect not fits([1, 1, 0, 0, 0, 0b100, 0, 7])          // A byte too far.
  expect not fits([1, 2, 0, 0, 0, 1, 0, 7])              // A row too far.
  expect not fits([2, 1, 0, 0, 0, 1, 0, 7])              // A page too far.
  expect not fits(last_byte + [0, 1, 0, 0, 0, 1, 0, 7])  // A page after the last.
  expect not fits([0xff, 0xff, 0xff, 0xff, 0xff, 0xff, 0xff, 0xff, 0xff, 1, 1, 0, 0, 0, 1, 0, 7])
}

test "any bytes are read as the plain version reads them" (size: WorldSize, bytes: List<u8>) {
  var world = List.filled(size.bytes, u8(9))
  _ = apply_differences(bytes, edit world)
  _ = apply_differences(concat([[u8(0), 3, 0, 0, 0], bytes]), edit world)
}

test "forms that the encoder never writes are still read" {
  expect fits([0, 0, 0, 0, 0])                    // A page with no rows.
  expect fits([1, 4, 0, 0, 0, 0, 0])              // A row past the end, with no bytes.
  expect fits([0x81, 0, 1, 0, 0, 0, 0b10, 0, 7])  // A number with a needless zero.
}

test "every mask of each half of a row is spread" {
  for mask in 0..256 {
    halves = mask | ((255 - mask) << 8)
    var world = List.filled(row_size, u8(0xff))
    target = List.filled_by(row_size, k => if ((halves >> k) & 1) == 1 { u8(k) } else { 0xff })
    expect apply_differences(plain_differences(world, target), edit world) and world == target
  }
}

test "a page of the largest size, cut short anywhere near its end" {
  var world = List.filled(2 * page_size, u8(0))
  differences = plain_differences(world, List.filled(page_size, u8(1)))
  expect differences.size == max_near_page_bytes
  expect not apply_differences(differences[..differences.size - each(1..20)], edit world)
}
