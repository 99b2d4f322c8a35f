import ./helpers { Edits, WorldSize, make_edits, plain_differences }

test "differences turn one world into the other" (size: WorldSize, earlier: Edits, later: Edits) {
  var world = List.filled(size.bytes, u8(0))
  make_edits(edit world, earlier)
  var target = copy world
  make_edits(edit target, later)

  expect apply_differences(plain_differences(world, target), edit world)
  expect world == target
}

test "a gap of more than 127 pages" {
  var world = List.filled(200 * page_size, u8(0))
  var target = copy world
  target[199 * page_size] = 1
  expect apply_differences(plain_differences(world, target), edit world)
  expect world == target
}

// Whether differences fit a world of one page and two bytes.
fn fits(differences: [u8]) -> Bool {
  var world = [u8(0); page_size + 2]
  apply_differences(differences, edit world)
}

const last_byte: List<u8> = [1, 1, 0, 0, 0, 0b10, 0, 7]

test "differences that are cut short are refused" {
  expect fits(last_byte)
  expect not fits(last_byte[..each(1..8)])
  expect not fits([0x80])
}

test "differences that reach outside the world are refused" {
  expect not fits([1, 1, 0, 0, 0, 0b100, 0, 7])          // A byte too far.
  expect not fits([1, 2, 0, 0, 0, 1, 0, 7])              // A row too far.
  expect not fits([2, 1, 0, 0, 0, 1, 0, 7])              // A page too far.
  expect not fits(last_byte + [0, 1, 0, 0, 0, 1, 0, 7])  // A page after the last.
  expect not fits([0xff, 0xff, 0xff, 0xff, 0xff, 0xff, 0xff, 0xff, 0xff, 1, 1, 0, 0, 0, 1, 0, 7])
}
