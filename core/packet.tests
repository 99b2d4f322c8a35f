const settings = PacketSettings {}

fn sample_label() -> Label {
  Label { match_id: MatchId(7), tick: 5, baseline: 3, layout: Layout.new(settings, 1155) }
}

// The last of two data packets.
fn sample() -> List<u8> {
  var bytes = List.filled(overhead + 2, u8(0))
  write(sample_label(), 1, [8, 9], edit bytes)
  bytes
}

test "a packet has the bytes that the format gives, and reads back" {
  bytes = sample()
  expect bytes.le32(0) == crc.crc32c(0, bytes[4..])
  expect List.filled_by(5, field => bytes.load_le64(4 + 8 * field)) == [5, 3, 7, 1155, 1]
  expect bytes[44..] == [0xb0, 4, 20, 8, 9]
  expect parse(bytes, settings) == (sample_label(), 1)
}

test "a packet isn't read with other settings, even where they'd cut its update the same way" {
  var bytes = List.filled(overhead + 1, u8(0))
  write(
    Label { ..sample_label(), baseline: none, layout: Layout.new(settings, 1) },
    0,
    [8],
    edit bytes,
  )
  expect parse(bytes, settings) is some((label, 0)) and label.baseline is none
  expect parse(bytes, PacketSettings { size: 1201 }) is none
  expect parse(bytes, PacketSettings { spare_percent: 21 }) is none
}

test "a header that makes no sense is refused, though its checksum is right" {
  (at, value) = each(
    (4, -1),
    (12, -2),
    (28, 0),
    (28, 1156),
    (28, Int.max_value()),
    (36, -1),
    (36, 0),
    (36, 3),
    (36, Int.max_value()),
  )
  var bytes = sample()
  bytes.store_le64(at, u64.wrap(value))
  bytes.store_le32(0, crc.crc32c(0, bytes[4..]))
  expect parse(bytes, settings) is none
}
