import random
import ./layout { PacketSettings }

// What each of an update's packets carries.
fn cut_up(cut: Layout, update: [u8]) -> List<List<u8>> {
  var pieces = Pieces.new(cut)
  pieces.cut_up(cut, update)
  List.filled_by(cut.count(), number => copy pieces.sent(number))
}

test "the spares of two pieces lie on the line through them" {
  update = List.filled(209, u8(5)) + [4]
  sent = cut_up(Layout.new(PacketSettings { size: 256, spare_percent: 100 }, update.size), update)

  // The first bytes lie on 5 + x, and the rest on 5 + 5x, since the padding is zeros.
  expect sent.map(piece => piece[0]) == [5, 4, 7, 6]
  expect sent[2][1..] == List.filled(208, u8(15)) and sent[3][1..] == List.filled(208, u8(10))
}

test "any five of ten pieces give the update, and no four do" {
  var rng = random.new(1)
  update = rng.bytes(900)
  cut = Layout.new(PacketSettings { size: 256, spare_percent: 100 }, update.size)
  sent = cut_up(cut, update)
  var pieces = Pieces.new(cut)
  for arrived in 0..1 << 10 {
    pieces.bytes.fill(0xee)
    pieces.start(cut)
    for number in 0..10 {
      if ((arrived >> number) & 1) == 1 { pieces.add(number, sent[number]) }
    }

    expect pieces.is_finished() == (arrived.count_ones() >= 5)
    if pieces.is_finished() {
      pieces.fill_in(cut.data_count)
      expect pieces.update() == update
    }
  }
}

// Counts on both sides of a group's end.
table DataCount | packets: Size {
  one           | 1
  few           | 7
  one_group     | 64
  over_a_group  | 65
  two_groups    | 128
  uneven_groups | 131
}

test "an update is finished just when each group has enough, in any order and with repeats" (
  data: DataCount,
  spare_percent: layout.Percent,
  seed: u32,
) {
  var rng = random.new(seed)
  update = rng.bytes(209 * data.packets - rng.below(209))
  cut = Layout.new(PacketSettings { size: 256, spare_percent }, update.size)
  sent = cut_up(cut, update)

  var pieces = Pieces.new(Layout.new(cut.settings, 209 * 131))
  pieces.bytes.fill(0xee)
  pieces.start(cut)
  var arrived = List.filled(cut.group_count, Set<Int>())
  while not pieces.is_finished() {
    number = rng.below(sent.size)
    pieces.add(number, sent[number])
    arrived[number % cut.group_count].add(number)
    expect pieces.is_finished()
      == every group, numbers in arrived { numbers.size >= cut.data_in(group) }
  }

  pieces.fill_in(cut.data_count)
  expect pieces.update() == update
}
