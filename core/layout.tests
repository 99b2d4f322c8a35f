fn counts(settings: PacketSettings, update_size: UpdateSize) -> (Int, Int, Int) {
  cut = Layout.new(settings, update_size)
  (cut.data_count, cut.group_count, cut.spares_each)
}

// The data packets, the groups, and each group's spares.
test counts {
  PacketSettings {}, 28                          => (1, 1, 1)
  PacketSettings {}, 1153                        => (1, 1, 1)
  PacketSettings {}, 1154                        => (2, 1, 1)
  PacketSettings {}, 64 * 1153                   => (64, 1, 13)
  PacketSettings {}, 64 * 1153 + 1               => (65, 2, 7)
  PacketSettings { spare_percent: 0 }, 11_378    => (10, 1, 0)
  PacketSettings { spare_percent: 1 }, 11_378    => (10, 1, 1)
  PacketSettings { spare_percent: 100 }, 113_508 => (99, 2, 50)
  PacketSettings { size: 256 }, 11_378           => (55, 1, 11)
  PacketSettings { size: 65_507 }, 113_508       => (2, 1, 1)
}

test "the packets are as the rules say, when they're dealt one at a time" (
  settings: PacketSettings,
  whole_packets: u8,
  rest: u16,
) {
  room = settings.size - overhead
  update_size = Int(whole_packets) * room + Int(rest) % room + 1
  cut = Layout.new(settings, update_size)
  sizes = List.filled_by(cut.count(), number => cut.sent_size(number))
  expect cut.data_count == Int(whole_packets) + 1 and sizes[..cut.data_count].sum() == update_size
  expect sizes.all(size => 0 < size <= sizes[0] <= room)
  expect 64 * (cut.group_count - 1) < cut.data_count <= 64 * cut.group_count

  var data = List.filled(cut.group_count, 0), spares = List.filled(cut.group_count, 0)
  for number in 0..cut.count() {
    edit counted = if number < cut.data_count { data } else { spares }
    counted[number % cut.group_count] += 1
  }

  expect data == List.filled_by(cut.group_count, group => cut.data_in(group))
  share = (data.max() else 0) * settings.spare_percent
  expect spares.all(count => 100 * (count - 1) < share <= 100 * count)
}

test "there's room for a shorter update that has more packets than the longest" {
  settings = PacketSettings { size: 256, spare_percent: 11 }
  (shorter, longest) = (Layout.new(settings, 640 * 209), Layout.new(settings, 641 * 209))
  expect longest.count() < shorter.count() <= longest.most_packets()
}
