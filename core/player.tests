fn sent(ticks: [Tick]) -> Player {
  var player = Player.new()
  for tick in ticks { player.note_sent(MatchId(1), tick) }
  player
}

test "late and repeated acknowledgments change nothing" {
  var player = sent([0, 1, 2, 3])
  expect player.acknowledge(0) == :advanced
  expect player.acknowledge(2) == :advanced
  expect player.acknowledge(each(0, 1, 2)) == :outdated
  expect player.confirmed == 2
}

test "a tick that the player can't have doesn't block their real acknowledgments" {
  var player = sent([10, 11])
  expect player.acknowledge(each(Int.min_value(), -1, 9, 12, Int.max_value())) == :never_sent
  expect player.confirmed is none
  expect player.acknowledge(10) == :advanced
}

test "a player who was sent nothing can confirm nothing" {
  var player = Player.new()
  expect player.acknowledge(0) == :never_sent
}
