// Proves that one match's Updates, Packets and Players are no good in another.

import ../snapshots { Budget, History, Player, Update }

// Asks one History for the bytes of another's Update.
pub fn update_stays_in_its_match(
  edit builder: History,
  reader: History,
  edit player: Player,
) -> Size {
  // It only returns if they're of one match.
  claim reader.match_id() == (old builder).match_id()

  reader.bytes_of(builder.update_for(edit player)).size
}

// Asks one History for a packet that another gave.
pub fn packets_stay_in_their_match(
  edit builder: History,
  reader: History,
  edit player: Player,
  budget: Budget,
  index: Size,
) -> Size {
  // It only returns if they're of one match.
  claim reader.match_id() == (old builder).match_id()

  reader.packet_of(builder.packets_for(edit player, budget), index).size
}

pub fn equal_updates_are_of_one_match(
  edit first: History,
  edit second: History,
  edit first_player: Player,
  edit second_player: Player,
) -> Bool {
  // Updates of different matches are never equal, so a game can cache by Update.
  claim if result { (old first).match_id() == (old second).match_id() }

  first.update_for(edit first_player) == second.update_for(edit second_player)
}

// Takes a player from one History to another, after any acknowledgments.
pub fn player_stays_in_their_match(
  edit first: History,
  edit second: History,
  edit player: Player,
  acknowledgments: [Int],
) -> Update {
  // It only returns if they're of one match, so a confirmation never counts in another.
  claim (old second).match_id() == (old first).match_id()

  _ = first.update_for(edit player)
  for tick in acknowledgments { _ = player.acknowledge(tick) }
  second.update_for(edit player)
}
