// Several matches at once, whose updates, Updates and Players get mixed up.
import snapshots { History, MatchId, Player, Replica }

const world_size = 1024
const ones = List.filled(world_size, u8(1))
const twos = List.filled(world_size, u8(2))

fn bytes_for(edit history: History, edit player: Player) -> List<u8> {
  update = history.update_for(edit player)
  copy history.bytes_of(update)
}

fn full_state(match_id: MatchId, tick: Size, world: [u8]) -> List<u8> {
  var history = History.new(match_id, tick, world), player = Player.new()
  bytes_for(edit history, edit player)
}

// A server whose world never changes, and one player.
type Room { world: List<u8>, history: History, player: Player, replica: Replica }

fn Room.new(match_id: MatchId, world: [u8]) -> Room {
  Room {
    world,
    history: History.new(match_id, 0, world),
    player: Player.new(),
    replica: Replica.new(match_id, world.size),
  }
}

fn Room.advance(edit self) -> List<u8> {
  @history.record(@history.tick() + 1, @world)
  bytes_for(edit @history, edit @player)
}

// The player applies and confirms every tick.
fn Room.play_to(edit self, last: Int) {
  for tick in @history.tick() + 1..=last {
    expect @replica.apply(@advance()) == tick and @replica.world() == @world
    expect @player.acknowledge(tick) == :advanced
  }
}

test "a History and a Replica can be asked for their match" (number: u64) {
  expect History.new(MatchId(number), 0, [1]).match_id().number == number
  expect Replica.new(MatchId(number), 1).match_id().number == number
}

test "a late full state from the last match doesn't freeze a player" {
  var room = Room(MatchId(2), twos)
  room.play_to(3)
  _ = room.replica.apply(full_state(MatchId(1), 5000, ones)) catch _ { none }
  expect room.replica.tick() == 3 and room.replica.world() == twos
  room.play_to(1000)
}
