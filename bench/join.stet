// Players join the benchmark's match by packets, over poor links. It panics if one has a wrong
// world, has none in time, or then applies less than 95% of the next 3,000.
//
// They join on different ticks, so they find the full state at different ages. Each only
// acknowledges a tick once. The arguments are a seed for the losses, the budget, and how many ticks
// a player has to join.

import random
import snapshots { Budget, History, MatchId, PacketSettings, Player, Replica }
import ./game { Game }

const match_id = MatchId(1)
const first_ticks = [1, 6, 10, 11, 13, 16]
const link_capacity = 100
const one_way = 3
const loss = 0.05
const time_to_play = 3000

// `packets` and `acks` have what arrives at each tick, modulo `one_way`.
type Link {
  first_tick: Int,
  budget: Budget,
  player: Player = Player.new(),
  replica: Replica,
  packets: List<List<List<u8>>> = List.filled(one_way, List<List<u8>>()),
  acks: List<List<Int>> = List.filled(one_way, List<Int>()),
  joined: Int? = none,
  applied: Int = 0,
}

// `worlds` has the server's last few, by their ticks modulo its size.
fn Link.play(edit self, edit history: History, worlds: [List<u8>], edit rng: random.Rng) {
  now = history.tick()
  for tick in replace(edit @acks[now % one_way], []) { _ = @player.acknowledge(tick) }

  for bytes in replace(edit @packets[now % one_way], []) {
    tick = (@replica.receive(bytes) catch refusal { panic("{refusal}") }) else continue
    if @replica.world() != worlds[tick % worlds.size] { panic("a player's world is wrong") }
    if not rng.chance(loss) { @acks[now % one_way].push(tick) }
    joined = @joined else now
    @joined = joined
    @applied += Int(joined < tick <= joined + time_to_play)
  }

  packets = history.packets_for(edit @player, @budget)
  for index in 0..min(packets.size, link_capacity) {
    if not rng.chance(loss) {
      @packets[now % one_way].push(history.packet_of(packets, index))
    }
  }
}

fn argument(index: Size, default: Int) -> Int {
  given = Env.args().get(index) else return default
  given.to_int() else panic("usage: join [SEED [BUDGET [TICKS]]]")
}

fn main() {
  (seed, budget, time_to_join) = (argument(0, 1), argument(1, 100), argument(2, 40))
  var game = Game.new(16384, 10), rng = random.new(seed)
  var history = History.new(match_id, 0, game.world, packets: PacketSettings {})
  var worlds = List.filled(history.depth() + one_way, game.world)
  var links = first_ticks.map(first_tick => Link {
    first_tick,
    budget,
    replica: Replica.new(match_id, game.world.size, packets: PacketSettings {}),
  })

  for tick in 1..=first_ticks[first_ticks.size - 1] + time_to_join + time_to_play + one_way {
    game.advance()
    history.record(tick, game.world)
    worlds[tick % worlds.size].copy_from(game.world)
    for edit link in links {
      if tick >= link.first_tick { link.play(edit history, worlds, edit rng) }
    }
  }

  for link in links {
    wait = (link.joined else panic("a player never joined")) - link.first_tick
    Console.print("from tick {link.first_tick}: a world after {wait} ticks, then {link.applied}")
    if wait > time_to_join or 100 * link.applied < 95 * time_to_play { panic("that's too poor") }
  }
}
