// Players join the benchmark's match by packets, over poor links. It panics if one has a wrong
// world, has none in time, or then applies less than 95% of the next 3,000.
//
// They join on different ticks, so they find the full state at different ages. Each only
// acknowledges a tick once. The arguments are a seed for the losses, the budget, and how many ticks
// a player has to join.

import random
import snapshots { History, MatchId, PacketSettings, Tick }
import ./arguments { number_at }
import ./game { Game }
import ./link { Fault, Link, one_way }

const match_id = MatchId(1)
const first_ticks = [1, 6, 10, 11, 13, 16]
const loss = 0.05
const time_to_play = 3000

// `joined` is when they got their first world, and `applied` counts those that they've had since.
type Joiner { first_tick: Int, link: Link, joined: Int? = none, applied: Int = 0 }

// `worlds` has the server's last few, by their ticks modulo its size.
fn Joiner.receive(edit self, now: Tick, worlds: [List<u8>], edit rng: random.Rng) {
  @link.deliver(now, edit rng, (tick, world) => {
    if world != worlds[tick % worlds.size] { panic("a player's world is wrong") }
    joined = @joined else now
    @joined = joined
    @applied += Int(joined < tick <= joined + time_to_play)
  })
}

fn main() {
  (seed, budget, time_to_join) = (number_at(0, 1), number_at(1, 100), number_at(2, 40))
  var game = Game.new(16384, 10), rng = random.new(seed)
  var history = History.new(match_id, 0, game.world, packets: PacketSettings {})
  var worlds = List.filled(history.depth() + one_way, game.world)
  var joiners = first_ticks.map(first_tick => Joiner {
    first_tick,
    link: Link.new(history, Fault.random_loss(loss)),
  })

  for tick in 1..=first_ticks[first_ticks.size - 1] + time_to_join + time_to_play + one_way {
    game.advance()
    history.record(tick, game.world)
    worlds[tick % worlds.size].copy_from(game.world)
    for edit joiner in joiners {
      if tick < joiner.first_tick { continue }
      joiner.receive(tick, worlds, edit rng)
      _ = joiner.link.serve(edit history, budget, edit rng)
    }
  }

  for joiner in joiners {
    wait = (joiner.joined else panic("a player never joined")) - joiner.first_tick
    Console.print(
      "from tick {joiner.first_tick}: a world after {wait} ticks, then {joiner.applied}"
    )
    if wait > time_to_join or 100 * joiner.applied < 95 * time_to_play { panic("that's too poor") }
  }
}
