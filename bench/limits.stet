// Two links that the usual settings don't suit, and what a game can do about each. It prints the
// figures in README.md, for a lone player in the benchmark's match.

import random
import snapshots { Budget, Depth, History, MatchId, PacketSettings, Player, Replica }
import ./game { Game }

const match_id = MatchId(1)
const link_capacity = 100
const one_way = 3
const burst_tick = 500

// The link loses every `loss_period`th packet, and `burst` bytes change at once at `burst_tick`.
// The game may send each request's packets in a random order, and may replace the Player of someone
// whose differences start `max_lag` ticks back.
type Trial {
  ticks: Int,
  budget: Budget = 100,
  depth: Depth = 32,
  loss_period: Int? = none,
  burst: Size = 0,
  shuffles: Bool = false,
  max_lag: Int? = none,
}

// Returns the ticks during which the player got a new world.
fn Trial.play(self) -> List<Int> {
  var game = Game.new(16384, 10), rng = random.new(1), player = Player.new()
  var history = History.new(match_id, 0, game.world, @depth, PacketSettings {})
  var replica = Replica.new(match_id, game.world.size, @depth, PacketSettings {})
  var in_flight = List.filled(one_way, List<List<u8>>()), acks = List<Int?>.filled(one_way, none)
  var applied = List<Int>(), sent = 0

  for now in 1..=@ticks {
    game.advance()
    if now == burst_tick { game.invert(@burst) }
    history.record(now, game.world)
    if acks[now % one_way].take() is some(tick) { _ = player.acknowledge(tick) }
    for bytes in in_flight[now % one_way].take() {
      acks[now % one_way] = replica.receive(bytes) else continue
      applied.push(now)
    }

    packets = history.packets_for(edit player, @budget)
    var order = List.filled_by(packets.size, index => index)
    if @shuffles { rng.shuffle(edit order) }
    for index in order.first_items(link_capacity) {
      sent += 1
      if @loss_period is some(period) and sent % period == 0 { continue }
      in_flight[now % one_way].push(history.packet_of(packets, index))
    }

    if @max_lag is some(lag) and packets.baseline is some(tick) and now - tick >= lag {
      player = Player.new()
    }
  }

  applied
}

fn report(title: Str, trial: Trial) {
  applied = trial.play()
  first = applied.first() else {
    Console.print("{title}: no world")
    return
  }

  var gap = trial.ticks - applied[applied.size - 1]
  for at in 1..applied.size { gap = max(gap, applied[at] - applied[at - 1]) }
  Console.print("{title}: a world at tick {first}, and a longest gap of {gap}")
}

fn main() {
  for period in [32, 40] {
    lossy = Trial { ticks: 3000, budget: 40, loss_period: period }
    report("one in {period} lost", lossy)
    report("with a budget of 100", Trial { ..lossy, budget: 100 })
    report("in a random order", Trial { ..lossy, shuffles: true })
  }

  sudden = Trial { ticks: 800, burst: 100_000 }
  report("a large change", sudden)
  report("at a depth of 128", Trial { ..sudden, depth: 128 })
  report("with a new Player", Trial { ..sudden, depth: 128, max_lag: 20 })
}
