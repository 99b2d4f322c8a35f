// Links that the usual settings don't suit, and what a game can do about them. It prints the
// figures in docs/settings.md, for a lone player in the benchmark's match.

import random
import snapshots { Budget, Depth, History, MatchId, PacketSettings, Player }
import ./game { Game }
import ./link { Fault, Link }

const match_id = MatchId(1)
const burst_tick = 500

// `burst` bytes change at once at `burst_tick`. The game may send each request's packets in a
// random order, and may replace the Player of someone whose differences start `max_lag` ticks back.
type Trial {
  ticks: Int,
  budget: Budget = 100,
  depth: Depth = 32,
  fault: Fault? = none,
  burst: Size = 0,
  shuffles: Bool = false,
  max_lag: Int? = none,
}

// Returns the ticks during which the player got a new world.
fn Trial.play(self) -> List<Int> {
  var game = Game.new(16384, 10), rng = random.new(1)
  var history = History.new(match_id, 0, game.world, @depth, PacketSettings {})
  var link = Link.new(history, @fault), applied = List<Int>()

  for now in 1..=@ticks {
    game.advance()
    if now == burst_tick { game.invert(@burst) }
    history.record(now, game.world)
    link.deliver(now, edit rng, (_, _) => applied.push(now))
    packets = link.serve(edit history, @budget, edit rng, @shuffles)
    if @max_lag is some(lag) and packets.baseline is some(tick) and now - tick >= lag {
      link.player = Player.new()
    }
  }

  applied
}

fn report(title: Str, trial: Trial) {
  applied = trial.play()
  first = applied.first() else {
    Console.print("{title}: no world")
    return
  }

  var gap = trial.ticks - applied[applied.size - 1]
  for at in 1..applied.size { gap = max(gap, applied[at] - applied[at - 1]) }
  Console.print("{title}: a world at tick {first}, and a longest gap of {gap}")
}

fn main() {
  for period in [32, 40] {
    lossy = Trial { ticks: 3000, budget: 40, fault: :spaced_loss(period) }
    report("one in {period} lost", lossy)
    report("with a budget of 100", Trial { ..lossy, budget: 100 })
    report("in a random order", Trial { ..lossy, shuffles: true })
  }

  sudden = Trial { ticks: 800, burst: 100_000 }
  report("a large change", sudden)
  report("at a depth of 128", Trial { ..sudden, depth: 128 })
  report("with a new Player", Trial { ..sudden, depth: 128, max_lag: 20 })

  for most in 3..=5 {
    applied = Trial { ticks: 3000, fault: :uneven_delay(most) }.play()
    Console.print("0 to {most} ticks late: {applied.size} worlds")
  }
}
