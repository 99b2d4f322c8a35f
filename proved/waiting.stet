// Proves that other players can't take a full state away from a newcomer, or keep a new one from a
// player who's stranded.

import ../core/outbox { patience }
import ../snapshots { Budget, History, Packets, Player, Tick }

// Another player, and the budget that they ask with.
pub data Rival { player: Player, budget: Budget }

// Other players' requests, on both sides of a tick's being recorded.
pub data Turn { before: List<Rival>, tick: Tick, world: List<u8>, after: List<Rival> }

// Serves a newcomer twice, up to four recorded ticks apart, with any other requests in between.
pub fn newcomer_is_waited_for(
  edit history: History,
  budget: Budget,
  turns: [Turn],
) -> (Packets, Packets) {
  require turns.size <= 4

  // If they weren't given it all, they never have to start again while the ring has its tick.
  claim if result.0.size < result.0.count() and history.ticks().has(result.0.tick) {
    result.1.tick == result.0.tick and result.1.number_at(0) == result.0.size % result.1.count()
  }

  var player = Player.new()
  first = history.packets_for(edit player, budget)
  for done, turn in turns {
    invariant first.tick <= history.tick()
    invariant if first.size < first.count() and history.ticks().has(first.tick) {
      history.wait() > 4 - done and history.kept_tick() == first.tick
    }

    turn.play(edit history)
  }

  (first, history.packets_for(edit player, budget))
}

// Gives a player the differences from their last full state, and serves them on every later tick,
// though they confirm nothing more. Returns the first packets of another full state that they get.
pub fn stranded_player_gets_new_full_state(
  edit history: History,
  edit player: Player,
  budget: Budget,
  turns: [Turn],
) -> Packets? {
  spec depth = (old history).depth()
  proved require player.confirmed is some(tick)
    and player.full_state_tick() == tick
    and history.ticks().has(tick)
    and tick <= history.tick()

  // Whatever the others do, it's a new one, from its start.
  claim if result is some(packets) {
    packets.has_full_state() and packets.tick == history.tick() and packets.number_at(0) == 0
  }

  // And they can only put it off for so long.
  claim if turns.size >= 2 * depth { result is not none }

  spec confirmed = player.confirmed else 0
  var packets = history.packets_for(edit player, budget)
  for done, turn in turns {
    invariant player.confirmed == confirmed and player.full_state_tick() == confirmed
    invariant player.has_had_differences()
      and confirmed <= history.tick()
      and history.depth() == depth
    invariant history.has_given(packets)

    // The tick that they confirmed moves down the ring, and then the one that they sit out does.
    invariant if player.sitting_out() is some(tick) {
      packets.baseline is none
        and packets.tick == tick
        and tick <= history.tick()
        and not history.ticks().has(confirmed)
        and history.ticks().find(tick) is some(age)
        and age >= done - depth
    } else {
      history.ticks().find(confirmed) is some(age) and age >= done
    }

    turn.play(edit history)
    packets = history.packets_for(edit player, budget)
    if packets.baseline is none and packets.size > 0 { return packets }
  }

  none
}

fn serve_others(edit history: History, rivals: [Rival]) {
  for rival in rivals {
    invariant if (old history).wait() > 0 and holds_full_state(old history) {
      history.kept_tick() == (old history).kept_tick()
        and history.wait() >= min((old history).wait(), 1 + patience)
    }

    invariant history.ticks() == (old history).ticks()
    invariant history.kept_tick() == (old history).kept_tick()
      or history.kept_tick() == history.tick()
    invariant every given: Packets {
      if (old history).has_given(given) { history.has_given(given) }
    }

    var other = copy rival.player
    _ = history.packets_for(edit other, rival.budget)
  }
}

fn Turn.play(self, edit history: History) {
  claim history.tick() > (old history).tick() and history.depth() == (old history).depth()

  // Each earlier tick that's still in the ring is one older.
  claim every tick: Tick {
    if tick < history.tick() and history.ticks().find(tick) is some(age) {
      (old history).ticks().find(tick) == age - 1
    }
  }

  // A full state that's still awaited on the new tick stays, if the ring has it.
  claim if (old history).wait() > 1
      and (old history).kept_tick() is some(tick)
      and tick < history.tick()
      and history.ticks().has(tick) {
    history.kept_tick() == tick and history.wait() >= min((old history).wait() - 1, patience)
  }

  // A full state that was just asked for can only give way to the new tick's.
  claim every given: Packets {
    if (old history).has_given(given) and given.baseline is none {
      history.kept_tick() == given.tick or history.kept_tick() == history.tick()
    }
  }

  serve_others(edit history, @before)
  history.record(@tick, @world)
  serve_others(edit history, @after)
}

spec fn holds_full_state(history: History) -> Bool {
  history.kept_tick() is some(tick) and history.ticks().has(tick)
}
