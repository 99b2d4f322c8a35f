// The rules for one call of `packets_for`, for proofs. It's proved to follow each of them.

import ./history { Budget, History, Packets }
import ./outbox { patience }
import ./player { Player }

// The History and the Player on both sides of the call, and the Packets that it gave.
pub spec data Request {
  old_server: History,
  server: History,
  old_player: Player,
  player: Player,
  budget: Budget,
  given: Packets,
}

pub spec fn Request.follows_the_rules(self) -> Bool {
  @gives_differences_whole()
    and @replaces_full_state_when_due()
    and @withholds_only_from_stranded()
    and @goes_on_from_last_turn()
    and @waits_only_for_partway()
    and @counts_as_sent()
}

// Differences come whole, and leave the full state alone.
pub spec fn Request.gives_differences_whole(self) -> Bool {
  if @given.baseline is not none {
    @given.tick == @server.tick()
      and @given.size == @given.count()
      and @given.number_at(0) == 0
      and @server.kept_tick() == @old_server.kept_tick()
  }
}

// A full state is replaced once it's half the depth old, unless it's awaited and still in the ring.
pub spec fn Request.replaces_full_state_when_due(self) -> Bool {
  kept = @old_server.kept_tick()
  is_young = kept is some(tick) and @server.ticks().first_items(@server.depth() / 2).has(tick)
  is_waiting = kept is some(tick) and @server.ticks().has(tick) and @old_server.wait() > 0
  if @given.baseline is none {
    @given.tick == (if is_young or is_waiting { kept } else { @server.tick() })
      and @server.kept_tick() == @given.tick
  }
}

// Only a stranded player goes without, and only for the first full state that they find, if that
// isn't the newest tick's.
pub spec fn Request.withholds_only_from_stranded(self) -> Bool {
  is_stranded = @given.baseline is none
    and @old_player.has_had_differences()
    and @old_player.confirmed is some(confirmed)
    and @old_player.full_state_tick() is some(last)
    and confirmed <= last
  is_first_found = (@old_player.sitting_out() else @given.tick) == @given.tick
  (@given.size == 0) == (is_stranded and is_first_found and @given.tick != @server.tick())
    and @player.sitting_out() == if @given.size == 0 { @given.tick } else { none }
}

// Anyone else goes on from where they were. They've had it all once they reach its last packet, and
// going round doesn't undo that.
pub spec fn Request.goes_on_from_last_turn(self) -> Bool {
  (tick, count) = (@given.tick, @given.count())
  if @given.has_full_state() {
    end = @given.number_at(0) + @given.size
    @given.size == min(@budget, count)
      and @given.number_at(0) == @old_player.next_packet(tick) % count
      and @player.next_packet(tick) == end % count
      and @player.has_had_all(tick) == (@old_player.has_had_all(tick) or end >= count)
      and @player.full_state_tick() == tick
      and not @player.has_had_differences()
  } else {
    @player.has_same_progress_as(@old_player)
      and @player.has_had_differences() == (@player.full_state_tick() is not none)
  }
}

// Only a request that leaves its player partway makes later ticks wait, and only the full state's
// replacement undoes that.
pub spec fn Request.waits_only_for_partway(self) -> Bool {
  if @given.has_full_state() and not @player.has_had_all(@given.tick) {
    @server.wait() == 1 + patience
  } else if @server.kept_tick() == @old_server.kept_tick() {
    @server.wait() == @old_server.wait()
  } else {
    @server.wait() == 0
  }
}

// Packets count as sent at their own tick, if there are any.
pub spec fn Request.counts_as_sent(self) -> Bool {
  if @given.size == 0 {
    @player.sent_range() == @old_player.sent_range()
  } else {
    @player.sent_range() == @old_player.sent_range_with(@given.tick)
  }
}
