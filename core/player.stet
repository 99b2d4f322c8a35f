// What the server knows about one player. It's a few numbers however far behind they are, and the
// game keeps it with their connection.

import ./match_id { MatchId }
import ./ring { Tick }

pub type Player {
  // The newest tick that the player has acknowledged.
  pub readonly confirmed: Tick?,
  sent: Sent?,
  stage: Stage = :no_full_state,
}
  // A player who has confirmed a tick belongs to a match.
  claim @confirmed is none or @sent is not none

// The match that a player's updates came from, and the ticks of their first and their latest.
type Sent { match_id: MatchId, first: Tick, last: Tick }

// What a player's latest request for packets came to. Only `take_turn` and `note_differences` move
// them on, and neither acknowledgments nor whole updates do.
type Stage =
  | no_full_state                // They've never been given a full state's packets.
  | joining(Progress)            // They were given some of a full state.
  | on_differences(Progress)     // They were given differences, having had a full state.
  | sitting_out(Progress, Tick)  // After those, they went without the full state of that tick.

// How far a player got with the last full state that they were given as packets. It's kept through
// the later stages, since they may come back to that one.
type Progress { tick: Tick, next: Size, has_had_all: Bool }

// What came of an acknowledgment. Only `advanced` changes anything. `outdated` is a late or
// repeated one, and `never_sent` is from before the player's first update or after their latest.
pub type Acknowledgment = advanced | outdated | never_sent

// A player who has just connected, and so has nothing.
pub fn Player.new() -> Player {
  claim result.confirmed is none and result.sent is none and result.stage is :no_full_state

  Player { confirmed: none, sent: none }
}

// The match that gave the player their first update, or none if they haven't had one.
pub fn Player.match_id(self) -> MatchId? { @sent?.match_id }

// Takes a number straight from the network. One that can't be true is ignored, since a tick far in
// the future would otherwise make all of the player's real acknowledgments look late.
pub fn Player.acknowledge(edit self, tick: Int) -> Acknowledgment {
  claim never allocates
  claim never panics
  claim (result == :never_sent) == not (old self).may_have(tick)
  claim (result == :advanced) == ((old self).may_have(tick) and tick > (old @confirmed else -1))
  claim if result == :advanced {
    @confirmed is some(now) and now == tick
  } else {
    @confirmed == old @confirmed
  }

  claim @sent == old @sent and @stage == old @stage

  // The starting point never moves backward, and is never forgotten.
  claim if old @confirmed is some(before) { @confirmed is some(after) and after >= before }

  sent = @sent else return :never_sent
  if tick < sent.first or tick > sent.last { return :never_sent }
  if @confirmed is some(newest) and tick <= newest { return :outdated }
  @confirmed = tick
  :advanced
}

internal fn Player.note_sent(edit self, match_id: MatchId, tick: Tick) {
  @sent = Sent {
    match_id,
    first: min(@sent?.first else tick, tick),
    last: max(@sent?.last else tick, tick),
  }
}

fn Player.progress(self) -> Progress? {
  match @stage {
    :no_full_state => none
    :joining(last) | :on_differences(last) | :sitting_out(last, _) => last
  }
}

// Which packet of a tick's full state they're due, which is 0 for one that's new to them.
internal fn Player.next_packet(self, tick: Tick) -> Size {
  if @progress() is some(last) and last.tick == tick { last.next } else { 0 }
}

// Whether they've been given every packet of a tick's full state, spares included.
internal fn Player.has_had_all(self, tick: Tick) -> Bool {
  @progress() is some(last) and last.tick == tick and last.has_had_all
}

// Moves a player on by `size` of the `count` packets in the full state of the `kept` tick. Returns
// the number of the first of those, or none if they sit it out instead.
internal fn Player.take_turn(
  edit self,
  kept: Tick,
  newest: Tick,
  size: Size,
  count: Size,
) -> Size? {
  proved require 0 < size <= count

  // If the differences from their last full state got them nowhere, it may have been too old for
  // their link. They only sit one out, since they may never find one that's new if they aren't
  // served on every tick.
  may_sit_out = match @stage {
    :no_full_state | :joining(_) => false
    :on_differences(_) => kept != newest
    :sitting_out(_, tick) => kept != newest and kept == tick
  }

  if may_sit_out and @progress() is some(last) and @is_stuck_at(last.tick) {
    @stage = :sitting_out(last, kept)
    return none
  }

  first = @next_packet(kept) % count
  reaches_end = first + size >= count
  next = if reaches_end { first + size - count } else { first + size }
  @stage = :joining(Progress { tick: kept, next, has_had_all: reaches_end or @has_had_all(kept) })
  first
}

// Whether they've confirmed a tick, but none later than that one.
fn Player.is_stuck_at(self, tick: Tick) -> Bool { @confirmed is some(newest) and newest <= tick }

// Has to be called whenever a player is given differences as packets.
internal fn Player.note_differences(edit self) {
  if @progress() is some(last) { @stage = :on_differences(last) }
}

// The tick of the last full state that they were given as packets.
pub spec fn Player.full_state_tick(self) -> Tick? { @progress()?.tick }

// Whether they've been given differences as packets since.
pub spec fn Player.has_had_differences(self) -> Bool {
  @stage is :on_differences(_) | :sitting_out(_, _)
}

// Whether a call left them with the same last full state, and as far through it.
pub spec fn Player.has_same_progress_as(self, before: Player) -> Bool {
  @progress() == before.progress()
}

// The tick of the full state that they're sitting out.
pub spec fn Player.sitting_out(self) -> Tick? {
  if @stage is :sitting_out(_, tick) { tick } else { none }
}

// The ticks of the player's first update and their latest.
pub spec fn Player.sent_range(self) -> (Tick, Tick)? {
  sent = try @sent
  (sent.first, sent.last)
}

// What that has to become once they're sent something of that tick.
pub spec fn Player.sent_range_with(self, tick: Tick) -> (Tick, Tick) {
  (first, last) = @sent_range() else (tick, tick)
  (min(first, tick), max(last, tick))
}

// Whether a tick is between the player's first update and their latest.
pub spec fn Player.may_have(self, tick: Int) -> Bool {
  @sent_range() is some((first, last)) and first <= tick <= last
}
