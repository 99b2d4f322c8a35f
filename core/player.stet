// What the server knows about one player. It's a few numbers however far behind they are, and the
// game keeps it with their connection.

import ./match_id { MatchId }
import ./ring { Tick }

pub type Player {
  // The newest tick that the player has acknowledged.
  pub readonly confirmed: Tick?,
  sent: Sent?,
  joining: Joining? = none,
}
  // A player who has confirmed a tick belongs to a match.
  claim @confirmed is none or @sent is not none

// The match that a player's updates came from, and the ticks of their first and their latest.
type Sent { match_id: MatchId, first: Tick, last: Tick }

// The tick of the last full state that a player was sent as packets, which of those is next, and
// whether they've been given them all. `has_had_differences` says whether they've been given any as
// packets since, and `sat_out` has the tick of the full state that they're sitting out, if any.
type Joining {
  tick: Tick,
  next: Size,
  has_had_all: Bool,
  has_had_differences: Bool = false,
  sat_out: Tick? = none,
}

// What came of an acknowledgment. Only `advanced` changes anything. `outdated` is a late or
// repeated one, and `never_sent` is from before the player's first update or after their latest.
pub type Acknowledgment = advanced | outdated | never_sent

// A player who has just connected, and so has nothing.
pub fn Player.new() -> Player {
  claim result.confirmed is none and result.sent is none and result.joining is none

  Player { confirmed: none, sent: none }
}

// The match that gave the player their first update, or none if they haven't had one.
pub fn Player.match_id(self) -> MatchId? { @sent?.match_id }

// Takes a number straight from the network. One that can't be true is ignored, since a tick far in
// the future would otherwise make all of the player's real acknowledgments look late.
pub fn Player.acknowledge(edit self, tick: Int) -> Acknowledgment {
  claim never allocates
  claim never panics
  claim (result == :never_sent) == not (old self).may_have(tick)
  claim (result == :advanced) == ((old self).may_have(tick) and tick > (old @confirmed else -1))
  claim if result == :advanced {
    @confirmed is some(now) and now == tick
  } else {
    @confirmed == old @confirmed
  }

  claim @sent == old @sent and @joining == old @joining

  // The starting point never moves backward, and is never forgotten.
  claim if old @confirmed is some(before) { @confirmed is some(after) and after >= before }

  sent = @sent else return :never_sent
  if tick < sent.first or tick > sent.last { return :never_sent }
  if @confirmed is some(newest) and tick <= newest { return :outdated }
  @confirmed = tick
  :advanced
}

internal fn Player.note_sent(edit self, match_id: MatchId, tick: Tick) {
  @sent = Sent {
    match_id,
    first: min(@sent?.first else tick, tick),
    last: max(@sent?.last else tick, tick),
  }
}

// Which packet of a tick's full state they're due, which is 0 for one that's new to them.
internal fn Player.next_packet(self, tick: Tick) -> Size {
  if @joining is some(joining) and joining.tick == tick { joining.next } else { 0 }
}

// Whether they've been given every packet of a tick's full state, spares included.
internal fn Player.has_had_all(self, tick: Tick) -> Bool {
  @joining is some(joining) and joining.tick == tick and joining.has_had_all
}

// Moves a player on by `size` of the `count` packets in a tick's full state. Returns the number of
// the first of those.
internal fn Player.take_turn(edit self, tick: Tick, size: Size, count: Size) -> Size {
  first = @next_packet(tick) % count
  has_had_all = @has_had_all(tick) or first + size >= count
  @joining = Joining { tick, next: (first + size) % count, has_had_all }
  first
}

// Whether a player who needs a full state goes without the kept one. If the differences from their
// last got them nowhere, it may have been too old for their link. They only sit one out, since they
// may never find one that's new if they aren't served on every tick.
internal fn Player.sits_out(self, kept: Tick, newest: Tick) -> Bool {
  joining = @joining else return false
  is_stranded = joining.has_had_differences and @confirmed is some(tick) and tick <= joining.tick
  is_stranded and kept != newest and (joining.sat_out is none or joining.sat_out == kept)
}

internal fn Player.note_sitting_out(edit self, tick: Tick) {
  if edit @joining is some(joining) { joining.sat_out = tick }
}

internal fn Player.note_differences(edit self) {
  if edit @joining is some(joining) {
    joining.has_had_differences = true
    joining.sat_out = none
  }
}

// The tick of the last full state that they were given as packets.
pub spec fn Player.full_state_tick(self) -> Tick? { @joining?.tick }

// Whether they've been given differences as packets since.
pub spec fn Player.has_had_differences(self) -> Bool { @joining?.has_had_differences == true }

// The tick of the full state that they're sitting out.
pub spec fn Player.sat_out(self) -> Tick? { (try @joining).sat_out }

// The ticks of the player's first update and their latest.
pub spec fn Player.sent_range(self) -> (Tick, Tick)? {
  sent = try @sent
  (sent.first, sent.last)
}

// Whether a tick is between the player's first update and their latest.
pub spec fn Player.may_have(self, tick: Int) -> Bool {
  @sent is some(sent) and sent.first <= tick <= sent.last
}
