// The server's side: it records each tick, and builds each player's update.

part history_packets, proofs/history

import ./difference { Difference }
import ./encode { Encoder }
import ./header { Header }
import ./layout { Layout, PacketSettings }
import ./match_id { MatchId }
import ./outbox { Outbox, Parcel }
import ./packet { Label }
import ./pages
import ./player { Player }
import ./request { Request }
import ./ring { Depth, Ring, Tick }

// Names an update that a History has built, whose `bytes_of` gives what to send. `baseline` is the
// tick that it starts from, or none for a full state. A History's equal Updates share a buffer,
// and those of different matches are never equal.
pub type Update {
  pub readonly tick: Tick,
  pub readonly baseline: Tick?,
  match_id: MatchId,
  span: Span,
}

pub Update is Equal

// This tick's updates lie end to end in `output`, which has room for one from every starting
// point. `full_state` and `differences` say where those that have been built are, the latter by the
// age of their baseline. Only a game that uses packets has an `outbox`.
pub type History {
  match_id: MatchId,
  states: Ring,
  encoder: Encoder,
  output: List<u8>,
  output_size: Size,
  full_state: Span?,
  differences: List<Span?>,
  outbox: Outbox?,
} where states.size > 0
  claim @states.is_sound() and @encoder.is_for(@states)
  claim @differences.size == @states.depth()
  claim @output.size == (@states.depth() + 1) * largest_update(@states.world_size)
  claim @output_size <= built_count(@full_state, @differences) * largest_update(@states.world_size)

  // A buffer that's shared is the one for this tick and that baseline.
  claim if @full_state is some(span) {
    span.start <= span.end <= min(@output_size, @output.size)
      and is_update_since(@match_id, @states, none, @output[span.start..span.end])
  }

  claim every age in 0..@differences.size {
    if @differences[age] is some(span) {
      span.start <= span.end <= min(@output_size, @output.size)
        and is_update_since(@match_id, @states, age, @output[span.start..span.end])
    }
  }

  claim if @outbox is some(packed) { is_outbox_for(@match_id, @states, packed) }

// The most bytes that an update can have.
pub fn largest_update(world_size: Size) -> Int { header.size + encode.max_size(world_size) }

spec fn built_count(full_state: Span?, differences: [Span?]) -> Int {
  Int(full_state is not none) + differences.count(span => span is not none)
}

// Whether some bytes are the update from the state of that age, or the full state if it's none.
spec fn is_update_since(match_id: MatchId, states: Ring, since: Size?, bytes: [u8]) -> Bool {
  baseline = if since is some(age) { states.held().get(age) } else { none }
  (since else 0) < states.size
    and states.change_since(since).is_sent_as(bytes, match_id, states.held()[0], baseline)
}

data Span { start: Size, end: Size }

// Starts with the world as it is at `tick`. Every later state has to be the same size. This sets
// aside all the memory that the History will ever use, with room for packets if they have settings.
pub fn History.new(
  match_id: MatchId,
  tick: Tick,
  world: [u8],
  depth: Depth = ring.default_depth,
  packets: PacketSettings? = none,
) -> History {
  claim result.match_id() == match_id and result.ticks() == [tick] and result.depth() == depth
  claim result.world_at(tick) == world and result.world_size() == world.size
  claim result.packet_settings() == packets and result.wait() == 0

  History {
    match_id,
    states: Ring.new(tick, world, depth),
    encoder: Encoder.new(world.size, depth),
    output: List.filled((depth + 1) * largest_update(world.size), u8(0)),
    output_size: 0,
    full_state: none,
    differences: List<Span?>.filled(depth, none),
    outbox: packets.map(
      settings => Outbox.new(Layout.new(settings, largest_update(world.size)), depth)
    ),
  }
}

// Ends this match and begins another in its memory, with the same world size, depth and settings.
// A new History would do the same job. But once a program has dropped some, the allocator gives
// out memory that it has to clear, and the system then supplies the whole reserve.
pub fn History.begin_match(edit self, match_id: MatchId, tick: Tick, world: [u8]) {
  require match_id != @match_id(), world.size == @world_size()
  claim never allocates
  claim never frees
  claim never panics
  claim terminates
  claim @match_id() == match_id and @ticks() == [tick] and @world_at(tick) == world
  claim @depth() == (old self).depth() and @world_size() == (old self).world_size()
  claim @packet_settings() == (old self).packet_settings()

  // Nothing that was made for the last match is left to send.
  claim every update: Update { not @has_built(update) }
  claim every packets: Packets { not @has_given(packets) }
  claim @kept_tick() is none and @wait() == 0

  @match_id = match_id
  @states.restart(tick, world)
  @encoder.restart()
  @output_size = 0
  @full_state = none
  @differences.fill(none)
  if edit @outbox is some(packed) { packed.restart() }
}

pub fn History.match_id(self) -> MatchId { @match_id }

// The newest tick.
pub fn History.tick(self) -> Tick { @states.held()[0] }

// The ticks that an update can start from, newest first.
pub fn History.ticks(self) -> [Tick] { @states.held() }

pub fn History.depth(self) -> Size { @states.depth() }

pub fn History.world_size(self) -> Size { @states.world_size }

pub fn History.packet_settings(self) -> PacketSettings? { @outbox?.largest().settings }

// The world that was recorded at a tick, or none if it isn't held. A full state starts from zeros.
pub spec fn History.world_at(self, baseline: Tick?) -> List<u8>? {
  tick = baseline else return repeated_byte(0, @world_size())
  @states.worlds[try @ticks().find(tick)]
}

// Whether a call left the match's id, its settings and all of its recorded states as they were.
pub spec fn History.has_same_match_as(self, before: History) -> Bool {
  @match_id() == before.match_id()
    and @depth() == before.depth()
    and @packet_settings() == before.packet_settings()
    and @ticks() == before.ticks()
    and every tick: Tick? { @world_at(tick) == before.world_at(tick) }
}

// Where a player's next update has to start: the tick that they confirmed, if the ring has it.
pub spec fn History.baseline_for(self, player: Player) -> Tick? {
  if player.confirmed is some(tick) and @ticks().has(tick) { tick } else { none }
}

// Whether this History's `update_for` has returned that since the last `record`.
pub spec fn History.has_built(self, update: Update) -> Bool {
  update.match_id == @match_id()
    and update.tick == @tick()
    and if update.baseline is some(tick) {
      @ticks().find(tick) is some(age) and @differences[age] == update.span
    } else {
      @full_state == update.span
    }
}

// Whether all the Updates and Packets that were good before a call are still good.
pub spec fn History.can_send_all_of(self, before: History) -> Bool {
  (every update: Update {
    if before.has_built(update) { @has_built(update) }
  })
    and every packets: Packets {
      if before.has_given(packets) { @has_given(packets) }
    }
}

// How many bytes of pages the ring holds now. A page that several ticks share counts once. An older
// version of a page counts in full, though only its differing rows take any room.
pub fn History.stored_bytes(self) -> Int { @states.stored_pages() * pages.page_size }

// Copies in what has changed since the last tick, and drops the oldest tick if the ring is full.
pub fn History.record(edit self, tick: Tick, world: [u8]) {
  require tick > @tick(), world.size == @world_size()
  claim never allocates
  claim never panics
  claim terminates
  claim @ticks() == [tick] + (old self).ticks().first_items(@depth() - 1)
  claim @depth() == (old self).depth() and @world_size() == (old self).world_size()
  claim @match_id() == (old self).match_id()
  claim @packet_settings() == (old self).packet_settings()
    and @kept_tick() == (old self).kept_tick()
  claim @wait() == max((old self).wait() - 1, 0)
  claim @world_at(tick) == world
  claim every older in @ticks() {
    older == tick or @world_at(older) == (old self).world_at(older)
  }

  @states.record(tick, world)
  @encoder.start_tick()
  @output_size = 0
  @full_state = none
  @differences.fill(none)
  if edit @outbox is some(packed) {
    spec was = packed
    packed.start_tick()
    proof outbox_ages(@match_id, old @states, @states, was, packed)
  }
}

// Returns what brings a player to the newest tick. It's only built for the first player who needs
// it, and the others with the same starting point get the same one. A player belongs to the match
// that gave them their first update.
pub fn History.update_for(edit self, edit player: Player) -> Update {
  require player.match_id() is none or player.match_id() == @match_id()
  claim never allocates
  claim never panics
  claim terminates
  claim @has_built(result) and @can_send_all_of(old self) and @has_same_match_as(old self)
  claim player.confirmed == old player.confirmed and player.match_id() == @match_id()

  // Another of this tick's updates with the same starting point is this very one.
  claim every other: Update {
    if (old self).has_built(other) and other.baseline == result.baseline { other == result }
  }

  // It starts from the tick that the player confirmed in this match, if the ring has it.
  claim result.tick == (old self).tick() and result.baseline == (old self).baseline_for(old player)
  claim result.baseline is none or (old player).match_id() == @match_id()

  // It counts as sent, so the player can acknowledge it, and still any earlier one.
  claim player.sent_range() == (old player).sent_range_with(result.tick)

  // It has no effect on when the kept full state is replaced, or whether the player sits one out.
  claim @kept_tick() == (old self).kept_tick() and @wait() == (old self).wait()
  claim player.has_same_progress_as(old player)
  claim player.has_had_differences() == (old player).has_had_differences()
  claim player.sitting_out() == (old player).sitting_out()

  age = @baseline_age(player)
  baseline = if age is none { none } else { player.confirmed }
  span = @built(age) else { @build(age) }

  player.note_sent(@match_id, @tick())
  Update { tick: @tick(), baseline, match_id: @match_id, span }
}

// The shared buffer itself, and not a copy. An Update is only good in its own match, and until the
// next `record`.
pub fn History.bytes_of(self, update: Update) -> [u8] {
  from self
  require update.match_id == @match_id(), update.tick == @tick()
  claim never allocates
  claim if @has_built(update) {
    @world_at(update.baseline) is some(before)
      and @world_at(update.tick) is some(after)
      and Difference { before, after }.is_sent_as(result, @match_id(), update.tick, update.baseline)
  }

  @output[update.span.start..update.span.end]
}

// The age of the tick that a player confirmed, or none if they need a full state.
fn History.baseline_age(self, player: Player) -> Size? { @ticks().find(try player.confirmed) }

// This tick's update from the state of that age, or its full state if that's none.
fn History.built(self, since: Size?) -> Span? {
  proved require (since else 0) < @states.size

  if since is some(age) { @differences[age] } else { @full_state }
}

fn History.build(edit self, since: Size?) -> Span {
  proved require (since else 0) < @states.size, @built(since) is none
  claim never panics
  claim terminates
  claim if since is some(age) {
    @differences == (old @differences).with_item_at(age, result) and @full_state == old @full_state
  } else {
    @full_state == result and @differences == old @differences
  }

  proof scaling_keeps_order(
    built_count(@full_state, @differences) + 1,
    @states.depth() + 1,
    largest_update(@states.world_size),
  )
  baseline = since.map(age => @ticks()[age])
  start = @output_size
  body = start + header.size
  end = body + @encoder.write_differences(@states, since, edit @output[body..])
  checksum = header.update_checksum(@states.checksum, baseline, @match_id, @output[body..end])
  Header { tick: @tick(), baseline, match_id: @match_id, checksum }.write(edit @output[start..body])

  @output_size = end
  span = Span { start, end }
  if since is some(age) { @differences[age] = span } else { @full_state = span }
  span
}
