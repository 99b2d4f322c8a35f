// The server's side: it records each tick, and builds each player's update.

import ./encode { Encoder }
import ./header { Header }
import ./pages
import ./player { Player }
import ./ring { Depth, Ring, Tick }

// Names an update that a History has built, whose `bytes_of` gives what to send. `baseline` is the
// tick that it starts from, or none for a full state. Equal Updates have the same buffer.
pub type Update { pub readonly tick: Tick, pub readonly baseline: Tick?, span: Span }

pub Update is Equal

// This tick's updates lie end to end in `output`, which has room for one from every starting
// point. `built` says where each is, by the age of its baseline, with the full state last.
pub type History {
  states: Ring,
  encoder: Encoder,
  output: List<u8>,
  output_size: Size,
  built: List<Span?>,
} where states.size > 0

data Span { start: Size, end: Size }

// Starts with the world as it is at `tick`. Every later state has to be the same size. This sets
// aside all the memory that the History will ever use.
pub fn History.new(tick: Tick, world: [u8], depth: Depth = ring.default_depth) -> History {
  claim result.ticks() == [tick] and result.depth() == depth

  largest_update = header.size + encode.max_size(world.size)
  History {
    states: Ring.new(tick, world, depth),
    encoder: Encoder.new(world.size, depth),
    output: List.filled((depth + 1) * largest_update, u8(0)),
    output_size: 0,
    built: List<Span?>.filled(depth + 1, none),
  }
}

// The newest tick.
pub fn History.tick(self) -> Tick { @states.held()[0] }

// The ticks that an update can start from, newest first.
pub fn History.ticks(self) -> [Tick] { @states.held() }

pub fn History.depth(self) -> Size { @states.depth() }

pub fn History.world_size(self) -> Size { @states.world_size }

// How many bytes of pages the ring holds now. A page that several ticks share counts once. An older
// version of a page counts in full, though only its differing rows take any room.
pub fn History.stored_bytes(self) -> Int { @states.stored_pages() * pages.page_size }

// Copies in what has changed since the last tick, and drops the oldest tick if the ring is full.
pub fn History.record(edit self, tick: Tick, world: [u8]) {
  require tick > @tick(), world.size == @world_size()
  claim never allocates
  claim @ticks() == [tick] + (old self).ticks().first_items(@depth() - 1)
  claim @depth() == (old self).depth()

  @states.record(tick, world)
  @encoder.start_tick()
  @output_size = 0
  @built.fill(none)
}

// Returns what brings a player to the newest tick. It's only built for the first player who needs
// it, and the others with the same starting point get the same one.
pub fn History.update_for(edit self, edit player: Player) -> Update {
  claim never allocates
  claim result.tick == (old self).tick()

  // It's never based on a tick that the player hasn't confirmed.
  claim result.baseline is none or result.baseline == old player.confirmed

  // It's a full state exactly when the ring doesn't have the tick that they confirmed.
  claim (result.baseline is not none)
    == (old player.confirmed is some(tick) and (old self).ticks().has(tick))

  // The player can acknowledge this update, and still any earlier one.
  claim player.may_have(result.tick)
  claim every tick: Int {
    if (old player).may_have(tick) { player.may_have(tick) }
  }

  claim player.confirmed == old player.confirmed
  claim @ticks() == (old self).ticks() and @depth() == (old self).depth()

  age = if player.confirmed is some(tick) { @ticks().find(tick) } else { none }
  baseline = if age is none { none } else { player.confirmed }
  index = age else @depth()
  span = @built[index] else { @build(age, baseline) }
  @built[index] = span

  player.note_sent(@tick())
  Update { tick: @tick(), baseline, span }
}

// The shared buffer itself, and not a copy. An Update is only good until the next `record`.
pub fn History.bytes_of(self, update: Update) -> [u8] {
  from self
  require update.tick == @tick()
  claim never allocates

  @output[update.span.start..update.span.end]
}

fn History.build(edit self, age: Size?, baseline: Tick?) -> Span {
  start = @output_size
  body = start + header.size
  Header { tick: @tick(), baseline, checksum: @states.checksum }.write(edit @output[start..body])
  @output_size = body + @encoder.write_differences(@states, age, edit @output[body..])
  Span { start, end: @output_size }
}
