// The player's side: it applies updates, and has the world as of the newest one.

import ./header
import ./ring { Depth, Tick }
import ./timeline { Timeline }

// Acknowledgments take time to arrive, so an update usually starts from an older state than the
// newest here, and `states` keeps those.
pub type Replica { states: Timeline }

// Why an update wasn't applied. The Replica is as it was, so the game can wait for the next one.
pub type Refusal = malformed | missing_baseline(Tick) | wrong_checksum

Refusal is Shown {
  fn text(self) -> Text {
    match self {
      :malformed => "the update is damaged, or is for a larger world"
      :missing_baseline(tick) =>
        "the update starts from tick {tick}, which this replica doesn't have"
      :wrong_checksum => "the update is damaged, or is for another world"
    }
  }
}

// `world_size` has to be the server's, and `depth` at least the server's. This sets aside all the
// memory that the Replica will ever use.
pub fn Replica.new(world_size: Size, depth: Depth = ring.default_depth) -> Replica {
  claim result.tick() is none

  Replica { states: Timeline.new(world_size, depth) }
}

// The newest tick that has been applied, which is the one to acknowledge.
pub fn Replica.tick(self) -> Tick? { @states.held().first() }

// The world at that tick. It's all zeros until an update has been applied.
pub fn Replica.world(self) -> [u8] { @states.world() }

// Returns the tick to acknowledge, or none if the update is late or repeated, and was ignored.
pub fn Replica.apply(edit self, update: [u8]) -> Tick? fails Refusal {
  claim never allocates

  // Only an update that's applied changes anything.
  claim if fails or result is none { @states.held() == old @states.held() }
  tested claim if fails or result is none { @world() == (old self).world() }

  // One that's applied moves time forward, to a world that has the server's checksum.
  claim if succeeds and result is some(tick) {
    @tick() == tick
      and tick > ((old self).tick() else -1)
      and header.parse(update) is some(sent)
      and sent.tick == tick
      and sent.checksum == header.checksum_of(tick, @world())
  }

  head = header.parse(update) else fail :malformed
  if @tick() is some(newest) and head.tick <= newest { return none }

  var age: Size? = none
  if head.baseline is some(baseline) {
    age = @states.held().find(baseline) else fail :missing_baseline(baseline)
  }

  is_whole = @states.try_out(update, age)
  if not is_whole or header.checksum_of(head.tick, @world()) != head.checksum {
    @states.take_back()
    fail if is_whole { Refusal.wrong_checksum } else { Refusal.malformed }
  }

  @states.keep(head.tick)
  head.tick
}
