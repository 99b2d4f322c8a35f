// This file is only here for its proofs, which are about a whole connection and not just one call.

import ./snapshots { History, Player, Tick }

// An acknowledgment may be any number at all, at any time.
pub type Event = record(Tick, List<u8>) | send | acknowledge(Int)

// Plays a connection from its start, and returns the baseline of each update that wasn't full.
pub fn baselines_sent(edit history: History, events: [Event]) -> List<Tick> {
  // Each is a tick that the player acknowledged. Since that holds wherever the events stop, they
  // had done so before it was sent.
  claim every baseline in result { events.has(:acknowledge(baseline)) }

  // None is older than one that was used before it.
  claim every later in 0..result.size {
    every earlier in 0..later { result[earlier] <= result[later] }
  }

  var player = Player.new(), baselines = List<Tick>()
  for event in events {
    invariant if player.confirmed is some(tick) { events.has(:acknowledge(tick)) }
    invariant every baseline in baselines { baseline <= (player.confirmed else -1) }

    match event {
      :record(tick, world) => history.record(tick, world)
      :send => if history.update_for(edit player).baseline is some(tick) { baselines.push(tick) }
      :acknowledge(tick) => _ = player.acknowledge(tick)
    }
  }

  baselines
}
