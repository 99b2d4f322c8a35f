// Proves where a server's updates start from, and that their bytes are there to send.

import ../core/history { packet_is_there }
import ../snapshots { History, Packets, Player, Tick, Update }

// An acknowledgment may be any number at all, at any time.
pub type Event = record(Tick, List<u8>) | send | acknowledge(Int)

// Plays a connection from its start, and returns the baseline of each update that wasn't full.
pub fn baselines_are_confirmed_and_never_go_back(
  edit history: History,
  events: [Event],
) -> List<Tick> {
  // Each is a tick that the player acknowledged. Since that holds wherever the events stop, they
  // had done so before it was sent.
  claim every baseline in result { events.has(:acknowledge(baseline)) }

  // None is older than one that was used before it.
  claim every later in 0..result.size {
    every earlier in 0..later { result[earlier] <= result[later] }
  }

  var player = Player.new(), baselines = List<Tick>()
  for event in events {
    invariant if player.confirmed is some(tick) { events.has(:acknowledge(tick)) }
    invariant every baseline in baselines { baseline <= (player.confirmed else -1) }

    match event {
      :record(tick, world) => history.record(tick, world)
      :send => if history.update_for(edit player).baseline is some(tick) { baselines.push(tick) }
      :acknowledge(tick) => _ = player.acknowledge(tick)
    }
  }

  baselines
}

// An update can be read at any time until the next `record`, however many others are built.
pub fn built_update_can_be_read(history: History, update: Update) -> Size {
  proved require history.has_built(update)
  claim never panics

  history.bytes_of(update).size
}

// So can a packet, and it keeps to the size in the settings.
pub fn given_packet_can_be_read(history: History, packets: Packets, index: Size) -> Size {
  proved require history.has_given(packets), index < packets.size
  claim never panics
  claim history.packet_settings() is some(settings) and result <= settings.size

  proof packet_is_there(history, packets, index)
  history.packet_of(packets, index).size
}
