// Why a History's packets are those of the right updates.

part of history

// Differences are packed for this tick, and the full state for this one or an earlier one.
spec fn is_outbox_for(match_id: MatchId, states: Ring, packed: Outbox) -> Bool {
  states.size > 0
    and packed.depth() == states.depth()
    and packed.largest().update_size == largest_update(states.world_size)
    and (if packed.full_state is some(parcel) {
      parcel.label.match_id == match_id
        and parcel.label.tick <= states.held()[0]
        and parcel.label.baseline is none
        and is_full_state_at(match_id, states, parcel.label.tick, packed.full_state_bytes)
    })
    and every age in 0..packed.depth() {
      if packed.differences[age] is some(parcel) {
        parcel.label.match_id == match_id
          and parcel.label.tick == states.held()[0]
          and parcel.label.baseline == states.held().get(age)
          and is_update_since(match_id, states, age, packed.difference_bytes[age])
      }
    }
}

// A full state only has to be right for as long as its tick is held.
spec fn is_full_state_at(match_id: MatchId, states: Ring, tick: Tick, update: [u8]) -> Bool {
  opaque
  if states.held().find(tick) is some(age) {
    Difference {
      before: repeated_byte(0, states.world_size),
      after: states.worlds.get(age) else [],
    }.is_sent_as(update, match_id, tick, none)
  }
}

proof fn update_fits(match_id: MatchId, states: Ring, since: Size?, bytes: [u8]) {
  require states.is_sound(), is_update_since(match_id, states, since, bytes)
  claim 0 < bytes.size <= largest_update(states.world_size)
}

// The full state is still right when another tick has been recorded.
proof fn outbox_ages(match_id: MatchId, before: Ring, after: Ring, was: Outbox, packed: Outbox) {
  require before.is_sound(), after.is_sound(), is_outbox_for(match_id, before, was)
  require after.depth() == before.depth(), after.world_size == before.world_size
  require after.size <= before.size + 1, after.held()[0] > before.held()[0]
  require after.held()[1..] == before.held()[..after.size - 1],
    after.worlds[1..] == before.worlds[..after.size - 1]

  require packed.depth() == was.depth(), packed.largest() == was.largest()
  require packed.full_state == was.full_state, packed.full_state_bytes == was.full_state_bytes
  require every parcel in packed.differences { parcel is none }
  claim is_outbox_for(match_id, after, packed)

  if packed.full_state is some(parcel) {
    if after.held().find(parcel.label.tick) is some(age) {
      prove before.held().find(parcel.label.tick) == age - 1
    }
  }
}

pub proof fn packet_is_there(history: History, packets: Packets, index: Size) {
  require history.has_given(packets), index < packets.size

  spec parcel = packets.parcel
  spec number = packets.number_at(index)
  claim parcel.label.match_id == history.match_id
  claim history.outbox is some(packed) and packed.has_place_for(parcel, number)

  if history.outbox is some(packed) { outbox.packet_has_place(packed, parcel, number) }
}
