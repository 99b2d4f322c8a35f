// Why a History's packets are those of the right updates.

part of history

// Differences are packed for this tick. The full state is right for as long as its tick is held.
spec fn is_outbox_for(match_id: MatchId, states: Ring, packed: Outbox) -> Bool {
  packed.depth() == states.depth()
    and packed.largest().update_size == largest_update(states.world_size)
    and every index in 0..packed.parcels.size {
      if packed.parcels[index] is some(parcel) {
        is_parcel_at(match_id, states, index, parcel.label, packed.updates[index])
      }
    }
}

spec fn is_parcel_at(
  match_id: MatchId,
  states: Ring,
  index: Size,
  label: Label,
  update: [u8],
) -> Bool {
  opaque
  states.size > 0
    and label.match_id == match_id
    and label.baseline == states.held().get(index)
    and if index < states.depth() {
      index < states.size
        and label.tick == states.held()[0]
        and is_update_since(match_id, states, index, update)
    } else {
      label.tick <= states.held()[0]
        and if states.held().find(label.tick) is some(age) {
          Difference {
            before: repeated_byte(0, states.world_size),
            after: states.worlds.get(age) else [],
          }.is_sent_as(update, match_id, label.tick, none)
        }
    }
}

proof fn update_fits(match_id: MatchId, states: Ring, since: Size?, bytes: [u8]) {
  require states.is_sound(), is_update_since(match_id, states, since, bytes)
  claim 0 < bytes.size <= largest_update(states.world_size)
}

// The full state is still right when another tick has been recorded.
proof fn outbox_ages(match_id: MatchId, before: Ring, after: Ring, was: Outbox, packed: Outbox) {
  require before.is_sound(), after.is_sound(), is_outbox_for(match_id, before, was)
  require after.depth() == before.depth(), after.world_size == before.world_size
  require after.size <= before.size + 1, after.held()[0] > before.held()[0]
  require after.held()[1..] == before.held()[..after.size - 1],
    after.worlds[1..] == before.worlds[..after.size - 1]

  spec last = before.depth()

  require packed.depth() == last, packed.largest() == was.largest(), packed.updates == was.updates
  require packed.parcels[last] == was.parcels[last],
    every age in 0..last { packed.parcels[age] is none }

  claim is_outbox_for(match_id, after, packed)

  if packed.parcels[last] is some(parcel) {
    if after.held().find(parcel.label.tick) is some(age) {
      prove before.held().find(parcel.label.tick) == age - 1
    }
  }
}

proof fn outbox_gains(
  match_id: MatchId,
  states: Ring,
  was: Outbox,
  packed: Outbox,
  index: Size,
  parcel: Parcel,
  update: [u8],
) {
  require is_outbox_for(match_id, states, was),
    index <= states.depth(),
    packed.largest() == was.largest()
  require is_parcel_at(match_id, states, index, parcel.label, update)
  require packed.parcels == was.parcels.with_item_at(index, parcel),
    packed.updates == was.updates.with_item_at(index, update)
  claim is_outbox_for(match_id, states, packed)
}

proof fn parcel_is_labeled(history: History, age: Size?, parcel: Parcel) {
  require (age else 0) < history.states.size, history.packed(age) == parcel
  claim parcel.label.match_id == history.match_id
  claim if age is some(index) {
    parcel.label.tick == history.tick() and parcel.label.baseline == history.ticks()[index]
  } else {
    parcel.label.baseline is none
  }

  spec index = age else history.depth()
  if history.outbox is some(packed) {
    prove is_parcel_at(history.match_id, history.states, index, parcel.label, packed.updates[index])
  }
}

pub proof fn packet_is_there(history: History, packets: Packets, index: Size) {
  require history.has_given(packets), index < packets.size

  spec parcel = packets.parcel
  spec number = packets.number_at(index)
  claim parcel.label.match_id == history.match_id
  claim history.outbox is some(packed) and packed.has_place_for(parcel, number)

  spec age = if packets.baseline is some(tick) { history.ticks().find(tick) } else { none }
  if history.outbox is some(packed) {
    outbox.packet_has_place(packed, age else history.depth(), number)
  }
}
