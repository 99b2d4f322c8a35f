// The packets that a server has made: this tick's differences, and one full state that it keeps
// across ticks.

import ./layout { Layout, overhead }
import ./packet { Label }
import ./pieces { Pieces, place_in }
import ./ring { Depth }

// For how many recorded ticks the full state waits, after a request leaves its player partway.
pub const patience = 4

// `output` is a row of places for packets, with enough for the largest update from every starting
// point. The full state's come first, and this tick's differences follow end to end, up to `used`.
// `parcels` says where each is, by the age of its baseline, with the full state last.
//
// `wait` is how many ticks, counting this one, the full state will wait for those who are partway.
//
// For proofs, `updates` has the bytes that each parcel was made from.
pub type Outbox {
  pub readonly parcels: List<Parcel?>,
  pieces: Pieces,
  output: List<u8>,
  used: Size,
  pub readonly wait: Size = 0,
  pub readonly updates: ProofOnly<List<List<u8>>>,
} where parcels.size > 0
  claim @updates.size == @parcels.size
  claim @output.size == @parcels.size * @largest().most_packets() * @place_size()
  claim @largest().most_packets()
    <= @used
    <= (1 + @parcels[..@depth()].count(parcel => parcel is not none)) * @largest().most_packets()

  claim every index in 0..@parcels.size {
    if @parcels[index] is some(parcel) {
      @largest().covers(parcel.label.layout)
        and (if index == @depth() {
          parcel.start == 0
        } else {
          @largest().most_packets() <= parcel.start and parcel.end() <= @used
        })
        and parcel.is_in(@output, @place_size(), @updates[index])
    }
  }

// All of an update's packets, which are in the places from `start` on.
pub data Parcel { label: Label, start: Size }

spec fn Parcel.end(self) -> Int { @start + @label.layout.count() }

spec fn Parcel.is_in(self, output: [u8], place_size: Size, update: [u8]) -> Bool {
  every place in @start..@end() {
    @starts(place_in(output, place, place_size), update, place - @start)
  }
}

spec fn Parcel.starts(self, place: [u8], update: [u8], number: Int) -> Bool {
  opaque
  0 <= number < @label.layout.count()
    and overhead + @label.layout.sent_size(number) <= place.size
    and packet.is_packet(
      place[..overhead + @label.layout.sent_size(number)],
      @label,
      update,
      number,
    )
}

pub fn Outbox.new(largest: Layout, depth: Depth) -> Outbox {
  claim result.largest() == largest and result.depth() == depth
  claim every parcel in result.parcels { parcel is none }

  Outbox {
    parcels: List<Parcel?>.filled(depth + 1, none),
    pieces: Pieces.new(largest),
    output: List.filled(
      (depth + 1) * largest.most_packets() * (overhead + largest.piece_size),
      u8(0),
    ),
    used: largest.most_packets(),
    updates: proof_only(range_list(0, depth + 1).map(_ => repeated_byte(0, 0))),
  }
}

pub fn Outbox.largest(self) -> Layout { @pieces.largest }

pub fn Outbox.depth(self) -> Size { @parcels.size - 1 }

fn Outbox.place_size(self) -> Size { overhead + @largest().piece_size }

// Has to be called whenever the ring has a new state.
pub fn Outbox.start_tick(edit self) {
  claim never panics
  claim @depth() == (old self).depth() and @parcels[@depth()] == (old @parcels)[@depth()]
  claim every age in 0..@depth() { @parcels[age] is none }

  depth = @depth()
  @used = @largest().most_packets()
  @parcels[..depth].fill(none)
  if @wait > 0 { @wait -= 1 }
}

// Forgets the full state too, and anyone who was partway through it.
pub fn Outbox.restart(edit self) {
  claim never panics
  claim @depth() == (old self).depth() and every parcel in @parcels { parcel is none }

  @used = @largest().most_packets()
  @parcels.fill(none)
  @wait = 0
}

// Has to be called whenever a request leaves its player partway through the full state.
pub fn Outbox.note_partway(edit self) { @wait = 1 + patience }

// Makes the packets of the differences since that age, or of a new full state if it's none. Nobody
// is partway through that yet.
pub fn Outbox.pack(edit self, age: Size?, label: Label, update: [u8]) -> Parcel {
  spec index = age else (old self).depth()
  proved require @largest().covers(label.layout), update.size == label.layout.update_size
  proved require if age is some(at) { at < @depth() and @parcels[at] is none }
  claim never panics
  claim terminates
  claim result.label == label and @largest() == (old self).largest()
  claim @parcels == (old @parcels).with_item_at(index, result)
  claim @updates == (old @updates).with_item_at(index, update)
  claim @wait == if age is none { 0 } else { old @wait }

  (depth, place_size) = (@depth(), @place_size())
  parcel = Parcel { label, start: if age is none { 0 } else { @used } }
  spec most = @largest().most_packets()
  proof layout.room_is_enough(@largest(), label.layout)
  spec packed = @parcels[..depth].count(other => other is not none)
  prove age is none or packed < depth
  proof scaling_keeps_order(if age is none { 1 } else { packed + 2 }, depth + 1, most)
  proof scaling_keeps_order(parcel.end(), (depth + 1) * most, place_size)
  prove every other in 0..=depth {
    if @parcels[other] is some(made) { made.label.layout.count() <= most }
  } by {
    if @parcels[other] is some(made) { layout.room_is_enough(@largest(), made.label.layout) }
  }

  @pieces.cut_up(label.layout, update)
  write_packets(parcel, @pieces, place_size, edit @output, proof_only(update))
  if age is none { @wait = 0 } else { @used += label.layout.count() }
  @parcels[age else depth] = parcel
  @updates = proof_only(@updates.with_item_at(index, update))
  parcel
}

fn write_packets(
  parcel: Parcel,
  cut_up: Pieces,
  place_size: Size,
  edit output: [u8],
  update: ProofOnly<List<u8>>,
) {
  spec cut = parcel.label.layout
  proved require cut_up.layout == cut,
    update.size == cut.update_size,
    every number in 0..cut.count() { cut_up.holds(update, number) }
  proved require overhead + cut.piece_size <= place_size, parcel.end() * place_size <= output.size
  claim never panics
  claim terminates
  claim parcel.is_in(output, place_size, update)
  claim every place: Int {
    parcel.start <= place < parcel.end()
      or place_in(output, place, place_size) == place_in(old output, place, place_size)
  }

  for number in 0..cut_up.layout.count() {
    invariant every place in parcel.start..parcel.start + number {
      parcel.starts(place_in(output, place, place_size), update, place - parcel.start)
    }

    spec before = output
    sent = cut_up.sent(number)
    edit place = output.chunk(parcel.start + number, place_size)
    packet.write(parcel.label, number, sent, edit place[..overhead + sent.size])
    prove parcel.starts(place, update, number)
    prove place_in(output, parcel.start + number, place_size) == place
    proof pieces.other_places_stay(before, output, parcel.start + number, place_size)
  }
}

pub fn Outbox.bytes_of(self, parcel: Parcel, number: Size) -> [u8] {
  from self
  claim every index in 0..@parcels.size {
    if @parcels[index] == parcel and number < parcel.label.layout.count() {
      packet.is_packet(result, parcel.label, @updates[index], number)
    }
  }

  place = @output.chunk(parcel.start + number, @place_size())
  prove place == place_in(@output, parcel.start + number, @place_size())
  place[..overhead + parcel.label.layout.sent_size(number)]
}

// Whether `bytes_of` can give that packet without a panic.
pub spec fn Outbox.has_place_for(self, parcel: Parcel, number: Size) -> Bool {
  0 <= (parcel.start + number) * @place_size() <= @output.size - @place_size()
    and overhead + parcel.label.layout.sent_size(number) <= @place_size()
}

pub proof fn packet_has_place(packed: Outbox, index: Size, number: Size) {
  require index < packed.parcels.size
  claim if packed.parcels[index] is some(parcel) and number < parcel.label.layout.count() {
    packed.has_place_for(parcel, number)
  }

  if packed.parcels[index] is some(parcel) and number < parcel.label.layout.count() {
    prove parcel.starts(
      place_in(packed.output, parcel.start + number, packed.place_size()),
      packed.updates[index],
      number,
    )
  }
}
