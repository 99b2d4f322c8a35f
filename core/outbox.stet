// The packets that a server has made: this tick's differences, and one full state that it keeps
// across ticks.

import ./layout { Layout, overhead }
import ./packet { Label }
import ./pieces { Pieces, place_in }
import ./ring { Depth }

// For how many recorded ticks the full state waits, after a request leaves its player partway.
pub const patience = 4

// `output` is a row of places for packets, with enough for the largest update from every starting
// point. The full state's come first, and this tick's differences follow end to end, up to `used`.
// `full_state` and `differences` say where each is, the latter by the age of their baseline.
//
// `wait` is how many ticks, counting this one, the full state will wait for those who are partway.
//
// For proofs, the last two fields have the bytes that each parcel was made from.
pub type Outbox {
  pub readonly full_state: Parcel? = none,
  pub readonly wait: Size = 0,
  pub readonly differences: List<Parcel?>,
  pieces: Pieces,
  output: List<u8>,
  used: Size,
  pub readonly full_state_bytes: ProofOnly<List<u8>>,
  pub readonly difference_bytes: ProofOnly<List<List<u8>>>,
}
  claim @difference_bytes.size == @depth()
  claim @output.size == (@depth() + 1) * @largest().most_packets() * @place_size()
  claim @largest().most_packets()
    <= @used
    <= (1 + @differences.count(parcel => parcel is not none)) * @largest().most_packets()

  claim if @full_state is some(parcel) {
    @largest().covers(parcel.label.layout)
      and parcel.start == 0
      and parcel.end() <= @largest().most_packets()
      and parcel.is_in(@output, @place_size(), @full_state_bytes)
  }

  claim every age in 0..@depth() {
    if @differences[age] is some(parcel) {
      @largest().covers(parcel.label.layout)
        and @largest().most_packets() <= parcel.start
        and parcel.end() <= @used
        and parcel.is_in(@output, @place_size(), @difference_bytes[age])
    }
  }

// All of an update's packets, which are in the places from `start` on.
pub data Parcel { label: Label, start: Size }

spec fn Parcel.end(self) -> Int { @start + @label.layout.count() }

spec fn Parcel.is_in(self, output: [u8], place_size: Size, update: [u8]) -> Bool {
  every place in @start..@end() {
    @starts(place_in(output, place, place_size), update, place - @start)
  }
}

spec fn Parcel.starts(self, place: [u8], update: [u8], number: Int) -> Bool {
  opaque
  0 <= number < @label.layout.count()
    and overhead + @label.layout.sent_size(number) <= place.size
    and packet.is_packet(
      place[..overhead + @label.layout.sent_size(number)],
      @label,
      update,
      number,
    )
}

pub fn Outbox.new(largest: Layout, depth: Depth) -> Outbox {
  claim result.largest() == largest and result.depth() == depth
  claim result.full_state is none and every parcel in result.differences { parcel is none }

  Outbox {
    differences: List<Parcel?>.filled(depth, none),
    pieces: Pieces.new(largest),
    output: List.filled(
      (depth + 1) * largest.most_packets() * (overhead + largest.piece_size),
      u8(0),
    ),
    used: largest.most_packets(),
    full_state_bytes: proof_only(repeated_byte(0, 0)),
    difference_bytes: proof_only(range_list(0, depth).map(_ => repeated_byte(0, 0))),
  }
}

pub fn Outbox.largest(self) -> Layout { @pieces.largest }

pub fn Outbox.depth(self) -> Size { @differences.size }

fn Outbox.place_size(self) -> Size { overhead + @largest().piece_size }

// Has to be called whenever the ring has a new state.
pub fn Outbox.start_tick(edit self) {
  claim never panics
  claim @depth() == (old self).depth() and every parcel in @differences { parcel is none }
  claim @full_state == old @full_state

  @used = @largest().most_packets()
  @differences.fill(none)
  if @wait > 0 { @wait -= 1 }
}

// Forgets the full state too, and anyone who was partway through it.
pub fn Outbox.restart(edit self) {
  claim never panics
  claim @depth() == (old self).depth() and every parcel in @differences { parcel is none }
  claim @full_state is none

  @start_tick()
  @full_state = none
  @wait = 0
}

// Has to be called whenever a request leaves its player partway through the full state.
pub fn Outbox.note_partway(edit self) { @wait = 1 + patience }

// Makes a new full state's packets, in place of the last one's. Nobody is partway through it yet.
pub fn Outbox.pack_full_state(edit self, label: Label, update: [u8]) -> Parcel {
  proved require @largest().covers(label.layout), update.size == label.layout.update_size
  claim never panics
  claim terminates
  claim result.label == label and @largest() == (old self).largest()
  claim @full_state == result and @full_state_bytes == update and @wait == 0
  claim @differences == old @differences and @difference_bytes == old @difference_bytes

  (parcel, place_size) = (Parcel { label, start: 0 }, @place_size())
  proof layout.room_is_enough(@largest(), label.layout)

  @pieces.cut_up(label.layout, update)
  write_packets(parcel, @pieces, place_size, edit @output, proof_only(update))
  @full_state = parcel
  @full_state_bytes = proof_only(update)
  @wait = 0
  parcel
}

// Makes the packets of the differences since that age.
pub fn Outbox.pack_differences(edit self, age: Size, label: Label, update: [u8]) -> Parcel {
  proved require @largest().covers(label.layout), update.size == label.layout.update_size
  proved require age < @depth(), @differences[age] is none
  claim never panics
  claim terminates
  claim result.label == label and @largest() == (old self).largest()
  claim @differences == (old @differences).with_item_at(age, result)
  claim @difference_bytes == (old @difference_bytes).with_item_at(age, update)
  claim @full_state == old @full_state and @full_state_bytes == old @full_state_bytes
  claim @wait == old @wait

  (parcel, place_size) = (Parcel { label, start: @used }, @place_size())
  proof layout.room_is_enough(@largest(), label.layout)
  spec packed = @differences.count(other => other is not none)
  prove packed < @depth()

  @pieces.cut_up(label.layout, update)
  write_packets(parcel, @pieces, place_size, edit @output, proof_only(update))
  @used += label.layout.count()
  @differences[age] = parcel
  @difference_bytes = proof_only(@difference_bytes.with_item_at(age, update))
  parcel
}

fn write_packets(
  parcel: Parcel,
  cut_up: Pieces,
  place_size: Size,
  edit output: [u8],
  update: ProofOnly<List<u8>>,
) {
  spec cut = parcel.label.layout
  proved require cut_up.layout == cut,
    update.size == cut.update_size,
    every number in 0..cut.count() { cut_up.holds(update, number) }
  proved require overhead + cut.piece_size <= place_size, parcel.end() * place_size <= output.size
  claim never panics
  claim terminates
  claim parcel.is_in(output, place_size, update)
  claim every place: Int {
    parcel.start <= place < parcel.end()
      or place_in(output, place, place_size) == place_in(old output, place, place_size)
  }

  for number in 0..cut_up.layout.count() {
    invariant every place in parcel.start..parcel.start + number {
      parcel.starts(place_in(output, place, place_size), update, place - parcel.start)
    }

    spec before = output
    sent = cut_up.sent(number)
    edit place = output.chunk(parcel.start + number, place_size)
    packet.write(parcel.label, number, sent, edit place[..overhead + sent.size])
    prove parcel.starts(place, update, number)
    prove place_in(output, parcel.start + number, place_size) == place
    proof pieces.other_places_stay(before, output, parcel.start + number, place_size)
  }
}

pub fn Outbox.bytes_of(self, parcel: Parcel, number: Size) -> [u8] {
  from self
  claim if @full_state == parcel and number < parcel.label.layout.count() {
    packet.is_packet(result, parcel.label, @full_state_bytes, number)
  }

  claim every age in 0..@depth() {
    if @differences[age] == parcel and number < parcel.label.layout.count() {
      packet.is_packet(result, parcel.label, @difference_bytes[age], number)
    }
  }

  place = @output.chunk(parcel.start + number, @place_size())
  prove place == place_in(@output, parcel.start + number, @place_size())
  place[..overhead + parcel.label.layout.sent_size(number)]
}

// Whether `bytes_of` can give that packet without a panic.
pub spec fn Outbox.has_place_for(self, parcel: Parcel, number: Size) -> Bool {
  0 <= (parcel.start + number) * @place_size() <= @output.size - @place_size()
    and overhead + parcel.label.layout.sent_size(number) <= @place_size()
}

pub proof fn packet_has_place(packed: Outbox, parcel: Parcel, number: Size) {
  require packed.full_state == parcel or packed.differences.has(parcel)
  require number < parcel.label.layout.count()
  claim packed.has_place_for(parcel, number)

  spec place = place_in(packed.output, parcel.start + number, packed.place_size())

  // Either way, the Outbox's claims say that the place holds that packet, so it's large enough.
  if packed.differences.find(parcel) is some(age) {
    prove parcel.starts(place, packed.difference_bytes[age], number)
  } else {
    prove parcel.starts(place, packed.full_state_bytes, number)
  }
}
