// The packets that a server has made: this tick's differences, and one full state that it keeps
// across ticks.

import ./layout { Layout, PacketSettings, UpdateSize, overhead }
import ./packet { Label }
import ./pieces { Pieces }
import ./ring { Depth }

// `output` is a row of places for packets, with `most_packets` of them for every starting point.
// The full state's come first, and this tick's differences follow end to end, up to `used`.
// `differences` is indexed by the age of the baseline.
pub type Outbox {
  pub readonly settings: PacketSettings,
  pub readonly full_state: Parcel?,
  pub readonly differences: List<Parcel?>,
  pieces: Pieces,
  output: List<u8>,
  place_size: Size,
  most_packets: Size,
  used: Size,
}

// All of an update's packets, which are in the places from `start` on.
pub data Parcel { label: Label, start: Size }

pub fn Outbox.new(settings: PacketSettings, largest_update: UpdateSize, depth: Depth) -> Outbox {
  largest = Layout.new(settings, largest_update)
  (place_size, most_packets) = (overhead + largest.piece_size, largest.most_packets())
  Outbox {
    settings,
    full_state: none,
    differences: List<Parcel?>.filled(depth, none),
    pieces: Pieces.new(largest),
    output: List.filled((depth + 1) * most_packets * place_size, u8(0)),
    place_size,
    most_packets,
    used: most_packets,
  }
}

// Has to be called whenever the ring has a new state.
pub fn Outbox.start_tick(edit self) {
  @differences.fill(none)
  @used = @most_packets
}

// Makes the packets of the differences since that age, or of a new full state if it's none.
pub fn Outbox.pack(edit self, age: Size?, label: Label, update: [u8]) -> Parcel {
  parcel = Parcel { label, start: if age is none { 0 } else { @used } }
  @pieces.cut_up(label.layout, update)
  for number in 0..label.layout.count() {
    sent = @pieces.sent(number)
    edit place = @output.chunk(parcel.start + number, @place_size)
    packet.write(label, number, sent, edit place[..overhead + sent.size])
  }

  if age is some(index) {
    @differences[index] = parcel
    @used += label.layout.count()
  } else {
    @full_state = parcel
  }

  parcel
}

pub fn Outbox.bytes_of(self, parcel: Parcel, number: Size) -> [u8] {
  from self

  place = @output.chunk(parcel.start + number, @place_size)
  place[..overhead + parcel.label.layout.sent_size(number)]
}
