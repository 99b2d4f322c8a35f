// Some of an update's pieces, from which the others can be worked out. The server has the data and
// works out the spares, and a player works out whatever data was lost.
//
// It's a Reed-Solomon code. Take the byte at one offset in each of a group's `k` data pieces. Just
// one polynomial of a degree below `k` has those values at their positions, and each spare has its
// value at the spare's position. Any `k` of those values give the same polynomial.

import ./field { inverse, times }
import ./layout { Layout, PacketSettings, UpdateSize, max_positions }

// `bytes` has a place for each piece, in order, so it starts with the update. `sums` has room for
// the piece that's being worked out.
pub type Pieces {
  pub readonly layout: Layout,
  bytes: List<u8>,
  groups: List<Group>,
  unfinished_groups: Size,
  sums: List<u8>,
}

// The positions that a group has been given, and how many more it needs.
data Group { has: [Bool; max_positions] = [false; max_positions], needed: Size = 0 }

// Sets aside enough for any update of up to that size. `start` has to come next.
pub fn Pieces.new(settings: PacketSettings, largest_update: UpdateSize) -> Pieces {
  largest = Layout.new(settings, largest_update)
  Pieces {
    layout: largest,
    bytes: List.filled(layout.most_packets(settings, largest_update) * largest.piece_size, u8(0)),
    groups: List.filled(largest.group_count, Group {}),
    unfinished_groups: 0,
    sums: List.filled(largest.piece_size, u8(0)),
  }
}

// Forgets the last update, and starts on one with no pieces.
pub fn Pieces.start(edit self, cut: Layout) {
  @layout = cut
  @unfinished_groups = cut.group_count
  for index in 0..cut.group_count { @groups[index] = Group { needed: cut.data_in(index) } }
}

// Takes the bytes that a packet carries, unless its group already has them, or has enough.
pub fn Pieces.add(edit self, number: Size, sent: [u8]) {
  require number < @layout.count(), sent.size == @layout.sent_size(number)

  edit group = @groups[number % @layout.group_count]
  position = number / @layout.group_count
  if group.needed == 0 or group.has[position] { return }

  edit piece = @bytes.chunk(number, @layout.piece_size)
  piece[..sent.size].copy_from(sent)
  piece[sent.size..].fill(0)
  group.has[position] = true
  group.needed -= 1
  if group.needed == 0 { @unfinished_groups -= 1 }
}

pub fn Pieces.is_finished(self) -> Bool { @unfinished_groups == 0 }

// Works out those of the first `count` pieces that weren't given.
pub fn Pieces.fill_in(edit self, count: Size) {
  require @is_finished(), count <= @layout.count()

  edit sums = @sums[..@layout.piece_size]
  for index in 0..@layout.group_count {
    has = @groups[index].has
    wanted = (count - index).ceil_div(@layout.group_count)
    if has[..wanted].all(is_given => is_given) { continue }

    weights = weights_for(has)
    for target in 0..wanted {
      if has[target] { continue }
      sums.fill(0)
      for source in 0..max_positions {
        if not has[source] { continue }
        factor = times(weights[target], inverse(times(weights[source], u8(source ^ target))))
        piece = @bytes.chunk(source * @layout.group_count + index, sums.size)
        field.add_multiple(edit sums, piece, factor)
      }

      @bytes.chunk(target * @layout.group_count + index, sums.size).copy_from(sums)
    }
  }
}

// Starts on a whole update, and works out its spares.
pub fn Pieces.cut_up(edit self, cut: Layout, update: [u8]) {
  require update.size == cut.update_size

  @start(cut)
  for number in 0..cut.data_count { @add(number, update.chunk_up_to(number, cut.piece_size)) }
  @fill_in(cut.count())
}

// What a packet carries, once its piece has been given or filled in.
pub fn Pieces.sent(self, number: Size) -> [u8] {
  @bytes.chunk(number, @layout.piece_size)[..@layout.sent_size(number)]
}

// The whole update, once its data has been filled in.
pub fn Pieces.update(self) -> [u8] { @bytes[..@layout.update_size] }

// For Lagrange's formula: the product of each position's differences from the given others.
fn weights_for(has: [Bool; max_positions]) -> [u8; max_positions] {
  var weights = [u8(1); max_positions]
  for given in 0..max_positions {
    if not has[given] { continue }
    for position in 0..max_positions {
      if position != given {
        weights[position] = times(weights[position], u8(position ^ given))
      }
    }
  }

  weights
}
