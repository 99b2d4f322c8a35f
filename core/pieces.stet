// Some of an update's pieces, from which the others can be worked out. The server has the data and
// works out the spares, and a player works out whatever data was lost.
//
// It's a Reed-Solomon code. Take the byte at one offset in each of a group's `k` data pieces. Just
// one polynomial of a degree below `k` has those values at their positions, and each spare has its
// value at the spare's position. Any `k` of those values give the same polynomial.

part proofs/pieces

import ./field { inverse, times }
import ./format { byte_at }
import ./layout { Layout, max_positions }
import ./pages { rank }
import ./polynomial

// `bytes` has a place for each piece, in order, so it starts with the update. `sums` has room for
// the piece that's being worked out.
pub type Pieces {
  pub readonly largest: Layout,
  pub readonly layout: Layout,
  bytes: List<u8>,
  groups: List<Group>,
  unfinished_groups: Size,
  sums: List<u8>,
}
  claim @bytes.size == @largest.most_packets() * @largest.piece_size
  claim @groups.size == @largest.group_count and @sums.size == @largest.piece_size
  claim @layout.count() * @layout.piece_size <= @bytes.size
  claim @layout.group_count <= @groups.size and @layout.piece_size <= @sums.size
  claim every index in 0..@layout.group_count { @groups[index].is_sound(@layout, index) }
  claim @unfinished_groups == @groups[..@layout.group_count].count(group => group.needed > 0)

// The positions that a group has been given, and how many more it needs.
data Group { has: Marks = [false; max_positions], needed: Size }

type Marks = [Bool; max_positions]
type Weights = [u8; max_positions]

// The piece of an update that has that number, with any padding.
pub spec fn piece_of(cut: Layout, update: [u8], number: Int) -> List<u8> {
  opaque

  require number >= 0
  claim result.size == cut.piece_size

  group = number % cut.group_count
  range_list(0, cut.piece_size).map(at => {
    polynomial.extended(
      column_of(cut, update, group, at),
      cut.data_in(group),
      number / cut.group_count,
    )
  })
}

// The byte at one offset in each of a group's pieces, if they lay end to end in `bytes`.
spec fn column_of(cut: Layout, bytes: [u8], group: Int, at: Int) -> List<u8> {
  opaque

  claim result.size == max_positions

  range_list(0, max_positions).map(position => {
    byte_at(bytes, (position * cut.group_count + group) * cut.piece_size + at)
  })
}

// Whether some bytes are what an update's packet of that number carries.
pub spec fn is_sent_for(sent: [u8], cut: Layout, update: [u8], number: Size) -> Bool {
  update.size == cut.update_size and sent == piece_of(cut, update, number)[..cut.sent_size(number)]
}

pub spec fn Pieces.has(self, number: Int) -> Bool {
  opaque
  0 <= number < @layout.count()
    and @groups[number % @layout.group_count].has.get(number / @layout.group_count) == true
}

pub spec fn Pieces.needed_in(self, group: Int) -> Int { @groups.get(group)?.needed else 0 }

// Whether every piece that was given is that update's.
pub spec fn Pieces.are_of(self, update: [u8]) -> Bool {
  opaque
  update.size == @layout.update_size and every number in 0..@layout.count() {
    if @has(number) { @holds(update, number) }
  }
}

pub spec fn Pieces.holds(self, update: [u8], number: Int) -> Bool {
  number >= 0 and place_in(@bytes, number, @layout.piece_size) == piece_of(@layout, update, number)
}

// Sets aside enough for any update that `largest` covers.
pub fn Pieces.new(largest: Layout) -> Pieces {
  claim result.largest == largest

  proof layout.room_is_enough(largest, largest)
  proof no_marks_have_no_rank()
  Pieces {
    largest,
    layout: largest,
    bytes: List.filled(largest.most_packets() * largest.piece_size, u8(0)),
    groups: List.filled_by(largest.group_count, index => Group { needed: largest.data_in(index) }),
    unfinished_groups: largest.group_count,
    sums: List.filled(largest.piece_size, u8(0)),
  }
}

// Forgets the last update, and starts on one with no pieces.
pub fn Pieces.start(edit self, cut: Layout) {
  proved require @largest.covers(cut)
  claim never panics
  claim @layout == cut and every number: Int { not @has(number) }
  claim every group in 0..cut.group_count { @needed_in(group) == cut.data_in(group) }
  claim every update: List<u8> {
    if update.size == cut.update_size { @are_of(update) }
  }

  proof layout.room_is_enough(@largest, cut)
  proof no_marks_have_no_rank()
  @layout = cut
  @unfinished_groups = cut.group_count
  for index in 0..cut.group_count { @groups[index] = Group { needed: cut.data_in(index) } }
}

// Takes the bytes that a packet carries, unless its group already has them, or has enough.
pub fn Pieces.add(edit self, number: Size, sent: [u8]) {
  require number < @layout.count(), sent.size == @layout.sent_size(number)
  spec is_taken =
    not (old self).has(number) and (old self).needed_in(number % old @layout.group_count) > 0
  claim never panics
  claim every other: Int {
    @has(other) == ((old self).has(other) or (other == number and is_taken))
  }

  claim every group in 0..@layout.group_count {
    @needed_in(group)
      == (old self).needed_in(group) - Int(is_taken and group == number % @layout.group_count)
  }

  claim every update: List<u8> {
    if (old self).are_of(update) and is_sent_for(sent, @layout, update, number) { @are_of(update) }
  }

  proof layout.is_dealt(@layout, number)
  (index, position) = (number % @layout.group_count, number / @layout.group_count)
  edit group = @groups[index]
  if group.needed == 0 or group.has[position] { return }

  proof polynomial.rank_changes(group.has, position, true, max_positions)
  group.has[position] = true
  group.needed -= 1
  if group.needed == 0 { @unfinished_groups -= 1 }
  put(sent, edit @bytes, number, @layout)
  prove every update: List<u8> {
    if is_sent_for(sent, @layout, update, number) {
      place_in(@bytes, number, @layout.piece_size) == piece_of(@layout, update, number)
    }
  } by {
    padding_is_zeros(@layout, update, number)
  }
}

pub fn Pieces.is_finished(self) -> Bool {
  claim result == every group in 0..@layout.group_count { @needed_in(group) == 0 }

  @unfinished_groups == 0
}

// Works out those of the first `count` pieces that weren't given.
pub fn Pieces.fill_in(edit self, count: Size) {
  require @is_finished(), count <= @layout.count()
  claim never panics
  claim terminates
  claim every update: List<u8> {
    if (old self).are_of(update) {
      every number in 0..count { @holds(update, number) }
    }
  }

  for index in 0..@layout.group_count {
    invariant every update: List<u8> {
      if (old self).are_of(update) {
        @are_of(update) and every number in 0..count {
          if number % @layout.group_count < index { @holds(update, number) }
        }
      }
    }

    @fill_group(index, count)
  }
}

fn Pieces.fill_group(edit self, index: Size, count: Size) {
  proved require index < @layout.group_count, @needed_in(index) == 0, count <= @layout.count()
  claim never panics
  claim terminates
  claim @keeps_pieces_of(old self)
  claim every update: List<u8> {
    if (old self).are_of(update) {
      every number in 0..count {
        if number % @layout.group_count == index { @holds(update, number) }
      }
    }
  }

  wanted = (count - index).ceil_div(@layout.group_count)
  proof layout.positions_are_below(@layout, index, count)
  if @groups[index].has[..wanted].all(is_given => is_given) { return }

  weights = weights_for(@groups[index].has)
  for target in 0..wanted {
    invariant @keeps_pieces_of(old self)
    invariant every update: List<u8> {
      if (old self).are_of(update) {
        every number in 0..count {
          if number % @layout.group_count == index and number / @layout.group_count < target {
            @holds(update, number)
          }
        }
      }
    }

    if not @groups[index].has[target] { @work_out(index, target, weights) }
  }
}

// Lagrange's formula, for all of a piece's bytes at once.
fn Pieces.work_out(edit self, index: Size, target: Size, weights: Weights) {
  spec number = target * old @layout.group_count + index
  proved require index < @layout.group_count, @needed_in(index) == 0, number < @layout.count()
  proved require target < max_positions,
    not @groups[index].has[target],
    are_weights_for(@groups[index].has, weights)
  claim never panics
  claim terminates
  claim @keeps_pieces_of(old self)
  claim every update: List<u8> {
    if (old self).are_of(update) { @holds(update, number) }
  }

  has = @groups[index].has
  edit sums = @sums[..@layout.piece_size]
  sums.fill(0)
  for source in 0..max_positions {
    invariant every at in 0..sums.size {
      sums[at]
        == polynomial.interpolated(has, column_of(@layout, @bytes, index, at), target, source)
    }

    if not has[source] { continue }
    factor = times(weights[target], inverse(times(weights[source], u8(source) ^ u8(target))))

    // This is where the code meets the formula in polynomial.stet.
    prove factor == polynomial.factor(has, source, target)
    proof source_is_in_column(@layout, @bytes, index, source)
    piece = @bytes.chunk(source * @layout.group_count + index, sums.size)
    field.add_multiple(edit sums, piece, factor)
  }

  prove every update: List<u8> {
    if (old self).are_of(update) { sums == piece_of(@layout, update, number) }
  } by {
    piece_is_restored(old self, update, index, target, sums)
  }

  proof index_splits(target, index, @layout.group_count)
  put(sums, edit @bytes, target * @layout.group_count + index, @layout)
}

// Starts on a whole update, and works out its spares.
pub fn Pieces.cut_up(edit self, cut: Layout, update: [u8]) {
  require update.size == cut.update_size
  proved require @largest.covers(cut)
  claim never panics
  claim terminates
  claim @layout == cut and every number in 0..cut.count() { @holds(update, number) }

  @start(cut)
  for number in 0..cut.data_count {
    invariant @layout == cut and @are_of(update)
    invariant every earlier in 0..number {
      @has(earlier) or @needed_in(earlier % cut.group_count) == 0
    }

    proof data_is_sent_as_it_is(cut, update, number)
    @add(number, update.chunk_up_to(number, cut.piece_size))
  }

  prove every group in 0..cut.group_count { @needed_in(group) == 0 } by {
    data_is_enough(self, group)
  }

  @fill_in(cut.count())
}

// What a packet carries, once its piece has been given or filled in.
pub fn Pieces.sent(self, number: Size) -> [u8] {
  require number < @layout.count()
  claim never panics
  claim result == place_in(@bytes, number, @layout.piece_size)[..@layout.sent_size(number)]

  @bytes.chunk(number, @layout.piece_size)[..@layout.sent_size(number)]
}

// The whole update, once its data has been filled in.
pub fn Pieces.update(self) -> [u8] {
  claim never panics

  proof layout.data_is_covered(@layout)
  @bytes[..@layout.update_size]
}

// Writes a piece in its place, with zeros after it if it's short.
fn put(piece: [u8], edit bytes: [u8], number: Size, cut: Layout) {
  proved require piece.size <= cut.piece_size,
    number < cut.count(),
    cut.count() * cut.piece_size <= bytes.size
  claim never panics
  claim place_in(bytes, number, cut.piece_size)
    == piece + repeated_byte(0, cut.piece_size - piece.size)
  claim every other: Int {
    other == number
      or place_in(bytes, other, cut.piece_size) == place_in(old bytes, other, cut.piece_size)
  }

  edit place = bytes.chunk(number, cut.piece_size)
  place[..piece.size].copy_from(piece)
  place[piece.size..].fill(0)
}

// The product of each position's differences from the others that are given.
fn weights_for(has: Marks) -> Weights {
  claim never panics
  claim are_weights_for(has, result)

  var weights = [u8(1); max_positions]
  for given in 0..max_positions {
    if not has[given] { continue }
    for position in 0..max_positions {
      if position != given {
        weights[position] = times(weights[position], u8(position) ^ u8(given))
      }
    }
  }

  weights
}
