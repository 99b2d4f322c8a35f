// How pieces in their places match the values that polynomial.stet is about.

part of pieces

// One of a row of places that all have that size, or nothing if there's no such place.
pub spec fn place_in(bytes: [u8], number: Int, size: Size) -> List<u8> {
  opaque
  if 0 <= number and 0 <= number * size <= bytes.size - size {
    bytes[number * size..number * size + size]
  } else {
    []
  }
}

spec fn Group.is_sound(self, cut: Layout, index: Size) -> Bool {
  index < cut.group_count
    and rank(@has, max_positions) + @needed == cut.data_in(index)
    and every position in cut.data_in(index) + cut.spares_each..max_positions { not @has[position] }
}

spec fn are_weights_for(has: Marks, weights: Weights) -> Bool {
  every i in 0..max_positions { weights[i] == polynomial.weight(has, i, max_positions) }
}

// Whether no piece that was right has been spoiled since then.
spec fn Pieces.keeps_pieces_of(self, before: Pieces) -> Bool {
  every update: List<u8> {
    if before.are_of(update) {
      @are_of(update) and every number in 0..@layout.count() {
        if before.holds(update, number) { @holds(update, number) }
      }
    }
  }
}

proof fn no_marks_have_no_rank() { claim rank([false; max_positions], max_positions) == 0 }

proof fn data_is_the_update(cut: Layout, update: [u8], number: Int) {
  require 0 <= number < cut.data_count
  claim every at in 0..cut.piece_size {
    piece_of(cut, update, number)[at] == byte_at(update, number * cut.piece_size + at)
  }

  layout.is_dealt(cut, number)
}

proof fn padding_is_zeros(cut: Layout, update: [u8], number: Size) {
  require update.size == cut.update_size

  spec piece = piece_of(cut, update, number)
  spec size = cut.sent_size(number)
  claim piece == piece[..size] + repeated_byte(0, cut.piece_size - size)

  if number == cut.data_count - 1 { data_is_the_update(cut, update, number) }
}

proof fn data_is_sent_as_it_is(cut: Layout, update: [u8], number: Size) {
  require update.size == cut.update_size, number < cut.data_count

  spec start = number * cut.piece_size
  claim 0 <= number <= start
    and start + cut.sent_size(number) == min(start + cut.piece_size, update.size)
  claim is_sent_for(update[start..start + cut.sent_size(number)], cut, update, number)

  data_is_the_update(cut, update, number)
}

// Pieces that hold all of an update's data start with that update.
pub proof fn update_is_whole(pieces: Pieces, update: [u8]) {
  require update.size == pieces.layout.update_size
  require every number in 0..pieces.layout.data_count { pieces.holds(update, number) }
  claim pieces.update() == update

  spec cut = pieces.layout
  prove every i in 0..update.size { pieces.bytes[i] == update[i] } by {
    spec number = i / cut.piece_size
    data_is_the_update(cut, update, number)
  }
}

proof fn data_is_enough(pieces: Pieces, group: Size) {
  spec cut = pieces.layout

  require group < cut.group_count
  require every number in 0..cut.data_count {
    pieces.has(number) or pieces.needed_in(number % cut.group_count) == 0
  }

  claim pieces.needed_in(group) == 0

  if pieces.needed_in(group) != 0 {
    spec has = pieces.groups[group].has
    prove every position in 0..cut.data_in(group) { has[position] } by {
      is_numbered(cut, group, position)
      prove pieces.has(position * cut.group_count + group)
    }

    polynomial.first_are_ranked(has, cut.data_in(group))
    pages.rank_rises(has, cut.data_in(group), max_positions)
  }
}

proof fn is_numbered(cut: Layout, group: Size, position: Int) {
  require group < cut.group_count, position >= 0

  spec number = position * cut.group_count + group
  claim number >= 0 and number % cut.group_count == group and number / cut.group_count == position
  claim (number < cut.data_count) == (position < cut.data_in(group))
  claim (number < cut.count()) == (position < cut.data_in(group) + cut.spares_each)
}

proof fn source_is_in_column(cut: Layout, bytes: [u8], group: Size, source: Int) {
  require group < cut.group_count, 0 <= source < cut.data_in(group) + cut.spares_each
  require cut.count() * cut.piece_size <= bytes.size

  spec number = source * cut.group_count + group
  claim 0 <= number < cut.count() and 0 <= number * cut.piece_size <= bytes.size - cut.piece_size
  claim every at in 0..cut.piece_size {
    column_of(cut, bytes, group, at)[source] == bytes[number * cut.piece_size + at]
  }

  is_numbered(cut, group, source)
}

proof fn piece_is_restored(pieces: Pieces, update: [u8], group: Size, target: Size, sums: [u8]) {
  spec cut = pieces.layout

  require group < cut.group_count, pieces.needed_in(group) == 0, pieces.are_of(update)

  spec has = pieces.groups[group].has

  require target < max_positions, not has[target], sums.size == cut.piece_size
  require every at in 0..sums.size {
    sums[at] == polynomial.interpolated(
      has,
      column_of(cut, pieces.bytes, group, at),
      target,
      max_positions,
    )
  }

  claim sums == piece_of(cut, update, target * cut.group_count + group)

  prove every at in 0..sums.size {
    sums[at] == piece_of(cut, update, target * cut.group_count + group)[at]
  } by {
    spec data = column_of(cut, update, group, at)
    spec values = column_of(cut, pieces.bytes, group, at)
    prove every i in 0..max_positions {
      if has[i] {
        values[i] == polynomial.extended(data, cut.data_in(group), i)
      }
    } by {
      given_is_right(pieces, update, group, i, at)
    }

    polynomial.any_are_enough(data, cut.data_in(group), has, values, target)
  }
}

proof fn given_is_right(pieces: Pieces, update: [u8], group: Size, position: Int, at: Int) {
  spec cut = pieces.layout

  require group < cut.group_count, pieces.are_of(update), 0 <= at < cut.piece_size
  require 0 <= position < max_positions, pieces.groups[group].has[position]

  claim column_of(cut, pieces.bytes, group, at)[position]
    == polynomial.extended(column_of(cut, update, group, at), cut.data_in(group), position)

  spec number = position * cut.group_count + group
  is_numbered(cut, group, position)
  source_is_in_column(cut, pieces.bytes, group, position)
  prove piece_of(cut, update, number)[at] == pieces.bytes[number * cut.piece_size + at]
}

pub proof fn other_places_stay(before: [u8], after: [u8], number: Int, size: Size) {
  require before.size == after.size
  require every i in 0..after.size {
    number * size <= i < number * size + size or after[i] == before[i]
  }

  claim every other: Int {
    other == number or place_in(after, other, size) == place_in(before, other, size)
  }
}
