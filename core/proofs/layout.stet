// What follows from the rules for cutting an update.

part of layout

proof fn groups_are_small(data_count: Int, group_count: Int, percent: Percent) {
  require 0 < group_count, 0 < data_count <= group_count * max_group_size

  spec largest = data_count.ceil_div(group_count)
  spec spares_each = (largest * percent).ceil_div(100)
  claim 1 <= largest <= min(data_count, max_group_size) and 0 <= spares_each <= largest
  claim 0 <= group_count * spares_each <= group_count * max_group_size
}

// The update ends in the last data piece.
pub proof fn data_is_covered(cut: Layout) {
  claim 0
    <= (cut.data_count - 1) * cut.piece_size
    < cut.update_size
    <= cut.data_count * cut.piece_size
  claim cut.data_count * cut.piece_size <= cut.count() * cut.piece_size
}

// A group's data has its first positions, and every group has the same number of spares after them.
pub proof fn is_dealt(cut: Layout, number: Int) {
  require 0 <= number

  spec group = number % cut.group_count
  spec position = number / cut.group_count
  claim number == position * cut.group_count + group
    and 0 <= group < cut.group_count
    and 0 <= position
  claim (number < cut.data_count) == (position < cut.data_in(group))
  claim (number < cut.count()) == (position < cut.data_in(group) + cut.spares_each)
  claim if number < cut.count() { position < max_positions }
}

// Which of a group's positions are among the first `count` packets.
pub proof fn positions_are_below(cut: Layout, group: Size, count: Size) {
  require group < cut.group_count, count <= cut.count()

  spec end = (count - group).ceil_div(cut.group_count)
  claim 0 <= end <= max_positions
  claim every position in 0..end { position * cut.group_count + group < count }

  claim every number in 0..count {
    if number % cut.group_count == group { number / cut.group_count < end }
  }
}

pub proof fn room_is_enough(largest: Layout, cut: Layout) {
  require largest.covers(cut)
  claim cut.piece_size <= largest.piece_size and cut.group_count <= largest.group_count
  claim cut.count() <= largest.most_packets()
  claim cut.count() * cut.piece_size <= largest.most_packets() * largest.piece_size

  unfold cut.follows_the_rules()
  spec percent = cut.settings.spare_percent
  spec most = min(largest.data_count, max_group_size)
  scaling_keeps_order(cut.data_count - 1, largest.data_count, cut.settings.size - overhead)
  groups_are_small(cut.data_count, cut.group_count, percent)
  scaling_keeps_order(cut.data_count.ceil_div(cut.group_count), most, percent)
}

// The settings and the update's size settle the rest.
pub proof fn is_settled(a: Layout, b: Layout) {
  require a.settings == b.settings, a.update_size == b.update_size
  claim a == b
}
