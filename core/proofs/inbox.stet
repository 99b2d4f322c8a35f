// Why a slot is finished just when it has received enough.

part of inbox

spec fn Slot.is_sound(self, index: Int, largest: Layout) -> Bool {
  @pieces.largest == largest
    and if @label is some(label) {
      (index == 0) == (label.baseline is none) and @has_counted(label.layout)
    }
}

// A group that still needs more has kept every packet that it received.
spec fn Slot.has_counted(self, cut: Layout) -> Bool {
  opaque
  @pieces.layout == cut
    and (every group in 0..cut.group_count {
      @pieces.needed_in(group) == max(cut.data_in(group) - count_in(cut, @numbers, group), 0)
    })
    and every number in 0..cut.count() {
      @pieces.needed_in(number % cut.group_count) == 0
        or @pieces.has(number) == @numbers.has(number)
    }
}

proof fn none_are_counted(slot: Slot, cut: Layout) {
  require slot.pieces.layout == cut,
    slot.numbers.is_empty(),
    every number: Int { not slot.pieces.has(number) }
  require every group in 0..cut.group_count { slot.pieces.needed_in(group) == cut.data_in(group) }
  claim slot.has_counted(cut)

  prove every group in 0..cut.group_count { count_in(cut, slot.numbers, group) == 0 }
}

proof fn one_more_is_counted(before: Slot, after: Slot, cut: Layout, number: Size) {
  require before.has_counted(cut), after.pieces.layout == cut, number < cut.count()
  require after.numbers == before.numbers + [number]

  spec own = number % cut.group_count
  spec is_taken = not before.pieces.has(number) and before.pieces.needed_in(own) > 0

  require every other: Int {
    after.pieces.has(other) == (before.pieces.has(other) or (other == number and is_taken))
  }

  require every group in 0..cut.group_count {
    after.pieces.needed_in(group) == before.pieces.needed_in(group) - Int(is_taken and group == own)
  }

  claim after.has_counted(cut)
  claim are_enough(cut, after.numbers)
    == every group in 0..cut.group_count { after.pieces.needed_in(group) == 0 }

  prove every group in 0..cut.group_count {
    after.pieces.needed_in(group)
      == max(cut.data_in(group) - count_in(cut, after.numbers, group), 0)
  } by {
    count_grows(cut, before.numbers, number, group)
  }
}

proof fn count_grows(cut: Layout, numbers: [Size], added: Size, group: Int) {
  require added < cut.count()

  spec more = numbers + [added]
  claim count_in(cut, more, group)
    == count_in(cut, numbers, group)
      + Int(added % cut.group_count == group and not numbers.has(added))

  count_differs_at(
    range_list(0, cut.count()),
    added,
    number => number % cut.group_count == group and more.has(number),
    number => number % cut.group_count == group and numbers.has(number),
  )
}

// What an Inbox says of a label is what that label's slot has.
proof fn slots_are_their_own(gathered: Inbox) {
  claim every index in 0..slot_count {
    if gathered.slots[index].label is some(label) {
      gathered.is_gathering(label)
        and gathered.numbers_of(label) == gathered.slots[index].numbers
        and every update: List<u8> {
          gathered.agrees_with(label, update) == gathered.slots[index].pieces.are_of(update)
        }
    }
  }
}
