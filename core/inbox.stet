// The updates whose packets a player is gathering: the newest full state, and the three newest
// differences.
//
// Nothing has to drop an update when the world passes its tick. Its packets no longer get this far,
// and it's older than any that do, so it's the first to give up its slot.

part proofs/inbox

import ./layout { Layout }
import ./packet { Label }
import ./pieces { Pieces, is_sent_for }

const slot_count = 4

// The first slot is the full state's.
pub type Inbox { pub readonly largest: Layout, slots: List<Slot> } where slots.size == slot_count
  claim every index in 0..slot_count { @slots[index].is_sound(index, @largest) }
  claim every later in 0..slot_count {
    every earlier in 0..later {
      @slots[earlier].label is none or @slots[earlier].label != @slots[later].label
    }
  }

// A slot with no label is free. For proofs, `numbers` has those of the packets that it has
// received.
data Slot { label: Label?, pieces: Pieces, numbers: ProofOnly<List<Size>> = proof_only([]) }

// Whether each group has as many different packets among those as it has data packets.
pub spec fn are_enough(cut: Layout, numbers: [Size]) -> Bool {
  opaque
  every group in 0..cut.group_count { count_in(cut, numbers, group) >= cut.data_in(group) }
}

spec fn count_in(cut: Layout, numbers: [Size], group: Int) -> Int {
  opaque

  claim result >= 0

  range_list(0, cut.count())
    .count(number => number % cut.group_count == group and numbers.has(number))
}

pub spec fn Inbox.is_gathering(self, label: Label) -> Bool {
  opaque
  any index in 0..slot_count { @slots[index].label == label }
}

// The numbers of an update's packets that have arrived since it was last begun.
pub spec fn Inbox.numbers_of(self, label: Label) -> List<Size> {
  opaque

  claim if not @is_gathering(label) { result.is_empty() }

  index = @slots.find_where(slot => slot.label == label) else return []
  @slots[index].numbers
}

// Whether all that it has under a label is from that update.
pub spec fn Inbox.agrees_with(self, label: Label, update: [u8]) -> Bool {
  opaque

  claim if not @is_gathering(label) { result }

  every index in 0..slot_count {
    if @slots[index].label == label { @slots[index].pieces.are_of(update) }
  }
}

// Whether that packet is the one that finishes its update.
pub spec fn Inbox.is_finished_by(self, label: Label, number: Size) -> Bool {
  @slot_for(label) is not none and are_enough(label.layout, @numbers_of(label) + [number])
}

// Whether this is what an Inbox becomes when it's given that packet.
pub spec fn Inbox.follows(self, before: Inbox, label: Label, number: Size, sent: [u8]) -> Bool {
  opaque
  @largest == before.largest
    and @is_gathering(label)
      == (before.slot_for(label) is not none and not before.is_finished_by(label, number))
    and (if @is_gathering(label) { @numbers_of(label) == before.numbers_of(label) + [number] })
    and (every update: List<u8> {
      if before.agrees_with(label, update) and is_sent_for(sent, label.layout, update, number) {
        @agrees_with(label, update)
      }
    })
    and every other: Label { other == label or @keeps_or_drops(before, other, label) }
}

// Another update is left as it was, or else dropped for being older.
pub spec fn Inbox.keeps_or_drops(self, before: Inbox, other: Label, label: Label) -> Bool {
  if @is_gathering(other) {
    before.is_gathering(other)
      and @numbers_of(other) == before.numbers_of(other)
      and every update: List<u8> {
        if before.agrees_with(other, update) { @agrees_with(other, update) }
      }
  } else {
    not before.is_gathering(other) or novelty(other) < novelty(label)
  }
}

pub fn Inbox.new(largest: Layout) -> Inbox {
  claim result.largest == largest and every label: Label { not result.is_gathering(label) }

  slots = List.filled_by(slot_count, _ => Slot { label: none, pieces: Pieces.new(largest) })
  Inbox { largest, slots }
}

// Whether an update fits, and agrees with any that's being gathered with its tick and baseline.
pub fn Inbox.can_take(self, label: Label) -> Bool {
  claim never panics
  claim if result { @largest.covers(label.layout) }
  claim if @largest.covers(label.layout) and not result {
    any other: Label {
      @is_gathering(other) and other != label and novelty(other) == novelty(label)
    }
  }

  @largest.covers(label.layout)
    and @slots.all(slot => slot.label == label or novelty(slot.label) != novelty(label))
}

// Takes what a packet carries. If that finishes its update, this frees the update's slot and
// returns it, and `update_in` has the bytes until the next call.
pub fn Inbox.add(edit self, label: Label, number: Size, sent: [u8]) -> Size? {
  proved require @largest.covers(label.layout)
  proved require number < label.layout.count(), sent.size == label.layout.sent_size(number)
  claim never panics
  claim terminates
  claim (result is not none) == (old self).is_finished_by(label, number)
    and (result else 0) < slot_count
  claim @follows(old self, label, number, sent)
  claim every update: List<u8> {
    if (old self).agrees_with(label, update) and is_sent_for(sent, label.layout, update, number) {
      if result is some(index) { @update_in(index) == update }
    }
  }

  index = try @slot_for(label)
  proof slots_are_their_own(self)
  is_finished = @slots[index].add(label, number, sent)
  proof slots_are_their_own(self)
  if is_finished { index } else { none }
}

pub fn Inbox.update_in(self, index: Size) -> [u8] {
  require index < slot_count

  @slots[index].pieces.update()
}

// The slot that an update has or would take, or none if it's too old to begin.
pub fn Inbox.slot_for(self, label: Label) -> Size? {
  claim never panics
  claim if result is some(index) {
    index < slot_count
      and (index == 0) == (label.baseline is none)
      and if @is_gathering(label) {
        @slots[index].label == label
      } else {
        novelty(@slots[index].label) < novelty(label)
      }
  } else {
    not @is_gathering(label)
      and any other: Label { @is_gathering(other) and novelty(other) >= novelty(label) }
  }

  (first, end) = if label.baseline is none { (0, 1) } else { (1, slot_count) }
  var oldest: Size = first
  for index in first..end {
    if @slots[index].label == label { return index }
    if novelty(@slots[index].label) < novelty(@slots[oldest].label) { oldest = index }
  }

  if novelty(@slots[oldest].label) < novelty(label) { oldest } else { none }
}

// A newer update has a later tick, and then a later baseline. Any is newer than a free slot.
pub fn novelty(label: Label?) -> (Int, Int) { (label?.tick else -1, label?.baseline else -1) }

// Begins the update if it isn't the one that's here. Returns whether it's now finished.
fn Slot.add(edit self, label: Label, number: Size, sent: [u8]) -> Bool {
  spec earlier = if old @label == label { (old @numbers)[..] } else { [] }
  proved require @pieces.largest.covers(label.layout),
    if @label == label { @has_counted(label.layout) }
  proved require number < label.layout.count(), sent.size == label.layout.sent_size(number)
  claim never panics
  claim terminates
  claim @pieces.largest == old @pieces.largest and @numbers == earlier + [number]
  claim result == are_enough(label.layout, @numbers)
  claim if result { @label is none } else { @label == label and @has_counted(label.layout) }
  claim every update: List<u8> {
    if (old @label != label or (old @pieces).are_of(update))
        and is_sent_for(sent, label.layout, update, number) {
      if result { @pieces.update() == update } else { @pieces.are_of(update) }
    }
  }

  if @label != label {
    @label = label
    @numbers = proof_only([])
    @pieces.start(label.layout)
    proof none_are_counted(self, label.layout)
  }

  spec before = self
  @pieces.add(number, sent)
  @numbers = proof_only(@numbers + [number])
  proof one_more_is_counted(before, self, label.layout, number)
  if not @pieces.is_finished() { return false }

  spec finished = @pieces
  @pieces.fill_in(label.layout.data_count)
  prove every update: List<u8> {
    if finished.are_of(update) { @pieces.update() == update }
  } by {
    pieces.update_is_whole(@pieces, update)
  }

  @label = none
  true
}
