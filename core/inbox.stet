// The updates whose packets a player is gathering: the newest full state, and the three newest
// differences.
//
// Nothing has to drop an update when the world passes its tick. Its packets no longer get this far,
// and it's older than any that do, so it's the first to give up its slot.

import ./layout { Layout, PacketSettings, UpdateSize }
import ./packet { Label }
import ./pieces { Pieces }

const slot_count = 4

// The first slot is the full state's.
pub type Inbox {
  pub readonly settings: PacketSettings,
  largest_update: UpdateSize,
  slots: List<Slot>,
}

// A slot with no label is free.
data Slot { label: Label?, pieces: Pieces }

pub fn Inbox.new(settings: PacketSettings, largest_update: UpdateSize) -> Inbox {
  slots = List.filled_by(slot_count, _ => Slot {
    label: none,
    pieces: Pieces.new(Layout.new(settings, largest_update)),
  })

  Inbox { settings, largest_update, slots }
}

// Whether an update fits, and agrees with any that's being gathered with its tick and baseline.
pub fn Inbox.can_take(self, label: Label) -> Bool {
  label.layout.update_size <= @largest_update
    and @slots.all(slot => { slot.label == label or novelty(slot.label) != novelty(label) })
}

// Takes what a packet carries. If that finishes its update, this frees the update's slot and
// returns it, and `update_in` has the bytes until the next call.
pub fn Inbox.add(edit self, label: Label, number: Size, sent: [u8]) -> Size? {
  index = try @slot_for(label)
  edit slot = @slots[index]
  if slot.label != label {
    slot.label = label
    slot.pieces.start(label.layout)
  }

  slot.pieces.add(number, sent)
  if not slot.pieces.is_finished() { return none }
  slot.pieces.fill_in(label.layout.data_count)
  slot.label = none
  index
}

pub fn Inbox.update_in(self, index: Size) -> [u8] { @slots[index].pieces.update() }

// The slot that an update has or would take, or none if it's too old to begin.
fn Inbox.slot_for(self, label: Label) -> Size? {
  (first, end) = if label.baseline is none { (0, 1) } else { (1, slot_count) }
  var oldest: Size = first
  for index in first..end {
    if @slots[index].label == label { return index }
    if novelty(@slots[index].label) < novelty(@slots[oldest].label) { oldest = index }
  }

  if novelty(@slots[oldest].label) < novelty(label) { oldest } else { none }
}

// A newer update has a later tick, and then a later baseline. Any is newer than a free slot.
fn novelty(label: Label?) -> (Int, Int) { (label?.tick else -1, label?.baseline else -1) }
