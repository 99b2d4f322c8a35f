// A packet is this header and then its piece (layout.stet). Numbers are little-endian.
//
//   4 bytes   the CRC-32C of the rest of the packet
//   8 bytes   the update's tick
//   8 bytes   its baseline, or all ones for a full state
//   8 bytes   the match's id
//   8 bytes   the update's size
//   8 bytes   the packet's number
//   2 bytes   the packet size in the settings
//   1 byte    the share of spares in the settings

import crc
import ./header { full_state }
import ./layout { Layout, PacketSettings, UpdateSize, overhead }
import ./match_id { MatchId }
import ./pieces
import ./ring { Tick }

// What all of an update's packets say about it.
pub data Label { match_id: MatchId, tick: Tick, baseline: Tick?, layout: Layout }

// Whether some bytes are that packet of an update.
pub spec fn is_packet(bytes: [u8], label: Label, update: [u8], number: Int) -> Bool {
  0 <= number < label.layout.count()
    and bytes.size == overhead + label.layout.sent_size(number)
    and parse(bytes, label.layout.settings) is some((read_label, read_number))
    and read_label == label
    and read_number == number
    and pieces.is_sent_for(bytes[overhead..], label.layout, update, number)
}

// `sent` is what the packet carries of its piece.
pub fn write(label: Label, number: Size, sent: [u8], edit out: [u8]) {
  require out.size == overhead + sent.size
  proved require number < label.layout.count(), sent.size == label.layout.sent_size(number)
  claim never panics
  claim terminates
  claim parse(out, label.layout.settings) == (label, number) and out[overhead..] == sent

  out.store_le64(4, u64(label.tick))
  out.store_le64(12, u64.wrap(label.baseline else full_state))
  out.store_le64(20, label.match_id.number)
  out.store_le64(28, u64(label.layout.update_size))
  out.store_le64(36, u64(number))
  out.store_le16(44, u16(label.layout.settings.size))
  out[46] = u8(label.layout.settings.spare_percent)
  out[overhead..].copy_from(sent)
  spec checked = out[4..]
  out.store_le32(0, crc.crc32c(0, out[4..]))
  prove out[4..] == checked
  proof layout.is_settled(label.layout, Layout.new(label.layout.settings, label.layout.update_size))
}

// Returns a packet's label and its number, or none if it's damaged, cut short or made with other
// settings.
pub fn parse(bytes: [u8], settings: PacketSettings) -> (Label, Size)? {
  claim never panics
  claim terminates
  claim if result is some((label, number)) {
    label.layout.settings == settings
      and number < label.layout.count()
      and bytes.size == overhead + label.layout.sent_size(number)
  }

  if bytes.size < overhead or bytes.load_le32(0) != crc.crc32c(0, bytes[4..]) { return none }
  if bytes.load_le16(44) != settings.size or bytes[46] != settings.spare_percent { return none }

  tick = try Tick.of(try bytes.le_i64(4))
  start = try bytes.le_i64(12)
  baseline: Tick? = if start == full_state { none } else { try Tick.of(start) }
  cut = Layout.new(settings, try UpdateSize.of(try bytes.le_i64(28)))
  number = try Size.of(try bytes.le_i64(36))
  if number >= cut.count() or bytes.size - overhead != cut.sent_size(number) { return none }

  (Label { match_id: MatchId(bytes.load_le64(20)), tick, baseline, layout: cut }, number)
}
