// An update is this header and then the differences (encode.stet). Numbers are little-endian.
//
//   8 bytes   the tick
//   8 bytes   the tick that the differences start from, or all ones for a full state
//   8 bytes   the match's id
//   4 bytes   the CRC-32C of the tick's 8 bytes, the whole world at that tick, the baseline's
//             8 bytes, the id's 8 bytes and the differences, in that order
//
// The world is in the checksum to catch differences that were applied to the wrong state, and that
// part is worked out once for all players. It isn't enough to catch damage, since entities that end
// with their own CRC-32C can change without changing the world's.

import crc
import ./match_id { MatchId }
import ./ring { Tick }

pub const size = 28

pub const full_state = -1

pub data Header { tick: Tick, baseline: Tick?, match_id: MatchId, checksum: u32 }

pub spec fn checksum_for(tick: Tick, world: [u8]) -> u32 {
  opaque
  crc.crc32c_of(crc.crc32c_of(0, u64(tick).le_bytes()), world)
}

pub fn checksum_of(tick: Tick, world: [u8]) -> u32 {
  claim never panics
  claim terminates
  claim result == checksum_for(tick, world)

  extend_checksum(crc.crc32c(0, u64(tick).le_bytes()), world)
}

// Turns the checksum of a world's start into that of more of it.
pub fn extend_checksum(checksum: u32, more: [u8]) -> u32 { crc.crc32c(checksum, more) }

pub proof fn checksum_extends(tick: Tick, world: [u8], start: Int, end: Int) {
  require 0 <= start <= end <= world.size
  claim crc.crc32c_of(checksum_for(tick, world[..start]), world[start..end])
    == checksum_for(tick, world[..end])
}

// Turns the checksum of a tick's world into that of an update which leads to it.
pub fn update_checksum(
  world_checksum: u32,
  baseline: Tick?,
  match_id: MatchId,
  differences: [u8],
) -> u32 {
  start = u64.wrap(baseline else full_state)
  with_start = crc.crc32c(world_checksum, start.le_bytes())
  crc.crc32c(crc.crc32c(with_start, match_id.number.le_bytes()), differences)
}

// Whether the checksum is right for this header's update, and for the world that it led to.
pub fn Header.matches(self, world_checksum: u32, update: [u8]) -> Bool {
  require update.size >= size

  @checksum == update_checksum(world_checksum, @baseline, @match_id, update[size..])
}

pub fn Header.write(self, edit out: [u8]) {
  require out.size == size
  claim parse(out) == self

  out.store_le64(0, u64(@tick))
  out.store_le64(8, u64.wrap(@baseline else full_state))
  out.store_le64(16, @match_id.number)
  out.store_le32(24, @checksum)
}

// A header can only be written in one way.
pub proof fn is_unique(a: [u8], b: [u8]) {
  require a.size <= 1 << 48, b.size <= 1 << 48, parse(a) is not none, parse(a) == parse(b)
  claim a[..size] == b[..size]

  // Each field gives back its own bytes.
  loads_same(a, 0, b, 0)
  loads_same(a, 8, b, 8)
  loads_same(a, 16, b, 16)
  prove a.load_le32(24) == b.load_le32(24)
}

pub fn parse(update: [u8]) -> Header? {
  claim never panics
  claim if result is not none { update.size >= size }

  tick = try Tick.of(try update.le_i64(0))
  start = try update.le_i64(8)
  baseline: Tick? = if start == full_state { none } else { try Tick.of(start) }
  match_id = MatchId(try update.le64(16))
  Header { tick, baseline, match_id, checksum: try update.le32(24) }
}
