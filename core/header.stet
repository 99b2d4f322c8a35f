// An update is this header and then the differences (encode.stet). Numbers are little-endian.
//
//   8 bytes   the tick
//   8 bytes   the tick that the differences start from, or all ones for a full state
//   4 bytes   the CRC-32C of the tick's 8 bytes and then the whole world at that tick
//
// The checksum is of the result, and not of the update. So it's worked out once for all players,
// and it catches differences that were applied to the wrong state, as well as damage on the way.

import crc
import ./ring { Tick }

pub const size = 20

const full_state = -1

pub data Header { tick: Tick, baseline: Tick?, checksum: u32 }

pub spec fn checksum_for(tick: Tick, world: [u8]) -> u32 {
  opaque
  crc.crc32c_of(crc.crc32c_of(0, u64(tick).le_bytes()), world)
}

pub fn checksum_of(tick: Tick, world: [u8]) -> u32 {
  claim never panics
  claim terminates
  claim result == checksum_for(tick, world)

  extend_checksum(crc.crc32c(0, u64(tick).le_bytes()), world)
}

// Turns the checksum of a world's start into that of more of it.
pub fn extend_checksum(checksum: u32, more: [u8]) -> u32 { crc.crc32c(checksum, more) }

pub proof fn checksum_extends(tick: Tick, world: [u8], start: Int, end: Int) {
  require 0 <= start <= end <= world.size
  claim crc.crc32c_of(checksum_for(tick, world[..start]), world[start..end])
    == checksum_for(tick, world[..end])
}

pub fn Header.write(self, edit out: [u8]) {
  require out.size == size
  claim parse(out) == self

  out.store_le64(0, u64(@tick))
  out.store_le64(8, u64.wrap(@baseline else full_state))
  out.store_le32(16, @checksum)
}

pub fn parse(update: [u8]) -> Header? {
  claim never panics
  claim if result is not none { update.size >= size }

  tick = try Tick.of(try update.le_i64(0))
  start = try update.le_i64(8)
  baseline: Tick? = if start == full_state { none } else { try Tick.of(start) }
  Header { tick, baseline, checksum: try update.le32(16) }
}
