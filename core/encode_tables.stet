// The tables for the shuffles that pack the bytes or the lanes that a mask names.

part of encode

// For each mask, the positions of its set bits. This takes 1 MiB, of which a game uses a small
// part, and makes a tick a tenth faster than putting the picks together from a table for each half.
const byte_picks: BytePicks = list_byte_picks()

// The build checks this of every mask.
type BytePicks = [Row; 1 << 16]
  where every mask in 0..1 << 16 { are_picks_for(u16(mask), it[mask]) }

fn are_picks_for(mask: u16, picks: Row) -> Bool {
  every k in 0..row_size {
    ((mask >> k) & 1) == 0 or picks.get(mask.count_ones() - (mask >> k).count_ones()) == u8(k)
  }
}

// The same for a mask of 8 lanes, each of which has two bytes.
const lane_picks: LanePicks = list_lane_picks()

type LanePicks = [Row; 256] where every mask in 0..256 { are_lane_picks_for(u16(mask), it[mask]) }

fn are_lane_picks_for(mask: u16, picks: Row) -> Bool {
  every i in 0..8 {
    i >= mask.count_ones() or is_lane_pick(mask, i, picks[2 * i], picks[2 * i + 1])
  }
}

fn is_lane_pick(mask: u16, position: Int, low: u8, high: u8) -> Bool {
  low < 16
    and low % 2 == 0
    and high == low + 1
    and ((mask >> (low / 2)) & 1) == 1
    and mask.count_ones() - (mask >> (low / 2)).count_ones() == position
}

fn list_byte_picks() -> [Row; 1 << 16] {
  var halves = [u64(0); 256], all = [[u8(0); row_size]; 1 << 16]
  for mask in 0..256 {
    for bit in reverse 0..8 {
      if ((mask >> bit) & 1) == 1 { halves[mask] = (halves[mask] << 8) | u64(bit) }
    }
  }

  for mask in 0..1 << 16 {
    (low, high) = (mask & 0xff, mask >> 8)
    all[mask].store_le64(0, halves[low])
    all[mask].store_le64(low.count_ones(), halves[high] | 0x0808_0808_0808_0808)
  }

  all
}

fn list_lane_picks() -> [Row; 256] {
  var all = [[u8(0); row_size]; 256]
  for mask in 0..256 {
    for k in 0..row_size { all[mask][k] = 2 * byte_picks[mask][k / 2] + u8(k % 2) }
  }

  all
}
