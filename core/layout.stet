// How an update is cut into packets. They're numbered from 0, data first, and dealt to the groups
// in turn. So packet `n` is in group `n % group_count`, where its *position* is `n / group_count`.

part proofs/layout

// Both sides have to use the same. `size` is the most bytes that a packet has, and `spare_percent`
// says how many spares there are for each hundred data packets.
pub data PacketSettings { size: PacketSize = 1200, spare_percent: Percent = 20 }

pub type PacketSize = Int where 256 <= it <= 65_507
pub type Percent = Int where 0 <= it <= 100

// A packet is a header of this size, and then a *piece*, which is part of the update or a spare.
pub const overhead = 47

// The most data packets in a group. It may have as many spares again.
pub const max_group_size = 64
pub const max_positions = 2 * max_group_size

// An update always has its own header, so it's never empty.
pub type UpdateSize = Size where it > 0

// Every piece has `piece_size` bytes, though the last of the data is sent without its padding.
pub type Layout {
  pub readonly settings: PacketSettings,
  pub readonly update_size: UpdateSize,
  pub readonly piece_size: Size,
  pub readonly data_count: Size,
  pub readonly group_count: Size,
  pub readonly spares_each: Size,
}
  where 0 < piece_size <= settings.size - overhead,
    0 < group_count <= data_count,
    spares_each <= max_group_size
  claim @follows_the_rules() and @count() <= 1 << 55

pub spec fn Layout.follows_the_rules(self) -> Bool {
  opaque
  room = @settings.size - overhead
  share = @data_count.ceil_div(@group_count) * @settings.spare_percent

  // There are as few data packets and groups as there can be, and the share is rounded up.
  (@data_count - 1) * room < @update_size <= @data_count * room
    and @piece_size == min(@update_size, room)
    and (@group_count - 1) * 64 < @data_count <= @group_count * 64
    and (@spares_each - 1) * 100 < share <= @spares_each * 100
}

pub fn Layout.new(settings: PacketSettings, update_size: UpdateSize) -> Layout {
  claim never panics
  claim result.settings == settings and result.update_size == update_size

  piece_size = min(update_size, settings.size - overhead)
  data_count = update_size.ceil_div(settings.size - overhead)
  group_count = data_count.ceil_div(max_group_size)
  largest_group = data_count.ceil_div(group_count)
  spares_each = (largest_group * settings.spare_percent).ceil_div(100)
  Layout { settings, update_size, piece_size, data_count, group_count, spares_each }
}

// How many packets there are, with the spares.
pub fn Layout.count(self) -> Int { @data_count + @group_count * @spares_each }

// How many of a group's packets are data, which is how many of any kind it needs.
pub fn Layout.data_in(self, group: Size) -> Int {
  require group < @group_count
  claim 1 <= result <= max_group_size

  (@data_count - group).ceil_div(@group_count)
}

// How many bytes of its piece a packet carries.
pub fn Layout.sent_size(self, number: Size) -> Int {
  claim never panics
  claim 0 < result <= @piece_size

  if number == @data_count - 1 { @update_size - number * @piece_size } else { @piece_size }
}

// Whether another update has the same settings, and is no longer.
pub fn Layout.covers(self, other: Layout) -> Bool {
  other.settings == @settings and other.update_size <= @update_size
}

// No update that this one covers has more packets than this. A shorter one can have more than a
// longer one does, since its groups may be fuller.
pub fn Layout.most_packets(self) -> Int {
  spares_each = (min(@data_count, max_group_size) * @settings.spare_percent).ceil_div(100)
  @data_count + @group_count * spares_each
}
