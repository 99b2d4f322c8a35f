// How a History gives packets: all of a player's differences, or their turn at the one full state
// that it keeps for everyone.

part of history

// Names the `size` packets that one request gave a player, whose bytes `packet_of` gives. They're
// of the update from `baseline` to `tick`, which for a full state may not be the newest. A
// History's equal Packets share their buffers, and those of different matches are never equal.
pub type Packets {
  pub readonly tick: Tick,
  pub readonly baseline: Tick?,
  pub readonly size: Size,
  first: Size,
  parcel: Parcel,
  asked_at: Tick,
}
  claim @tick == @parcel.label.tick and @baseline == @parcel.label.baseline
  claim @size <= @count() and @first < @count()

pub Packets is Equal

// The most packets of a full state that one request gives.
pub type Budget = Int where it >= 1

// How many packets the whole update has, with its spares.
pub fn Packets.count(self) -> Int { @parcel.label.layout.count() }

// Which of its update's packets is at that index.
pub fn Packets.number_at(self, index: Size) -> Size {
  require index < @size
  claim never panics
  claim result == if @first + index < @count() { @first + index } else { @first + index - @count() }

  number = @first + index
  if number < @count() { number } else { number - @count() }
}

// Returns all the packets of a player's differences. If they need a full state, it returns their
// next few of the one that's kept for everyone, going round again after the last. That's no
// packets at all while they sit it out, as a stranded player does if it isn't new.
pub fn History.packets_for(edit self, edit player: Player, budget: Budget) -> Packets {
  require @packet_settings() is not none
  require player.match_id() is none or player.match_id() == @match_id()
  claim never allocates
  claim never panics
  claim terminates
  claim @has_given(result) and @can_send_all_of(old self) and @has_same_match_as(old self)
  claim player.confirmed == old player.confirmed and player.match_id() == @match_id()

  // This tick's packets with the same starting point are shared.
  claim every other: Packets {
    if (old self).has_given(other) and other.baseline == result.baseline {
      other.parcel == result.parcel
    }
  }

  // They start from the tick that the player confirmed in this match, if the ring has it.
  claim result.baseline == (old self).baseline_for(old player)
  claim result.baseline is none or (old player).match_id() == @match_id()

  // However long others take, nobody is given a tick that differences can't start from.
  claim @ticks().has(result.tick) and result.tick <= @tick()

  // request.stet has the rules for which packets they are, and what that changes.
  claim Request {
    old_server: old self,
    server: self,
    old_player: old player,
    player,
    budget,
    given: result,
  }.follows_the_rules()

  if @baseline_age(player) is some(age) {
    @give_differences(edit player, age)
  } else {
    @give_full_state(edit player, budget)
  }
}

// The shared buffer of one of some Packets, by its index among them. They're only good in their own
// match, and until the next `record`.
pub fn History.packet_of(self, packets: Packets, index: Size) -> [u8] {
  from self
  require packets.parcel.label.match_id == @match_id(), packets.asked_at == @tick()
  require @packet_settings() is not none, index < packets.size
  claim never allocates
  claim if @has_given(packets) {
    packet.is_packet(result, label_of(packets), @update_in(packets), packets.number_at(index))
      and label_of(packets).match_id == @match_id()
      and @packet_settings() == label_of(packets).layout.settings
      and label_of(packets).layout.update_size <= largest_update(@world_size())
      and result.size <= label_of(packets).layout.settings.size
      and @world_at(packets.baseline) is some(before)
      and @world_at(packets.tick) is some(after)
      and Difference { before, after }.is_sent_as(
        @update_in(packets),
        @match_id(),
        packets.tick,
        packets.baseline,
      )
  }

  (@outbox else never).bytes_of(packets.parcel, packets.number_at(index))
}

fn History.give_differences(edit self, edit player: Player, age: Size) -> Packets {
  proved require age < @states.size, @outbox is not none

  parcel = (@outbox else never).differences[age] else { @pack_differences(age) }
  player.note_differences()
  player.note_sent(@match_id, @tick())
  @packets_from(parcel, first: 0, size: parcel.label.layout.count())
}

fn History.give_full_state(edit self, edit player: Player, budget: Budget) -> Packets {
  proved require @outbox is not none

  parcel = @current_full_state() else { @pack_full_state() }
  (tick, count) = (parcel.label.tick, parcel.label.layout.count())
  size = min(budget, count)
  first = player.take_turn(tick, @tick(), size, count)
    else return @packets_from(parcel, first: 0, size: 0)

  if not player.has_had_all(tick) {
    edit packed = @outbox else never
    packed.note_partway()
  }

  player.note_sent(@match_id, tick)
  @packets_from(parcel, first, size)
}

fn History.packets_from(self, parcel: Parcel, first: Size, size: Size) -> Packets {
  proved require first < parcel.label.layout.count(), size <= parcel.label.layout.count()

  (tick, baseline) = (parcel.label.tick, parcel.label.baseline)
  Packets { tick, baseline, size, first, parcel, asked_at: @tick() }
}

// The kept full state, unless it's due to be replaced. That's at half the depth old, but it waits
// for players who are partway. It can't wait once the ring has lost its tick, since nobody could
// catch up from there.
fn History.current_full_state(self) -> Parcel? {
  claim never panics

  packed = try @outbox
  parcel = try packed.full_state
  age = try @ticks().find(parcel.label.tick)
  if age < @depth() / 2 or packed.wait > 0 { parcel } else { none }
}

fn History.pack_full_state(edit self) -> Parcel {
  proved require @outbox is not none, @current_full_state() is none
  claim never panics
  claim terminates
  claim @current_full_state() == result and result.label.tick == @tick() and @wait() == 0
  claim @packet_settings() == (old self).packet_settings() and @can_send_all_of(old self)

  (label, span) = @label_update(none)
  edit packed = @outbox else never
  packed.pack_full_state(label, @output[span.start..span.end])
}

fn History.pack_differences(edit self, age: Size) -> Parcel {
  proved require age < @states.size, @outbox is some(packed) and packed.differences[age] is none
  claim never panics
  claim terminates
  claim @outbox is some(packed)
    and packed.differences[age] == result
    and result.label.tick == @tick()
  claim @kept_tick() == (old self).kept_tick() and @wait() == (old self).wait()
  claim @packet_settings() == (old self).packet_settings() and @can_send_all_of(old self)

  (label, span) = @label_update(age)
  edit packed = @outbox else never
  packed.pack_differences(age, label, @output[span.start..span.end])
}

// Builds an update if it has to. Returns what its packets will say about it, and where it is.
fn History.label_update(edit self, since: Size?) -> (Label, Span) {
  proved require (since else 0) < @states.size, @outbox is not none

  span = @built(since) else { @build(since) }
  proof update_fits(@match_id, @states, since, @output[span.start..span.end])
  cut = Layout.new(@packet_settings() else never, span.end - span.start)
  baseline = since.map(age => @ticks()[age])
  (Label { match_id: @match_id, tick: @tick(), baseline, layout: cut }, span)
}

// Whether this History's `packets_for` has returned those since the last `record`.
pub spec fn History.has_given(self, packets: Packets) -> Bool {
  packed = @outbox else return false
  packets.asked_at == @tick()
    and if packets.baseline is some(tick) {
      @ticks().find(tick) is some(age) and packed.differences[age] == packets.parcel
    } else {
      @current_full_state() == packets.parcel
    }
}

// The bytes that some Packets were made from.
pub spec fn History.update_in(self, packets: Packets) -> List<u8> {
  packed = @outbox else return []
  tick = packets.baseline else return packed.full_state_bytes
  packed.difference_bytes.get(@ticks().find(tick) else 0) else []
}

// The tick of the full state whose packets are kept, if there is one.
pub spec fn History.kept_tick(self) -> Tick? { (try (try @outbox).full_state).label.tick }

// How many ticks, counting this one, its replacement will wait for players who were left partway.
pub spec fn History.wait(self) -> Int { @outbox?.wait else 0 }

// Whether they include any of a full state's.
pub spec fn Packets.has_full_state(self) -> Bool { @baseline is none and @size > 0 }

pub spec fn label_of(packets: Packets) -> Label { packets.parcel.label }
