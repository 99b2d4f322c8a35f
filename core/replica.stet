// The player's side: it applies updates, and has the world as of the newest one.

import ./format { Reading }
import ./header
import ./history { largest_update }
import ./inbox { Inbox }
import ./layout { Layout, PacketSettings, overhead }
import ./match_id { MatchId }
import ./packet { Label }
import ./pieces
import ./ring { Depth, Tick }
import ./timeline { Timeline }

// Acknowledgments take time to arrive, so an update usually starts from an older state than the
// newest here, and `states` keeps those. Only a game that uses packets has an `inbox`.
pub type Replica { match_id: MatchId, states: Timeline, inbox: Inbox? }
  claim @states.is_sound()
  claim if @inbox is some(gathering) {
    gathering.largest.update_size == largest_update(@states.world_size)
  }

// Why an update or a packet was refused. The world is as it was, so the game can wait for the next.
// `wrong_match` has the id that it carried.
pub type Refusal = malformed | wrong_match(MatchId) | missing_baseline(Tick) | wrong_checksum

Refusal is Shown {
  fn text(self) -> Text {
    match self {
      :malformed => "the update is damaged, or is for a larger world"
      :wrong_match(id) => "the update is for match {id.number}, which isn't this replica's"
      :missing_baseline(tick) =>
        "the update starts from tick {tick}, which this replica doesn't have"
      :wrong_checksum => "the update is damaged, or is for another world"
    }
  }
}

// `match_id`, `world_size` and any settings for `packets` have to be the server's. With less than
// its `depth`, some updates may be refused. This sets aside all the memory that the Replica will
// ever use.
pub fn Replica.new(
  match_id: MatchId,
  world_size: Size,
  depth: Depth = ring.default_depth,
  packets: PacketSettings? = none,
) -> Replica {
  claim result.match_id() == match_id and result.tick() is none and result.ticks().is_empty()
  claim result.world().size == world_size and result.depth() == depth
  claim result.packet_settings() == packets
  claim if result.inbox is some(gathering) {
    every label: Label { not gathering.is_gathering(label) }
  }

  Replica {
    match_id,
    states: Timeline.new(world_size, depth),
    inbox: packets.map(settings => Inbox.new(Layout.new(settings, largest_update(world_size)))),
  }
}

pub fn Replica.match_id(self) -> MatchId { @match_id }

pub fn Replica.packet_settings(self) -> PacketSettings? { @inbox?.largest.settings }

// The newest tick that has been applied, which is the one to acknowledge.
pub fn Replica.tick(self) -> Tick? { @states.held().first() }

// The world at that tick. It's all zeros until an update has been applied.
pub fn Replica.world(self) -> [u8] { @states.world() }

// The ticks that an update can start from, newest first.
pub spec fn Replica.ticks(self) -> [Tick] { @states.held() }

pub spec fn Replica.depth(self) -> Int { @states.depth() }

// The world that an update with that baseline would start from, or none if it isn't held. A full
// state starts from zeros.
pub spec fn Replica.world_at(self, baseline: Tick?) -> List<u8>? {
  tick = baseline else return repeated_byte(0, @states.world_size)
  age = try @ticks().find(tick)
  @states.worlds[age][..@states.world_size]
}

pub spec type Verdict = accept(Tick, List<u8>) | ignore | refuse(Refusal)

// What `apply` has to do with any bytes at all.
pub spec fn Replica.verdict_on(self, update: [u8]) -> Verdict {
  head = header.parse(update) else return :refuse(:malformed)
  if head.match_id != @match_id() { return :refuse(:wrong_match(head.match_id)) }
  if head.tick <= (@tick() else -1) { return :ignore }
  before = @world_at(head.baseline) else return :refuse(:missing_baseline(head.baseline else 0))
  reading = Reading { update, world_size: @states.world_size }
  if not reading.is_well_formed() { return :refuse(:malformed) }
  after = reading.applied_to(before)
  if not head.matches(header.checksum_for(head.tick, after), update) {
    return :refuse(:wrong_checksum)
  }

  :accept(head.tick, after)
}

// The verdict that a call has carried out, if it has just given that answer.
pub spec fn Replica.verdict_behind(self, answer: Tick?) -> Verdict {
  if answer is some(tick) { :accept(tick, @world()) } else { :ignore }
}

// Whether this is what a Replica has to become, in a call that applies that tick's update or none.
pub spec fn Replica.follows(self, before: Replica, applied: Tick?) -> Bool {
  @match_id() == before.match_id()
    and @packet_settings() == before.packet_settings()
    and @depth() == before.depth()
    and @world().size == before.world().size
    and if applied is some(tick) {
      @has_moved_on_from(before, tick)
    } else {
      @has_same_states_as(before)
    }
}

// Whatever is refused, ignored or only gathered changes neither the world nor any older state.
spec fn Replica.has_same_states_as(self, before: Replica) -> Bool {
  @world() == before.world()
    and @ticks() == before.ticks()
    and every tick: Tick { @world_at(tick) == before.world_at(tick) }
}

// An update that's applied moves time forward. Its world joins the older ones, which stay as they
// were, and the oldest is only dropped to keep to the depth.
spec fn Replica.has_moved_on_from(self, before: Replica, tick: Tick) -> Bool {
  @tick() == tick
    and tick > (before.tick() else -1)
    and @ticks() == [tick] + before.ticks()[..min(before.ticks().size, @depth() - 1)]
    and @world_at(tick) == @world()
    and every older in @ticks() { older == tick or @world_at(older) == before.world_at(older) }
}

// Returns the tick to acknowledge, or none if the update is late or repeated, and was ignored.
pub fn Replica.apply(edit self, update: [u8]) -> Tick? fails Refusal {
  claim never allocates
  claim never panics
  claim terminates
  claim if fails refusal {
    (old self).verdict_on(update) == :refuse(refusal)
  } else {
    succeeds and (old self).verdict_on(update) == @verdict_behind(result)
  }

  claim @follows(old self, if succeeds { result } else { none })

  head = header.parse(update) else fail :malformed
  if head.match_id != @match_id { fail :wrong_match(head.match_id) }
  if @tick() is some(newest) and head.tick <= newest { return none }

  var age: Size? = none
  if head.baseline is some(baseline) {
    age = @states.held().find(baseline) else fail :missing_baseline(baseline)
  }

  spec before = @world_at(head.baseline) else []

  is_whole = @states.try_out(update, age)
  prove @states.world() == Reading { update, world_size: @states.world_size }.applied_to(before)
  if not is_whole or not head.matches(header.checksum_of(head.tick, @states.world()), update) {
    @states.take_back()
    fail if is_whole { Refusal.wrong_checksum } else { Refusal.malformed }
  }

  @states.keep(head.tick)
  head.tick
}

pub spec type Arrival = gathered(Label, Size) | late | refused(Refusal)

// What `receive` has to make of any bytes at all. This and the next aren't methods, since they
// would show a game the package's own types.
pub spec fn arrival_of(receiver: Replica, bytes: [u8]) -> Arrival {
  gathering = receiver.inbox else return :refused(:malformed)
  (label, number) = packet.parse(bytes, gathering.largest.settings) else return :refused(:malformed)
  if label.match_id != receiver.match_id { return :refused(:wrong_match(label.match_id)) }
  if label.tick <= (receiver.tick() else -1) { return :late }
  if gathering.can_take(label) { :gathered(label, number) } else { :refused(:malformed) }
}

pub spec fn inbox_of(receiver: Replica) -> Inbox? { receiver.inbox }

// Takes one packet. If that finishes an update, the answer is what `apply` gives for it. Any other
// sound packet gives none.
pub fn Replica.receive(edit self, bytes: [u8]) -> Tick? fails Refusal {
  require @packet_settings() is not none
  claim never allocates
  claim never panics
  claim terminates
  claim old @inbox is some(before) and @inbox is some(after) and match arrival_of(old self, bytes) {
    :refused(:wrong_match(id)) =>
      fails :wrong_match(named) and named == id and identical(after, before)
    :refused(_) => fails :malformed and identical(after, before)
    :late => succeeds and result is none and identical(after, before)
    :gathered(label, number) => after.follows(before, label, number, bytes[overhead..])
      and (before.is_finished_by(label, number) or (succeeds and result is none))
  }

  // Whichever of an update's packets finish it, the answer is that of the whole update.
  claim every update: List<u8> {
    if arrival_of(old self, bytes) is :gathered(label, number)
        and old @inbox is some(before)
        and before.is_finished_by(label, number)
        and before.agrees_with(label, update)
        and pieces.is_sent_for(bytes[overhead..], label.layout, update, number) {
      if fails refusal {
        (old self).verdict_on(update) == :refuse(refusal)
      } else {
        succeeds and (old self).verdict_on(update) == @verdict_behind(result)
      }
    }
  }

  claim @follows(old self, if succeeds { result } else { none })

  edit gathering = @inbox else never
  (label, number) = packet.parse(bytes, gathering.largest.settings) else fail :malformed
  if label.match_id != @match_id { fail :wrong_match(label.match_id) }
  if label.tick <= (@states.held().first() else -1) { return none }
  if not gathering.can_take(label) { fail :malformed }
  slot = try gathering.add(label, number, bytes[overhead..])

  // `apply` would be given a copy of the update if that were still part of this Replica.
  gathered = @inbox.take() else never
  answer = @apply(gathered.update_in(slot)) catch refusal {
    @inbox = gathered
    fail refusal
  }

  @inbox = gathered
  answer
}
