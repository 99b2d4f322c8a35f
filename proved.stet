// This file is only here for its proofs, which are about a whole connection and not just one call.

import ./core/difference { Difference }
import ./core/header
import ./core/history { label_of, largest_update, packet_is_there }
import ./core/inbox { novelty }
import ./core/layout
import ./core/outbox { patience }
import ./core/packet { Label, is_packet }
import ./core/replica { arrival_of, inbox_of }
import ./snapshots {
  Budget, Depth, History, MatchId, PacketSettings, Packets, Player, Refusal, Replica, Tick, Update,
}

// An acknowledgment may be any number at all, at any time.
pub type Event = record(Tick, List<u8>) | send | acknowledge(Int)

// Plays a connection from its start, and returns the baseline of each update that wasn't full.
pub fn baselines_sent(edit history: History, events: [Event]) -> List<Tick> {
  // Each is a tick that the player acknowledged. Since that holds wherever the events stop, they
  // had done so before it was sent.
  claim every baseline in result { events.has(:acknowledge(baseline)) }

  // None is older than one that was used before it.
  claim every later in 0..result.size {
    every earlier in 0..later { result[earlier] <= result[later] }
  }

  var player = Player.new(), baselines = List<Tick>()
  for event in events {
    invariant if player.confirmed is some(tick) { events.has(:acknowledge(tick)) }
    invariant every baseline in baselines { baseline <= (player.confirmed else -1) }

    match event {
      :record(tick, world) => history.record(tick, world)
      :send => if history.update_for(edit player).baseline is some(tick) { baselines.push(tick) }
      :acknowledge(tick) => _ = player.acknowledge(tick)
    }
  }

  baselines
}

// An update can be read at any time until the next `record`, however many others are built.
pub fn size_of(history: History, update: Update) -> Size {
  proved require history.has_built(update)
  claim never panics

  history.bytes_of(update).size
}

// So can a packet.
pub fn packet_size_of(history: History, packets: Packets, index: Size) -> Size {
  proved require history.has_given(packets), index < packets.size
  claim never panics
  claim history.packet_settings() is some(settings) and result <= settings.size

  proof packet_is_there(history, packets, index)
  history.packet_of(packets, index).size
}

// Asks one History for a packet that another gave.
pub fn packet_size_from_another(
  edit builder: History,
  reader: History,
  edit player: Player,
  budget: Budget,
  index: Size,
) -> Size {
  // It only returns if they're of one match.
  claim reader.match_id() == (old builder).match_id()

  reader.packet_of(builder.packets_for(edit player, budget), index).size
}

// Asks one History for the bytes of another's Update.
pub fn size_from_another(edit builder: History, reader: History, edit player: Player) -> Size {
  // It only returns if they're of one match.
  claim reader.match_id() == (old builder).match_id()

  reader.bytes_of(builder.update_for(edit player)).size
}

pub fn get_equal_updates(
  edit first: History,
  edit second: History,
  edit first_player: Player,
  edit second_player: Player,
) -> Bool {
  // Updates of different matches are never equal, so a game can cache by Update.
  claim if result { (old first).match_id() == (old second).match_id() }

  first.update_for(edit first_player) == second.update_for(edit second_player)
}

// Takes a player from one History to another, after any acknowledgments.
pub fn move_player(
  edit first: History,
  edit second: History,
  edit player: Player,
  acknowledgments: [Int],
) -> Update {
  // It only returns if they're of one match, so a confirmation never counts in another.
  claim (old second).match_id() == (old first).match_id()

  _ = first.update_for(edit player)
  for tick in acknowledgments { _ = player.acknowledge(tick) }
  second.update_for(edit player)
}

// Another player, and the budget that they ask with.
pub data Request { player: Player, budget: Budget }

// Other players' requests, on both sides of a tick's being recorded.
pub data Turn { before: List<Request>, tick: Tick, world: List<u8>, after: List<Request> }

fn serve_others(edit history: History, requests: [Request]) {
  for request in requests {
    invariant if (old history).wait() > 0 and holds_full_state(old history) {
      history.kept_tick() == (old history).kept_tick()
        and history.wait() >= min((old history).wait(), 1 + patience)
    }

    invariant history.ticks() == (old history).ticks()
    invariant history.kept_tick() == (old history).kept_tick()
      or history.kept_tick() == history.tick()
    invariant every given: Packets {
      if (old history).has_given(given) { history.has_given(given) }
    }

    var other = copy request.player
    _ = history.packets_for(edit other, request.budget)
  }
}

fn Turn.play(self, edit history: History) {
  claim history.tick() > (old history).tick() and history.depth() == (old history).depth()

  // Each earlier tick that's still in the ring is one older.
  claim every tick: Tick {
    if tick < history.tick() and history.ticks().find(tick) is some(age) {
      (old history).ticks().find(tick) == age - 1
    }
  }

  // A full state that's still awaited on the new tick stays, if the ring has it.
  claim if (old history).wait() > 1
      and (old history).kept_tick() is some(tick)
      and tick < history.tick()
      and history.ticks().has(tick) {
    history.kept_tick() == tick and history.wait() >= min((old history).wait() - 1, patience)
  }

  // A full state that was just asked for can only give way to the new tick's.
  claim every given: Packets {
    if (old history).has_given(given) and given.baseline is none {
      history.kept_tick() == given.tick or history.kept_tick() == history.tick()
    }
  }

  serve_others(edit history, @before)
  history.record(@tick, @world)
  serve_others(edit history, @after)
}

spec fn holds_full_state(history: History) -> Bool {
  history.kept_tick() is some(tick) and history.ticks().has(tick)
}

// Serves a newcomer twice, up to four recorded ticks apart, with any other requests in between.
pub fn serve_newcomer_twice(
  edit history: History,
  budget: Budget,
  turns: [Turn],
) -> (Packets, Packets) {
  require turns.size <= 4

  // If they weren't given it all, they never have to start again while the ring has its tick.
  claim if result.0.size < result.0.count() and history.ticks().has(result.0.tick) {
    result.1.tick == result.0.tick and result.1.number_at(0) == result.0.size % result.1.count()
  }

  var player = Player.new()
  first = history.packets_for(edit player, budget)
  for done, turn in turns {
    invariant first.tick <= history.tick()
    invariant if first.size < first.count() and history.ticks().has(first.tick) {
      history.wait() > 4 - done and history.kept_tick() == first.tick
    }

    turn.play(edit history)
  }

  (first, history.packets_for(edit player, budget))
}

// Gives a player the differences from their last full state, and serves them on every later tick,
// though they confirm nothing more. Returns the first packets of another full state that they get.
pub fn serve_until_second_chance(
  edit history: History,
  edit player: Player,
  budget: Budget,
  turns: [Turn],
) -> Packets? {
  spec depth = (old history).depth()
  proved require player.confirmed is some(tick)
    and player.full_state_tick() == tick
    and history.ticks().has(tick)
    and tick <= history.tick()

  // Whatever the others do, it's a new one, from its start.
  claim if result is some(packets) {
    packets.has_full_state() and packets.tick == history.tick() and packets.number_at(0) == 0
  }

  // And they can only put it off for so long.
  claim if turns.size >= 2 * depth { result is not none }

  spec confirmed = player.confirmed else 0
  var packets = history.packets_for(edit player, budget)
  for done, turn in turns {
    invariant player.confirmed == confirmed and player.full_state_tick() == confirmed
    invariant player.has_had_differences()
      and confirmed <= history.tick()
      and history.depth() == depth
    invariant history.has_given(packets)

    // The tick that they confirmed moves down the ring, and then the one that they sit out does.
    invariant if player.sitting_out() is some(tick) {
      packets.baseline is none
        and packets.tick == tick
        and tick <= history.tick()
        and not history.ticks().has(confirmed)
        and history.ticks().find(tick) is some(age)
        and age >= done - depth
    } else {
      history.ticks().find(confirmed) is some(age) and age >= done
    }

    turn.play(edit history)
    packets = history.packets_for(edit player, budget)
    if packets.baseline is none and packets.size > 0 { return packets }
  }

  none
}

// A server and a player, on a network that may lose, repeat, delay or reorder any message. Its
// claims hold after its methods are called in any order, with any worlds.
//
// `recorded` has every state that the server has had, and the other fields name one by its place
// there. `applied` has the player's acknowledgments, and `confirmed` the newest that has arrived.
pub type Connection {
  history: History,
  player: Player,
  replica: Replica,
  recorded: List<State>,
  sent: List<Message> = [],
  packets: List<Packet> = [],
  applied: List<Size> = [],
  confirmed: Size? = none,
}
  // The player's world is exactly the server's at that tick.
  claim if @applied.last() is some(place) {
    place < @recorded.size
      and @replica.tick() == @recorded[place].tick
      and @replica.world() == @recorded[place].world
  } else {
    @replica.tick() is none
  }

  claim are_in_order(@recorded, @history.world_size()) and server_holds(@history, @recorded)
  claim @replica.match_id() == @history.match_id()
  claim @player.match_id() is none or @player.match_id() == @history.match_id()
  claim @replica.world().size == @history.world_size() and @replica.depth() >= @history.depth()
  claim every place in @applied {
    player_holds(@replica, @recorded, place, @applied.last() else 0)
  }
  claim every message in @sent {
    message.is_sound(@history.match_id(), @recorded, @applied, @history.depth())
  }
  claim if @confirmed is some(place) {
    @applied.has(place) and place < @recorded.size and @player.confirmed == @recorded[place].tick
  } else {
    @player.confirmed is none
  }

  claim @replica.packet_settings() == @history.packet_settings()
  claim every sent in @packets {
    sent.is_labeled(
      @history.match_id(),
      @recorded,
      @history.packet_settings(),
      @history.world_size(),
    ) and sent.whole.is_sound(@history.match_id(), @recorded, @applied, @history.depth())
  }
  claim if inbox_of(@replica) is some(gathering) { has_only(gathering, @packets) }

data State { tick: Tick, world: List<u8> }
data Message { place: Size, baseline: Size?, bytes: List<u8> }

// `whole` is the update that it's a packet of.
data Packet {
  place: Size,
  number: Size,
  bytes: List<u8>,
  label: ProofOnly<Label>,
  whole: ProofOnly<Message>,
}

pub fn Connection.new(
  match_id: MatchId,
  tick: Tick,
  world: [u8],
  depth: Depth,
  player_depth: Depth,
  settings: PacketSettings?,
) -> Connection {
  require player_depth >= depth

  Connection {
    history: History.new(match_id, tick, world, depth, settings),
    player: Player.new(),
    replica: Replica.new(match_id, world.size, player_depth, settings),
    recorded: [State { tick, world }],
  }
}

// The server keeps its History, and everything else starts afresh.
pub fn Connection.begin_match(
  edit self,
  match_id: MatchId,
  tick: Tick,
  world: [u8],
  player_depth: Depth,
) {
  require player_depth >= @history.depth()

  @history.begin_match(match_id, tick, world)
  @player = Player.new()
  @replica = Replica.new(match_id, world.size, player_depth, @history.packet_settings())
  @recorded = [State { tick, world }]
  @sent = []
  @packets = []
  @applied = []
  @confirmed = none
}

pub fn Connection.record(edit self, tick: Tick, world: [u8]) {
  @history.record(tick, world)
  @recorded.push(State { tick, world })
  prove server_holds(@history, @recorded)
}

pub fn Connection.send(edit self) {
  claim never panics
  claim @sent.last() is some(message) and message.place == @recorded.size - 1

  update = @history.update_for(edit @player)
  baseline = if update.baseline is none { none } else { @confirmed }
  message = Message { place: @recorded.size - 1, baseline, bytes: @history.bytes_of(update) }
  @sent.push(message)
}

// Other players share the server's buffers, and may have acknowledged anything.
pub fn Connection.serve_another(edit self, edit other: Player) {
  _ = @history.update_for(edit other)
}

pub fn Connection.deliver_update(edit self, number: Size) fails Refusal {
  // An update that the server sent is never refused. It's applied unless the player is already that
  // far, so the newest always brings them up to date.
  claim succeeds and @applied.last() == max(old @applied.last() else 0, @sent[number].place)

  message = @sent[number]
  proof message_is_accepted(self, message)
  if @replica.apply(message.bytes) is none { return }
  @applied.push(message.place)
}

// Bytes that the player doesn't accept, such as a damaged update, do no harm then or later.
pub fn Connection.deliver_noise(edit self, bytes: [u8]) {
  proved require @replica.verdict_on(bytes) is not :accept(_, _)

  _ = @replica.apply(bytes) catch _ { none }
}

// Nor does any update from another match, whatever its tick, its baseline or its world.
pub fn Connection.deliver_stray(edit self, other: History, update: Update) fails Refusal {
  proved require other.match_id() != @history.match_id(), other.has_built(update)
  claim fails :wrong_match(id) and id == other.match_id()

  _ = @replica.apply(other.bytes_of(update))
}

// Makes a request, and sends one of its packets. Any number of calls can send the others.
pub fn Connection.send_packet(edit self, budget: Budget, index: Size) {
  request = @history.packets_for(edit @player, budget)

  // So the next line doesn't leave any request out.
  prove @history.ticks().has(request.tick)
  age = @history.ticks().find(request.tick) else never
  place = @recorded.size - 1 - age
  baseline = if request.baseline is none { none } else { @confirmed }
  bytes = @history.packet_of(request, index)
  sent = Packet {
    place,
    number: request.number_at(index),
    bytes,
    label: proof_only(label_of(request)),
    whole: proof_only(Message { place, baseline, bytes: @history.update_in(request) }),
  }

  prove sent.is_labeled(
    @history.match_id(),
    @recorded,
    @history.packet_settings(),
    @history.world_size(),
  )
  prove sent.whole.is_sound(@history.match_id(), @recorded, @applied, @history.depth())
  proof label_names_one_update(@history, @recorded, @applied, @packets, sent)
  @packets.push(sent)
}

pub fn Connection.serve_another_packets(edit self, edit other: Player, budget: Budget) {
  _ = @history.packets_for(edit other, budget)
}

pub fn Connection.deliver_packet(edit self, number: Size) fails Refusal {
  proved require number < @packets.size
  spec sent = (old @packets)[number]

  // A packet that the server sent is never refused. If it's the last that's needed of an update
  // that's being gathered, the player then has that tick, whichever packets came before it.
  claim succeeds
    and inbox_of(old @replica) is some(gathering)
    and @applied
      == if sent.place > (old @applied.last() else -1)
          and gathering.is_finished_by(sent.label, sent.number) {
            old @applied + [sent.place]
          } else {
            old @applied
          }

  arrived = @packets[number]
  proof message_is_accepted(self, arrived.whole)
  proof packet_is_gathered(self, arrived)
  if @replica.receive(arrived.bytes) is none { return }
  @applied.push(arrived.place)
}

// Bytes that aren't gathered, such as a damaged packet, do no harm then or later.
pub fn Connection.deliver_packet_noise(edit self, bytes: [u8]) {
  proved require arrival_of(@replica, bytes) is not :gathered(_, _)

  _ = @replica.receive(bytes) catch _ { none }
}

// Nor does any packet from another match.
pub fn Connection.deliver_stray_packet(edit self, other: History, request: Packets, index: Size)
    fails Refusal {
  proved require other.match_id() != @history.match_id(), other.has_given(request)
  claim if other.packet_settings() == @history.packet_settings() {
    fails :wrong_match(id) and id == other.match_id()
  } else {
    fails :malformed
  }

  _ = @replica.receive(other.packet_of(request, index))
}

pub fn Connection.deliver_acknowledgment(edit self, number: Size) {
  place = @applied[number]
  if @player.acknowledge(@recorded[place].tick) is :advanced { @confirmed = place }
}

spec fn are_in_order(recorded: [State], world_size: Size) -> Bool {
  (every state in recorded { state.world.size == world_size }) and every later in 0..recorded.size {
    every earlier in 0..later { recorded[earlier].tick < recorded[later].tick }
  }
}

spec fn server_holds(history: History, recorded: [State]) -> Bool {
  history.ticks().size <= recorded.size and every age, tick in history.ticks() {
    state = recorded[recorded.size - 1 - age]
    tick == state.tick and history.world_at(tick) == state.world
  }
}

// A state that was applied is still held, unless it's too old for the server to start from.
spec fn player_holds(replica: Replica, recorded: [State], place: Size, newest: Size) -> Bool {
  place <= newest < recorded.size
    and if newest - place < replica.depth() {
      replica.ticks().find(recorded[place].tick) is some(age)
        and age <= newest - place
        and replica.world_at(recorded[place].tick) == recorded[place].world
    }
}

spec fn Message.is_sound(
  self,
  match_id: MatchId,
  recorded: [State],
  applied: [Size],
  depth: Int,
) -> Bool {
  state = recorded.get(@place) else return false
  if @baseline is some(start) {
    applied.has(start)
      and 0 <= @place - start < depth
      and Difference { before: recorded[start].world, after: state.world }.is_sent_as(
        @bytes,
        match_id,
        state.tick,
        recorded[start].tick,
      )
  } else {
    Difference { before: repeated_byte(0, state.world.size), after: state.world }.is_sent_as(
      @bytes, match_id, state.tick, none,
    )
  }
}

spec fn Packet.is_labeled(
  self,
  match_id: MatchId,
  recorded: [State],
  settings: PacketSettings?,
  world_size: Size,
) -> Bool {
  is_packet(@bytes, @label, @whole.bytes, @number)
    and @whole.place == @place
    and @label.match_id == match_id
    and settings == @label.layout.settings
    and @label.layout.update_size <= largest_update(world_size)
    and @place < recorded.size
    and @label.tick == recorded[@place].tick
    and if @whole.baseline is some(start) {
      start < recorded.size and @label.baseline == recorded[start].tick
    } else {
      @label.baseline is none
    }
}

// Everything that's being gathered came from those packets.
spec fn has_only(gathering: inbox.Inbox, packets: [Packet]) -> Bool {
  (every sent in packets { gathering.agrees_with(sent.label, sent.whole.bytes) })
    and every label: Label {
      if gathering.is_gathering(label) {
        any sent in packets { sent.label == label }
      }
    }
}

// Packets with the same tick and baseline are of the same bytes, whenever they were sent.
proof fn label_names_one_update(
  server: History,
  recorded: [State],
  applied: [Size],
  packets: [Packet],
  one: Packet,
) {
  spec match_id = server.match_id()

  require are_in_order(recorded, server.world_size())
  require one.is_labeled(match_id, recorded, server.packet_settings(), server.world_size()),
    one.whole.is_sound(match_id, recorded, applied, server.depth())
  require every sent in packets {
    sent.is_labeled(match_id, recorded, server.packet_settings(), server.world_size())
      and sent.whole.is_sound(match_id, recorded, applied, server.depth())
  }

  claim every sent in packets {
    if novelty(sent.label) == novelty(one.label) {
      sent.whole.bytes == one.whole.bytes and sent.label == one.label
    }
  } by {
    message_is_unique(sent.whole, one.whole, match_id, recorded, applied, server.depth())
    layout.is_settled(sent.label.layout, one.label.layout)
  }
}

proof fn message_is_unique(
  a: Message,
  b: Message,
  match_id: MatchId,
  recorded: [State],
  applied: [Size],
  depth: Int,
) {
  require a.is_sound(match_id, recorded, applied, depth),
    b.is_sound(match_id, recorded, applied, depth)
  require a.place == b.place, a.baseline == b.baseline
  claim a.bytes == b.bytes

  header.is_unique(a.bytes, b.bytes)
}

proof fn packet_is_gathered(connection: Connection, one: Packet) {
  require connection.packets.has(one)
  claim if one.place > (connection.applied.last() else -1) {
    arrival_of(connection.replica, one.bytes) is :gathered(label, number)
      and label == one.label
      and number == one.number
  } else {
    arrival_of(connection.replica, one.bytes) is :late
  }

  claim every sent in connection.packets {
    if sent.label == one.label { sent.whole.bytes == one.whole.bytes }
  }

  label_names_one_update(
    connection.history, connection.recorded, connection.applied, connection.packets, one,
  )
}

proof fn message_is_accepted(connection: Connection, message: Message) {
  require message.is_sound(
    connection.history.match_id(),
    connection.recorded,
    connection.applied,
    connection.history.depth(),
  )

  spec state = connection.recorded[message.place]
  spec verdict = connection.replica.verdict_on(message.bytes)
  claim if message.place > (connection.applied.last() else -1) {
    verdict is :accept(tick, world) and tick == state.tick and world == state.world
  } else {
    verdict is :ignore
  }

  if message.baseline is some(start) {
    // The baseline was within the server's depth of this tick, and the player has only applied
    // ticks between the two since then. So they still have it.
    prove player_holds(
      connection.replica,
      connection.recorded,
      start,
      connection.applied.last() else 0,
    )
    before = connection.recorded[start]
    update_is_accepted(
      connection.replica, message.bytes, state.tick, before.tick, before.world, state.world,
    )
  } else {
    update_is_accepted(
      connection.replica,
      message.bytes,
      state.tick,
      none,
      repeated_byte(0, state.world.size),
      state.world,
    )
  }
}

// This doesn't count on the checksum to tell two worlds apart.
pub proof fn update_is_accepted(
  replica: Replica,
  bytes: [u8],
  tick: Tick,
  baseline: Tick?,
  before: [u8],
  after: [u8],
) {
  require Difference { before, after }.is_sent_as(bytes, replica.match_id(), tick, baseline)
  require before.size == after.size, after.size <= 1 << 48
  claim if tick <= (replica.tick() else -1) {
    replica.verdict_on(bytes) is :ignore
  } else if replica.world_at(baseline) == before {
    replica.verdict_on(bytes) is :accept(applied, world) and applied == tick and world == after
  }

  // The bytes are a header and then the differences, which read back as the newer world.
  unfold Difference { before, after }.is_sent_as(bytes, replica.match_id(), tick, baseline)
  difference.reads_back(bytes, before, after)
}
