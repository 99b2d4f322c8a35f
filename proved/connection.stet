// Proves that a player's world is always the server's, whatever the network does.

import ../core/difference { Difference }
import ../core/header
import ../core/history { label_of, largest_update }
import ../core/inbox { novelty }
import ../core/layout
import ../core/packet { Label, is_packet }
import ../core/replica { arrival_of, inbox_of }
import ../snapshots {
  Budget, Depth, History, MatchId, PacketSettings, Packets, Player, Refusal, Replica, Tick, Update,
}

// A server and a player, on a network that may lose, repeat, delay or reorder any message. Its
// claims hold after its methods are called in any order, with any worlds.
//
// `recorded` has every state that the server has had, and the other fields name one by its place
// there. `applied` has the player's acknowledgments, and `confirmed` the newest that has arrived.
pub type Connection {
  history: History,
  player: Player,
  replica: Replica,
  recorded: List<State>,
  sent: List<Message> = [],
  packets: List<Packet> = [],
  applied: List<Size> = [],
  confirmed: Size? = none,
}
  // The player's world is exactly the server's at that tick.
  claim if @applied.last() is some(place) {
    place < @recorded.size
      and @replica.tick() == @recorded[place].tick
      and @replica.world() == @recorded[place].world
  } else {
    @replica.tick() is none
  }

  claim are_in_order(@recorded, @history.world_size()) and server_holds(@history, @recorded)
  claim @replica.match_id() == @history.match_id()
  claim @player.match_id() is none or @player.match_id() == @history.match_id()
  claim @replica.world().size == @history.world_size() and @replica.depth() >= @history.depth()
  claim every place in @applied {
    player_holds(@replica, @recorded, place, @applied.last() else 0)
  }
  claim every message in @sent {
    message.is_sound(@history.match_id(), @recorded, @applied, @history.depth())
  }
  claim if @confirmed is some(place) {
    @applied.has(place) and place < @recorded.size and @player.confirmed == @recorded[place].tick
  } else {
    @player.confirmed is none
  }

  claim @replica.packet_settings() == @history.packet_settings()
  claim every sent in @packets {
    sent.is_labeled(
      @history.match_id(),
      @recorded,
      @history.packet_settings(),
      @history.world_size(),
    ) and sent.whole.is_sound(@history.match_id(), @recorded, @applied, @history.depth())
  }
  claim if inbox_of(@replica) is some(gathering) { has_only(gathering, @packets) }

data State { tick: Tick, world: List<u8> }
data Message { place: Size, baseline: Size?, bytes: List<u8> }

// `whole` is the update that it's a packet of.
data Packet {
  place: Size,
  number: Size,
  bytes: List<u8>,
  label: ProofOnly<Label>,
  whole: ProofOnly<Message>,
}

pub fn Connection.new(
  match_id: MatchId,
  tick: Tick,
  world: [u8],
  depth: Depth,
  player_depth: Depth,
  settings: PacketSettings?,
) -> Connection {
  require player_depth >= depth

  Connection {
    history: History.new(match_id, tick, world, depth, settings),
    player: Player.new(),
    replica: Replica.new(match_id, world.size, player_depth, settings),
    recorded: [State { tick, world }],
  }
}

// The server keeps its History, and everything else starts afresh.
pub fn Connection.begin_match(
  edit self,
  match_id: MatchId,
  tick: Tick,
  world: [u8],
  player_depth: Depth,
) {
  require player_depth >= @history.depth()

  @history.begin_match(match_id, tick, world)
  @player = Player.new()
  @replica = Replica.new(match_id, world.size, player_depth, @history.packet_settings())
  @recorded = [State { tick, world }]
  @sent = []
  @packets = []
  @applied = []
  @confirmed = none
}

pub fn Connection.record(edit self, tick: Tick, world: [u8]) {
  @history.record(tick, world)
  @recorded.push(State { tick, world })
  prove server_holds(@history, @recorded)
}

pub fn Connection.send(edit self) {
  claim never panics
  claim @sent.last() is some(message) and message.place == @recorded.size - 1

  update = @history.update_for(edit @player)
  baseline = if update.baseline is none { none } else { @confirmed }
  message = Message { place: @recorded.size - 1, baseline, bytes: @history.bytes_of(update) }
  @sent.push(message)
}

// Other players share the server's buffers, and may have acknowledged anything.
pub fn Connection.serve_another(edit self, edit other: Player) {
  _ = @history.update_for(edit other)
}

pub fn Connection.deliver_update(edit self, number: Size) fails Refusal {
  // An update that the server sent is never refused. It's applied unless the player is already that
  // far, so the newest always brings them up to date.
  claim succeeds and @applied.last() == max(old @applied.last() else 0, @sent[number].place)

  message = @sent[number]
  proof message_is_accepted(self, message)
  if @replica.apply(message.bytes) is none { return }
  @applied.push(message.place)
}

// Bytes that the player doesn't accept, such as a damaged update, do no harm then or later.
pub fn Connection.deliver_noise(edit self, bytes: [u8]) {
  proved require @replica.verdict_on(bytes) is not :accept(_, _)

  _ = @replica.apply(bytes) catch _ { none }
}

// Nor does any update from another match, whatever its tick, its baseline or its world.
pub fn Connection.deliver_stray(edit self, other: History, update: Update) fails Refusal {
  proved require other.match_id() != @history.match_id(), other.has_built(update)
  claim fails :wrong_match(id) and id == other.match_id()

  _ = @replica.apply(other.bytes_of(update))
}

// Makes a request, and sends one of its packets. Any number of calls can send the others.
pub fn Connection.send_packet(edit self, budget: Budget, index: Size) {
  request = @history.packets_for(edit @player, budget)

  // So the next line doesn't leave any request out.
  prove @history.ticks().has(request.tick)
  age = @history.ticks().find(request.tick) else never
  place = @recorded.size - 1 - age
  baseline = if request.baseline is none { none } else { @confirmed }
  bytes = @history.packet_of(request, index)
  sent = Packet {
    place,
    number: request.number_at(index),
    bytes,
    label: proof_only(label_of(request)),
    whole: proof_only(Message { place, baseline, bytes: @history.update_in(request) }),
  }

  prove sent.is_labeled(
    @history.match_id(),
    @recorded,
    @history.packet_settings(),
    @history.world_size(),
  )
  prove sent.whole.is_sound(@history.match_id(), @recorded, @applied, @history.depth())
  proof label_names_one_update(@history, @recorded, @applied, @packets, sent)
  @packets.push(sent)
}

pub fn Connection.serve_another_packets(edit self, edit other: Player, budget: Budget) {
  _ = @history.packets_for(edit other, budget)
}

pub fn Connection.deliver_packet(edit self, number: Size) fails Refusal {
  proved require number < @packets.size
  spec sent = (old @packets)[number]

  // A packet that the server sent is never refused. If it's the last that's needed of an update
  // that's being gathered, the player then has that tick, whichever packets came before it.
  claim succeeds
    and inbox_of(old @replica) is some(gathering)
    and @applied
      == if sent.place > (old @applied.last() else -1)
          and gathering.is_finished_by(sent.label, sent.number) {
            old @applied + [sent.place]
          } else {
            old @applied
          }

  arrived = @packets[number]
  proof message_is_accepted(self, arrived.whole)
  proof packet_is_gathered(self, arrived)
  if @replica.receive(arrived.bytes) is none { return }
  @applied.push(arrived.place)
}

// Bytes that aren't gathered, such as a damaged packet, do no harm then or later.
pub fn Connection.deliver_packet_noise(edit self, bytes: [u8]) {
  proved require arrival_of(@replica, bytes) is not :gathered(_, _)

  _ = @replica.receive(bytes) catch _ { none }
}

// Nor does any packet from another match.
pub fn Connection.deliver_stray_packet(edit self, other: History, request: Packets, index: Size)
    fails Refusal {
  proved require other.match_id() != @history.match_id(), other.has_given(request)
  claim if other.packet_settings() == @history.packet_settings() {
    fails :wrong_match(id) and id == other.match_id()
  } else {
    fails :malformed
  }

  _ = @replica.receive(other.packet_of(request, index))
}

pub fn Connection.deliver_acknowledgment(edit self, number: Size) {
  place = @applied[number]
  if @player.acknowledge(@recorded[place].tick) is :advanced { @confirmed = place }
}

spec fn are_in_order(recorded: [State], world_size: Size) -> Bool {
  (every state in recorded { state.world.size == world_size }) and every later in 0..recorded.size {
    every earlier in 0..later { recorded[earlier].tick < recorded[later].tick }
  }
}

spec fn server_holds(history: History, recorded: [State]) -> Bool {
  history.ticks().size <= recorded.size and every age, tick in history.ticks() {
    state = recorded[recorded.size - 1 - age]
    tick == state.tick and history.world_at(tick) == state.world
  }
}

// A state that was applied is still held, unless it's too old for the server to start from.
spec fn player_holds(replica: Replica, recorded: [State], place: Size, newest: Size) -> Bool {
  place <= newest < recorded.size
    and if newest - place < replica.depth() {
      replica.ticks().find(recorded[place].tick) is some(age)
        and age <= newest - place
        and replica.world_at(recorded[place].tick) == recorded[place].world
    }
}

spec fn Message.is_sound(
  self,
  match_id: MatchId,
  recorded: [State],
  applied: [Size],
  depth: Int,
) -> Bool {
  state = recorded.get(@place) else return false
  if @baseline is some(start) {
    applied.has(start)
      and 0 <= @place - start < depth
      and Difference { before: recorded[start].world, after: state.world }.is_sent_as(
        @bytes,
        match_id,
        state.tick,
        recorded[start].tick,
      )
  } else {
    Difference { before: repeated_byte(0, state.world.size), after: state.world }.is_sent_as(
      @bytes, match_id, state.tick, none,
    )
  }
}

spec fn Packet.is_labeled(
  self,
  match_id: MatchId,
  recorded: [State],
  settings: PacketSettings?,
  world_size: Size,
) -> Bool {
  is_packet(@bytes, @label, @whole.bytes, @number)
    and @whole.place == @place
    and @label.match_id == match_id
    and settings == @label.layout.settings
    and @label.layout.update_size <= largest_update(world_size)
    and @place < recorded.size
    and @label.tick == recorded[@place].tick
    and if @whole.baseline is some(start) {
      start < recorded.size and @label.baseline == recorded[start].tick
    } else {
      @label.baseline is none
    }
}

// Everything that's being gathered came from those packets.
spec fn has_only(gathering: inbox.Inbox, packets: [Packet]) -> Bool {
  (every sent in packets { gathering.agrees_with(sent.label, sent.whole.bytes) })
    and every label: Label {
      if gathering.is_gathering(label) {
        any sent in packets { sent.label == label }
      }
    }
}

// Packets with the same tick and baseline are of the same bytes, whenever they were sent.
proof fn label_names_one_update(
  server: History,
  recorded: [State],
  applied: [Size],
  packets: [Packet],
  one: Packet,
) {
  spec match_id = server.match_id()

  require are_in_order(recorded, server.world_size())
  require one.is_labeled(match_id, recorded, server.packet_settings(), server.world_size()),
    one.whole.is_sound(match_id, recorded, applied, server.depth())
  require every sent in packets {
    sent.is_labeled(match_id, recorded, server.packet_settings(), server.world_size())
      and sent.whole.is_sound(match_id, recorded, applied, server.depth())
  }

  claim every sent in packets {
    if novelty(sent.label) == novelty(one.label) {
      sent.whole.bytes == one.whole.bytes and sent.label == one.label
    }
  } by {
    message_is_unique(sent.whole, one.whole, match_id, recorded, applied, server.depth())
    layout.is_settled(sent.label.layout, one.label.layout)
  }
}

proof fn message_is_unique(
  a: Message,
  b: Message,
  match_id: MatchId,
  recorded: [State],
  applied: [Size],
  depth: Int,
) {
  require a.is_sound(match_id, recorded, applied, depth),
    b.is_sound(match_id, recorded, applied, depth)
  require a.place == b.place, a.baseline == b.baseline
  claim a.bytes == b.bytes

  header.is_unique(a.bytes, b.bytes)
}

proof fn packet_is_gathered(connection: Connection, one: Packet) {
  require connection.packets.has(one)
  claim if one.place > (connection.applied.last() else -1) {
    arrival_of(connection.replica, one.bytes) is :gathered(label, number)
      and label == one.label
      and number == one.number
  } else {
    arrival_of(connection.replica, one.bytes) is :late
  }

  claim every sent in connection.packets {
    if sent.label == one.label { sent.whole.bytes == one.whole.bytes }
  }

  label_names_one_update(
    connection.history, connection.recorded, connection.applied, connection.packets, one,
  )
}

proof fn message_is_accepted(connection: Connection, message: Message) {
  require message.is_sound(
    connection.history.match_id(),
    connection.recorded,
    connection.applied,
    connection.history.depth(),
  )

  spec state = connection.recorded[message.place]
  spec verdict = connection.replica.verdict_on(message.bytes)
  claim if message.place > (connection.applied.last() else -1) {
    verdict is :accept(tick, world) and tick == state.tick and world == state.world
  } else {
    verdict is :ignore
  }

  if message.baseline is some(start) {
    // The baseline was within the server's depth of this tick, and the player has only applied
    // ticks between the two since then. So they still have it.
    prove player_holds(
      connection.replica,
      connection.recorded,
      start,
      connection.applied.last() else 0,
    )
    before = connection.recorded[start]
    update_is_accepted(
      connection.replica, message.bytes, state.tick, before.tick, before.world, state.world,
    )
  } else {
    update_is_accepted(
      connection.replica,
      message.bytes,
      state.tick,
      none,
      repeated_byte(0, state.world.size),
      state.world,
    )
  }
}

// This doesn't count on the checksum to tell two worlds apart.
pub proof fn update_is_accepted(
  replica: Replica,
  bytes: [u8],
  tick: Tick,
  baseline: Tick?,
  before: [u8],
  after: [u8],
) {
  require Difference { before, after }.is_sent_as(bytes, replica.match_id(), tick, baseline)
  require before.size == after.size, after.size <= 1 << 48
  claim if tick <= (replica.tick() else -1) {
    replica.verdict_on(bytes) is :ignore
  } else if replica.world_at(baseline) == before {
    replica.verdict_on(bytes) is :accept(applied, world) and applied == tick and world == after
  }

  // The bytes are a header and then the differences, which read back as the newer world.
  unfold Difference { before, after }.is_sent_as(bytes, replica.match_id(), tick, baseline)
  difference.reads_back(bytes, before, after)
}
