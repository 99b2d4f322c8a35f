// This file is only here for its proofs, which are about a whole connection and not just one call.

import ./core/difference { Difference }
import ./snapshots { Depth, History, MatchId, Player, Refusal, Replica, Tick, Update }

// An acknowledgment may be any number at all, at any time.
pub type Event = record(Tick, List<u8>) | send | acknowledge(Int)

// Plays a connection from its start, and returns the baseline of each update that wasn't full.
pub fn baselines_sent(edit history: History, events: [Event]) -> List<Tick> {
  // Each is a tick that the player acknowledged. Since that holds wherever the events stop, they
  // had done so before it was sent.
  claim every baseline in result { events.has(:acknowledge(baseline)) }

  // None is older than one that was used before it.
  claim every later in 0..result.size {
    every earlier in 0..later { result[earlier] <= result[later] }
  }

  var player = Player.new(), baselines = List<Tick>()
  for event in events {
    invariant if player.confirmed is some(tick) { events.has(:acknowledge(tick)) }
    invariant every baseline in baselines { baseline <= (player.confirmed else -1) }

    match event {
      :record(tick, world) => history.record(tick, world)
      :send => if history.update_for(edit player).baseline is some(tick) { baselines.push(tick) }
      :acknowledge(tick) => _ = player.acknowledge(tick)
    }
  }

  baselines
}

// An update can be read at any time until the next `record`, however many others are built.
pub fn size_of(history: History, update: Update) -> Size {
  proved require history.has_built(update)
  claim never panics

  history.bytes_of(update).size
}

// Asks one History for the bytes of another's Update.
pub fn size_from_another(edit builder: History, reader: History, edit player: Player) -> Size {
  // It only returns if they're of one match.
  claim reader.match_id() == (old builder).match_id()

  reader.bytes_of(builder.update_for(edit player)).size
}

pub fn get_equal_updates(
  edit first: History,
  edit second: History,
  edit first_player: Player,
  edit second_player: Player,
) -> Bool {
  // Updates of different matches are never equal, so a game can cache by Update.
  claim if result { (old first).match_id() == (old second).match_id() }

  first.update_for(edit first_player) == second.update_for(edit second_player)
}

// Takes a player from one History to another, after any acknowledgments.
pub fn move_player(
  edit first: History,
  edit second: History,
  edit player: Player,
  acknowledgments: [Int],
) -> Update {
  // It only returns if they're of one match, so a confirmation never counts in another.
  claim (old second).match_id() == (old first).match_id()

  _ = first.update_for(edit player)
  for tick in acknowledgments { _ = player.acknowledge(tick) }
  second.update_for(edit player)
}

// A server and a player, on a network that may lose, repeat, delay or reorder any message. Its
// claims hold after its methods are called in any order, with any worlds.
//
// `recorded` has every state that the server has had, and the other fields name one by its place
// there. `applied` has the player's acknowledgments, and `confirmed` the newest that has arrived.
pub type Connection {
  history: History,
  player: Player,
  replica: Replica,
  recorded: List<State>,
  sent: List<Message> = [],
  applied: List<Size> = [],
  confirmed: Size? = none,
}
  // The player's world is exactly the server's at that tick.
  claim if @applied.last() is some(place) {
    place < @recorded.size
      and @replica.tick() == @recorded[place].tick
      and @replica.world() == @recorded[place].world
  } else {
    @replica.tick() is none
  }

  claim are_in_order(@recorded, @history.world_size()) and server_holds(@history, @recorded)
  claim @replica.match_id() == @history.match_id()
  claim @player.match_id() is none or @player.match_id() == @history.match_id()
  claim @replica.world().size == @history.world_size() and @replica.depth() >= @history.depth()
  claim every place in @applied {
    player_holds(@replica, @recorded, place, @applied.last() else 0)
  }
  claim every message in @sent {
    message.is_sound(@history.match_id(), @recorded, @applied, @history.depth())
  }
  claim if @confirmed is some(place) {
    @applied.has(place) and place < @recorded.size and @player.confirmed == @recorded[place].tick
  } else {
    @player.confirmed is none
  }

data State { tick: Tick, world: List<u8> }
data Message { place: Size, baseline: Size?, bytes: List<u8> }

pub fn Connection.new(
  match_id: MatchId,
  tick: Tick,
  world: [u8],
  depth: Depth,
  player_depth: Depth,
) -> Connection {
  require player_depth >= depth

  Connection {
    history: History.new(match_id, tick, world, depth),
    player: Player.new(),
    replica: Replica.new(match_id, world.size, player_depth),
    recorded: [State { tick, world }],
  }
}

pub fn Connection.record(edit self, tick: Tick, world: [u8]) {
  @history.record(tick, world)
  @recorded.push(State { tick, world })
  prove server_holds(@history, @recorded)
}

pub fn Connection.send(edit self) {
  claim never panics
  claim @sent.last() is some(message) and message.place == @recorded.size - 1

  update = @history.update_for(edit @player)
  baseline = if update.baseline is none { none } else { @confirmed }
  message = Message { place: @recorded.size - 1, baseline, bytes: @history.bytes_of(update) }
  @sent.push(message)
}

// Other players share the server's buffers, and may have acknowledged anything.
pub fn Connection.serve_another(edit self, edit other: Player) {
  _ = @history.update_for(edit other)
}

pub fn Connection.deliver_update(edit self, number: Size) fails Refusal {
  // An update that the server sent is never refused. It's applied unless the player is already that
  // far, so the newest always brings them up to date.
  claim succeeds and @applied.last() == max(old @applied.last() else 0, @sent[number].place)

  message = @sent[number]
  proof message_is_accepted(self, message)
  if @replica.apply(message.bytes) is none { return }
  @applied.push(message.place)
}

// Bytes that the player doesn't accept, such as a damaged update, do no harm then or later.
pub fn Connection.deliver_noise(edit self, bytes: [u8]) {
  proved require @replica.verdict_on(bytes) is not :accept(_, _)

  _ = @replica.apply(bytes) catch _ { none }
}

// Nor does any update from another match, whatever its tick, its baseline or its world.
pub fn Connection.deliver_stray(edit self, other: History, update: Update) fails Refusal {
  proved require other.match_id() != @history.match_id(), other.has_built(update)
  claim fails :wrong_match(id) and id == other.match_id()

  _ = @replica.apply(other.bytes_of(update))
}

pub fn Connection.deliver_acknowledgment(edit self, number: Size) {
  place = @applied[number]
  if @player.acknowledge(@recorded[place].tick) is :advanced { @confirmed = place }
}

spec fn are_in_order(recorded: [State], world_size: Size) -> Bool {
  (every state in recorded { state.world.size == world_size }) and every later in 0..recorded.size {
    every earlier in 0..later { recorded[earlier].tick < recorded[later].tick }
  }
}

spec fn server_holds(history: History, recorded: [State]) -> Bool {
  history.ticks().size <= recorded.size and every age, tick in history.ticks() {
    state = recorded[recorded.size - 1 - age]
    tick == state.tick and history.world_at(tick) == state.world
  }
}

// A state that was applied is still held, unless it's too old for the server to start from.
spec fn player_holds(replica: Replica, recorded: [State], place: Size, newest: Size) -> Bool {
  place <= newest < recorded.size
    and if newest - place < replica.depth() {
      replica.ticks().find(recorded[place].tick) is some(age)
        and age <= newest - place
        and replica.world_at(recorded[place].tick) == recorded[place].world
    }
}

spec fn Message.is_sound(
  self,
  match_id: MatchId,
  recorded: [State],
  applied: [Size],
  depth: Int,
) -> Bool {
  state = recorded.get(@place) else return false
  if @baseline is some(start) {
    applied.has(start)
      and 0 <= @place - start < depth
      and Difference { before: recorded[start].world, after: state.world }.is_sent_as(
        @bytes,
        match_id,
        state.tick,
        recorded[start].tick,
      )
  } else {
    Difference { before: repeated_byte(0, state.world.size), after: state.world }.is_sent_as(
      @bytes, match_id, state.tick, none,
    )
  }
}

proof fn message_is_accepted(connection: Connection, message: Message) {
  require message.is_sound(
    connection.history.match_id(),
    connection.recorded,
    connection.applied,
    connection.history.depth(),
  )

  spec state = connection.recorded[message.place]
  spec verdict = connection.replica.verdict_on(message.bytes)
  claim if message.place > (connection.applied.last() else -1) {
    verdict is :accept(tick, world) and tick == state.tick and world == state.world
  } else {
    verdict is :ignore
  }

  if message.baseline is some(start) {
    // The baseline was within the server's depth of this tick, and the player has only applied
    // ticks between the two since then. So they still have it.
    prove player_holds(
      connection.replica,
      connection.recorded,
      start,
      connection.applied.last() else 0,
    )
    before = connection.recorded[start]
    update_is_accepted(
      connection.replica, message.bytes, state.tick, before.tick, before.world, state.world,
    )
  } else {
    update_is_accepted(
      connection.replica,
      message.bytes,
      state.tick,
      none,
      repeated_byte(0, state.world.size),
      state.world,
    )
  }
}

// This doesn't count on the checksum to tell two worlds apart.
pub proof fn update_is_accepted(
  replica: Replica,
  bytes: [u8],
  tick: Tick,
  baseline: Tick?,
  before: [u8],
  after: [u8],
) {
  require Difference { before, after }.is_sent_as(bytes, replica.match_id(), tick, baseline)
  require before.size == after.size, after.size <= 1 << 48
  claim if tick <= (replica.tick() else -1) {
    replica.verdict_on(bytes) is :ignore
  } else if replica.world_at(baseline) == before {
    replica.verdict_on(bytes) is :accept(applied, world) and applied == tick and world == after
  }

  // The bytes are a header and then the differences, which read back as the newer world.
  unfold Difference { before, after }.is_sent_as(bytes, replica.match_id(), tick, baseline)
  difference.reads_back(bytes, before, after)
}
