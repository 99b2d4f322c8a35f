// How a player gets a full state, a budget at a time. waiting.tests has examples of when it's
// replaced, and catching_up.tests of when it's sat out.
import random
import snapshots { History, MatchId, PacketSettings, Player }
import ../core/packet_helpers {
  Joiner, advance, bytes_of, client, deliver, filled, from_to, is_full_state, numbers_of, request,
  server, world_at,
}

test "a full state goes round within the budget, with no packet twice in a request" {
  var history = server(10_000), player = Player.new()
  expect numbers_of(history.packets_for(edit player, 5)) == [0, 1, 2, 3, 4]
  expect numbers_of(history.packets_for(edit player, 1)) == [5]
  advance(edit history)
  expect numbers_of(history.packets_for(edit player, 8)) == [6, 7, 8, 9, 10, 11, 0, 1]
  expect numbers_of(history.packets_for(edit player, Int.max_value()))
    == [2, 3, 4, 5, 6, 7, 8, 9, 10, 11, 0, 1]
}

test "a budget of 25 brings a large full state in four ticks" {
  var history = server(100_000), replica = client(100_000), player = Player.new()
  for tick in 1..=4 {
    applied = deliver(edit replica, request(edit history, edit player, 25))
    expect applied.size == Int(tick == 4)
    if tick < 4 { advance(edit history) }
  }

  expect replica.tick() == 1 and replica.world() == filled(100_000, 1)
  acknowledges = each(true, false)
  if acknowledges { expect player.acknowledge(1) == :advanced }
  advance(edit history)
  packets = history.packets_for(edit player, 25)
  if acknowledges {
    expect packets.baseline == 1 and deliver(edit replica, bytes_of(history, packets)) == [5]
    expect replica.world() == world_at(100_000, 5)
  } else {
    expect packets.tick == 1 and packets.baseline is none
    expect numbers_of(packets) == from_to(100, 118) + from_to(0, 5)
  }
}

test "a new Player with the old Replica is given the kept full state, and goes on from the next" {
  var history = server(100_000), lone = Joiner { budget: 200 }
  for tick in 1..=5 {
    _ = lone.ask_at(edit history, tick)
    expect lone.replica.tick() == tick and lone.player.acknowledge(tick) == :advanced
  }

  lone.player = Player.new()
  for tick in 6..=16 {
    expect is_full_state(lone.ask_at(edit history, tick), 1, from_to(0, 118))
    expect lone.replica.tick() == 5 and lone.player.acknowledge(5) == :never_sent
  }

  expect is_full_state(lone.ask_at(edit history, 17), 17, from_to(0, 118))
  expect lone.replica.tick() == 17 and lone.player.acknowledge(17) == :advanced
  expect lone.ask_at(edit history, 18).baseline == 17
  expect lone.replica.world() == world_at(100_000, 18)
}

// The model below is the rules for replacing a full state and sitting one out, over all that each
// player was given. This many need full states at once, and come, go and acknowledge at random.
const player_count = 3

// A full state of this world has 10 data packets and 2 spares.
const world_size = 10_000
const packet_count = 12

// The model names a tick by its step, which is how many were recorded before it. `given` has all
// the packets that each player was given of this full state, and `partway` the steps on which a
// request left one partway through it.
type FullState { step: Int, given: Map<Int, List<Int>> = Map(), partway: Set<Int> = Set() }

fn FullState.is_due(self, now: Int, depth: Int) -> Bool {
  age = now - @step
  age >= depth or (age >= depth / 2 and not @partway.any(step => now - 4 <= step < now))
}

fn FullState.give(edit self, now: Int, id: Int, budget: Int) -> List<Int> {
  edit given = @given.get_or_insert(id, [])
  start = given.size
  for _ in 0..min(budget, packet_count) { given.push(given.size % packet_count) }
  if Set.of(given).size < packet_count { @partway.add(now) }
  copy given[start..]
}

fn tick_of(step: Int) -> Int { 7 * step }

// What a request for packets gave a player, with the step of the full state that it found kept.
type Answer = differences | full_state(Int) | nothing(Int)

type Seat { id: Int, player: Player = Player.new(), latest: Int = -1, answers: List<Answer> = [] }

fn Seat.sits_out(self, kept: Int, now: Int) -> Bool {
  at = @answers.find_last_where(answer => answer is :full_state(_)) else return false
  :full_state(step) = @answers[at] else return false
  since = @answers[at + 1..]
  last_differences = since.find_last_where(answer => answer is :differences) else return false
  (@player.confirmed else -1) <= tick_of(step)
    and kept != now
    and since[last_differences + 1..].all(answer => answer == :nothing(kept))
}

type SmallDepth = Int where 2 <= it <= 12
type TopBudget = Int where 1 <= it <= 2 * packet_count

test "each request gets the packets that the rules give" (
  depth: SmallDepth,
  top_budget: TopBudget,
  seed: u32,
) {
  world = List.filled(world_size, u8(1))
  var history = History.new(MatchId(1), tick_of(0), world, depth, PacketSettings {})
  var seats = List.filled_by(player_count, id => Seat { id }), next_id = player_count
  var rng = random.new(seed), kept: FullState? = none

  for now in 0..60 {
    for _ in 0..rng.below(5) {
      edit seat = seats[rng.below(player_count)]
      if rng.chance(0.1) {
        seat = Seat { id: next_id }
        next_id += 1
      }

      if rng.chance(0.1) { _ = seat.player.acknowledge(seat.latest) }
      if rng.chance(0.1) {
        seat.latest = history.update_for(edit seat.player).tick
        continue
      }

      budget = rng.between(1, top_budget)
      packets = history.packets_for(edit seat.player, budget)
      seat.latest = packets.tick
      if seat.player.confirmed is some(tick) and tick > tick_of(now - depth) {
        expect packets.baseline == tick and packets.tick == tick_of(now)
        seat.answers.push(:differences)
        continue
      }

      var state = kept.take() else FullState { step: now }
      if state.is_due(now, depth) { state = FullState { step: now } }
      numbers = List.filled_by(packets.size, index => Int(packets.number_at(index)))
      expect packets.baseline is none and packets.tick == tick_of(state.step)
      if seat.sits_out(state.step, now) {
        expect numbers == []
        seat.answers.push(:nothing(state.step))
      } else {
        expect numbers == state.give(now, seat.id, budget)
        seat.answers.push(:full_state(state.step))
      }

      kept = state
    }

    history.record(tick_of(now + 1), world)
  }
}

type DeeperDepth = Int where 2 <= it <= 48

// This says what a player needs, and nothing about when the server waits.
test "a player who's served on at least every fourth tick never starts again too soon" (
  depth: DeeperDepth,
  seed: u32,
) {
  world = List.filled(world_size, u8(1))
  var history = History.new(MatchId(1), tick_of(0), world, depth, PacketSettings {})
  var rng = random.new(seed), player = Player.new()
  var next_turn = rng.below(depth), begun: Int? = none, given = 0
  crowding = rng.below(3)

  for now in 0..3 * depth {
    serve_strangers(edit history, rng.below(crowding + 1), edit rng)
    if now == next_turn {
      packets = history.packets_for(edit player, rng.between(1, 3))
      if begun is some(tick) and tick > tick_of(now - depth) and given < packet_count {
        expect packets.tick == tick and packets.number_at(0) == given
      }

      if begun != packets.tick { given = 0 }
      begun = packets.tick
      given += packets.size
      next_turn += rng.between(1, 4)
    }

    serve_strangers(edit history, rng.below(crowding + 1), edit rng)
    history.record(tick_of(now + 1), world)
  }
}

fn serve_strangers(edit history: History, count: Size, edit rng: random.Rng) {
  for _ in 0..count {
    var stranger = Player.new()
    _ = history.packets_for(edit stranger, rng.between(1, 4 * packet_count))
  }
}
