// When a player is stranded, which full state they then sit out, and how that lets them catch up.
import random
import sim
import snapshots { Depth, History, Packets, Player }
import tasks { StopReport }
import ../core/packet_helpers {
  Joiner, advance, begin, client, filled, from_to, is_full_state, server, world_at,
}

// A player who confirms tick 1 at once, and is served on every tick up to 32. Another asks just
// once, at `other_tick`.
fn fall_behind(edit history: History, other_tick: Int?) -> Joiner {
  var first = begin(edit history, 200)
  expect first.player.acknowledge(1) == :advanced
  for tick in 2..=32 {
    expect first.ask_at(edit history, tick).baseline == 1
    if other_tick == tick { _ = begin(edit history, 200) }
  }

  first
}

test "a stranded player starts on a full state that's new, whoever asked for it" {
  var history = server(100_000), first = fall_behind(edit history, none)
  advance(edit history)
  if each(false, true) { _ = begin(edit history, 5) }
  expect is_full_state(first.ask(edit history), 33, from_to(0, 118))
}

test "sitting out an old full state counts nothing as sent, and leaves nobody partway" {
  var history = server(100_000), first = fall_behind(edit history, 20)
  for tick in 33..=35 {
    expect first.ask_at(edit history, tick).size == 0 and first.ask(edit history).size == 0
    expect first.player.acknowledge(33) == :never_sent
  }

  expect is_full_state(first.ask_at(edit history, 36), 36, from_to(0, 118))
}

test "a player who sat one full state out starts on the next that they find, whatever its age" {
  var history = server(100_000), first = fall_behind(edit history, 20)
  var other = Joiner { budget: 200 }
  expect first.ask_at(edit history, 33).size == 0 and other.ask_at(edit history, 36).tick == 36
  first.budget = 25
  expect is_full_state(first.ask_at(edit history, 45), 36, from_to(0, 24))
  expect is_full_state(first.ask_at(edit history, 46), 36, from_to(25, 49))
}

test "a player who confirmed a later tick than their full state's isn't stranded" {
  var history = server(100_000), first = begin(edit history, 200)
  expect first.player.acknowledge(1) == :advanced
  _ = first.play_to(edit history, 2)
  expect first.player.acknowledge(2) == :advanced
  _ = first.play_to(edit history, 20)
  _ = begin(edit history, 200)
  expect first.play_to(edit history, 33).baseline == 2
  expect is_full_state(first.play_to(edit history, 34), 20, from_to(0, 118))
}

test "confirming a later tick ends a player's sitting out, though the ring has lost it" {
  var history = server(100_000), first = fall_behind(edit history, 20)
  expect first.play_to(edit history, 34).size == 0 and first.player.acknowledge(2) == :advanced
  expect is_full_state(first.play_to(edit history, 35), 20, from_to(0, 118))
}

test "confirming a tick that's in the ring brings a stranded player differences at once" {
  var history = server(100_000), first = fall_behind(edit history, 20)
  expect first.ask_at(edit history, 33).size == 0 and first.player.acknowledge(30) == :advanced
  expect first.ask_at(edit history, 34).baseline == 30
  expect first.replica.world() == world_at(100_000, 34)
}

test "a player who gets differences while sitting out, and is stranded again, sits out afresh" {
  var history = server(100_000), first = begin(edit history, 200)
  expect is_full_state(first.ask_at(edit history, 20), 20, from_to(0, 118))
  expect first.player.acknowledge(1) == :advanced
  for tick in 21..=32 { expect first.ask_at(edit history, tick).baseline == 1 }
  expect sits_out(first.ask_at(edit history, 33), 20)

  expect first.player.acknowledge(20) == :advanced
  for tick in 34..=51 {
    expect first.ask_at(edit history, tick).baseline == 20
    if tick == 40 { _ = begin(edit history, 200) }
  }

  for tick in 52..=55 { expect sits_out(first.ask_at(edit history, tick), 40) }
  expect is_full_state(first.ask_at(edit history, 56), 56, from_to(0, 118))
}

fn sits_out(packets: Packets, tick: Int) -> Bool {
  is_full_state(packets, tick, []) and packets.count() == 119
}

test "packet_of panics on the empty Packets of a player who's sitting out" {
  sim.allow_panics(1)
  var history = server(100_000), first = fall_behind(edit history, 20)
  empty = first.ask_at(edit history, 33)
  expect sits_out(empty, 20)
  expect tasks.isolated(() => history.packet_of(empty, 0).size) fails StopReport {
    reason: :panic,
    ..,
  }
}

test "a player keeps their place in a full state through differences and sitting out" {
  var history = server(100_000, depth: 4), first = begin(edit history, 200)
  expect is_full_state(first.ask_at(edit history, 3), 3, from_to(0, 118))
  first.budget = 5
  expect is_full_state(first.ask(edit history), 3, from_to(0, 4))

  // A slow newcomer keeps that full state waiting, and tick 4 is skipped.
  _ = begin(edit history, 5)
  expect first.player.acknowledge(1) == :advanced
  advance(edit history, step: 2)
  expect first.ask(edit history).baseline == 1
  expect sits_out(first.ask_at(edit history, 6), 3)

  expect first.player.acknowledge(4) == :advanced
  expect is_full_state(first.ask(edit history), 3, from_to(5, 9))
}

test "a whole update is never withheld, and doesn't end a player's sitting out" {
  var history = server(100_000), first = fall_behind(edit history, 20)
  advance(edit history)
  if each(false, true) { expect first.ask(edit history).size == 0 }
  update = history.update_for(edit first.player)
  expect update.baseline is none and first.replica.apply(history.bytes_of(update)) == 33
  expect first.ask(edit history).size == 0
}

test "a player isn't stranded if their full state or their differences only came whole" {
  var history = server(100_000), player = Player.new()
  joins_whole = each(true, false)
  for tick in 1..=32 {
    if joins_whole == (tick == 1) {
      _ = history.update_for(edit player)
    } else {
      _ = history.packets_for(edit player, 200)
    }

    _ = player.acknowledge(1)
    if tick == 20 { _ = begin(edit history, 200) }
    advance(edit history)
  }

  expect is_full_state(history.packets_for(edit player, 200), 20, from_to(0, 118))
}

// A world that starts at tick 1 as all ones. Each later tick rewrites the next fiftieth of it.
// So a narrow link can carry the differences from a new full state, but not from an old one.
type Game { world: List<u8>, history: History }

fn Game.new(size: Size = 100_000, depth: Depth = 32) -> Game {
  Game { world: filled(size, 1), history: server(size, depth: depth) }
}

fn Game.advance(edit self) {
  tick = @history.tick() + 1
  @world.chunk(tick % 50, @world.size / 50).fill(u8(2 + tick % 251))
  @history.record(tick, @world)
}

// A player whose link only carries their budget, and brings acknowledgments back `delay` ticks
// late. `newest` has their tick after each request.
type Link { joiner: Joiner, delay: Size, newest: List<Int?> = [] }

fn Link.new(game: Game, budget: Size, delay: Size = 0) -> Link {
  replica = client(game.world.size, depth: game.history.depth())
  Link { joiner: Joiner { budget, capacity: budget, replica }, delay }
}

fn Link.serve(edit self, edit game: Game) -> Packets {
  packets = @joiner.ask(edit game.history)
  @newest.push(@tick())
  if @newest.get(@newest.size - 1 - @delay) is some(some(tick)) {
    _ = @joiner.player.acknowledge(tick)
  }

  packets
}

fn Link.tick(self) -> Int? { @joiner.replica.tick() }

fn Link.has_caught_up(self, game: Game) -> Bool {
  @tick() == game.history.tick() and @joiner.replica.world() == game.world
}

test "a lone player on a narrow link catches up from their first full state" {
  var game = Game.new(), link = Link.new(game, 25)
  for tick in 1..=3000 {
    if tick >= 12 { _ = link.serve(edit game) }
    expect link.has_caught_up(game) == (tick >= 16)
    game.advance()
  }
}

test "beside a slow player, one on a narrow link sits a full state out, and then catches up" {
  var game = Game.new(), link = Link.new(game, 25), slow = Player.new()
  for tick in 1..=3000 {
    theirs = game.history.packets_for(edit slow, 6)
    if 24 <= tick <= 46 { expect theirs.tick == 24 and theirs.size == 6 }
    if tick >= 12 {
      packets = link.serve(edit game)
      expect (packets.size == 0) == (33 <= tick <= 46)
      if 16 <= tick <= 32 { expect packets.baseline == 1 }
      if tick == 47 { expect is_full_state(packets, 47, from_to(0, 24)) }
    }

    expect (link.tick() == 1) == (15 <= tick < 50)
    expect (link.tick() == 47) == (tick == 50)
    expect link.has_caught_up(game) == (tick >= 51)
    game.advance()
  }
}

test "beside fast newcomers, a player on a narrow link sits a full state out, and then catches up" {
  var game = Game.new(), link = Link.new(game, 25), fast = Player.new()
  for tick in 1..=3000 {
    if tick % 20 == 1 { fast = Player.new() }
    expect fast.acknowledge(game.history.packets_for(edit fast, 200).tick) == :advanced
    if tick >= 12 {
      packets = link.serve(edit game)
      expect (packets.size == 0) == (33 <= tick <= 36)
      if tick == 37 { expect is_full_state(packets, 37, from_to(0, 24)) }
    }

    expect link.has_caught_up(game) == (tick >= 41)
    game.advance()
  }
}

// Another player, who asks every `gap` ticks, and gives way to a new one every `stay` ticks.
type Rival {
  budget: Size,
  gap: Size,
  stay: Size,
  acknowledges: Bool,
  player: Player = Player.new(),
}

fn draw_rival(edit rng: random.Rng) -> Rival {
  Rival {
    budget: 1 << rng.below(6),
    gap: rng.between(1, 5),
    stay: rng.between(1, 60),
    acknowledges: rng.chance(0.5),
  }
}

fn Rival.serve(edit self, edit history: History) {
  if history.tick() % @stay == 0 { @player = Player.new() }
  if history.tick() % @gap != 0 { return }
  packets = history.packets_for(edit @player, @budget)
  if @acknowledges { _ = @player.acknowledge(packets.tick) }
}

// The link is served on every tick from `first_tick`, at a random place among the rivals.
fn catches_up_within(
  ticks: Int,
  first_tick: Int,
  take game: Game,
  take link: Link,
  take rivals: List<Rival>,
  edit rng: random.Rng,
) -> Bool {
  for tick in 1..first_tick + ticks {
    place = rng.below(rivals.size + 1)
    for edit rival in rivals[..place] { rival.serve(edit game.history) }
    if tick >= first_tick { _ = link.serve(edit game) }
    for edit rival in rivals[place..] { rival.serve(edit game.history) }
    if link.has_caught_up(game) { return true }
    game.advance()
  }

  false
}

type UsualDepth = Int where 16 <= it <= 48

// This says what a player needs, and nothing about how the server sees to it.
test "whatever others do, a player who'd catch up alone is only delayed" (
  depth: UsualDepth,
  seed: u32,
) {
  var rng = random.new(seed)
  game = Game.new(20_000, depth)
  link = Link.new(game, budget: rng.between(4, 8), delay: rng.below(3))
  expect catches_up_within(10, 1, game, link, [], edit rng)

  rivals = List.filled_by(rng.between(1, 3), _ => draw_rival(edit rng))
  first_tick = rng.between(1, 2 * depth)
  expect catches_up_within(10 + 2 * depth, first_tick, game, link, rivals, edit rng)
}
