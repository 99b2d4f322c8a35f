// A player whose link can carry the differences from a new full state, but not from an old one.
import random
import snapshots { Depth, History, MatchId, PacketSettings, Packets, Player, Replica }

const our_match = MatchId(1)

// A world that starts at tick 1 as all ones. Each later tick rewrites the next fiftieth of it.
type Server { world: List<u8>, history: History }

fn Server.new(size: Size = 100_000, depth: Depth = 32) -> Server {
  world = List.filled(size, u8(1))
  Server { history: History.new(our_match, 1, world, depth, PacketSettings {}), world }
}

fn Server.advance(edit self) {
  tick = @history.tick() + 1
  @world.chunk(tick % 50, @world.size / 50).fill(u8(2 + tick % 251))
  @history.record(tick, @world)
}

// A link that carries `budget` packets a tick, and brings acknowledgments back `delay` ticks late.
// `newest` has the player's tick after each request.
type Link {
  budget: Size,
  delay: Size,
  replica: Replica,
  player: Player = Player.new(),
  newest: List<Int?> = [],
}

fn Link.new(server: Server, budget: Size, delay: Size = 0) -> Link {
  replica = Replica.new(our_match, server.world.size, server.history.depth(), PacketSettings {})
  Link { budget, delay, replica }
}

fn Link.serve(edit self, edit server: Server) -> Packets {
  packets = server.history.packets_for(edit @player, @budget)
  for index in 0..min(packets.size, @budget) {
    _ = @replica.receive(server.history.packet_of(packets, index))
  }

  @newest.push(@replica.tick())
  if @newest.get(@newest.size - 1 - @delay) is some(some(tick)) { _ = @player.acknowledge(tick) }
  packets
}

fn Link.has_caught_up(self, server: Server) -> Bool {
  @replica.tick() == server.history.tick() and @replica.world() == server.world
}

fn begins_full_state(packets: Packets, tick: Int, size: Size) -> Bool {
  packets.baseline is none
    and packets.tick == tick
    and packets.size == size
    and packets.number_at(0) == 0
}

test "alone, they catch up from their first full state" {
  var server = Server.new(), link = Link.new(server, 25)
  for tick in 1..=3000 {
    if tick >= 12 { _ = link.serve(edit server) }
    expect link.has_caught_up(server) == (tick >= 16)
    server.advance()
  }
}

test "beside a slow player, they sit one full state out, and catch up from the next" {
  var server = Server.new(), link = Link.new(server, 25), slow = Player.new()
  for tick in 1..=3000 {
    theirs = server.history.packets_for(edit slow, 6)
    if 24 <= tick <= 46 { expect theirs.tick == 24 and theirs.size == 6 }
    if tick >= 12 {
      packets = link.serve(edit server)
      expect (packets.size == 0) == (33 <= tick <= 46)
      if 16 <= tick <= 32 { expect packets.baseline == 1 }
      if tick == 47 { expect begins_full_state(packets, 47, 25) }
    }

    expect (link.replica.tick() == 1) == (15 <= tick < 50)
    expect (link.replica.tick() == 47) == (tick == 50)
    expect link.has_caught_up(server) == (tick >= 51)
    server.advance()
  }
}

test "and likewise beside fast players who join now and then" {
  var server = Server.new(), link = Link.new(server, 25), fast = Player.new()
  for tick in 1..=3000 {
    if tick % 20 == 1 { fast = Player.new() }
    expect fast.acknowledge(server.history.packets_for(edit fast, 200).tick) == :advanced
    if tick >= 12 {
      packets = link.serve(edit server)
      expect (packets.size == 0) == (33 <= tick <= 36)
      if tick == 37 { expect begins_full_state(packets, 37, 25) }
    }

    expect link.has_caught_up(server) == (tick >= 41)
    server.advance()
  }
}

// Another player, who asks every `gap` ticks, and gives way to a new one every `stay` ticks.
type Rival {
  budget: Size,
  gap: Size,
  stay: Size,
  acknowledges: Bool,
  player: Player = Player.new(),
}

fn draw_rival(edit rng: random.Rng) -> Rival {
  Rival {
    budget: 1 << rng.below(6),
    gap: rng.between(1, 5),
    stay: rng.between(1, 60),
    acknowledges: rng.chance(0.5),
  }
}

fn Rival.serve(edit self, edit history: History) {
  if history.tick() % @stay == 0 { @player = Player.new() }
  if history.tick() % @gap != 0 { return }
  packets = history.packets_for(edit @player, @budget)
  if @acknowledges { _ = @player.acknowledge(packets.tick) }
}

// The link is served on every tick from `first_tick`, at a random place among the rivals.
fn catches_up_within(
  ticks: Int,
  first_tick: Int,
  take server: Server,
  take link: Link,
  take rivals: List<Rival>,
  edit rng: random.Rng,
) -> Bool {
  for tick in 1..first_tick + ticks {
    place = rng.below(rivals.size + 1)
    for edit rival in rivals[..place] { rival.serve(edit server.history) }
    if tick >= first_tick { _ = link.serve(edit server) }
    for edit rival in rivals[place..] { rival.serve(edit server.history) }
    if link.has_caught_up(server) { return true }
    server.advance()
  }

  false
}

type UsualDepth = Int where 16 <= it <= 48

// This says what a player needs, and nothing about how the server sees to it.
test "whatever others do, a player who'd catch up alone is only delayed" (
  depth: UsualDepth,
  seed: u32,
) {
  var rng = random.new(seed)
  server = Server.new(20_000, depth)
  link = Link.new(server, budget: rng.between(4, 8), delay: rng.below(3))
  expect catches_up_within(10, 1, server, link, [], edit rng)

  rivals = List.filled_by(rng.between(1, 3), _ => draw_rival(edit rng))
  first_tick = rng.between(1, 2 * depth)
  expect catches_up_within(10 + 2 * depth, first_tick, server, link, rivals, edit rng)
}
