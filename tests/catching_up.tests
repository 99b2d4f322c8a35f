// A player whose link can carry the differences from a new full state, but not from an old one.
import snapshots { Depth, History, MatchId, PacketSettings, Packets, Player, Replica }

const our_match = MatchId(1)

// A world that starts at tick 1 as all ones. Each later tick rewrites the next fiftieth of it.
type Server { world: List<u8>, history: History }

fn Server.new(size: Size = 100_000, depth: Depth = 32) -> Server {
  world = List.filled(size, u8(1))
  Server { history: History.new(our_match, 1, world, depth, PacketSettings {}), world }
}

fn Server.advance(edit self) {
  tick = @history.tick() + 1
  @world.chunk(tick % 50, @world.size / 50).fill(u8(2 + tick % 251))
  @history.record(tick, @world)
}

// A link that carries `budget` packets a tick, and brings acknowledgments back `delay` ticks late.
// `newest` has the player's tick after each request.
type Link {
  budget: Size,
  delay: Size,
  replica: Replica,
  player: Player = Player.new(),
  newest: List<Int?> = [],
}

fn Link.new(server: Server, budget: Size, delay: Size = 0) -> Link {
  replica = Replica.new(our_match, server.world.size, server.history.depth(), PacketSettings {})
  Link { budget, delay, replica }
}

fn Link.serve(edit self, edit server: Server) -> Packets {
  packets = server.history.packets_for(edit @player, @budget)
  for index in 0..min(packets.size, @budget) {
    _ = @replica.receive(server.history.packet_of(packets, index))
  }

  @newest.push(@replica.tick())
  if @newest.get(@newest.size - 1 - @delay) is some(some(tick)) { _ = @player.acknowledge(tick) }
  packets
}

fn Link.has_caught_up(self, server: Server) -> Bool {
  @replica.tick() == server.history.tick() and @replica.world() == server.world
}

fn begins_full_state(packets: Packets, tick: Int, size: Size) -> Bool {
  packets.baseline is none
    and packets.tick == tick
    and packets.size == size
    and packets.number_at(0) == 0
}

test "alone, they catch up from their first full state" {
  var server = Server.new(), link = Link.new(server, 25)
  for tick in 1..=3000 {
    if tick >= 12 { _ = link.serve(edit server) }
    expect link.has_caught_up(server) == (tick >= 16)
    server.advance()
  }
}

test "beside a slow player, they sit one full state out, and catch up from the next" {
  var server = Server.new(), link = Link.new(server, 25), slow = Player.new()
  for tick in 1..=3000 {
    theirs = server.history.packets_for(edit slow, 6)
    if 24 <= tick <= 46 { expect theirs.tick == 24 and theirs.size == 6 }
    if tick >= 12 {
      packets = link.serve(edit server)
      expect (packets.size == 0) == (33 <= tick <= 46)
      if 16 <= tick <= 32 { expect packets.baseline == 1 }
      if tick == 47 { expect begins_full_state(packets, 47, 25) }
    }

    expect (link.replica.tick() == 1) == (15 <= tick < 50)
    expect (link.replica.tick() == 47) == (tick == 50)
    expect link.has_caught_up(server) == (tick >= 51)
    server.advance()
  }
}

test "and likewise beside fast players who join now and then" {
  var server = Server.new(), link = Link.new(server, 25), fast = Player.new()
  for tick in 1..=3000 {
    if tick % 20 == 1 { fast = Player.new() }
    expect fast.acknowledge(server.history.packets_for(edit fast, 200).tick) == :advanced
    if tick >= 12 {
      packets = link.serve(edit server)
      expect (packets.size == 0) == (33 <= tick <= 36)
      if tick == 37 { expect begins_full_state(packets, 37, 25) }
    }

    expect link.has_caught_up(server) == (tick >= 41)
    server.advance()
  }
}
