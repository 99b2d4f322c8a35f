// Plays a match, and times the server or one player. bench/run.sh does both.
//
//   main server [OPTIONS]     times the server
//   main packets [OPTIONS]    times a server that sends packets
//   main check [OPTIONS]      checks the watched players' worlds, and prints a CRC of every update
//   main feed N [OPTIONS]     writes the updates that reach watched player N, each after its size
//   main player [OPTIONS]     times a player who reads those, so it has a process of its own
//
// An option is NAME=NUMBER, for any field of Options.

import crc
import snapshots { History, MatchId, PacketSettings, Packets, Player, Replica, Tick }
import system { Stdin, Stdout }
import ./arguments { number_at, number_named }
import ./game { Game, entity_size }
import ./network { Message, Network, watched_round_trips }

const match_id = MatchId(1)

// `noise` is how many of the first world's bytes are random.
type Options {
  ticks: Int,
  players: Size,
  depth: Size,
  places: Size,
  percent_moving: Int,
  noise: Size,
}

type Times { total: Duration = 0s, recording: Duration = 0s, longest: Duration = 0s }

type Event =
  // An update leaves, with its bytes and the world that they stand for.
  | sent(Message, [u8], [u8])
  | sent_packets(Size, Int)  // That many packets leave, with that many bytes in all.
  | arrived(Message)

// The server sends packets if they have settings, and otherwise whole updates.
fn play(options: Options, settings: PacketSettings?, notice: fn(Event)) -> Times {
  var game = Game.new(options.places, options.percent_moving), times = Times {}
  game.scramble(options.noise)
  var history = History.new(match_id, 0, game.world, options.depth, settings)
  var net = Network.new(options.players)
  var players = List.filled_by(options.players, _ => Player.new())
  var sent_ticks = List<Tick?>.filled(options.players, none)

  for tick in 1..=options.ticks {
    game.advance()
    if net.come_and_go(tick) is some(number) { players[number] = Player.new() }

    start = Clock.monotonic()
    history.record(tick, game.world)
    recorded = Clock.monotonic()
    net.deliver_acks(tick, ack => { _ = players[ack.player].acknowledge(ack.tick) })
    for number in 0..players.size {
      if settings is none {
        update = history.update_for(edit players[number])
        notice(:sent(Message { player: number, tick }, history.bytes_of(update), game.world))
        sent_ticks[number] = tick
      } else {
        // The network loses a request's packets together or not at all, so the budget has no limit.
        packets = history.packets_for(edit players[number], Int.max_value())
        notice(:sent_packets(packets.size, total_size(history, packets)))
        sent_ticks[number] = if packets.size > 0 { packets.tick } else { none }
      }
    }

    took = Clock.monotonic() - start
    times.total += took
    times.recording += recorded - start
    times.longest = max(times.longest, took)

    for number, sent_tick in sent_ticks {
      net.send_update(Message { player: number, tick: sent_tick else continue }, tick)
    }

    net.deliver_updates(tick, message => notice(:arrived(message)))
  }

  times
}

fn total_size(history: History, packets: Packets) -> Int {
  var size = 0
  for index in 0..packets.size { size += history.packet_of(packets, index).size }
  size
}

fn micros(total: Duration, count: Int) -> Text {
  "{(total.float_seconds() * 1e6 / F64(count)).to_fixed(2)} us"
}

fn time_server(options: Options) {
  var sent = 0
  times = play(options, none, event => if event is :sent(_, bytes, _) { sent += bytes.size })
  total = micros(times.total, options.ticks)
  recording = micros(times.recording, options.ticks)
  size = sent / (options.ticks * options.players)
  Console.print("server: {total} a tick, with {recording} to record, and {size} bytes an update")
}

fn time_packets(options: Options) {
  var count = 0, sent = 0
  times = play(options, PacketSettings {}, event => if event is :sent_packets(packets, bytes) {
    count += packets
    sent += bytes
  })

  updates = options.ticks * options.players
  took = "{micros(times.total, options.ticks)} a tick, and at most {micros(times.longest, 1)}"
  Console.print("packets: {took}, with {count / updates} and {sent / updates} bytes an update")
}

// Holds each watched player's updates for longer than any of them is delayed.
type Flights { all: List<List<u8>> }

const flights_each = 64

fn Flights.new() -> Flights {
  Flights { all: List.filled(watched_round_trips.size * flights_each, List<u8>()) }
}

fn Flights.at(self, message: Message) -> edit List<u8> {
  @all[message.player * flights_each + message.tick % flights_each]
}

// Panics unless a Replica applies an update just when it's newer, and then has the server's world.
// Returns whether it was applied.
fn apply_checked(edit replica: Replica, tick: Tick, update: [u8], world: [u8]) -> Bool {
  is_newer = tick > (replica.tick() else -1)
  answer = replica.apply(update) catch refusal { panic("{refusal}") }
  is_right = if is_newer { answer == tick and replica.world() == world } else { answer is none }
  if not is_right { panic("a player is wrong at tick {tick}") }
  is_newer
}

fn check(options: Options) {
  var flights = Flights.new(), worlds = List.filled(flights_each, List<u8>())
  var digest = u32(0), applied = 0
  var replicas =
    watched_round_trips.map(_ => Replica.new(match_id, options.places * entity_size, options.depth))
  _ = play(options, none, event => match event {
    :sent(message, bytes, world) => {
      digest = crc.crc32c(digest, bytes)
      if message.player == 0 { worlds[message.tick % flights_each] = world }
      if message.player < replicas.size { flights.at(message) = bytes }
    }
    :sent_packets(_, _) => {}
    :arrived(message) => if edit replicas.get(message.player) is some(replica) {
      world = worlds[message.tick % flights_each]
      applied += Int(apply_checked(edit replica, message.tick, flights.at(message), world))
    }
  })

  Console.print("{applied} updates applied, and the CRC of all that were sent is {digest.hex(8)}")
}

fn feed(options: Options, watched: Size) {
  var flights = Flights.new()
  _ = play(options, none, event => match event {
    :sent(message, bytes, _) => if message.player == watched { flights.at(message) = bytes }
    :sent_packets(_, _) => {}
    :arrived(message) => if message.player == watched {
      bytes = flights.at(message)
      Stdout.write(u32(bytes.size).le_bytes())
      Stdout.write(bytes)
    }
  })
}

// Returns false at the end of the input.
fn read_exactly(edit bytes: [u8]) -> Bool {
  var filled = 0
  while filled < bytes.size {
    match Stdin.read_into(edit bytes[filled..]) {
      :ok(count) => filled += count
      :closed => return false
      else => panic("can't read the feed")
    }
  }

  true
}

fn time_player(options: Options) {
  var replica = Replica.new(match_id, options.places * entity_size, options.depth)
  var size = [u8(0); 4], buffer = List<u8>(), applying = 0s, total = 0s
  var received = 0, seen = u32(0)
  while read_exactly(edit size) {
    buffer.grow_to(size.load_le32(0), 0)
    edit update = buffer[..size.load_le32(0)]
    if not read_exactly(edit update) { panic("the feed was cut short") }

    start = Clock.monotonic()
    _ = replica.apply(update) catch refusal { panic("{refusal}") }
    applying += Clock.monotonic() - start

    // This stands for the game's drawing.
    world = replica.world()
    for at in game.position_at..world.size by entity_size { seen +%= world.load_le32(at) }
    total += Clock.monotonic() - start
    received += 1
  }

  (each, applied) = (micros(total, received), micros(applying, received))
  Console.print("player: {each} an update, with {applied} to apply, and saw {seen.hex(8)}")
}

fn main() {
  options = Options {
    ticks: number_named("ticks", 3600),
    players: number_named("players", 500),
    depth: number_named("depth", 32),
    places: number_named("places", 16384),
    percent_moving: number_named("percent_moving", 10),
    noise: number_named("noise", 0),
  }

  match Env.args() {
    ["server", ..] => time_server(options)
    ["packets", ..] => time_packets(options)
    ["check", ..] => check(options)
    ["feed", _, ..] => feed(options, number_at(1))
    ["player", ..] => time_player(options)
    else => panic("see the top of bench/main.stet")
  }
}
