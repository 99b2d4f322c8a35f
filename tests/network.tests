// A server and three players on a network that loses, repeats and reorders everything. The model is
// SPEC.md's rules over a list of whole worlds.
import random
import snapshots { Depth, History, MatchId, Player, Replica, Update }
import ../core/helpers { AnyDepth, Edits, LargeSize, WorldSize, churn, make_edits }

const match_id = MatchId(1)

type Who = Int where 0 <= it < 3
type SmallDepth = Int where 2 <= it <= 6

// A delivery's number counts back from the latest message. Messages stay in the network, so one may
// arrive many times, or never.
type Step =
  | tick(Edits)
  | send(Who)
  | deliver_update(Who, u8)
  | deliver_ack(Who, u8)
  | reconnect(Who)

data Message { tick: Int, bytes: List<u8> }

type Link {
  player: Player,
  replica: Replica,
  updates: List<Message> = [],
  applied: List<Int> = [],
  acks_received: List<Int> = [],
}

// Ticks count in twos, so `worlds[tick / 2]` is the world at a tick.
type Network { depth: Depth, history: History, worlds: List<List<u8>>, links: List<Link> }

fn Link.new(world_size: Size, depth: Depth) -> Link {
  Link { player: Player.new(), replica: Replica.new(match_id, world_size, depth) }
}

fn Network.new(size: Size, depth: Depth) -> Network {
  world = List.filled_by(size, at => u8(at % 3))
  links = List.filled_by(3, _ => Link.new(size, depth))
  Network { depth, history: History.new(match_id, 0, world, depth), worlds: [world], links }
}

fn Network.now(self) -> Int { 2 * (@worlds.size - 1) }

fn Network.run(edit self, step: Step) {
  match step {
    :tick(edits) => @tick((edit world) => make_edits(edit world, edits))
    :send(who) => @send(who)
    :deliver_update(who, back) => @deliver_update(who, back)
    :deliver_ack(who, back) => @deliver_ack(who, back)
    :reconnect(who) => @links[who] = Link.new(@worlds[0].size, @depth)
  }
}

fn Network.tick(edit self, change: fn(edit [u8])) {
  var world = copy @worlds[@worlds.size - 1]
  change(edit world)
  @history.record(@now() + 2, world)
  @worlds.push(world)
}

fn Network.send(edit self, who: Who) {
  now = @now()
  edit link = @links[who]
  update = @history.update_for(edit link.player)
  bytes = @history.bytes_of(update)

  newest_ack = link.acks_received.max()
  is_on_ring = newest_ack is some(tick) and (now - tick) / 2 < @depth
  baseline = if is_on_ring { newest_ack } else { none }
  expect update.tick == now and update.baseline == baseline
  expect bytes.le_i64(0) == now and bytes.le_i64(8) == (baseline else -1)
  link.updates.push(Message { tick: now, bytes })
}

fn Network.deliver_update(edit self, who: Who, back: u8) {
  edit link = @links[who]
  if link.updates.is_empty() { return }
  message = link.updates[link.updates.size - 1 - Int(back) % link.updates.size]

  is_news = link.applied.all(tick => tick < message.tick)
  expect link.replica.apply(message.bytes) == if is_news { message.tick } else { none }
  if is_news { link.applied.push(message.tick) }

  newest = link.applied[link.applied.size - 1]
  expect link.replica.tick() == newest and link.replica.world() == @worlds[newest / 2]
}

fn Network.deliver_ack(edit self, who: Who, back: u8) {
  edit link = @links[who]
  if link.applied.is_empty() { return }
  tick = link.applied[link.applied.size - 1 - Int(back) % link.applied.size]
  _ = link.player.acknowledge(tick)
  link.acks_received.push(tick)
  expect link.player.confirmed == link.acks_received.max()
}

// Whatever went before, one update that arrives brings a player up to date.
fn Network.expect_everyone_catches_up(edit self) {
  for who in 0..3 { @send(who) }
  for who in 0..3 {
    @deliver_update(who, 0)
    expect @links[who].replica.tick() == @now()
  }
}

test "players follow the model through any order of events" (
  size: WorldSize,
  depth: SmallDepth,
  steps: List<Step>,
) {
  var network = Network(size.bytes, depth)
  for step in steps { network.run(step) }
  network.expect_everyone_catches_up()
}

// Generated steps seldom go around the ring with acknowledgments flowing, and these do.
test "players follow the model through a long game with losses and delays" (
  seed: u32,
  depth: SmallDepth,
) {
  var network = Network(WorldSize.several_pages.bytes, depth), rng = random.new(seed)
  for _ in 0..40 {
    network.run(:tick(List.filled_by(3, _ => :set(u16(rng.below(100)), u8(rng.below(3))))))
    for who in 0..3 {
      network.send(who)

      // Each player has a worse connection than the one before.
      arrives = 0.9 - 0.3 * F64(who)
      if rng.chance(arrives) { network.deliver_update(who, u8(rng.below(who + 2))) }
      if rng.chance(arrives) { network.deliver_ack(who, u8(rng.below(who + 1))) }
    }
  }

  network.expect_everyone_catches_up()
}

test "players follow the model with a large world, all the way round a deep ring" (
  size: LargeSize,
  depth: AnyDepth,
  seed: u32,
) {
  set_time_limit(120s)
  var network = Network(size.bytes, depth.ticks), rng = random.new(seed)
  for _ in 0..depth.ticks + 12 {
    network.tick((edit world) => churn(edit world, edit rng))
    for who in 0..3 {
      network.send(who)
      if rng.chance(0.9) { network.deliver_update(who, u8(Int(rng.chance(0.1)))) }

      // The last player's acknowledgments arrive about when their ticks fall off the ring.
      lag = who * (depth.ticks - 2) / 2
      back = min(lag, network.links[who].applied.size - 1)
      if back >= 0 and rng.chance(0.8) { network.deliver_ack(who, u8(back)) }
    }
  }

  network.expect_everyone_catches_up()
}
