// The players' connections. Messages are lost, late and repeated, and once a second a player joins
// or goes silent. A player acknowledges each update that's newer than any they've had, as a Replica
// does, so the server can be timed without one.

import random

const loss = 0.05
const late = 0.03
const repeated = 0.01

// No message takes this many ticks.
const wheel_size = 64

// The first players are the ones that apply their updates. They never leave.
pub const watched_round_trips = [2, 3, 4, 5, 7, 8, 10, 12, 24, 40]

pub data Message { player: Size, tick: Int }

type Link { round_trip: Int, joined: Int, newest: Int = -1, silent_until: Int = 0 }

// `updates` and `acks` have the messages that arrive at each tick, modulo `wheel_size`.
pub type Network {
  links: List<Link>,
  updates: List<List<Message>>,
  acks: List<List<Message>>,
  rng: random.Rng,
}

pub fn Network.new(player_count: Size) -> Network {
  var network = Network {
    links: [],
    updates: List.filled(wheel_size, List<Message>()),
    acks: List.filled(wheel_size, List<Message>()),
    rng: random.new(2),
  }

  for player in 0..player_count {
    link = network.new_link(player, 0)
    network.links.push(link)
  }

  network
}

fn Network.new_link(edit self, player: Size, now: Int) -> Link {
  round_trip = watched_round_trips.get(player) else {
    if player % 20 == 0 { @rng.between(13, 40) } else { @rng.between(2, 12) }
  }

  Link { round_trip, joined: now }
}

// Returns the number of a new player, if one takes another's place on this tick.
pub fn Network.come_and_go(edit self, now: Int) -> Size? {
  if now % 60 != 0 { return none }
  player = @rng.below(@links.size)
  if now % 120 == 0 or player < watched_round_trips.size {
    @links[player].silent_until = now + @rng.between(40, 120)
    return none
  }

  @links[player] = @new_link(player, now)
  player
}

pub fn Network.send_update(edit self, message: Message, now: Int) {
  delay = @links[message.player].round_trip / 2
  post(edit @updates, message, now + delay, edit @rng)
}

pub fn Network.deliver_updates(edit self, now: Int, receive: fn(Message)) {
  for message in @updates[now % wheel_size] {
    edit link = @links[message.player]
    if now < link.silent_until or message.tick < link.joined { continue }
    receive(message)
    if message.tick > link.newest {
      link.newest = message.tick
      post(edit @acks, message, now + link.round_trip.ceil_div(2), edit @rng)
    }
  }

  @updates[now % wheel_size].clear()
}

pub fn Network.deliver_acks(edit self, now: Int, receive: fn(Message)) {
  for message in @acks[now % wheel_size] { receive(message) }
  @acks[now % wheel_size].clear()
}

fn post(edit wheel: [List<Message>], message: Message, due: Int, edit rng: random.Rng) {
  if rng.chance(loss) { return }
  arrives = due + if rng.chance(late) { rng.between(1, 5) } else { 0 }
  wheel[arrives % wheel_size].push(message)
  if rng.chance(repeated) { wheel[(arrives + rng.below(4)) % wheel_size].push(message) }
}
