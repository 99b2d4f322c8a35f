// A player who's sent packets over a narrow link, on which they and the acknowledgments take time.
// The player only acknowledges each tick once.

import random
import snapshots { Budget, History, Packets, Player, Replica, Tick }

// How many ticks a message takes, and how many packets get through on each tick.
pub const one_way = 3
const capacity = 100

// What else is wrong with a link.
pub type Fault =
  | random_loss(F64)    // It loses that share of the packets and of the acknowledgments.
  | spaced_loss(Size)   // It loses every nth packet.
  | uneven_delay(Size)  // Each packet is late by anything up to that many ticks.

// `packets` and `acks` have what arrives at each tick, modulo their sizes.
pub type Link {
  pub player: Player = Player.new(),
  replica: Replica,
  fault: Fault?,
  packets: List<List<List<u8>>>,
  acks: List<List<Tick>> = List.filled(one_way, List<Tick>()),
  sent_count: Int = 0,
}

pub fn Link.new(history: History, fault: Fault?) -> Link {
  longest = one_way + if fault is some(:uneven_delay(most)) { most } else { 0 }
  Link {
    replica: Replica.new(
      history.match_id(),
      history.world_size(),
      history.depth(),
      history.packet_settings(),
    ),
    fault,
    packets: List.filled(longest, List<List<u8>>()),
  }
}

// Delivers all that arrives on this tick, and passes on each new world that the player gets.
pub fn Link.deliver(edit self, now: Tick, edit rng: random.Rng, notice: fn(Tick, [u8])) {
  for tick in @acks[now % one_way].take() { _ = @player.acknowledge(tick) }

  for bytes in @packets[now % @packets.size].take() {
    tick = (@replica.receive(bytes) catch refusal { panic("{refusal}") }) else continue
    notice(tick, @replica.world())
    if @fault is some(:random_loss(share)) and rng.chance(share) { continue }
    @acks[now % one_way].push(tick)
  }
}

// Makes the player's request, and sends as many of its packets as fit.
pub fn Link.serve(
  edit self,
  edit history: History,
  budget: Budget,
  edit rng: random.Rng,
  shuffles: Bool = false,
) -> Packets {
  packets = history.packets_for(edit @player, budget)
  var order = List.filled_by(packets.size, index => index)
  if shuffles { rng.shuffle(edit order) }
  for index in order.first_items(capacity) {
    @sent_count += 1
    delay = @draw_delay(edit rng) else continue
    @packets[(history.tick() + delay) % @packets.size].push(history.packet_of(packets, index))
  }

  packets
}

// How many ticks the latest packet takes, or none if it's lost.
fn Link.draw_delay(self, edit rng: random.Rng) -> Int? {
  fault = @fault else return one_way
  match fault {
    :random_loss(share) => if rng.chance(share) { none } else { one_way }
    :spaced_loss(period) => if @sent_count % period == 0 { none } else { one_way }
    :uneven_delay(most) => one_way + rng.between(0, most)
  }
}
