// A world of 64-byte entities, a quarter of whose places are empty. On each tick some of the
// entities move, mostly the same ones as on the tick before, and a few appear or vanish.

import random

pub const entity_size = 64

// Where an entity's fields are. Its position is three F32s, and from `items_at` on it has u16s.
const id_at = 0
const kind_at = 4
pub const position_at = 8
const heading_at = 20
const animation_at = 22
const health_at = 32
const items_at = 36

type Mover { place: Size, velocity: [F32; 3] }

pub type Game { pub readonly world: List<u8>, movers: List<Mover>, last_id: u32, rng: random.Rng }

pub fn Game.new(places: Size, percent_moving: Int) -> Game {
  var game = Game {
    world: List.filled(places * entity_size, u8(0)),
    movers: [],
    last_id: 0,
    rng: random.new(1),
  }

  var order = List.filled_by(places, place => place)
  game.rng.shuffle(edit order)
  taken = order[..(3 * places).ceil_div(4)]
  for place in taken { game.spawn(place) }
  for place in taken[..(taken.size * percent_moving).ceil_div(100)] {
    mover = game.new_mover(place)
    game.movers.push(mover)
  }

  game
}

pub fn Game.advance(edit self) {
  for _ in 0..@movers.size.ceil_div(10) {
    number = @rng.below(@movers.size)
    if @find_place(is_empty: false) is some(place) { @movers[number] = @new_mover(place) }
  }

  for number in 0..@movers.size { @move(@movers[number]) }
  for _ in 0..@rng.below(5) {
    if @find_place(is_empty: true) is some(place) { @spawn(place) }
    if @find_place(is_empty: false) is some(place) { @world.chunk(place, entity_size).fill(0) }
  }
}

// Makes that many bytes random, which leaves no empty places among them.
pub fn Game.scramble(edit self, size: Size) {
  noise = @rng.bytes(size)
  @world[..size].copy_from(noise)
}

// Changes that many bytes at once.
pub fn Game.invert(edit self, size: Size) {
  for edit byte in @world[..size] { byte = ~byte }
}

fn Game.is_empty(self, place: Size) -> Bool { @world.load_le32(place * entity_size + id_at) == 0 }

// Gives up after a while, since a tiny world may have no such place.
fn Game.find_place(edit self, is_empty: Bool) -> Size? {
  for _ in 0..100 {
    place = @rng.below(@world.size / entity_size)
    if @is_empty(place) == is_empty { return place }
  }

  none
}

fn Game.new_mover(edit self, place: Size) -> Mover {
  var velocity = [F32(0); 3]
  for edit speed in velocity { speed = (@rng.float32_pair().0 - 0.5) / 4.0 }
  Mover { place, velocity }
}

fn Game.spawn(edit self, place: Size) {
  @last_id += 1
  edit entity = @world.chunk(place, entity_size)
  entity.store_le32(id_at, @last_id)
  entity.store_le16(kind_at, u16(1 + @rng.below(400)))
  for axis in 0..3 {
    entity.store_le32(position_at + 4 * axis, (2000.0 * @rng.float32_pair().0).bits())
  }

  entity.store_le16(heading_at, u16(@rng.below(3600)))
  entity.store_le32(health_at, u32(1 + @rng.below(5000)))
  for at in items_at..entity_size by 2 {
    if @rng.chance(0.7) { entity.store_le16(at, u16(@rng.below(3000))) }
  }
}

// Changes the position and the heading, and half of the time one more field.
fn Game.move(edit self, mover: Mover) {
  if @is_empty(mover.place) { return }
  edit entity = @world.chunk(mover.place, entity_size)
  for axis, speed in mover.velocity {
    at = position_at + 4 * axis
    entity.store_le32(at, (F32.from_bits(entity.load_le32(at)) + speed).bits())
  }

  entity.store_le16(
    heading_at,
    u16((Int(entity.load_le16(heading_at)) + 1 + @rng.below(20)) % 3600),
  )
  match @rng.below(4) {
    0 => entity[animation_at] = u8(@rng.below(8))
    1 => entity.store_le32(health_at, u32(1 + @rng.below(5000)))
    else => {}
  }
}
