// Keeps a game's recent world states, and sends each player only the differences from the last
// state that they confirmed.

pub module

import ./core/ring

// The game's own number for a moment. Ticks have to rise, and may skip numbers.
pub type Tick = ring.Tick

// How many ticks are kept. It takes two to have a difference.
pub type Depth = ring.Depth
