// Keeps a game's recent world states, and sends each player only the differences from the last
// state that they confirmed.

pub module

import ./core/history
import ./core/layout
import ./core/match_id
import ./core/player
import ./core/replica
import ./core/ring

// The game's own number for a match, as in `MatchId(7)`. No two matches should have the same one.
pub type MatchId = match_id.MatchId

// The game's own number for a moment. Ticks have to rise, and may skip numbers.
pub type Tick = ring.Tick

// How many ticks are kept. It takes two to have a difference.
pub type Depth = ring.Depth

// What the server knows about one player: the newest tick that they've confirmed.
pub type Player = player.Player
pub type Acknowledgment = player.Acknowledgment

// The server's side. `record` each tick, and send each player their `update_for`. A room keeps its
// History, and calls `begin_match` for each later match.
pub type History = history.History
pub type Update = history.Update

// To send updates as packets, give both sides the same settings, as in `PacketSettings {}`.
pub type PacketSettings = layout.PacketSettings
pub type PacketSize = layout.PacketSize
pub type Percent = layout.Percent

// What `packets_for` takes and returns.
pub type Budget = history.Budget
pub type Packets = history.Packets

// The player's side. `apply` each update or `receive` each packet, and acknowledge the tick that it
// returns.
pub type Replica = replica.Replica
pub type Refusal = replica.Refusal

// For proofs: what `apply` has to do with an update.
pub type Verdict = replica.Verdict
