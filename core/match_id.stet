// The game's own number for a match. It's a record because even a distinct number would take a
// literal, and `Replica.new(4096, 32)` would then compile, as match 4096 with a world of 32 bytes.
pub data MatchId { number: u64 }

pub fn MatchId.new(number: u64) -> MatchId { MatchId { number } }
