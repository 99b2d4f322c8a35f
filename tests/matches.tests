// Several matches at once, whose updates, Updates and Players get mixed up.
import snapshots { History, MatchId, Replica }

test "a History and a Replica can be asked for their match" (number: u64) {
  expect History.new(MatchId(number), 0, [1]).match_id().number == number
  expect Replica.new(MatchId(number), 1).match_id().number == number
}
