# snapshots

A game server's ring of recent world states, which sends each player only the differences from the last state that they confirmed.
