// These modules are only here for their proofs, which are about several calls and not just one.
// README.md names the proof of each promise that it makes.

import ./proved/connection  // A player's world is the server's. This one matters most.
import ./proved/matches     // Matches are kept apart.
import ./proved/sending     // Updates start from what the player confirmed, and can be read.
import ./proved/waiting     // Other players can't keep a full state from someone who needs it.
