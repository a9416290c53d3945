// What the player is told about a save that couldn't all be used.
