// The state of the interface, and what the player can do to it.

pub data App {}
