// What earlier versions of the page saved. All of it still has to open.

// The Lagoon, from when birds could still grow up caught. No. 8 is, by nos. 5 and 6.
pub const old_lagoon: Str = embed "old_lagoon.json"

// The Marsh with two birds locked, from before there were worlds.
pub const old_marsh: Str = embed "old_marsh.json"

// Two places, from before birds could be named. One bird lives in both.
pub const old_world: Str = embed "old_world.json"

// The Lagoon, from when no. 1 could be "Sandy Slopwit" and a zero-width space, beside the real one,
// and no. 5 could be that space alone.
pub const old_twins: Str = embed "old_twins.json"
