// A rule or an edge that's given again doesn't replace an equal one that's in force. But it may
// hold a table that has been loaded again, which is slow to compare with the one in force. So it's
// kept as that one's twin, and the next is compared with it first. That's quick if those two share
// a `Frozen` table. A twin is never run.

pub type Twin<Value: Owned + Copy + Equal> { pub readonly latest: Value? }

pub fn Twin.new() -> Twin<Value> { Twin { latest: none } }

// Returns whether a value counts as the one in force. It's inline, as `plan_step` is.
pub inline fn Twin.matches(self, given: Value, in_force: Value) -> Bool {
  (@latest is some(twin) and twin == given) or in_force == given
}

// Call this once a value that matches has been accepted.
pub fn Twin.remember(edit self, take given: Value) { @latest = given }

// Call this once another value has come into force.
pub fn Twin.forget(edit self) { @latest = none }

// This is `matches` for the claims. A value that equals the twin equals the one in force too,
// unless a setting's own `equals` isn't transitive, which no proof can rule out. It's inline, or a
// user's release would have to prove that such an `equals` can't panic.
pub inline spec fn Twin.counts_as_same(self, given: Value, in_force: Value) -> Bool {
  in_force == given or @latest == some(given)
}
