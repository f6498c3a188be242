// Tries a stored record's missing steps in memory. Every command that needs a record at a later
// version starts here, and they only differ in their Goal and in what they make of the Trial.
import ./records { Record }
import ./schema { Schema, Stuck }

// A record only has to be small and shallow enough to read back at the latest version, where `read`
// would save it. Just before a step it may be any size, since that step could shrink it again.
pub type Goal = latest_version | before_a_step

// These are cheap to make, since most callers only skip a record that doesn't get there.
pub type Trial = reached(Record) | already_beyond | stuck(Stuck) | over_a_limit(Record)

// `schema` has the steps up to the goal, and no more.
pub fn try_steps(schema: Schema, take stored: Record, goal: Goal) -> Trial {
  if stored.version > schema.latest() { return :already_beyond }
  upgraded = schema.upgrade(stored) catch at { return :stuck(at) }
  if goal is :latest_version and not upgraded.is_readable() { return :over_a_limit(upgraded) }
  :reached(upgraded)
}
