// The one way that the firmware is asked whether to keep going.

// Claims can't name a callback's calls, so they all go through here.
pub fn ask<Progress>(keep_going: fn(Progress) -> Bool, progress: Progress) -> Bool {
  keep_going(progress)
}

// A loop that may ask has this as an invariant, which shows that it stops at a cancel.
pub spec fn has_not_come() -> Bool { ask never returned false }
