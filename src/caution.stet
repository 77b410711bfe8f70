// The offings that a replan tries before it settles for the one that a plan would keep.
//
// A plan eases the offing around its start, so that the boat can leave its berth. But a replan's
// start is wherever the boat is. If each one eased it, the boat would give away half of its room
// every time, and would take the start's pilotage out to sea.

// What a boat keeps from land around the start: its whole offing, 0.1 miles, or only what a plan
// would. It's never more than the room that the boat has.
pub type Keep = whole_offing | cable | eased_offing

// They're tried from the top down. One that doesn't suit the boat, or would change nothing, is
// skipped.
pub table Caution | keeps: Keep   | forgoes_pilotage: Bool {
  holding_off     | :whole_offing | true
  cable_unpiloted | :cable        | true
  cable           | :cable        | false
  unpiloted       | :eased_offing | true
}
