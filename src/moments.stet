// A moment in the history is the time just after some edit, and goes by that edit's id. So what's
// read `as_of` a moment includes that edit, and what's read `since` a moment begins with the next.

pub type AsOf = Int

// Before the first edit, and after the newest.
pub const beginning: AsOf = 0
pub const now: AsOf = Int.max_value()

pub fn just_before(edit_id: Int) -> AsOf { edit_id - 1 }

// The moment that a job's undo is planned from. Once there is an undo, that no longer moves, so its
// report can be worked out again.
pub fn before_undo(undo_id: Int?) -> AsOf {
  if undo_id is some(id) { just_before(id) } else { now }
}
