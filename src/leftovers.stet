// A job's leftovers are the cells that it changed, and that its undo had to leave as conflicts.
// This says how each stood just after some edit, which is called `as_of`.

import json { Json }
import ./cells { Cell, RecordId }
import ./reversal { Change, Job, Write }

pub type State = right | blocked | still_wrong | changed
pub State is Json

pub data Leftover { before_job: Text?, after_job: Text?, last_write: Write, state: State }
pub type Leftovers = Map<Cell, Leftover>

// The last write to each of `cells_to_read`, from the job itself up to `as_of`.
pub type Written = Map<Cell, Write>

// `undo` is what the job's undo wrote.
pub fn list(job: Job, undo: Job, written: Written) -> Leftovers {
  var all = Leftovers()
  for cell, change in job {
    if not is_left(undo, cell, change) { continue }
    all[cell] = Leftover {
      before_job: change.before,
      after_job: change.after,
      last_write: written[cell],
      state: state_of(job, written, cell, change),
    }
  }

  all
}

// An undo writes each of its job's cells that isn't a conflict.
fn is_left(undo: Job, cell: Cell, change: Change) -> Bool {
  change.before != change.after and not undo.has(cell)
}

pub fn cells_to_read(job: Job, undo: Job) -> Set<Cell> {
  var wanted = Set<Cell>()
  for cell, change in job {
    if not is_left(undo, cell, change) { continue }
    wanted.add(cell)
    wanted.add(cell.record.cell(:exists))
    if cell.target(change.before) is some(target) { wanted.add(target.cell(:exists)) }
  }

  wanted
}

fn state_of(job: Job, written: Written, cell: Cell, change: Change) -> State {
  value = written[cell].value
  if value == change.before { return :right }

  is_blocked = is_missing(written, cell.record)
    or job.get(cell.record.cell(:exists)) is some(Change { before: none, after: some(_) })
    or (cell.target(change.before) is some(target) and is_missing(written, target))
  if is_blocked { :blocked } else if value == change.after { :still_wrong } else { :changed }
}

// This is only asked of a record that the job edited or took a link from. So it was there, unless
// the job or a later edit says otherwise.
fn is_missing(written: Written, record: RecordId) -> Bool {
  written.get(record.cell(:exists)) is some(write) and write.value is none
}
