// Narrows an undo's plan, so that the records in its `except` stay as they are.
//
// A link can't be left pointing at a missing record, so a few other cells may have to stay too.

import ./cells { Cell, RecordId }
import ./reversal { Change, Job, Plan }

pub type Except = Set<RecordId>

// `whole` is the plan for all of the job.
pub fn spare(job: Job, take whole: Plan, except: Except) -> Plan {
  if except.is_empty() { return whole }

  needed = needed_records(job, whole, except)
  var spared = Job()
  for cell, change in job {
    if whole.restores.has(cell)
        and (is_held(job, whole, except, cell, change) or needed.has(cell.record)) {
      spared[cell] = change
    }
  }

  whole.restores.retain((cell, _) => not spared.has(cell))
  Plan { ..whole, spared }
}

// The cell is on an excepted record, or used to link to one that now stays deleted.
fn is_held(job: Job, whole: Plan, except: Except, cell: Cell, change: Change) -> Bool {
  if except.has(cell.record) { return true }
  target = cell.target(change.before) else return false
  except.has(target)
    and whole.restores.has(target.cell(:exists))
    and job.get(target.cell(:exists)) is some(Change { after: none, .. })
}

// Returns the job's new records that a held link points to. One pass is enough, since a brand or a
// category has no links of its own.
fn needed_records(job: Job, whole: Plan, except: Except) -> Set<RecordId> {
  var needed = Set<RecordId>()
  for cell, change in job {
    target = cell.target(change.after) else continue
    if is_held(job, whole, except, cell, change)
        and whole.restores.has(cell)
        and job.get(target.cell(:exists)) is some(Change { before: none, after: some(_) }) {
      needed.add(target)
    }
  }

  needed
}
