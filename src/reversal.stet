// Decides which of a job's writes can safely go back.
//
// It goes by who wrote a cell, and not by comparing values. So a field that someone changed and
// then set to the job's value again is still theirs.

import json { Json }
import ./cells { Cell, RecordId }

// What a job did to each cell that it wrote.
pub data Change { before: Text?, after: Text? }
pub type Job = Map<Cell, Change>

// The latest write to each cell that has been written since the job.
pub data Write { edit_id: Int, value: Text? }
pub type Later = Map<Cell, Write>

pub type Reason =
  | edited           // The field itself was written later.
  | record_deleted   // Its record was deleted later.
  | record_replaced  // Its record's key was used for a new record.
  | target_deleted   // It used to link to a record that was deleted later.
  | record_in_use    // The job created its record, and later work refers to that.

pub Reason is Json

// Why a cell can't go back, and the later edit that's responsible.
pub data Conflict { reason: Reason, edit_id: Int }

pub data Plan { restores: Map<Cell, Text?>, conflicts: Map<Cell, Conflict> }

pub fn plan(job: Job, later: Later) -> Plan {
  // Nothing that was edited afterward is overwritten.
  claim every cell, _ in later { not result.restores.has(cell) }

  // Only what the job wrote is touched, and it gets the value that it had before the job.
  claim every cell, value in result.restores {
    job.get(cell) is some(change) and value == change.before
  }

  // Each of the job's writes either goes back or is a conflict.
  claim every cell, _ in job { result.restores.has(cell) != result.conflicts.has(cell) }

  // A record that the job created stays as it is if later work refers to it.
  tested claim every cell, _ in result.restores {
    every other, write in later {
      not (is_created(job, cell.record) and refers_to(other, write.value, cell.record))
    }
  }

  tested claim if later.is_empty() { result.conflicts.is_empty() }

  in_use = with_stuck_links(job, later, used_by(later))
  var restores = Map<Cell, Text?>(), conflicts = Map<Cell, Conflict>()
  for cell, change in job {
    match conflict_for(job, later, in_use, cell, change.before) {
      some(conflict) => conflicts[cell] = conflict
      none => restores[cell] = change.before
    }
  }

  Plan { restores, conflicts }
}

spec fn is_created(job: Job, record: RecordId) -> Bool {
  job.get(record.cell(:exists)) is some(Change { before: none, after: some(_) })
}

spec fn refers_to(cell: Cell, value: Text?, record: RecordId) -> Bool {
  cell.record == record or cell.target(value) == record
}

// The records that something depends on, each with the latest edit that's responsible.
type InUse = Map<RecordId, Int>

fn conflict_for(job: Job, later: Later, in_use: InUse, cell: Cell, before: Text?) -> Conflict? {
  existence = later.get(cell.record.cell(:exists))
  if existence is some(write) and write.value is none { return write.causes(:record_deleted) }
  if later.get(cell) is some(write) { return write.causes(:edited) }
  if existence is some(write) { return write.causes(:record_replaced) }

  if cell.target(before) is some(target)
      and later.get(target.cell(:exists)) is some(write)
      and write.value is none {
    return write.causes(:target_deleted)
  }

  creation = try job.get(cell.record.cell(:exists))
  if creation.before is not none or creation.after is none { return none }
  Conflict { reason: :record_in_use, edit_id: try in_use.get(cell.record) }
}

fn Write.causes(self, reason: Reason) -> Conflict { Conflict { reason, edit_id: @edit_id } }

// Returns the records that later work has edited or linked to.
fn used_by(later: Later) -> InUse {
  var in_use = InUse()
  for cell, write in later {
    mark(edit in_use, cell.record, write.edit_id)
    if cell.target(write.value) is some(target) { mark(edit in_use, target, write.edit_id) }
  }

  in_use
}

// Adds the targets of the job's own links that have to stay, such as the new brand of a new product
// that's kept. One pass is enough, since a brand or a category has no links of its own.
fn with_stuck_links(job: Job, later: Later, used: InUse) -> InUse {
  var in_use = copy used
  for cell, change in job {
    if later.has(cell) { continue }
    target = cell.target(change.after) else continue
    conflict = conflict_for(job, later, used, cell, change.before) else continue
    mark(edit in_use, target, conflict.edit_id)
  }

  in_use
}

fn mark(edit in_use: InUse, record: RecordId, edit_id: Int) {
  in_use[record] = max(edit_id, in_use.get(record) else edit_id)
}
