// A plan is made from the history, so it knows nothing of a write that isn't there, as from psql.
// This compares it with the catalog itself. A bug in finding the later work would show here too.

import error
import server/db { Tx }
import ./access { Member }
import ./cells { Cell, RecordId }
import ./draft { Needs }
import ./refusals
import ./reversal { Job, Restores }
import ./store

// Fails with 409, and names the field, if the plan would overwrite such a write or trip over one.
pub fn check(member: Member, edit tx: Tx, job: Job, restores: Restores) {
  catalog = access.cells(member)
  needs = needs_of(restores)
  check_records(restores, needs, store.load_from(edit tx, catalog, needs))
  check_values(job, restores, store.current_values(edit tx, catalog, restores.keys()))
}

// Asks for the records that the plan takes to be there, and for all that's on those that it
// deletes.
fn needs_of(restores: Restores) -> Needs {
  var needs = Needs {}
  for cell, value in restores {
    if value is not none {
      needs.existence_of.add(cell.record)
      if cell.target(value) is some(target) { needs.existence_of.add(target) }
    } else if cell.field == :exists {
      needs.cells_of.add(cell.record)
      needs.links_to.add(cell.record)
    }
  }

  needs.existence_of.retain(record => not restores.has(record.cell(:exists)))
  needs
}

fn check_records(restores: Restores, needs: Needs, stored: Map<Cell, Text>) {
  for record in needs.existence_of {
    if not stored.has(record.cell(:exists)) { fail refusal(record.cell(:exists)) }
  }

  for cell, value in stored {
    is_orphaned = needs.cells_of.has(cell.record)
      or (cell.target(value) is some(target) and needs.links_to.has(target))
    if is_orphaned and not restores.has(cell) { fail refusal(cell) }
  }
}

// Fails if a field that the plan overwrites holds anything but the job's own value.
pub fn check_values(job: Job, restores: Restores, stored: Map<Cell, Text>) {
  claim succeeds == held_job_values(job, restores, stored)

  for cell, _ in restores {
    if stored.get(cell) != job[cell].after { fail refusal(cell) }
  }
}

pub spec fn held_job_values(job: Job, restores: Restores, stored: Map<Cell, Text>) -> Bool {
  every cell, _ in restores {
    job.get(cell) is some(change) and stored.get(cell) == change.after
  }
}

fn refusal(cell: Cell) -> error.Error {
  refusals.new(
    409,
    "unrecorded_edit",
    "This field was changed outside the service. Save it again to keep it, and then undo.",
    [("field", "{cell.field}"), ("record", cell.record.path())],
  )
}
