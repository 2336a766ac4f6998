// Decides which of a job's writes can safely go back.
//
// It goes by who wrote a cell, and not by comparing values. So a field that someone changed and
// then set to the job's value again is still theirs.

import json { Json }
import ./cells { Cell, RecordId }

// What a job did to each cell that it wrote.
pub data Change { before: Text?, after: Text? }
pub type Job = Map<Cell, Change>

// Whether the record was missing before the job, and there after it. That's not so if the job
// deleted a record and created it again, or created one and deleted it again.
pub fn creates(job: Job, record: RecordId) -> Bool {
  claim result == is_created(job, record)

  existence = job.get(record.cell(:exists)) else return false
  existence.before is none and existence.after is not none
}

// The latest write to each cell that has been written since the job.
pub data Write { edit_id: Int, value: Text? }
pub type Later = Map<Cell, Write>

pub type Reason =
  | edited           // The field itself was written later.
  | record_deleted   // Its record was deleted later.
  | record_replaced  // Its record's key was used for a new record.
  | target_deleted   // It used to link to a record that was deleted later.
  | record_in_use    // The job created its record, and later work refers to that.

pub Reason is Json

// Why a cell can't go back, and the later edit that's responsible.
pub data Conflict { reason: Reason, edit_id: Int }

// The cells that go back, each with its old value.
pub type Restores = Map<Cell, Text?>

// `spared` has the changes that could go back, but that a manager has chosen to keep.
pub data Plan { restores: Restores, conflicts: Map<Cell, Conflict>, spared: Job = Map() }

pub fn plan(job: Job, later: Later) -> Plan {
  // Nothing that was edited afterward is overwritten.
  claim every cell, _ in later { not result.restores.has(cell) }

  // Only what the job wrote is touched, and it gets the value that it had before the job.
  claim every cell, value in result.restores {
    job.get(cell) is some(change) and value == change.before
  }

  // Each of the job's writes either goes back or is a conflict.
  claim every cell, _ in job { result.restores.has(cell) != result.conflicts.has(cell) }
  claim result.spared.is_empty()

  // A record that the job created stays as it is if later work refers to it.
  claim every cell, _ in result.restores {
    every other, write in later {
      not (is_created(job, cell.record) and refers_to(other, write.value, cell.record))
    }
  }

  // A conflict is one of the job's writes. It names a later edit, which did what the reason says.
  claim every cell, _ in result.conflicts { job.has(cell) }
  claim every cell, conflict in result.conflicts { explains(job, later, cell, conflict) }
  claim every _, conflict in result.conflicts { is_later_edit(later, conflict.edit_id) }
  claim if later.is_empty() { result.conflicts.is_empty() }

  // If several edits used a new record, none of them is later than the one that's named.
  claim every cell, conflict in result.conflicts {
    every other, write in later {
      if conflict.reason == :record_in_use and refers_to(other, write.value, cell.record) {
        write.edit_id <= conflict.edit_id
      }
    }
  }

  // Nothing is put back on a record that was deleted or replaced later.
  claim every cell, _ in result.restores { not later.has(cell.record.cell(:exists)) }

  // A link isn't put back if its target has been deleted since.
  claim every cell, value in result.restores {
    if cell.target(value) is some(target) { not is_deleted(later, target) }
  }

  // A new record stays as it is if one of the job's own links to it can't be taken back.
  claim every cell, _ in result.restores {
    every other, change in job {
      if is_created(job, cell.record) and other.target(change.after) == cell.record {
        later.has(other) or result.restores.has(other)
      }
    }
  }

  used = used_by(later)
  in_use = with_stuck_links(job, later, used)

  sort_out(job, later, in_use)
}

fn sort_out(job: Job, later: Later, in_use: InUse) -> Plan {
  claim every cell, _ in job { result.restores.has(cell) or result.conflicts.has(cell) }
  claim result.spared.is_empty()
  claim every cell, value in result.restores {
    job.get(cell) is some(change)
      and value == change.before
      and conflict_for(job, later, in_use, cell, change.before) is none
  }

  claim every cell, conflict in result.conflicts {
    job.get(cell) is some(change)
      and conflict_for(job, later, in_use, cell, change.before) == conflict
  }

  var restores = Restores(), conflicts = Map<Cell, Conflict>()
  for cell, change in job {
    match conflict_for(job, later, in_use, cell, change.before) {
      some(conflict) => conflicts[cell] = conflict
      none => restores[cell] = change.before
    }
  }

  Plan { restores, conflicts }
}

pub spec fn is_created(job: Job, record: RecordId) -> Bool {
  job.get(record.cell(:exists)) is some(Change { before: none, after: some(_) })
}

spec fn refers_to(cell: Cell, value: Text?, record: RecordId) -> Bool {
  cell.record == record or cell.target(value) == record
}

spec fn is_deleted(later: Later, record: RecordId) -> Bool {
  later.get(record.cell(:exists)) is some(write) and write.value is none
}

spec fn is_later_edit(later: Later, edit_id: Int) -> Bool {
  any _, write in later { write.edit_id == edit_id }
}

spec fn was_written_by(later: Later, cell: Cell, edit_id: Int) -> Bool {
  later.get(cell) is some(write) and write.edit_id == edit_id
}

spec fn was_deleted_by(later: Later, record: RecordId, edit_id: Int) -> Bool {
  is_deleted(later, record) and was_written_by(later, record.cell(:exists), edit_id)
}

spec fn explains(job: Job, later: Later, cell: Cell, conflict: Conflict) -> Bool {
  blames_existence = was_written_by(later, cell.record.cell(:exists), conflict.edit_id)
  match conflict.reason {
    :edited => was_written_by(later, cell, conflict.edit_id)
    :record_deleted => blames_existence and is_deleted(later, cell.record)
    :record_replaced => blames_existence and not is_deleted(later, cell.record)
    :target_deleted => job.get(cell) is some(change)
      and cell.target(change.before) is some(target)
      and was_deleted_by(later, target, conflict.edit_id)
    :record_in_use =>
      is_created(job, cell.record) and is_needed_by(job, later, cell.record, conflict.edit_id)
  }
}

// The edit wrote one of the record's fields, or a link to it.
spec fn is_used_by(later: Later, record: RecordId, edit_id: Int) -> Bool {
  any cell, write in later {
    write.edit_id == edit_id and refers_to(cell, write.value, record)
  }
}

// The edit used the record, or is the reason that one of the job's own links to it has to stay.
spec fn is_needed_by(job: Job, later: Later, record: RecordId, edit_id: Int) -> Bool {
  is_used_by(later, record, edit_id) or any link, change in job {
    link.target(change.after) == record and is_held_by(job, later, link, change, edit_id)
  }
}

// Nobody has written this link since the job, but the edit keeps it from going back. It deleted the
// link's old target, it deleted or replaced the link's product, or that product is new and it used
// it.
spec fn is_held_by(job: Job, later: Later, link: Cell, change: Change, edit_id: Int) -> Bool {
  if later.has(link) { return false }
  (link.target(change.before) is some(target) and was_deleted_by(later, target, edit_id))
    or was_written_by(later, link.record.cell(:exists), edit_id)
    or (is_created(job, link.record) and is_used_by(later, link.record, edit_id))
}

// The records that something depends on, each with the latest edit that's responsible.
type InUse = Map<RecordId, Int>

fn conflict_for(job: Job, later: Later, in_use: InUse, cell: Cell, before: Text?) -> Conflict? {
  existence = later.get(cell.record.cell(:exists))
  if existence is some(write) and write.value is none { return write.causes(:record_deleted) }
  if later.get(cell) is some(write) { return write.causes(:edited) }
  if existence is some(write) { return write.causes(:record_replaced) }

  if cell.target(before) is some(target)
      and later.get(target.cell(:exists)) is some(write)
      and write.value is none {
    return write.causes(:target_deleted)
  }

  if not creates(job, cell.record) { return none }
  Conflict { reason: :record_in_use, edit_id: try in_use.get(cell.record) }
}

fn Write.causes(self, reason: Reason) -> Conflict { Conflict { reason, edit_id: @edit_id } }

// Returns the records that later work has edited or linked to.
fn used_by(later: Later) -> InUse {
  claim every cell, write in later { is_marked(result, cell.record, write.edit_id) }
  claim every cell, write in later {
    if cell.target(write.value) is some(target) { is_marked(result, target, write.edit_id) }
  }

  claim every record, edit_id in result { is_used_by(later, record, edit_id) }

  var in_use = InUse()
  for cell, write in later {
    mark(edit in_use, cell.record, write.edit_id)
    if cell.target(write.value) is some(target) { mark(edit in_use, target, write.edit_id) }
  }

  in_use
}

// Adds the targets of the job's own links that have to stay, such as the new brand of a new product
// that's kept. One pass is enough, since a brand or a category has no links of its own.
fn with_stuck_links(job: Job, later: Later, used: InUse) -> InUse {
  claim every record, edit_id in used { is_marked(result, record, edit_id) }
  claim every cell, change in job {
    if cell.target(change.after) is some(target)
        and not later.has(cell)
        and conflict_for(job, later, used, cell, change.before) is some(conflict) {
      is_marked(result, target, conflict.edit_id)
    }
  }

  claim every record, edit_id in result {
    used.get(record) == edit_id or any cell, change in job {
      cell.target(change.after) == record
        and not later.has(cell)
        and conflict_for(job, later, used, cell, change.before)?.edit_id == edit_id
    }
  }

  var in_use = copy used
  for cell, change in job {
    if later.has(cell) { continue }
    target = cell.target(change.after) else continue
    conflict = conflict_for(job, later, used, cell, change.before) else continue
    mark(edit in_use, target, conflict.edit_id)
  }

  in_use
}

spec fn is_marked(in_use: InUse, record: RecordId, edit_id: Int) -> Bool {
  in_use.get(record) is some(latest) and edit_id <= latest
}

fn mark(edit in_use: InUse, record: RecordId, edit_id: Int) {
  in_use[record] = max(edit_id, in_use.get(record) else edit_id)
}

// ## Which later writes a plan needs
// There may be far too many to load, so `plan` is only given some of them.

// `found` has no write that isn't in `all`. It has each one to a cell that a plan looks up, and the
// latest use of each record that the job created.
pub spec fn is_enough(job: Job, all: Later, found: Later) -> Bool {
  (every cell, write in found { all.get(cell) == write })
    and (every cell, _ in all { found.has(cell) or not is_looked_up(job, cell) })
    and every cell, write in all {
      has_use_since(job, found, cell.record, write.edit_id)
        and if cell.target(write.value) is some(target) {
          has_use_since(job, found, target, write.edit_id)
        }
    }
}

spec fn is_looked_up(job: Job, cell: Cell) -> Bool {
  job.has(cell) or (cell.field == :exists and relies_on(job, cell.record))
}

// If the job created the record, `found` has a write to it or a link to it that's no older.
spec fn has_use_since(job: Job, found: Later, record: RecordId, edit_id: Int) -> Bool {
  not is_created(job, record) or any cell, write in found {
    refers_to(cell, write.value, record) and edit_id <= write.edit_id
  }
}

// The job wrote one of the record's fields, or took a link to it away.
spec fn relies_on(job: Job, record: RecordId) -> Bool {
  any cell, change in job { refers_to(cell, change.before, record) }
}

pub proof fn needs_no_other_writes(job: Job, all: Later, found: Later, cell: Cell) {
  require is_enough(job, all, found)
  claim plan(job, found).restores.get(cell) == plan(job, all).restores.get(cell)
  claim plan(job, found).conflicts.get(cell) == plan(job, all).conflicts.get(cell)

  (used_in_all, used_in_found) = (used_by(all), used_by(found))
  prove agree(job, used_in_all, used_in_found)
  prove every link, change in job {
    conflict_for(job, all, used_in_all, link, change.before)
      == conflict_for(job, found, used_in_found, link, change.before)
  }

  prove agree(
    job,
    with_stuck_links(job, all, used_in_all),
    with_stuck_links(job, found, used_in_found),
  )
}

spec fn agree(job: Job, a: InUse, b: InUse) -> Bool {
  every record: RecordId {
    if is_created(job, record) { a.get(record) == b.get(record) }
  }
}

// Whether a cell goes back depends on none of the job's other changes but its record's existence,
// unless the job created that record and may have linked to it.
pub proof fn needs_no_other_changes(job: Job, part: Job, later: Later, cell: Cell) {
  require part.get(cell) == job.get(cell), agree_on_existence(job, part, cell.record)
  require cell.record.kind == :product or not is_created(job, cell.record)
  claim plan(part, later).restores.has(cell) == plan(job, later).restores.has(cell)

  used = used_by(later)
  prove if cell.record.kind == :product {
    with_stuck_links(job, later, used).has(cell.record) == used.has(cell.record)
      and with_stuck_links(part, later, used).has(cell.record) == used.has(cell.record)
  }
}

pub spec fn agree_on_existence(job: Job, part: Job, record: RecordId) -> Bool {
  part.get(record.cell(:exists)) == job.get(record.cell(:exists))
}

// ## What this means for a whole catalog
// `original` is the catalog just before the job.

pub type Catalog = Map<Cell, Text>

pub spec fn ran_on(job: Job, original: Catalog) -> Bool {
  every cell, change in job { change.before == original.get(cell) }
}

pub spec fn before_undo(original: Catalog, job: Job, later: Later, cell: Cell) -> Text? {
  if later.get(cell) is some(write) { return write.value }
  if job.get(cell) is some(change) { change.after } else { original.get(cell) }
}

pub spec fn after_undo(original: Catalog, job: Job, later: Later, undo: Plan, cell: Cell) -> Text? {
  if undo.restores.get(cell) is some(value) {
    value
  } else {
    before_undo(original, job, later, cell)
  }
}

pub proof fn restores_exactly(original: Catalog, job: Job, later: Later, cell: Cell) {
  require ran_on(job, original), later.is_empty()
  claim after_undo(original, job, later, plan(job, later), cell) == original.get(cell)
}

// If a link didn't dangle before the job or before the undo, it doesn't afterward.
pub proof fn leaves_no_dangling_link(
  original: Catalog,
  job: Job,
  later: Later,
  link: Cell,
  target: RecordId,
) {
  require ran_on(job, original)
  require if link.target(original.get(link)) == target { original.has(target.cell(:exists)) }
  require if link.target(before_undo(original, job, later, link)) == target {
    before_undo(original, job, later, target.cell(:exists)) is not none
  }

  claim if link.target(after_undo(original, job, later, plan(job, later), link)) == target {
    after_undo(original, job, later, plan(job, later), target.cell(:exists)) is not none
  }
}

// If a field had its record before the job and before the undo, it has it afterward.
pub proof fn leaves_no_stray_field(original: Catalog, job: Job, later: Later, cell: Cell) {
  require ran_on(job, original)
  require every other, _ in original { original.has(other.record.cell(:exists)) }
  require if before_undo(original, job, later, cell) is not none {
    before_undo(original, job, later, cell.record.cell(:exists)) is not none
  }

  claim if after_undo(original, job, later, plan(job, later), cell) is not none {
    after_undo(original, job, later, plan(job, later), cell.record.cell(:exists)) is not none
  }
}
