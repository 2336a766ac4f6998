// Narrows an undo's plan, so that the records in its `except` stay as they are. A cell that could
// have gone back, and stays for that reason, is *spared*. Only an undo spares anything.
//
// A link can't be left pointing at a missing record, so a few other cells may have to stay too.

import ./cells { Cell, RecordId }
import ./reversal { Catalog, Change, Job, Later, Plan, after_undo, before_undo, is_created, ran_on }

pub type Except = Set<RecordId>

pub fn plan(job: Job, later: Later, except: Except) -> Plan {
  spec whole = reversal.plan(job, later)

  // Nothing is written to an excepted record, and with none, it's the plan for the whole job.
  claim every cell, _ in result.restores { not except.has(cell.record) }
  claim if except.is_empty() { identical(result, whole) and result.spared.is_empty() }

  // It only moves cells from the restores to the spared, so reversal.stet's other claims carry
  // over.
  claim identical(result.conflicts, whole.conflicts)
  claim every cell, value in result.restores { whole.restores.get(cell) == some(value) }
  claim every cell, _ in whole.restores { result.restores.has(cell) != result.spared.has(cell) }
  claim every cell, _ in result.spared { whole.restores.has(cell) }

  // Another record's cell is spared just if putting it back would leave a link dangling.
  claim every cell, _ in whole.restores {
    result.spared.has(cell)
      == (except.has(cell.record)
        or has_lost_its_target(job, result.spared, except, cell)
        or is_still_linked(job, result.spared, cell.record))
  }

  var undo = reversal.plan(job, later)
  if except.is_empty() { return undo }

  spared = cells_to_spare(job, undo, except)
  undo.restores.retain((cell, _) => not spared.has(cell))
  Plan { ..undo, spared }
}

// The cell used to link to an excepted record that the job deleted, and that stays deleted.
spec fn has_lost_its_target(job: Job, spared: Job, except: Except, cell: Cell) -> Bool {
  job.get(cell) is some(change)
    and cell.target(change.before) is some(target)
    and except.has(target)
    and spared.has(target.cell(:exists))
    and job.get(target.cell(:exists)) is some(Change { after: none, .. })
}

// The job created the record, and a spared link points to it.
spec fn is_still_linked(job: Job, spared: Job, record: RecordId) -> Bool {
  is_created(job, record)
    and any link, change in job { spared.has(link) and link.target(change.after) == record }
}

// `whole` is the plan for all of the job.
fn cells_to_spare(job: Job, whole: Plan, except: Except) -> Job {
  claim every cell, _ in result { job.has(cell) and whole.restores.has(cell) }
  claim every cell, change in job {
    result.has(cell)
      == (whole.restores.has(cell)
        and (is_held(job, whole, except, cell, change)
          or is_needed(job, whole, except, cell.record)))
  }

  needed = needed_records(job, whole, except)
  var spared = Job()
  for cell, change in job {
    if whole.restores.has(cell)
        and (is_held(job, whole, except, cell, change) or needed.has(cell.record)) {
      spared[cell] = change
    }
  }

  spared
}

spec fn is_needed(job: Job, whole: Plan, except: Except, record: RecordId) -> Bool {
  is_created(job, record) and any link, change in job {
    link.target(change.after) == record
      and whole.restores.has(link)
      and is_held(job, whole, except, link, change)
  }
}

// The cell is on an excepted record, or used to link to one that now stays deleted.
fn is_held(job: Job, whole: Plan, except: Except, cell: Cell, change: Change) -> Bool {
  if except.has(cell.record) { return true }
  target = cell.target(change.before) else return false
  except.has(target)
    and whole.restores.has(target.cell(:exists))
    and job.get(target.cell(:exists)) is some(Change { after: none, .. })
}

// Returns the job's new records that a held link points to. One pass is enough, since a brand or a
// category has no links of its own.
fn needed_records(job: Job, whole: Plan, except: Except) -> Set<RecordId> {
  claim every record in result { is_needed(job, whole, except, record) }
  claim every link, change in job {
    if link.target(change.after) is some(target)
        and is_created(job, target)
        and whole.restores.has(link)
        and is_held(job, whole, except, link, change) {
      result.has(target)
    }
  }

  var needed = Set<RecordId>()
  for cell, change in job {
    target = cell.target(change.after) else continue
    if is_held(job, whole, except, cell, change)
        and whole.restores.has(cell)
        and reversal.creates(job, target) {
      needed.add(target)
    }
  }

  needed
}

// Whether a cell is spared can be told from a small part of the job, unless it's on a brand or a
// category that the job created.
pub proof fn needs_only_part(job: Job, part: Job, later: Later, except: Except, cell: Cell) {
  require part.get(cell) == job.get(cell), reversal.agree_on_existence(job, part, cell.record)
  require every record in except { reversal.agree_on_existence(job, part, record) }
  require cell.record.kind == :product or not is_created(job, cell.record)
  claim plan(part, later, except).spared.has(cell) == plan(job, later, except).spared.has(cell)

  reversal.needs_no_other_changes(job, part, later, cell)
  if job.get(cell) is some(change)
      and cell.target(change.before) is some(target)
      and except.has(target)
      and not is_created(job, target) {
    reversal.needs_no_other_changes(job, part, later, target.cell(:exists))
  }
}

// ## What this means for a whole catalog
// `original` is the catalog just before the job.

// If a link didn't dangle before the job or before the undo, it doesn't afterward.
pub proof fn leaves_no_dangling_link(
  original: Catalog,
  job: Job,
  later: Later,
  except: Except,
  link: Cell,
  target: RecordId,
) {
  require ran_on(job, original)
  require if link.target(original.get(link)) == target { original.has(target.cell(:exists)) }
  require if link.target(before_undo(original, job, later, link)) == target {
    before_undo(original, job, later, target.cell(:exists)) is not none
  }

  claim if link.target(after_undo(original, job, later, plan(job, later, except), link)) == target {
    after_undo(original, job, later, plan(job, later, except), target.cell(:exists)) is not none
  }

  reversal.leaves_no_dangling_link(original, job, later, link, target)
}

// If a field had its record before the job and before the undo, it has it afterward.
pub proof fn leaves_no_stray_field(
  original: Catalog,
  job: Job,
  later: Later,
  except: Except,
  cell: Cell,
) {
  require ran_on(job, original)
  require every other, _ in original { original.has(other.record.cell(:exists)) }
  require if before_undo(original, job, later, cell) is not none {
    before_undo(original, job, later, cell.record.cell(:exists)) is not none
  }

  claim if after_undo(original, job, later, plan(job, later, except), cell) is not none {
    after_undo(original, job, later, plan(job, later, except), cell.record.cell(:exists))
      is not none
  }

  reversal.leaves_no_stray_field(original, job, later, cell)
}
