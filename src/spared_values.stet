// Finds what undos have spared. The history has only an undo's `except`, so this makes its plan
// again, as its report does.
import server/db { Tx }
import ./access { Member }
import ./cells { Cell }
import ./history { UndoneJob }
import ./leftovers { SparedBy }
import ./moments
import ./partial_undo { Except }
import ./reversal { Job }

// Returns those of the job's changes that its undo spared.
pub fn by_undo(member: Member, edit tx: Tx, undone: UndoneJob, job: Job, except: Except) -> Job {
  if except.is_empty() { return Job() }

  later = history.work_since(member, edit tx, undone.id, job, moments.before_undo(undone.undo_id))
  partial_undo.plan(job, later, except).spared
}

// Returns those of a job's chosen leftovers whose latest write was spared, not counting undos or
// what they reversed. That write is a later job's, since the job's own undo didn't reverse or spare
// them.
pub fn among(member: Member, edit tx: Tx, job_id: Int, chosen: Job) -> SparedBy {
  candidates = history.undone_with_except(member, edit tx, after: job_id)
  if candidates.is_empty() { return SparedBy() }

  var written_by = Map<Int, List<Cell>>()
  for cell, write in history.standing_writes(member, edit tx, chosen.keys()) {
    written_by.get_or_insert(write.edit_id, []).push(cell)
  }

  var found = SparedBy()
  for undone in candidates {
    written = written_by.get(undone.id) else continue
    except = history.except_of(member, edit tx, undone.undo_id)
    part = part_deciding(member, edit tx, undone.id, written, except)
    spared = by_undo(member, edit tx, undone, part, except)
    for cell in written {
      if spared.has(cell) { found[cell] = undone.id }
    }
  }

  found
}

// Reads as much of a job as `partial_undo.needs_only_part` asks for. A settling may meet many large
// jobs, and only a few cells of each.
fn part_deciding(member: Member, edit tx: Tx, job_id: Int, asked: [Cell], except: Except) -> Job {
  var wanted = Set.of(asked)
  for cell in asked { wanted.add(cell.record.cell(:exists)) }
  for record in except { wanted.add(record.cell(:exists)) }
  part = history.changes_among(member, edit tx, job_id, wanted)

  // A new brand or category may have been spared for any of the job's links.
  has_new_target =
    asked.any(cell => cell.record.kind != :product and reversal.creates(part, cell.record))
  if has_new_target { history.changes_of(member, edit tx, job_id) } else { part }
}
