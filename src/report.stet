// What a manager is shown of an undo.
import json { Json, RawJson }
import server/db { Tx }
import server/http
import server/row_ids
import ./access { Member }
import ./cells { Cell, Field, Kind, shown }
import ./history { Edit }
import ./moments
import ./reversal { Job, Later, Plan, Reason }

// Which part of each list to show. A large job has too many cells for one reply.
pub data Window { offset: Size = 0, limit: Limit = 1000 }
pub Window is http.Query
type Limit = Int where 1 <= it <= 10_000

pub fn Window.cells_of<V: Owned>(self, all: Map<Cell, V>) -> List<Cell> {
  copy all.keys()[min(@offset, all.size)..].first_items(@limit)
}

pub fn Window.next_offset(self, size: Int) -> Int? {
  end = @offset + @limit
  if end < size { end } else { none }
}

pub type Status = preview | undone | already_undone

pub data Report {
  status: Status,
  job: Edit,
  restore_count: Int,
  conflict_count: Int,
  revived_count: Int,
  spared_count: Int,
  restores: List<Restore>,
  conflicts: List<Conflict>,
  revived: List<Revived>,
  spared: List<Spared>,
  next_offset: Int?,
}

pub Report is Json

// A report is never stored for an idempotency key, so a repeat can't show stale rows.
pub Report is row_ids.Searchable {
  skip job
  skip restores
  skip conflicts
  skip revived
  skip spared
}

data Restore { kind: Kind, key: Text, field: Field, from: RawJson, to: RawJson }

data Conflict {
  kind: Kind,
  key: Text,
  field: Field,
  before_job: RawJson,
  after_job: RawJson,
  kept: RawJson,
  reason: Reason,
  later_edit: Edit,
}

// A warning that one of the restores brings back the value of a job that has been undone.
data Revived {
  kind: Kind,
  key: Text,
  field: Field,
  to: RawJson,
  undone_job: Edit,
  before_undone_job: RawJson,
}

data Spared { kind: Kind, key: Text, field: Field, before_job: RawJson, after_job: RawJson }

pub fn describe(
  member: Member,
  edit tx: Tx,
  job_id: Int,
  status: Status,
  job: Job,
  later: Later,
  plan: Plan,
  window: Window,
) -> Report {
  // Once the job has been undone, later undos don't count.
  as_of = moments.before_undo(history.undo_of(member, edit tx, job_id))
  warnings = history.revived_among(member, edit tx, job_id, plan.restores.keys(), as_of)

  (in_conflict, warned_of) = (window.cells_of(plan.conflicts), window.cells_of(warnings))
  ids = in_conflict.map(cell => plan.conflicts[cell].edit_id)
    + warned_of.map(cell => warnings[cell].job_id)
    + [job_id]
  edits = history.find_all(member, edit tx, ids)

  restores = window.cells_of(plan.restores).map(cell => Restore {
    kind: cell.record.kind,
    key: cell.record.key,
    field: cell.field,
    from: shown(cell.field, job[cell].after),
    to: shown(cell.field, plan.restores[cell]),
  })

  conflicts = in_conflict.map(cell => Conflict {
    kind: cell.record.kind,
    key: cell.record.key,
    field: cell.field,
    before_job: shown(cell.field, job[cell].before),
    after_job: shown(cell.field, job[cell].after),
    kept: shown(
      cell.field,
      if later.get(cell) is some(write) { write.value } else { job[cell].after },
    ),
    reason: plan.conflicts[cell].reason,
    later_edit: edits[plan.conflicts[cell].edit_id],
  })

  revived = warned_of.map(cell => Revived {
    kind: cell.record.kind,
    key: cell.record.key,
    field: cell.field,
    to: shown(cell.field, plan.restores[cell]),
    undone_job: edits[warnings[cell].job_id],
    before_undone_job: shown(cell.field, warnings[cell].before),
  })

  spared = window.cells_of(plan.spared).map(cell => Spared {
    kind: cell.record.kind,
    key: cell.record.key,
    field: cell.field,
    before_job: shown(cell.field, job[cell].before),
    after_job: shown(cell.field, job[cell].after),
  })

  Report {
    status,
    job: edits[job_id],
    restore_count: plan.restores.size,
    conflict_count: plan.conflicts.size,
    revived_count: warnings.size,
    spared_count: plan.spared.size,
    restores,
    conflicts,
    revived,
    spared,
    next_offset: window.next_offset(
      max(plan.restores.size, max(plan.conflicts.size, plan.spared.size))
    ),
  }
}
