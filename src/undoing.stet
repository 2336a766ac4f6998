// The routes with which a manager previews an undo, and carries it out.
import error
import sql { Row }
import server/db { Tx }
import server/http
import server/verbs { Verbs }
import ./access { Manager, Member }
import ./cells { Cell }
import ./history { Edit }
import ./report { Report, Window }
import ./reversal { Change, Job, Later, Write }
import ./store { Purpose }

pub fn add_routes(edit router: http.Router<Text>) {
  router.query("GET /jobs/:id/undo", preview)
  router.change("POST /jobs/:id/undo", undo, key: :ignored)  // A repeat does nothing anyway.
}

// For a job that has been undone, this shows what that undo did.
fn preview(manager: Manager, edit tx: Tx, id: Int, window: Window) -> Report {
  member = manager.caller
  found = find_job(member, edit tx, id)
  (job, later) = (changes_of(member, edit tx, id), work_since(member, edit tx, found))
  status: report.Status = if found.undone_by is none { :preview } else { :already_undone }
  report.describe(member, edit tx, id, status, job, later, reversal.plan(job, later), window)
}

// This plans afresh, since someone may have edited the catalog after the preview.
fn undo(manager: Manager, edit tx: Tx, id: Int, window: Window) -> Report {
  member = manager.caller
  turn = access.take_turn(edit tx, member)
  found = find_job(member, edit tx, id)
  if found.undone_by is not none { return preview(manager, edit tx, id, window) }

  (job, later) = (changes_of(member, edit tx, id), work_since(member, edit tx, found))
  plan = reversal.plan(job, later)
  _ = store.save(edit tx, turn, Purpose { kind: :undo, undoes: id }, plan.restores)
  report.describe(member, edit tx, id, :undone, job, later, plan, window)
}

fn find_job(member: Member, edit tx: Tx, id: Int) -> Edit {
  error.found(tx.find<Edit>(history.edits(member).where("kind = 'job'"), id))
}

data ChangeRow is Row { cell: Cell, before: Text?, after: Text? }

fn changes_of(member: Member, edit tx: Tx, job_id: Int) -> Job {
  rows = tx.all<ChangeRow>(
    "select * from {access.changes(member)} where edit_id = {job_id} order by kind, key, field"
  )
  var job = Job()
  for ChangeRow { cell, before, after } in take rows { job[cell] = Change { before, after } }
  job
}

data WriteRow is Row { cell: Cell, edit_id: Int, after: Text? }

// Returns the later writes that a plan looks at. Those are the writes to the job's own cells, to
// whether any record exists, and to the fields of the job's new records or the links to them. For a
// job that has been undone, it stops at that undo.
//
// A later job's write and the write that undid it cancel out. But what an earlier job's undo
// changed is later work, since it may have deleted a record that this job's cells used to link to.
//
// This sorts the history, and doesn't join it to itself. Postgres has no statistics for a job that
// has just run, and can then pick a join that takes quadratic time.
fn work_since(member: Member, edit tx: Tx, job: Edit) -> Later {
  (edits, changes) = (access.edits(member), access.changes(member))
  until = job.undone_by else Int.max_value()
  rows = tx.all<WriteRow>("""
    with since as (
      select change.*, edit.undoes,
        count(*) over (
          partition by change.kind, key, field, coalesce(edit.undoes, edit.id)) = 2 as is_canceled
      from {changes} join {edits} on edit.id = change.edit_id
      where change.edit_id >= {job.id} and change.edit_id < {until}),
    latest as (
      select distinct on (kind, key, field)
        kind, key, field, edit_id, after, target_kind, target_key,
        bool_or(edit_id = {job.id}) over same_cell as is_own,
        bool_or(edit_id = {job.id} and field = 'exists' and before is null) over same_cell as is_new
      from since
      where not is_canceled and (undoes is null or before is distinct from after)
      window same_cell as (partition by kind, key, field)
      order by kind, key, field, edit_id desc),
    related as (
      select *,
        bool_or(is_new) over (partition by kind, key) as edits_new,
        bool_or(is_new) over (
          partition by coalesce(target_kind, kind), coalesce(target_key, key)) as links_to_new
      from latest)
    select kind, key, field, edit_id, after from related
    where edit_id > {job.id} and (is_own or field = 'exists' or edits_new or links_to_new)
    """)

  var later = Later()
  for WriteRow { cell, edit_id, after } in take rows {
    later[cell] = Write { edit_id, value: after }
  }

  later
}
