// The routes with which a manager previews an undo, and carries it out.
import error
import sql { Row }
import server/db { Tx }
import server/http
import server/verbs { Verbs }
import ./access { Manager, Member }
import ./cells { Cell }
import ./history { Edit }
import ./later_work
import ./report { Report, Window }
import ./reversal { Change, Job, Later }
import ./store { Purpose }

pub fn add_routes(edit router: http.Router<Text>) {
  router.query("GET /jobs/:id/undo", preview)
  router.change("POST /jobs/:id/undo", undo, key: :ignored)  // A repeat does nothing anyway.
}

// For a job that has been undone, this shows what that undo did.
fn preview(manager: Manager, edit tx: Tx, id: Int, window: Window) -> Report {
  member = manager.caller
  found = find_job(member, edit tx, id)
  (job, later) = (changes_of(member, edit tx, id), work_since(member, edit tx, found))
  status: report.Status = if found.undone_by is none { :preview } else { :already_undone }
  report.describe(member, edit tx, id, status, job, later, reversal.plan(job, later), window)
}

// This plans afresh, since someone may have edited the catalog after the preview.
fn undo(manager: Manager, edit tx: Tx, id: Int, window: Window) -> Report {
  member = manager.caller
  turn = access.take_turn(edit tx, member)
  found = find_job(member, edit tx, id)
  if found.undone_by is not none { return preview(manager, edit tx, id, window) }

  (job, later) = (changes_of(member, edit tx, id), work_since(member, edit tx, found))
  plan = reversal.plan(job, later)
  _ = store.save(edit tx, turn, Purpose { kind: :undo, undoes: id }, plan.restores)
  report.describe(member, edit tx, id, :undone, job, later, plan, window)
}

fn find_job(member: Member, edit tx: Tx, id: Int) -> Edit {
  error.found(tx.find<Edit>(history.edits(member).where("kind = 'job'"), id))
}

data ChangeRow is Row { cell: Cell, before: Text?, after: Text? }

fn changes_of(member: Member, edit tx: Tx, job_id: Int) -> Job {
  rows = tx.all<ChangeRow>(
    "select * from {access.changes(member)} where edit_id = {job_id} order by kind, key, field"
  )
  var job = Job()
  for ChangeRow { cell, before, after } in take rows { job[cell] = Change { before, after } }
  job
}

// For a job that has been undone, this stops at that undo.
fn work_since(member: Member, edit tx: Tx, job: Edit) -> Later {
  until = job.undone_by else Int.max_value()
  later_work.find(edit tx, access.edits(member), access.changes(member), job.id, until)
}
