// The routes with which a manager previews an undo, and carries it out.
import server/db { Tx }
import server/http
import server/verbs { Verbs }
import ./access { Manager, Member }
import ./except_input { Asked }
import ./hand_edits { held_job_values }
import ./history { Edit }
import ./moments
import ./partial_undo { Except }
import ./planning
import ./queries
import ./report { Report, Window }
import ./reversal { Job, Later }
import ./store { Purpose }

pub fn add_routes(edit router: http.Router<Text>) {
  router.query("GET /jobs/:id/undo", preview)
  router.change("POST /jobs/:id/undo", undo, key: :ignored)  // A repeat does nothing anyway.
}

// The fields of `Asked` and `Window`.
const query_names: [Str] = ["except", "limit", "offset"]

// For a job that has been undone, this shows what that undo did.
fn preview(
  manager: Manager,
  edit tx: Tx,
  id: Int,
  window: Window,
  query: Asked,
  request: http.Request,
) -> Report {
  // It plans and checks just as `undo` does.
  claim before report.describe(_, _, _, status, job, later, plan, _) {
    is_plan_for(id, query, job, later, plan) and if status == :preview { was_checked(job, plan) }
  }

  queries.check(request, query_names)
  (member, named) = (manager.caller, query.records())
  planning.use_indexes(edit tx)
  found = history.find_job(member, edit tx, id)
  job = history.changes_of(member, edit tx, id)
  except = except_for(member, edit tx, found, job, named)
  later = history.work_since(member, edit tx, id, job, moments.before_undo(found.undone_by))
  status: report.Status = if found.undone_by is none { :preview } else { :already_undone }
  plan = partial_undo.plan(job, later, except)
  if status == :preview { hand_edits.check(member, edit tx, job, plan.restores) }
  report.describe(member, edit tx, id, status, job, later, plan, window)
}

// This plans afresh, since someone may have edited the catalog after the preview.
fn undo(
  manager: Manager,
  edit tx: Tx,
  id: Int,
  window: Window,
  query: Asked,
  body: http.Body,
  request: http.Request,
) -> Report {
  // It reads nothing until it has the turn, so no edit can come between its plan and its save.
  claim before history.find_job(_, _, _) { access.take_turn returned _ }
  claim before history.changes_of(_, _, _) { access.take_turn returned _ }
  claim before history.work_since(_, _, _, _, _) { access.take_turn returned _ }

  // It writes nothing to a record that the request names, and the history has just those records.
  claim before store.save(_, _, purpose, writes) {
    (any except_input.check_body(sent) returned _ { sent == body.bytes })
      and any except_input.Asked.records(read) returned named {
        identical(read, query)
          and identical(purpose.except, named)
          and every cell, _ in writes { not named.has(cell.record) }
      }
  }

  // It saves once, only if the job hasn't been undone, and saves just the plan that it then shows.
  claim before store.save(_, _, purpose, _) {
    purpose.undoes == id
      and not store.save called
      and any history.find_job(_, _, asked) returned found {
        asked == id and found.undone_by is none
      }
  }

  claim before report.describe(_, _, _, status, job, later, plan, _) {
    is_plan_for(id, query, job, later, plan)
      and if status == :undone {
        was_checked(job, plan) and any store.save(_, _, _, writes) returned saved {
          identical(writes, plan.restores) and held_job_values(job, plan.restores, saved.replaced)
        }
      } else {
        not store.save called
      }
  }

  claim if succeeds { report.describe returned _ }

  queries.check(request, query_names)
  (member, named) = (manager.caller, query.records())
  except_input.check_body(body.bytes)
  turn = access.take_turn(edit tx, member)
  found = history.find_job(member, edit tx, id)
  if found.undone_by is not none { return preview(manager, edit tx, id, window, query, request) }

  job = history.changes_of(member, edit tx, id)
  except = except_for(member, edit tx, found, job, named)
  later = history.work_since(member, edit tx, id, job, moments.before_undo(found.undone_by))
  plan = partial_undo.plan(job, later, except)
  hand_edits.check(member, edit tx, job, plan.restores)
  saved = store.save(edit tx, turn, Purpose { kind: :undo, undoes: id, except }, plan.restores)
  hand_edits.check_values(job, plan.restores, saved.replaced)  // psql doesn't wait for the turn.
  report.describe(member, edit tx, id, :undone, job, later, plan, window)
}

// The plan is the one for this job's changes, the work since it and the request's `except`, as
// they've just been read.
spec fn is_plan_for(id: Int, query: Asked, job: Job, later: Later, plan: reversal.Plan) -> Bool {
  (any except_for(_, _, of, written, named) returned except {
    identical(plan, partial_undo.plan(job, later, except))
      and identical(written, job)
      and (any except_input.Asked.records(read) returned records {
        identical(read, query) and identical(records, named)
      })
      and any history.find_job(_, _, asked) returned found { asked == id and found == of }
  })
    and (any history.changes_of(_, _, asked) returned changes {
      asked == id and identical(changes, job)
    })
    and any history.work_since(_, _, since, written, as_of) returned work {
      identical(work, later)
        and since == id
        and identical(written, job)
        and any history.find_job(_, _, asked) returned found {
          asked == id and as_of == moments.before_undo(found.undone_by)
        }
    }
}

spec fn was_checked(job: Job, plan: reversal.Plan) -> Bool {
  any hand_edits.check(_, _, changes, checked) returned _ {
    identical(changes, job) and identical(checked, plan.restores)
  }
}

// A job that has been undone keeps the `except` of that undo, whatever the request has named.
fn except_for(member: Member, edit tx: Tx, found: Edit, job: Job, named: Except) -> Except {
  claim if succeeds and found.undone_by is none {
    identical(result, named) and every record in named { except_input.wrote_to(job, record) }
  }

  if found.undone_by is some(undo_id) { return history.except_of(member, edit tx, undo_id) }
  except_input.check_written(job, named)
  named
}
