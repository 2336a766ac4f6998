// The routes with which a manager lists what an undo had to leave, and puts it back.
import error
import json { Json, RawJson }
import server/db { Tx }
import server/http { Created, Reply }
import server/row_ids
import server/verbs { Verbs }
import ./access { Manager, Member }
import ./cells { Field, Kind, RecordPath, shown }
import ./editing { Note }
import ./except_input
import ./hand_edits
import ./history { Edit, UndoneJob }
import ./leftovers { Filter, Leftovers, Settlement, State, Undo }
import ./moments { AsOf }
import ./partial_undo { Except }
import ./planning
import ./queries
import ./refusals
import ./report { Window }
import ./reversal { Job, Restores }
import ./spared_values
import ./store { Purpose }

pub fn add_routes(edit router: http.Router<Text>) {
  router.query("GET /jobs/:id/leftovers", list_leftovers)
  router.with(editing.job_limits, large => large.change("POST /jobs/:id/leftovers", settle))
}

// ## What both routes read

fn find_undone_job(member: Member, edit tx: Tx, id: Int) -> UndoneJob {
  claim if succeeds { result.id == id }

  undo_id = history.find_job(member, edit tx, id).undone_by
    else fail refusals.new(409, "not_undone", "That job hasn't been undone.")
  UndoneJob { id, undo_id }
}

fn read_leftovers(
  member: Member,
  edit tx: Tx,
  found: UndoneJob,
  job: Job,
  as_of: AsOf,
) -> Leftovers {
  if not (found.undo_id <= as_of <= history.newest_edit(member, edit tx)) {
    fail error.with_field(
      error.bad_request("must be an edit's id, from the job's undo on"),
      "as_of",
    )
  }

  except = history.except_of(member, edit tx, found.undo_id)
  undo = Undo {
    wrote: history.changes_of(member, edit tx, found.undo_id),
    spared: spared_values.by_undo(member, edit tx, found, job, except),
  }

  wanted = leftovers.cells_to_read(job, undo).keys()
  written = history.last_writes_to(member, edit tx, wanted, moments.just_before(found.id), as_of)
  authors = history.authors_of(member, edit tx, Set.of(written.map((_, write) => write.edit_id)))
  leftovers.list(job, undo, written, authors)
}

// ## Listing

data When is http.Query { as_of: Int? = none }

data Listing is Json {
  as_of: Int,
  counts: Counts,
  by_author: Map<Text, Counts>,
  items: List<Item>,
  next_offset: Int?,
}

data Counts { right: Int = 0, blocked: Int = 0, still_wrong: Int = 0, changed: Int = 0 }

fn Counts.add(edit self, state: State) {
  match state {
    :right => @right += 1
    :blocked => @blocked += 1
    :still_wrong => @still_wrong += 1
    :changed => @changed += 1
  }
}

data Item {
  kind: Kind,
  key: Text,
  field: Field,
  before_job: RawJson,
  after_job: RawJson,
  value: RawJson,
  last_edit: Edit,
  state: State,
  revives: Edit?,
}

// A fault in the job's id is reported before one in the query.
fn list_leftovers(
  manager: Manager,
  edit tx: Tx,
  id: Int,
  when: http.Later<When>,
  filters: http.Later<Filter>,
  paging: http.Later<Window>,
  request: http.Request,
) -> Listing {
  member = manager.caller
  planning.use_indexes(edit tx)
  found = find_undone_job(member, edit tx, id)
  queries.check(request, ["as_of", "state", "author", "field", "record", "limit", "offset"])
  (filter, window) = (filters.read(), paging.read())
  as_of = when.read().as_of else history.newest_edit(member, edit tx)
  var listed =
    read_leftovers(member, edit tx, found, history.changes_of(member, edit tx, id), as_of)
  listed.retain((cell, leftover) => filter.matches(cell, leftover))

  var counts = Counts {}, by_author = Map<Text, Counts>()
  for _, leftover in listed {
    counts.add(leftover.state)
    by_author.get_or_insert(leftover.author, Counts {}).add(leftover.state)
  }

  page = window.cells_of(listed)
  revived = history.revived_among(member, edit tx, id, page, as_of)
  ids = page.map(cell => listed[cell].last_write.edit_id) + revived.map((_, each) => each.job_id)
  var edits = history.find_all(member, edit tx, ids)
  for _, edit named in edits {
    if named.undone_by is some(undo_id) and undo_id > as_of { named.undone_by = none }
  }

  items = page.map(cell => Item {
    kind: cell.record.kind,
    key: cell.record.key,
    field: cell.field,
    before_job: shown(cell.field, listed[cell].before_job),
    after_job: shown(cell.field, listed[cell].after_job),
    value: shown(cell.field, listed[cell].last_write.value),
    last_edit: edits[listed[cell].last_write.edit_id],
    state: listed[cell].state,
    revives: revived.get(cell).map(revival => copy edits[revival.job_id]),
  })

  Listing { as_of, counts, by_author, items, next_offset: window.next_offset(listed.size) }
}

// ## Settling

// The states that can be settled.
table Unsettled | listed_as: State {
  still_wrong   | :still_wrong
  changed       | :changed
}

data Choice is Json {
  as_of: Int,
  state: Unsettled,
  author: Text? = none,
  field: Text? = none,
  record: RecordPath? = none,
  except: List<RecordPath> = [],
  note: Note = "",
}

fn Choice.filter(self) -> Filter {
  // `leftovers.keeps_records_and_links_whole` requires this.
  claim result.state is some(:still_wrong | :changed)

  Filter { state: @state.listed_as, author: @author, field: @field, record: @record }
}

fn Choice.excepted(self) -> Except { Set.of(@except.map(path => copy path.record)) }

// It's planned and checked as an undo is, but from `as_of`.
fn settle(
  manager: Manager,
  edit tx: Tx,
  id: Int,
  body: http.Later<Choice>,
  request: http.Request,
) -> Settled {
  // It reads nothing until it has the turn, so no edit can come between its plan and its save.
  claim before find_undone_job(_, _, _) { access.take_turn returned _ }
  claim before history.changes_of(_, _, _) { access.take_turn returned _ }
  claim before read_leftovers(_, _, _, _, _) { access.take_turn returned _ }
  claim before history.work_since(_, _, _, _, _) { access.take_turn returned _ }
  claim before spared_values.among(_, _, _, _) { access.take_turn returned _ }

  // It saves once, as a job, and only a plan that has been checked for edits by hand.
  claim before store.save(_, _, purpose, writes) {
    purpose.kind == :job
      and purpose.settles == id
      and not store.save called
      and any hand_edits.check(_, _, chosen, checked) returned _ {
        identical(writes, checked) and is_planned_for(id, chosen, writes)
      }
  }

  // It saves nothing unless the job wrote to every record in the request's `except`.
  claim before store.save(_, _, _, _) {
    any http.Later<Choice>.read(_) returned choice {
      any history.changes_of(_, _, asked) returned job {
        asked == id and every record in choice.excepted() { except_input.wrote_to(job, record) }
      }
    }
  }

  member = manager.caller
  turn = access.take_turn(edit tx, member)
  found = find_undone_job(member, edit tx, id)
  queries.check(request, [])
  choice = body.read()
  job = history.changes_of(member, edit tx, id)
  except_input.check_written(job, choice.excepted())
  listed = read_leftovers(member, edit tx, found, job, choice.as_of)
  chosen = leftovers.choose(listed, choice.filter(), choice.excepted())
  later = history.work_since(member, edit tx, choice.as_of, chosen, moments.now)
  spared_by = spared_values.among(member, edit tx, id, chosen)
  plan = leftovers.plan(chosen, later, spared_by)
  if plan.restores.is_empty() { return describe(member, edit tx, id, none, plan) }

  hand_edits.check(member, edit tx, chosen, plan.restores)
  saved =
    store.save(edit tx, turn, Purpose { kind: :job, note: choice.note, settles: id }, plan.restores)
  hand_edits.check_values(chosen, plan.restores, saved.replaced)  // psql doesn't wait for the turn.
  describe(member, edit tx, id, saved.edit_id, plan)
}

// The writes are those of the plan for the request's choice from the job's list at `as_of`, the
// work since, and the values that have been spared.
spec fn is_planned_for(id: Int, chosen: Job, writes: Restores) -> Bool {
  any http.Later<Choice>.read(_) returned choice {
    (any read_leftovers(_, _, found, job, as_of) returned listed {
      found.id == id
        and (any history.changes_of(_, _, asked) returned changes {
          asked == id and identical(changes, job)
        })
        and as_of == choice.as_of
        and identical(chosen, leftovers.choose(listed, choice.filter(), choice.excepted()))
    })
      and any history.work_since(_, _, since, asked, as_of) returned later {
        since == choice.as_of
          and as_of == moments.now
          and identical(asked, chosen)
          and any spared_values.among(_, _, job_id, wanted) returned spared_by {
            job_id == id
              and identical(wanted, chosen)
              and identical(writes, leftovers.plan(chosen, later, spared_by).restores)
          }
      }
  }
}

data Receipt is Json {
  edit_id: Int?,
  writes: Int,
  revived_count: Int,
  skipped_count: Int,
  skipped: List<Skip>,
}

data Skip { kind: Kind, key: Text, field: Field, reason: Text, later_edit: Edit }

data Settled { receipt: Receipt }

Settled is Reply {
  fn respond(take self) -> http.Response {
    if @receipt.edit_id is none { Reply.respond(@receipt) } else { Created(@receipt).respond() }
  }
}

// A repeat under an idempotency key may show all of it, since the history is never deleted.
Settled is row_ids.Searchable { skip receipt }

const max_skips_shown = 1000

fn describe(member: Member, edit tx: Tx, job_id: Int, edit_id: Int?, plan: Settlement) -> Settled {
  revived = history.revived_among(member, edit tx, job_id, plan.restores.keys(), moments.now)
  page = Window { limit: max_skips_shown }.cells_of(plan.skipped)
  edits = history.find_all(member, edit tx, page.map(cell => plan.skipped[cell].edit_id()))
  skipped = page.map(cell => Skip {
    kind: cell.record.kind,
    key: cell.record.key,
    field: cell.field,
    reason: plan.skipped[cell].reason(),
    later_edit: edits[plan.skipped[cell].edit_id()],
  })

  Settled {
    receipt: Receipt {
      edit_id,
      writes: plan.restores.size,
      revived_count: revived.size,
      skipped_count: plan.skipped.size,
      skipped,
    },
  }
}
