// A job's leftovers are the cells that it changed, and that its undo had to leave as conflicts.
// This says how each stood just after some edit, which is called `as_of`.

import json { Json }
import server/http
import ./cells { Cell, RecordId, RecordPath }
import ./partial_undo { Except }
import ./reversal { Catalog, Change, Conflict, Job, Later, Plan, Restores, Write }

pub type State = right | blocked | still_wrong | changed
pub State is Json

// `author` made the last write.
pub data Leftover {
  before_job: Text?,
  after_job: Text?,
  last_write: Write,
  author: Text,
  state: State,
}

pub type Leftovers = Map<Cell, Leftover>

// The last write to each of `cells_to_read`, from the job itself up to `as_of`.
pub type Written = Map<Cell, Write>

// The job's cells that its undo wrote, and those that it spared. The rest were conflicts.
pub data Undo { wrote: Job, spared: Job }

// `authors` has the author of each edit in `written`.
pub fn list(job: Job, undo: Undo, written: Written, authors: Map<Int, Text>) -> Leftovers {
  // It has just the cells that the job changed and its undo neither wrote nor spared, each as it
  // stood.
  claim every cell, change in job {
    result.has(cell)
      == (change.before != change.after and not undo.wrote.has(cell) and not undo.spared.has(cell))
  }

  claim every cell, leftover in result {
    job.get(cell) is some(change)
      and leftover.before_job == change.before
      and leftover.after_job == change.after
      and written.get(cell) == leftover.last_write
      and leftover.state == state_of(job, written, cell, change)
  }

  var all = Leftovers()
  for cell, change in job {
    if not is_left(undo, cell, change) { continue }
    all[cell] = Leftover {
      before_job: change.before,
      after_job: change.after,
      last_write: written[cell],
      author: authors[written[cell].edit_id],
      state: state_of(job, written, cell, change),
    }
  }

  all
}

fn is_left(undo: Undo, cell: Cell, change: Change) -> Bool {
  change.before != change.after and not (undo.wrote.has(cell) or undo.spared.has(cell))
}

pub fn cells_to_read(job: Job, undo: Undo) -> Set<Cell> {
  claim every cell, change in job {
    if is_left(undo, cell, change) {
      result.has(cell)
        and result.has(cell.record.cell(:exists))
        and if cell.target(change.before) is some(target) { result.has(target.cell(:exists)) }
    }
  }

  var wanted = Set<Cell>()
  for cell, change in job {
    if not is_left(undo, cell, change) { continue }
    wanted.add(cell)
    wanted.add(cell.record.cell(:exists))
    if cell.target(change.before) is some(target) { wanted.add(target.cell(:exists)) }
  }

  wanted
}

fn state_of(job: Job, written: Written, cell: Cell, change: Change) -> State {
  value = written[cell].value
  if value == change.before { return :right }

  is_blocked = is_missing(written, cell.record)
    or reversal.creates(job, cell.record)
    or (cell.target(change.before) is some(target) and is_missing(written, target))
  if is_blocked { :blocked } else if value == change.after { :still_wrong } else { :changed }
}

// This is only asked of a record that the job edited or took a link from. So it was there, unless
// the job or a later edit says otherwise.
fn is_missing(written: Written, record: RecordId) -> Bool {
  written.get(record.cell(:exists)) is some(write) and write.value is none
}

// ## Filters

// `field` is any text, since a filter that matches nothing is no error.
pub data Filter {
  state: State? = none,
  author: Text? = none,
  field: Text? = none,
  record: RecordPath? = none,
}

pub Filter is http.Query

pub fn Filter.matches(self, cell: Cell, leftover: Leftover) -> Bool {
  (@state is none or @state == leftover.state)
    and (@author is none or @author == leftover.author)
    and (@field is none or @field == "{cell.field}")
    and (@record is none or @record?.record == cell.record)
}

// ## Settling

// Returns the chosen leftovers as the job that settling has to undo. That's one which was run at
// `as_of`, and changed each cell from `before_job` to what it then held. `except` is the settling's
// own, and only narrows the choice. Nothing remembers it, so it spares nothing.
pub fn choose(all: Leftovers, filter: Filter, except: Except) -> Job {
  claim every cell, leftover in all {
    result.has(cell) == (filter.matches(cell, leftover) and not except.has(cell.record))
  }

  claim every cell, change in result {
    all.get(cell) is some(leftover)
      and change.before == leftover.before_job
      and change.after == leftover.last_write.value
  }

  var chosen = Job()
  for cell, leftover in all {
    if filter.matches(cell, leftover) and not except.has(cell.record) {
      chosen[cell] = Change { before: leftover.before_job, after: leftover.last_write.value }
    }
  }

  chosen
}

// The cells whose latest write was spared by an undo, each with the job that made it.
pub type SparedBy = Map<Cell, Int>

// Why settling leaves a chosen cell alone. Either work since `as_of` is in the way, as it would be
// in an undo's, or the cell holds a value that the undo of that job spared.
pub type Obstacle = conflict(Conflict) | spared(job_id: Int)

pub fn Obstacle.reason(self) -> Text {
  match self {
    :conflict(conflict) => "{conflict.reason}"
    :spared(_) => "spared"
  }
}

pub fn Obstacle.edit_id(self) -> Int {
  match self {
    :conflict(conflict) => conflict.edit_id
    :spared(job_id) => job_id
  }
}

pub data Settlement { restores: Restores, skipped: Map<Cell, Obstacle> }

// `later` is the work since `as_of`.
pub fn plan(chosen: Job, later: Later, spared_by: SparedBy) -> Settlement {
  spec whole = reversal.plan(chosen, later)

  // No spared value is overwritten.
  claim every cell, _ in spared_by { not result.restores.has(cell) }

  // Otherwise it's an undo's plan, whose reasons for skipping a cell come first.
  claim every cell, value in result.restores { whole.restores.get(cell) == some(value) }
  claim every cell, conflict in whole.conflicts {
    result.skipped.get(cell) == Obstacle.conflict(conflict)
  }

  claim every cell, _ in whole.restores {
    result.restores.has(cell) == not spared_by.has(cell)
      and result.skipped.get(cell) == spared_by.get(cell).map(job_id => Obstacle.spared(job_id))
  }

  skip_spared(chosen, reversal.plan(chosen, later), spared_by)
}

// This goes through `chosen`, so that the skips stay in the list's order.
fn skip_spared(chosen: Job, take whole: Plan, spared_by: SparedBy) -> Settlement {
  claim every cell, value in result.restores { whole.restores.get(cell) == some(value) }
  claim every cell, _ in whole.restores { result.restores.has(cell) == not spared_by.has(cell) }
  claim every cell, _ in chosen {
    result.skipped.get(cell) == obstacle_to(whole, spared_by, cell)
  }

  var skipped = Map<Cell, Obstacle>()
  for cell, _ in chosen {
    if obstacle_to(whole, spared_by, cell) is some(obstacle) { skipped[cell] = obstacle }
  }

  var restores = take whole.restores
  restores.retain((cell, _) => not spared_by.has(cell))
  Settlement { restores, skipped }
}

fn obstacle_to(whole: Plan, spared_by: SparedBy, cell: Cell) -> Obstacle? {
  if whole.conflicts.get(cell) is some(conflict) { return :conflict(conflict) }
  :spared(try spared_by.get(cell))
}

// Settling writes only chosen cells that haven't been written since, and with no later work, all
// of them that don't hold a spared value.
pub proof fn writes_only_what_was_chosen(
  all: Leftovers,
  filter: Filter,
  except: Except,
  later: Later,
  spared_by: SparedBy,
) {
  claim every cell, value in plan(choose(all, filter, except), later, spared_by).restores {
    all.get(cell) is some(leftover)
      and filter.matches(cell, leftover)
      and not except.has(cell.record)
      and value == leftover.before_job
      and not later.has(cell)
  }

  claim if later.is_empty() {
    every cell, _ in choose(all, filter, except) {
      plan(choose(all, filter, except), later, spared_by).restores.has(cell) != spared_by.has(cell)
    }
  }
}

// `listed` is the catalog at `as_of`, and `later` the work since. Each cell that settling writes is
// on a record that's there, and leaves it there. If it's a link, then its target is there too.
// This is said of the undo's plan, which has all of `plan`'s writes.
pub proof fn keeps_records_and_links_whole(
  job: Job,
  undo: Undo,
  written: Written,
  authors: Map<Int, Text>,
  filter: Filter,
  except: Except,
  listed: Catalog,
  later: Later,
) {
  require filter.state is some(:still_wrong | :changed)
  require every cell, change in job {
    if is_left(undo, cell, change) {
      is_told_by(written, listed, cell.record)
        and if cell.target(change.before) is some(target) { is_told_by(written, listed, target) }
    }
  }

  claim if list(job, undo, written, authors) returns all {
    every cell, value in reversal.plan(choose(all, filter, except), later).restores {
      is_there(listed, later, cell.record)
        and (if cell.field == :exists { value is not none })
        and if cell.target(value) is some(target) { is_there(listed, later, target) }
    }
  }
}

// The record is as its last write left it. With none, it's there, as it was before the job.
spec fn is_told_by(written: Written, listed: Catalog, record: RecordId) -> Bool {
  existence = record.cell(:exists)
  if written.get(existence) is some(write) {
    listed.get(existence) == write.value
  } else {
    listed.has(existence)
  }
}

spec fn is_there(listed: Catalog, later: Later, record: RecordId) -> Bool {
  existence = record.cell(:exists)
  if later.get(existence) is some(write) { write.value is not none } else { listed.has(existence) }
}
