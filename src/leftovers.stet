// A job's leftovers are the cells that it changed, and that its undo had to leave as conflicts.
// This says how each stood just after some edit, which is called `as_of`.

import json { Json }
import server/http
import ./cells { Cell, Kind, RecordId, Slug }
import ./reversal { Change, Job, Write }

pub type State = right | blocked | still_wrong | changed
pub State is Json

// `author` made the last write.
pub data Leftover {
  before_job: Text?,
  after_job: Text?,
  last_write: Write,
  author: Text,
  state: State,
}

pub type Leftovers = Map<Cell, Leftover>

// The last write to each of `cells_to_read`, from the job itself up to `as_of`.
pub type Written = Map<Cell, Write>

// `undo` is what the job's undo wrote, and `authors` has the author of each edit in `written`.
pub fn list(job: Job, undo: Job, written: Written, authors: Map<Int, Text>) -> Leftovers {
  var all = Leftovers()
  for cell, change in job {
    if not is_left(undo, cell, change) { continue }
    all[cell] = Leftover {
      before_job: change.before,
      after_job: change.after,
      last_write: written[cell],
      author: authors[written[cell].edit_id],
      state: state_of(job, written, cell, change),
    }
  }

  all
}

// An undo writes each of its job's cells that isn't a conflict.
fn is_left(undo: Job, cell: Cell, change: Change) -> Bool {
  change.before != change.after and not undo.has(cell)
}

pub fn cells_to_read(job: Job, undo: Job) -> Set<Cell> {
  var wanted = Set<Cell>()
  for cell, change in job {
    if not is_left(undo, cell, change) { continue }
    wanted.add(cell)
    wanted.add(cell.record.cell(:exists))
    if cell.target(change.before) is some(target) { wanted.add(target.cell(:exists)) }
  }

  wanted
}

fn state_of(job: Job, written: Written, cell: Cell, change: Change) -> State {
  value = written[cell].value
  if value == change.before { return :right }

  is_blocked = is_missing(written, cell.record)
    or job.get(cell.record.cell(:exists)) is some(Change { before: none, after: some(_) })
    or (cell.target(change.before) is some(target) and is_missing(written, target))
  if is_blocked { :blocked } else if value == change.after { :still_wrong } else { :changed }
}

// This is only asked of a record that the job edited or took a link from. So it was there, unless
// the job or a later edit says otherwise.
fn is_missing(written: Written, record: RecordId) -> Bool {
  written.get(record.cell(:exists)) is some(write) and write.value is none
}

// ## Filters

// A record as a request names it, such as `product/boot`.
pub data RecordPath { record: RecordId }

pub RecordPath is Shown, FromText {
  misfit = "must be a kind and a key, as in product/boot"
  fn text(self) -> Text { "{@record.kind}/{@record.key}" }

  fn read(text: Str) -> RecordPath? {
    (kind, key) = text.cut('/')
    RecordPath { record: RecordId { kind: try Kind.from_name(kind), key: try Slug.of(try key) } }
  }
}

// `field` is any text, since a filter that matches nothing is no error.
pub data Filter {
  state: State? = none,
  author: Text? = none,
  field: Text? = none,
  record: RecordPath? = none,
}

pub Filter is http.Query

pub fn Filter.matches(self, cell: Cell, leftover: Leftover) -> Bool {
  (@state is none or @state == leftover.state)
    and (@author is none or @author == leftover.author)
    and (@field is none or @field == "{cell.field}")
    and (@record is none or @record?.record == cell.record)
}

// ## Settling

// Returns the chosen leftovers as the job that settling has to undo. That's one which was run at
// `as_of`, and changed each cell from `before_job` to what it then held.
pub fn choose(all: Leftovers, filter: Filter, spared: Set<RecordId>) -> Job {
  var chosen = Job()
  for cell, leftover in all {
    if filter.matches(cell, leftover) and not spared.has(cell.record) {
      chosen[cell] = Change { before: leftover.before_job, after: leftover.last_write.value }
    }
  }

  chosen
}
