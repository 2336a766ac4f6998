// Finds the work that has been done since a job. Settling asks the same of the moment of its list,
// so the job's id may be any edit's, and `job` any cells that are to go back.
//
// `find` has Postgres do it, since the history can be far too large to load. A proof can't see into
// a statement, so `all_in` says plainly what counts as later work, and `find` owes enough of that.
// The tests hold the statement to it, and the proofs go on from there.

import sql
import server/db { Tx }
import ./access { Changes, Edits }
import ./cells { Cell, RecordId }
import ./last_writes
import ./moments { AsOf }
import ./planning { IndexedChange, age_of, by_cell }
import ./reversal { Catalog, Job, Later, Write }

// Returns the later writes that a plan looks at, between the two moments. The result has to
// meet `reversal.is_enough`. Work on records that have nothing to do with the job isn't read, and
// however much there is on the others, this has at most three writes for each of the job's cells.
pub fn find(
  edit tx: Tx,
  edits: sql.Rows<Edits>,
  changes: sql.Rows<Changes>,
  since: AsOf,
  job: Job,
  as_of: AsOf,
) -> Later {
  work = only_later_work(edits, changes, since, as_of)
  var wanted = Set.of(latest_uses(edit tx, work, new_records(job)))
  for cell, change in job {
    wanted.add(cell)
    wanted.add(cell.record.cell(:exists))
    if cell.target(change.before) is some(target) { wanted.add(target.cell(:exists)) }
  }

  last_writes.find(edit tx, work, wanted.keys(), since, as_of)
}

// Returns the latest write to each of those cells, passing over undos and the writes that they
// reversed. That's the work since before the first edit.
pub fn standing_writes(
  edit tx: Tx,
  edits: sql.Rows<Edits>,
  changes: sql.Rows<Changes>,
  wanted: [Cell],
) -> Later {
  work = only_later_work(edits, changes, moments.beginning, moments.now)
  last_writes.find(edit tx, work, wanted, moments.beginning, moments.now)
}

fn new_records(job: Job) -> List<RecordId> {
  job.filter_map((cell, _) => {
    is_new = cell.field == :exists and reversal.creates(job, cell.record)
    if is_new { some(copy cell.record) } else { none }
  })
}

// This is `is_later_work`, as SQL. `made` is the edit that made the change. Unless that's an undo,
// the change counts if it has no `reversal`, which is a write to its cell by that edit's `undo`.
//
// Rule 5 in planning.stet says why it selects `reversal.after`, and rule 4 why `undo.id` is
// negated.
fn only_later_work(
  edits: sql.Rows<Edits>,
  changes: sql.Rows<Changes>,
  since: AsOf,
  as_of: AsOf,
) -> sql.Rows<IndexedChange> {
  """
    select * from {by_cell(changes)} change
    where edit_id > {since} and edit_id <= {as_of} and (
      select case when made.undoes is not null
        then made.undoes <= {since} and change.before is distinct from change.after
        else not exists (
          select reversal.after from {by_cell(changes)} reversal
          where reversal.path = change.path and reversal.age = (
            select -undo.id from {edits} undo
            where undo.undoes = made.id and -undo.id >= {age_of(as_of)})
          offset 0) end
      from {edits} made where made.id = change.edit_id)
    """
}

// Returns up to two cells for each record: the last of its own to be written, and the last link to
// it that still stands, which is one with no `newer` write.
//
// Each of the three orders picks an index (rule 6 in planning.stet).
// - `between wanted.key and wanted.key` means `= wanted.key`. But with `=`, Postgres would see that
//   the key never varies, and leave it out of the order. That would leave `edit_id`, and the
//   primary key has that order too, so it might go back through the whole history for each record.
//   With the key in the order, only `change_by_record` fits, and for the links only
//   `change_by_target`.
// - Any `newer` write would do, but with a plain `not exists`, any index would do as well. Only
//   `change_by_cell` is in order of `age`.
fn latest_uses(edit tx: Tx, work: sql.Rows<IndexedChange>, records: [RecordId]) -> List<Cell> {
  kinds = records.map(record => record.kind)
  keys = records.map(record => copy record.key)
  tx.all<Cell>("""
    select found.* from unnest({kinds}::text[], {keys}::text[]) wanted (kind, key), lateral (
      (select kind, key, field from {work} own
        where kind = wanted.kind and key between wanted.key and wanted.key
        order by key desc, edit_id desc limit 1)
      union all (select kind, key, field from {work} link
        where target_kind = wanted.kind and target_key between wanted.key and wanted.key
          and (select edit_id from {work} newer
            where newer.path = link.path and newer.age < link.age
            order by newer.age desc limit 1) is null
        order by target_key desc, edit_id desc limit 1)) found
    """)
}

// ## What counts as later work

// One edit's write to a cell. If the edit is an undo, `undoes` is its job.
pub data Entry { edit_id: Int, undoes: Int?, before: Text?, after: Text? }

// Each cell's writes, oldest first.
pub type History = Map<Cell, List<Entry>>

// A later job's write and the write that undid it cancel out. But what an earlier job's undo
// changed is later work, since it may have deleted a record that this job's cells used to link to.
// So is the undo of `job_id` itself, which only settling can meet.
fn is_later_work(entry: Entry, entries: [Entry], job_id: Int) -> Bool {
  entry.edit_id > job_id and match entry.undoes {
    none => not entries.any(other => other.undoes == entry.edit_id)
    some(undone) => undone <= job_id and entry.before != entry.after
  }
}

fn latest_write(entries: [Entry], job_id: Int) -> Write? {
  latest = try entries.last_where(entry => is_later_work(entry, entries, job_id))
  Write { edit_id: latest.edit_id, value: latest.after }
}

// The server never calls this.
pub fn all_in(history: History, job_id: Int) -> Later {
  claim every cell, entries in history { result.get(cell) == latest_write(entries, job_id) }
  claim every cell, _ in result { history.has(cell) }

  var later = Later()
  for cell, entries in history {
    if latest_write(entries, job_id) is some(write) { later[cell] = write }
  }

  later
}

// ## What this means for the history
// Each of these is about the plan that's made from `found`, given that `find` did as it should.

// `job` is what that edit wrote, and it hasn't been undone.
spec fn is_open_job(history: History, job_id: Int, job: Job) -> Bool {
  (every cell, _ in job {
    history.get(cell) is some(entries) and any entry in entries { entry.edit_id == job_id }
  })
    and every cell, entries in history {
      every entry in entries {
        entry.undoes != job_id
          and if entry.edit_id == job_id {
            entry.undoes is none
              and job.get(cell) is some(change)
              and change.before == entry.before
              and change.after == entry.after
          }
      }
    }
}

// An undo leaves a cell alone if any job or single edit wrote it afterward, unless that write has
// itself been undone. If the cell is a field of a new record, the undo leaves all of that alone.
pub proof fn keeps_each_later_edit(
  history: History,
  job_id: Int,
  job: Job,
  found: Later,
  cell: Cell,
  entry: Entry,
) {
  require reversal.is_enough(job, all_in(history, job_id), found)
  require history.get(cell) is some(entries)
    and entries.has(entry)
    and every other in entries { other.undoes != entry.edit_id }
  require entry.edit_id > job_id, entry.undoes is none
  claim not reversal.plan(job, found).restores.has(cell)
  claim every other, _ in reversal.plan(job, found).restores {
    not (other.record == cell.record and reversal.is_created(job, cell.record))
  }
}

// Canceling loses nothing. The catalog that reversal.stet's proofs put together, from `original`,
// the job and the later work, has the value that was really written last.
pub proof fn sees_the_real_catalog(
  history: History,
  job_id: Int,
  job: Job,
  original: Catalog,
  cell: Cell,
) {
  require is_open_job(history, job_id, job), history.has(cell), is_sound(history[cell])
  require original.get(cell) == value_as_of(history[cell], job_id - 1)
  claim if job.get(cell) is some(change) { change.before == original.get(cell) }
  claim reversal.before_undo(original, job, all_in(history, job_id), cell)
    == value_after(history[cell], history[cell].size)

  canceling_keeps_the_value(history[cell], job_id)
}

// An undo only overwrites the job's own value, and leaves a history that's sound for the next undo.
pub proof fn undoes_fairly(
  history: History,
  job_id: Int,
  job: Job,
  found: Later,
  cell: Cell,
  undo: Entry,
) {
  require is_open_job(history, job_id, job), history.has(cell), is_sound(history[cell])
  require reversal.is_enough(job, all_in(history, job_id), found)
  require reversal.plan(job, found).restores.get(cell) == some(undo.after)
  require undo.undoes == job_id, undo.before == value_after(history[cell], history[cell].size)
  require every entry in history[cell] { entry.edit_id < undo.edit_id }
  claim undo.before == job[cell].after
  claim is_sound(history[cell] + [undo])

  canceling_keeps_the_value(history[cell], job_id)
}

// Settling only overwrites the value that was listed, whatever was run and undone since `as_of`.
// And the catalog that leftovers.stet's proofs put together has the value that was really written
// last.
pub proof fn settles_only_listed_values(
  history: History,
  as_of: Int,
  chosen: Job,
  found: Later,
  cell: Cell,
) {
  require history.has(cell), is_sound(history[cell])
  require reversal.is_enough(chosen, all_in(history, as_of), found)
  claim if reversal.plan(chosen, found).restores.has(cell) {
    value_after(history[cell], history[cell].size) == value_as_of(history[cell], as_of)
  }

  claim value_after(history[cell], history[cell].size)
    == if all_in(history, as_of).get(cell) is some(write) {
      write.value
    } else {
      value_as_of(history[cell], as_of)
    }

  canceling_keeps_the_value(history[cell], as_of)
}

// What the cell held once it had been written `count` times.
pub spec fn value_after(entries: [Entry], count: Int) -> Text? {
  if 1 <= count <= entries.size { entries[count - 1].after } else { none }
}

spec fn value_as_of(entries: [Entry], edit_id: Int) -> Text? {
  if entries.last_where(entry => entry.edit_id <= edit_id) is some(entry) {
    entry.after
  } else {
    none
  }
}

// The history of a cell that only this service has written.
pub spec fn is_sound(entries: [Entry]) -> Bool {
  (every at, entry in entries { entry.before == value_after(entries, at) })
    and (every at, entry in entries {
      every earlier in 0..at { entries[earlier].edit_id < entry.edit_id }
    })
    and every at, entry in entries {
      entry.undoes is none or any origin in 0..at { is_fair_undo(entries, origin, at) }
    }
}

// The entry at `at` is the first to undo the one at `origin`, and there was no work between them.
spec fn is_fair_undo(entries: [Entry], origin: Int, at: Int) -> Bool {
  0 <= origin < at < entries.size
    and entries[origin].undoes is none
    and entries[at].undoes == entries[origin].edit_id
    and entries[at].after == entries[origin].before
    and (every other in 0..at { entries[other].undoes != entries[at].undoes })
    and every other in (origin + 1)..at {
      not is_later_work(entries[other], entries[..at], entries[origin].edit_id)
    }
}

proof fn canceling_keeps_the_value(entries: [Entry], job_id: Int) {
  require is_sound(entries)
  claim value_after(entries, entries.size)
    == if latest_write(entries, job_id) is some(write) {
      write.value
    } else {
      value_as_of(entries, job_id)
    }

  last_kept = entries.find_last_where(
    entry => entry.edit_id <= job_id or is_later_work(entry, entries, job_id)
  )
  cancels_out(entries, job_id, (last_kept else -1) + 1)
}

// If none of the entries from `from` on is later work, they leave the value as it was.
proof fn cancels_out(entries: [Entry], job_id: Int, from: Size) {
  require is_sound(entries), from <= entries.size
  require every at in from..entries.size {
    entries[at].edit_id > job_id and not is_later_work(entries[at], entries, job_id)
  }

  require every at in from..entries.size {
    every origin in 0..from {
      if entries[at].undoes == entries[origin].edit_id { entries[origin].edit_id <= job_id }
    }
  }

  claim value_after(entries, entries.size) == value_after(entries, from)
  decreases entries.size - from

  if from == entries.size { return }
  if entries.find_where(entry => entry.undoes == entries[from].edit_id) is some(undo) {
    cancels_out(entries, job_id, undo + 1)
  } else {
    cancels_out(entries, job_id, from + 1)
  }
}
