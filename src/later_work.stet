// Finds the work that has been done since a job.
//
// `find` has Postgres do it, since the history can be far too large to load. A proof can't see into
// a statement, so `all_in` says plainly what counts as later work, and `find` owes enough of that.
// The tests hold the statement to it, and the proofs go on from there.

import sql { Row }
import server/db { Tx }
import ./access { Changes, Edits }
import ./cells { Cell }
import ./reversal { Later, Write }

data WriteRow is Row { cell: Cell, edit_id: Int, after: Text? }

// Returns the later writes that a plan looks at, among the edits before `until`. Those are the
// writes to the job's own cells, to whether any record exists, and to the fields of the job's new
// records or the links to them. The result has to meet `reversal.is_enough`.
//
// This sorts the history, and doesn't join it to itself. Postgres has no statistics for a job that
// has just run, and can then pick a join that takes quadratic time.
pub fn find(
  edit tx: Tx,
  edits: sql.Rows<Edits>,
  changes: sql.Rows<Changes>,
  job_id: Int,
  until: Int,
) -> Later {
  rows = tx.all<WriteRow>("""
    with since as (
      select change.*, edit.undoes,
        count(*) over (
          partition by change.kind, key, field, coalesce(edit.undoes, edit.id)) = 2 as is_canceled
      from {changes} join {edits} on edit.id = change.edit_id
      where change.edit_id >= {job_id} and change.edit_id < {until}),
    latest as (
      select distinct on (kind, key, field)
        kind, key, field, edit_id, after, target_kind, target_key,
        bool_or(edit_id = {job_id}) over same_cell as is_own,
        bool_or(edit_id = {job_id} and field = 'exists' and before is null) over same_cell as is_new
      from since
      where not is_canceled and (undoes is null or before is distinct from after)
      window same_cell as (partition by kind, key, field)
      order by kind, key, field, edit_id desc),
    related as (
      select *,
        bool_or(is_new) over (partition by kind, key) as edits_new,
        bool_or(is_new) over (
          partition by coalesce(target_kind, kind), coalesce(target_key, key)) as links_to_new
      from latest)
    select kind, key, field, edit_id, after from related
    where edit_id > {job_id} and (is_own or field = 'exists' or edits_new or links_to_new)
    """)

  var later = Later()
  for WriteRow { cell, edit_id, after } in take rows {
    later[cell] = Write { edit_id, value: after }
  }

  later
}

// ## What counts as later work

// One edit's write to a cell. If the edit is an undo, `undoes` is its job.
pub data Entry { edit_id: Int, undoes: Int?, before: Text?, after: Text? }

// Each cell's writes, oldest first.
pub type History = Map<Cell, List<Entry>>

// A later job's write and the write that undid it cancel out. But what an earlier job's undo
// changed is later work, since it may have deleted a record that this job's cells used to link to.
fn is_later_work(entry: Entry, entries: [Entry], job_id: Int) -> Bool {
  entry.edit_id > job_id and match entry.undoes {
    none => not entries.any(other => other.undoes == entry.edit_id)
    some(undone) => undone < job_id and entry.before != entry.after
  }
}

fn latest_write(entries: [Entry], job_id: Int) -> Write? {
  latest = try entries.last_where(entry => is_later_work(entry, entries, job_id))
  Write { edit_id: latest.edit_id, value: latest.after }
}

// The server never calls this.
pub fn all_in(history: History, job_id: Int) -> Later {
  claim every cell, entries in history { result.get(cell) == latest_write(entries, job_id) }
  claim every cell, _ in result { history.has(cell) }

  var later = Later()
  for cell, entries in history {
    if latest_write(entries, job_id) is some(write) { later[cell] = write }
  }

  later
}
