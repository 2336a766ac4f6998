// Finds the values that an undo brings back from jobs that have been undone themselves.
import sql { Row }
import server/db { Tx }
import ./access { Changes, Edits }
import ./cells { Cell }
import ./planning

// The undone job that wrote a value, and what the cell held just before that job.
pub data Revival is Row { job_id: Int, before: Text? }

data RevivalRow is Row { place: Int, revival: Revival }

// Returns those of the job's `restored` cells whose old values are an undone job's, in the same
// order. Once the job has been undone, later undos don't count.
//
// This goes back through each cell's writes, and stops at the first that it can't pass over. It
// spells a cell and an edit as the index `change_by_cell` does, so that no other index fits. While
// its statistics are stale, Postgres may prefer one that reads all of a record for each cell.
pub fn find(
  edit tx: Tx,
  edits: sql.Rows<Edits>,
  changes: sql.Rows<Changes>,
  job_id: Int,
  restored: [Cell],
) -> Map<Cell, Revival> {
  until = tx.one<Int>("select id from {edits} where undoes = {job_id}") else Int.max_value()
  undos = edits.where("undoes between 1 and {job_id} and id < {until}")
  paths = restored.map(cell => "{cell.record.kind}/{cell.record.key}/{cell.field}")
  rows = planning.afresh(edit tx, same => same.all<RevivalRow>("""
    select place, job_id, before
    from unnest({paths}::text[]) with ordinality as wanted (path, place),
      lateral (
        select edit_id as job_id, before, edit_id in (select undoes from {undos}) as is_undone
        from {changes} own
        where kind || '/' || key || '/' || field = wanted.path and -edit_id > {-job_id}
          and edit_id not in (select id from {undos})
          and (edit_id not in (select undoes from {undos})
            or (before is distinct from after and not exists (
              select from {changes} reversal
              where kind || '/' || key || '/' || field = wanted.path
                and -edit_id = (select -id from {edits} where undoes = own.edit_id and id < {job_id})
              offset 0)))
        order by -edit_id limit 1) written
    where is_undone order by place
    """))
  Map.of(rows, row => (copy restored[row.place - 1], copy row.revival))
}
