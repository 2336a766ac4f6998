// Finds the values that an undo brings back from jobs that have been undone themselves.
import sql { Row }
import server/db { Tx }
import ./access { Changes, Edits }
import ./cells { Cell }
import ./later_work { Entry, is_sound, value_after }
import ./moments { AsOf }
import ./planning { age_of, by_cell }

// The undone job that wrote a value, and what the cell held just before that job.
pub data Revival is Row { job_id: Int, before: Text? }

data RevivalRow is Row { place: Int, revival: Revival }

// Returns those of the job's `restored` cells whose old values are an undone job's, in the same
// order. Only the undos up to `as_of` count.
//
// This goes back through each cell's `own` writes, and stops at the first that `is_passed_over`
// isn't true of. A `reversal` is the write that undid one before the job. Rules 2 to 5 in
// planning.stet say why the lookups are written as they are.
pub fn find(
  edit tx: Tx,
  edits: sql.Rows<Edits>,
  changes: sql.Rows<Changes>,
  job_id: Int,
  restored: [Cell],
  as_of: AsOf,
) -> Map<Cell, Revival> {
  // Every id is at least 1, but with both bounds Postgres expects few undos. It then reads them
  // once into a hash table, and not once for each write.
  undos = edits.where("undoes between 1 and {job_id} and id <= {as_of}")
  paths = restored.map(cell => cell.path())
  rows = tx.all<RevivalRow>("""
    select place, job_id, before
    from unnest({paths}::text[]) with ordinality as wanted (path, place),
      lateral (
        select edit_id as job_id, before, edit_id in (select undoes from {undos}) as is_undone
        from {by_cell(changes)} own
        where own.path = wanted.path and own.age > {age_of(job_id)}
          and edit_id not in (select id from {undos})
          and (edit_id not in (select undoes from {undos})
            or (before is distinct from after and not exists (
              select reversal.after from {by_cell(changes)} reversal
              where reversal.path = wanted.path and reversal.age = (
                select -id from {edits} where undoes = own.edit_id and -id > {age_of(job_id)})
              offset 0)))
        order by own.age limit 1) written
    where is_undone order by place
    """)
  Map.of(rows, row => (copy restored[row.place - 1], copy row.revival))
}

// ## Which restores are revived
// A proof can't see into a statement, so this says plainly what `find` owes for one cell. `earlier`
// has the cell's writes from before the job, and `undone` has the jobs that have been undone.

fn is_passed_over(entry: Entry, earlier: [Entry], undone: Set<Int>) -> Bool {
  entry.undoes is not none
    or earlier.any(other => other.undoes == entry.edit_id)
    or (undone.has(entry.edit_id) and entry.before == entry.after)
}

// The server never calls this.
pub fn revival_in(earlier: [Entry], undone: Set<Int>) -> Revival? {
  source = try earlier.last_where(entry => not is_passed_over(entry, earlier, undone))
  if undone.has(source.edit_id) {
    Revival { job_id: source.edit_id, before: source.before }
  } else {
    none
  }
}

// An undo gives the cell the value that `earlier` ends with.
pub proof fn warns_of_each_undone_value(earlier: [Entry], undone: Set<Int>) {
  require is_sound(earlier)
  require every entry in earlier {
    if entry.undoes is some(job_id) { undone.has(job_id) }
  }

  // With no warning, that's what the cell would hold had the undone jobs never written it.
  claim if revival_in(earlier, undone) is none {
    value_after(earlier, earlier.size)
      == earlier.last_where(entry => entry.undoes is none and not undone.has(entry.edit_id))?.after
  }

  // A warning names an undone job that changed the cell to that very value, and says from what.
  claim if revival_in(earlier, undone) is some(revival) {
    undone.has(revival.job_id) and any entry in earlier {
      entry.edit_id == revival.job_id
        and entry.before == revival.before
        and entry.after == value_after(earlier, earlier.size)
        and entry.after != entry.before
    }
  }

  source = earlier.find_last_where(entry => not is_passed_over(entry, earlier, undone))
  passing_over_keeps_the_value(earlier, undone, (source else -1) + 1)
}

proof fn passing_over_keeps_the_value(earlier: [Entry], undone: Set<Int>, from: Size) {
  require is_sound(earlier), from <= earlier.size
  require every at in from..earlier.size { is_passed_over(earlier[at], earlier, undone) }
  require every at in from..earlier.size {
    every origin in 0..from { earlier[at].undoes != earlier[origin].edit_id }
  }

  claim value_after(earlier, earlier.size) == value_after(earlier, from)
  decreases earlier.size - from

  if from == earlier.size { return }
  undo = earlier.find_where(entry => entry.undoes == earlier[from].edit_id)
  passing_over_keeps_the_value(earlier, undone, (undo else from) + 1)
}
