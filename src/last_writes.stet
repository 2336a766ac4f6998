// Reads cells from the history, as they stood just after some edit.
import sql { Row }
import server/db { Tx }
import ./cells { Cell }
import ./moments { AsOf }
import ./planning { IndexedChange, age_of }
import ./reversal { Write }

data WriteRow is Row { place: Int, edit_id: Int, after: Text? }

// Returns the last write to each of those cells between the two moments, if it has one.
// Every write in `changes` counts, even one that was undone.
//
// It starts at the cell's newest write up to `as_of`, and stops at the first that's in `changes`
// (rules 2 to 4 in planning.stet).
pub fn find(
  edit tx: Tx,
  changes: sql.Rows<IndexedChange>,
  wanted: [Cell],
  since: AsOf,
  as_of: AsOf,
) -> Map<Cell, Write> {
  paths = wanted.map(cell => cell.path())
  rows = tx.all<WriteRow>("""
    select place, edit_id, after
    from unnest({paths}::text[]) with ordinality as wanted (path, place),
      lateral (
        select edit_id, after from {changes} change
        where path = wanted.path and age >= {age_of(as_of)} and age < {age_of(since)}
        order by age limit 1) written
    """)

  var found = Map<Cell, Write>()
  for WriteRow { place, edit_id, after } in take rows {
    found[wanted[place - 1]] = Write { edit_id, value: after }
  }

  found
}
