// Keeps Postgres's statistics out of the plans for edits, undos and leftovers.
//
// These look up as many as 200,000 cells each. Through the right index that takes seconds, but if
// Postgres scans a table or the wrong index for each cell, it takes minutes, and every writer
// waits. Its statistics often mislead it into that. One job can make a table a thousand times
// larger, and even fresh statistics are no guide if every link is to one brand.
//
// So each statement leaves Postgres just one way to answer it. The rules below can all be broken
// without changing a single result. After an edit, run planning.tests, and the scripts in test/.
//
// 1. Call `use_indexes` first, which `access.take_turn` does for a writer.
//
// 2. Look each item up in a subquery of its own, and end that with `offset 0` or a `limit`.
//    Postgres would otherwise make it a join, and might read one whole side for each row of the
//    other.
//
// 3. Find a cell by its `path`, and not by its kind, key and field. Several indexes have some of
//    those columns, and Postgres may pick one that reads all of a wide or an old record. Only one
//    index of each table has the path.
//
// 4. Compare and order a cell's writes by `age`, which is `-edit_id`. The primary key of `change`
//    begins with `edit_id`, so a condition or an order on that invites Postgres to go through whole
//    edits in search of one cell. It can't tell that `-edit_id` is the same column, and only
//    `change_by_cell` has that. Likewise, a bound on `-id` keeps it from the primary key of `edit`.
//
// 5. In an `exists` on `change`, select `after`, though nothing reads it. If a subquery needs only
//    the columns of the primary key, Postgres may read all of that index in place of a lookup,
//    since that looks cheap while the table is thought to be small. The key doesn't have `after`.
//    It takes the `offset 0` too, or Postgres drops the column.
//
// 6. Where several indexes have a lookup's columns, ask for an order that only one of them has.
//    Sorting is turned off, so that settles it. `later_work.latest_uses` shows how.
//
// A new index can undo any of these, by giving Postgres a second way.

import sql { Row }
import server/db { Tx }
import ./access { Changes }
import ./cells { Cell, Kind }

// Leaves Postgres no choice but an index until the transaction ends, even for a foreign key. A
// plan is then the same for any values and any size of table, so it's made once and kept. One that
// does need a scan or a sort still works, but looks so costly that `jit` would compile it.
pub fn use_indexes(edit tx: Tx) {
  _ = tx.one<Int>("""
    select count(set_config(name, value, true)) from (values
      ('enable_seqscan', 'off'), ('enable_bitmapscan', 'off'),
      ('enable_sort', 'off'), ('enable_incremental_sort', 'off'),
      ('plan_cache_mode', 'force_generic_plan'), ('jit', 'off')) setting (name, value)
    """)
}

// A cell as the indexes `cell_by_path` and `change_by_cell` spell it, and as `Cell.path` does.
// Postgres only uses them for this very expression. A kind or a key has no slash, so no two cells
// have the same path.
pub const path: Sql = "kind || '/' || key || '/' || field"

pub data IndexedChange is Row {
  edit_id: Int,
  cell: Cell,
  before: Text?,
  after: Text?,
  target_kind: Kind?,
  target_key: Text?,
  path: Text,
  age: Int,
}

// The changes, with the two keys of `change_by_cell` as columns. Postgres folds this subquery into
// the statement around it, so it costs nothing. In order of `age`, a cell's newest write is first.
pub fn by_cell(changes: sql.Rows<Changes>) -> sql.Rows<IndexedChange> {
  "select change.*, {path} as path, -edit_id as age from {changes}"
}

// Returns what to compare `age` with. The older an edit is, the greater its age.
pub fn age_of(edit_id: Int) -> Int { -edit_id }
