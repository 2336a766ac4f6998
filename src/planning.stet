// Keeps Postgres's statistics out of the plans for edits, undos and leftovers.
import sql { Row }
import server/db { Tx }
import ./access { Changes }
import ./cells { Cell, Kind }

// Leaves Postgres no choice but that index until the transaction ends, even for a foreign key. A
// plan is then the same for any values and any size of table, so it's made once and kept. One that
// does need a scan or a sort still works, but looks so costly that `jit` would compile it.
pub fn use_indexes(edit tx: Tx) {
  _ = tx.one<Int>("""
    select count(set_config(name, value, true)) from (values
      ('enable_seqscan', 'off'), ('enable_bitmapscan', 'off'),
      ('enable_sort', 'off'), ('enable_incremental_sort', 'off'),
      ('plan_cache_mode', 'force_generic_plan'), ('jit', 'off')) setting (name, value)
    """)
}

// A cell as the indexes `cell_by_path` and `change_by_cell` spell it, and as `Cell.path` does.
pub const path: Sql = "kind || '/' || key || '/' || field"

pub data IndexedChange is Row {
  edit_id: Int,
  cell: Cell,
  before: Text?,
  after: Text?,
  target_kind: Kind?,
  target_key: Text?,
  path: Text,
  age: Int,
}

// The changes, with the two keys of `change_by_cell` as columns.
pub fn by_cell(changes: sql.Rows<Changes>) -> sql.Rows<IndexedChange> {
  "select change.*, {path} as path, -edit_id as age from {changes}"
}

pub fn age_of(edit_id: Int) -> Int { -edit_id }
