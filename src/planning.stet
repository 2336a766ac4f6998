// Keeps Postgres's statistics out of the plans for edits, undos and leftovers.
//
// One job can make a table a thousand times larger, and even fresh statistics mislead if every link
// is to one brand. A plan that then scans a table, or the wrong index, for each cell takes minutes.
// So these statements look each item up in a `lateral` subquery that only one index can answer,
// either because no other has its columns, or because no other has its order. An `offset 0` or a
// `limit` there keeps it from becoming a join.
import server/db { Tx }

// Leaves Postgres no choice but that index until the transaction ends, even for a foreign key. A
// plan is then the same for any values and any size of table, so it's made once and kept. One that
// does need a scan or a sort still works, but looks so costly that `jit` would compile it.
pub fn use_indexes(edit tx: Tx) {
  _ = tx.one<Int>("""
    select count(set_config(name, value, true)) from (values
      ('enable_seqscan', 'off'), ('enable_bitmapscan', 'off'),
      ('enable_sort', 'off'), ('enable_incremental_sort', 'off'),
      ('plan_cache_mode', 'force_generic_plan'), ('jit', 'off')) setting (name, value)
    """)
}
