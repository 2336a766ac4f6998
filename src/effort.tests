// Measures a call by how much Postgres reads for it, which doesn't depend on the machine's speed.
import server/db { Tx }
import server/row

// Counts the rows and the index entries that are read, including those for foreign keys.
pub fn rows_read(edit tx: Tx, work: fn(edit Tx)) -> Int {
  before = read_so_far(edit tx)
  work(edit tx)
  read_so_far(edit tx) - before
}

fn read_so_far(edit tx: Tx) -> Int {
  row.required(tx.one<Int>(db.unchecked("""
    select sum(pg_stat_get_xact_tuples_returned(oid))::bigint from pg_class
    where relnamespace = 'public'::regnamespace
    """)))
}
