// Measures a call by how much Postgres reads for it, which doesn't depend on the machine's speed.
import server/db { Tx }
import server/row
import ./cells { Cell, RecordId }
import ./planning

// Counts the rows and the index entries that are read, including those for foreign keys. The work
// is planned as it is in a route.
pub fn rows_read(edit tx: Tx, work: fn(edit Tx)) -> Int {
  planning.use_indexes(edit tx)
  before = read_so_far(edit tx)
  work(edit tx)
  read_so_far(edit tx) - before
}

fn read_so_far(edit tx: Tx) -> Int {
  row.required(tx.one<Int>(db.unchecked("""
    select sum(pg_stat_get_xact_tuples_returned(oid))::bigint from pg_class
    where relnamespace = 'public'::regnamespace
    """)))
}

// Counts the pages that are looked at. Unlike the rows, this sees a search through a whole index.
pub fn pages_read(edit tx: Tx, work: fn(edit Tx)) -> Int {
  before = pages_so_far(edit tx)
  work(edit tx)
  pages_so_far(edit tx) - before
}

fn pages_so_far(edit tx: Tx) -> Int {
  row.required(tx.one<Int>(db.unchecked("""
    select sum(pg_stat_get_xact_blocks_fetched(oid))::bigint from pg_class
    where relnamespace = 'public'::regnamespace
    """)))
}

// How a history's cells are spread over records.
pub data Shape { products: Int, attributes: Int }

pub fn Shape.cells(self) -> List<Cell> {
  List.filled_by(@products * @attributes, at => {
    RecordId { kind: :product, key: "p{at / @attributes}" }.cell(:attribute("a{at % @attributes}"))
  })
}

// Each of these edits writes every cell.
pub fn Shape.write(self, edit tx: Tx, first_id: Int, last_id: Int) {
  tx.execute("""
    insert into change (edit_id, kind, key, field, before, after)
    select id, 'product', 'p' || product, 'attributes.a' || attribute, 'old', 'new'
    from generate_series({first_id}::bigint, {last_id}) id,
      generate_series(0, {@products - 1}::bigint) product,
      generate_series(0, {@attributes - 1}::bigint) attribute
    """)
}
