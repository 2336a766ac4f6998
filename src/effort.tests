// Measures a call by how much Postgres reads for it, which doesn't depend on the machine's speed.
import server/db { Tx }
import server/row
import ./cells { Cell, RecordId }
import ./planning

// Counts the rows and the index entries that are read, including those for foreign keys. The work
// is planned as it is in a route.
pub fn rows_read(edit tx: Tx, work: fn(edit Tx)) -> Int {
  planning.use_indexes(edit tx)
  before = read_so_far(edit tx)
  work(edit tx)
  read_so_far(edit tx) - before
}

fn read_so_far(edit tx: Tx) -> Int {
  row.required(tx.one<Int>(db.unchecked("""
    select sum(pg_stat_get_xact_tuples_returned(oid))::bigint from pg_class
    where relnamespace = 'public'::regnamespace
    """)))
}

// Counts the pages that are looked at. Unlike the rows, this sees a search through a whole index.
pub fn pages_read(edit tx: Tx, work: fn(edit Tx)) -> Int {
  before = pages_so_far(edit tx)
  work(edit tx)
  pages_so_far(edit tx) - before
}

fn pages_so_far(edit tx: Tx) -> Int {
  row.required(tx.one<Int>(db.unchecked("""
    select sum(pg_stat_get_xact_blocks_fetched(oid))::bigint from pg_class
    where relnamespace = 'public'::regnamespace
    """)))
}

// ## A long history

// Some products, which all have the same attributes.
pub data Grid { products: Int, attributes: Int }

// One wide record, and many narrow ones.
pub const grids = [Grid { products: 1, attributes: 1000 }, Grid { products: 200, attributes: 5 }]

pub fn Grid.cells(self) -> List<Cell> {
  List.filled_by(@products * @attributes, at => {
    RecordId { kind: :product, key: "p{at / @attributes}" }.cell(:attribute("a{at % @attributes}"))
  })
}

// When Postgres takes its statistics of that history.
pub type Analyzed = while_empty | after_import | at_the_end

// Edit 1 imports many products, and each of the edits 2 to 45 then writes every cell of the grid.
// Their rows in `edit` have to be there already.
pub fn Grid.write_history(self, analyzed: Analyzed) {
  if analyzed == :while_empty { analyze() }
  db.transaction(tx => Grid { products: 5000, attributes: 1 }.write(edit tx, 1, 1))
  if analyzed == :after_import { analyze() }
  db.transaction(tx => @write(edit tx, 2, 45))
  if analyzed == :at_the_end { analyze() }
}

pub fn analyze() { _ = db.execute(db.unchecked("analyze")) }

fn Grid.write(self, edit tx: Tx, first_id: Int, last_id: Int) {
  tx.execute("""
    insert into change (edit_id, kind, key, field, before, after)
    select id, 'product', 'p' || product, 'attributes.a' || attribute, 'old', 'new'
    from generate_series({first_id}::bigint, {last_id}) id,
      generate_series(0, {@products - 1}::bigint) product,
      generate_series(0, {@attributes - 1}::bigint) attribute
    """)
}
