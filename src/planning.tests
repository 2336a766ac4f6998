import fake_net
import random
import server/db { Schema }
import server/test_db
import ./access { all_cells, all_changes, all_edits }
import ./cells { Cell, Kind, RecordId, present }
import ./database
import ./draft { Needs }
import ./effort
import ./last_writes
import ./later_work
import ./reversal { Change }
import ./revivals
import ./store { Purpose }

with fake_net.Network = test_db.network(),
  Net = fake_net.FakeNet {},
  test_db.TestDb = test_db.new(database.Migrations.steps)

type Writes = Map<Cell, Text?>

// Makes up about `size` cells of new records, which may be narrow or wide. They may link to
// nothing, to the brand `acme`, or to brands of their own.
fn random_records(edit rng: random.Rng, prefix: Str, size: Int) -> Writes {
  kind: Kind = if rng.below(4) == 0 { :category } else { :product }
  (width, linking) =
    ([1, 1, 10, size][rng.below(4)], if kind == :product { rng.below(3) } else { 0 })
  var writes = Writes()
  while writes.size < size {
    record = RecordId { kind, key: "{prefix}{writes.size}" }
    writes[record.cell(:exists)] = present
    for number in 0..width { writes[record.cell(:attribute("a{number}"))] = "x" }
    if linking == 0 { continue }

    brand = RecordId { kind: :brand, key: if linking == 1 { "acme" } else { copy record.key } }
    if linking == 2 { writes[brand.cell(:exists)] = present }
    writes[record.cell(:brand)] = brand.key
  }

  writes
}

// Sends what an edit, an undo and a settling would for those cells, and checks what each costs.
fn read_and_save(edit tx: Tx, purpose: Purpose, writes: Writes) {
  records = Set.of(writes.map((cell, _) => copy cell.record))
  needs = Needs { existence_of: records, cells_of: records, links_to: records }
  (wanted, job) = (
    writes.keys(),
    Map.of_pairs(writes.map((cell, after) => { (copy cell, Change { before: none, after }) })),
  )

  expect_cheap(edit tx, writes, same => _ = store.load_from(edit same, all_cells(), needs))
  expect_cheap(edit tx, writes, same => _ = store.current_values(edit same, all_cells(), wanted))
  expect_cheap(
    edit tx,
    writes,
    same => _ = last_writes.find(edit same, by_cell(all_changes()), wanted, 0, 99),
  )
  expect_cheap(edit tx, writes, same => {
    _ = later_work.find(edit same, all_edits(), all_changes(), 1, job, 98)
  })

  expect_cheap(edit tx, writes, same => {
    _ = revivals.find(edit same, all_edits(), all_changes(), 98, wanted, 98)
  })

  expect_cheap(edit tx, writes, pages_each: 80, same => {
    _ = store.save(edit same, access.admins_turn(), purpose, writes)
  })
}

fn expect_cheap(edit tx: Tx, writes: Writes, pages_each: Int = 40, work: fn(edit Tx)) {
  var pages = 0
  rows = effort.rows_read(edit tx, same => pages = effort.pages_read(edit same, work))
  expect rows <= 30 * writes.size + 100 and pages <= pages_each * writes.size + 100
}

// Postgres takes its statistics when it likes, even when all of a table's rows are yet to be seen.
fn take_statistics(edit rng: random.Rng) {
  if rng.below(3) == 0 {
    unseen = random_records(edit rng, "unseen", 300)
    db.transaction(tx => {
      _ = store.save(edit tx, access.admins_turn(), Purpose { kind: :job }, unseen)
      tx.rollback()
    })
  }

  _ = db.execute(db.unchecked(if rng.below(2) == 0 { "analyze" } else { "vacuum analyze" }))
}

test "an edit, an undo and a settling read little for each cell, whatever the statistics say" {
  set_time_limit(5m)
  seed = each(0..24)
  var rng = random.new(u64(seed))
  var samples = random_records(edit rng, "s", [2, 60, 300][rng.below(3)])
  samples[RecordId { kind: :brand, key: "acme" }.cell(:exists)] = present
  imported = random_records(edit rng, "p", 2000)
  var deleted = copy imported
  for _, edit value in deleted { value = none }

  edits: List<(Purpose, Writes)> = [
    (Purpose { kind: :job }, samples),
    (Purpose { kind: :job }, imported),
    (Purpose { kind: :job }, deleted),
    (Purpose { kind: :undo, undoes: 3 }, imported),
    (Purpose { kind: :undo, undoes: 2 }, deleted),
  ]

  test_db.connect(connection => with db.Pool = db.new_pool(), db.Db = connection {
    for at, (purpose, writes) in edits {
      if at == seed % 4 { take_statistics(edit rng) }
      db.transaction(tx => read_and_save(edit tx, purpose, writes))
    }
  })
}
