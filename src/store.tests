import fake_net
import server/db { Schema }
import server/test_db
import ./cells { present }
import ./database
import ./effort

with fake_net.Network = test_db.network(),
  Net = fake_net.FakeNet {},
  test_db.TestDb = test_db.new(database.Migrations.steps)

// The products are all of one brand and in one category.
data Stock { products: Int, product_attributes: Int, group_attributes: Int }

fn Stock.cells(self) -> Map<Cell, Text?> {
  var all = Map<Cell, Text?>()
  for kind in [Kind.brand, Kind.category] {
    add_record(edit all, RecordId { kind, key: "all" }, @group_attributes)
  }

  for number in 0..@products {
    product = RecordId { kind: :product, key: "p{number}" }
    add_record(edit all, product, @product_attributes)
    all[product.cell(:brand)] = "all"
    all[product.cell(:category("all"))] = present
  }

  all
}

fn add_record(edit all: Map<Cell, Text?>, record: RecordId, attributes: Int) {
  all[record.cell(:exists)] = present
  for number in 0..attributes { all[record.cell(:attribute("a{number}"))] = "x" }
}

test "saving reads a few rows for each cell, however the cells are spread over records" {
  set_time_limit(2m)
  stock = each(
    Stock { products: 300, product_attributes: 1, group_attributes: 1 },
    Stock { products: 1, product_attributes: 1000, group_attributes: 1 },
    Stock { products: 1, product_attributes: 1, group_attributes: 500 },
    Stock { products: 10, product_attributes: 100, group_attributes: 1 },
    Stock { products: 200, product_attributes: 0, group_attributes: 200 },
  )

  // The edits create the cells, write them again, clear the attributes and delete the rest.
  filled = stock.cells()
  var cleared = Map<Cell, Text?>(), deleted = Map<Cell, Text?>()
  for cell, _ in filled {
    deleted[cell] = none
    if cell.field is :attribute(_) { cleared[cell] = none }
  }

  edits: List<Map<Cell, Text?>> = [filled, filled, cleared, filled, deleted]

  counts = test_db.connect(connection => with db.Pool = db.new_pool(), db.Db = connection {
    edits.map(writes => db.transaction(tx => effort.rows_read(edit tx, same => {
      _ = save(edit same, access.admins_turn(), Purpose { kind: :job }, writes)
    })))
  })

  for count in counts { expect count <= 20 * filled.size }
}
