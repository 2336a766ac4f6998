import fake_net
import random
import server/db { Schema }
import server/test_db
import ./database
import ./effort { Analyzed }
import ./planning
import ./random_past { Past }
import ./access

with fake_net.Network = test_db.network(),
  Net = fake_net.FakeNet {},
  test_db.TestDb = test_db.new(database.Migrations.steps)

test "the statement finds each cell's last write between two edits" {
  set_time_limit(2m)
  var rng = random.new(u64(each(0..8))), past = Past {}
  for _ in 0..30 { past.add_random_edit(edit rng) }

  spans = List.filled_by(30, at => (rng.below(at + 1), at + 1))
  answers = test_db.connect(connection => with db.Pool = db.new_pool(), db.Db = connection {
    db.transaction(tx => past.insert(edit tx))
    db.snapshot(tx => spans.map(((since, as_of)) => {
      find(edit tx, planning.by_cell(access.all_changes()), past.history.keys(), since, as_of)
    }))
  })

  for at, (since, as_of) in spans {
    due = past.history.filter_map((cell, entries) => {
      last = try entries.last_where(entry => since < entry.edit_id <= as_of)
      (copy cell, Write { edit_id: last.edit_id, value: last.after })
    })

    expect answers[at] == Map.of_pairs(due)
  }
}

test "a last write takes a few rows, whatever the records' shape and past, and the statistics" {
  set_time_limit(2m)
  (grid, analyzed) = (each(effort.grids), each(Analyzed.all))

  counts = test_db.connect(connection => with db.Pool = db.new_pool(), db.Db = connection {
    _ = db.execute("""
      insert into edit (id, kind, author_id, made_at, note)
      select id, 'job', 1, now(), '' from generate_series(1, 45) id
      """)
    grid.write_history(analyzed)

    db.snapshot(tx => [2, 20, 45].map(as_of => effort.rows_read(edit tx, same => {
      found = find(edit same, planning.by_cell(access.all_changes()), grid.cells(), 1, as_of)
      expect found.count((_, write) => write.edit_id == as_of) == grid.cells().size
    })))
  })

  for count in counts { expect count <= 5 * grid.cells().size }
}
