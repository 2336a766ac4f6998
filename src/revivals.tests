import fake_net
import random
import server/db { Schema }
import server/test_db
import ./database
import ./effort { Analyzed }
import ./random_past { Past }

with fake_net.Network = test_db.network(),
  Net = fake_net.FakeNet {},
  test_db.TestDb = test_db.new(database.Migrations.steps)

// ## The statement against its definition

fn due_for(past: Past, job_id: Int, as_of: AsOf) -> List<(Cell, Revival)> {
  undone = Set.of(past.edits.filter(row => row.id <= as_of).filter_map(row => row.undoes))
  past.job(job_id).keys().filter_map(cell => {
    earlier = past.history[cell].filter(entry => entry.edit_id < job_id)
    (copy cell, try revival_in(earlier, undone))
  })
}

test "the statement finds just the revivals of its definition, in order" {
  set_time_limit(2m)
  var rng = random.new(u64(each(0..16))), past = Past {}
  for _ in 0..60 { past.add_random_edit(edit rng) }

  // Each job is asked about as of its undo, and as of any moment since the job.
  var questions = List<(Int, Int)>()
  for job in past.edits.filter(row => row.kind == "job") {
    undo = past.edits.first_where(row => row.undoes == job.id)
    questions.push((job.id, moments.before_undo(undo?.id)))
    questions.push((job.id, job.id + rng.below(past.edits.size + 1 - job.id)))
  }

  answers = test_db.connect(connection => with db.Pool = db.new_pool(), db.Db = connection {
    db.transaction(tx => past.insert(edit tx))
    db.snapshot(tx => questions.map(((id, as_of)) => {
      find(edit tx, access.all_edits(), access.all_changes(), id, past.job(id).keys(), as_of)
    }))
  })

  for at, found in answers {
    (id, as_of) = questions[at]
    expect found.map((cell, revival) => (copy cell, copy revival)) == due_for(past, id, as_of)
  }

  expect answers.any(found => not found.is_empty())
}

// ## What the statement costs

test "a warning takes a few rows, whatever the records' shape and past, and the statistics" {
  set_time_limit(2m)
  (grid, analyzed) = (each(effort.grids), each(Analyzed.all))

  counts = test_db.connect(connection => with db.Pool = db.new_pool(), db.Db = connection {
    // Job 43 is reversed by 44, and job 42 is undone by 46, but job 45 is in its way.
    _ = db.execute("""
      insert into edit (id, kind, undoes, author_id, made_at, note)
      select id, case when undoes is null then 'job' else 'undo' end, undoes, 1, now(), ''
      from generate_series(1, 2000) id
      left join (values (44, 43), (46, 42)) undo (id, undoes) using (id)
      """)
    grid.write_history(analyzed)

    db.snapshot(tx => [42, 45].map(job_id => effort.rows_read(edit tx, same => {
      found = find(edit same, access.all_edits(), access.all_changes(), job_id, grid.cells(), 2000)
      expect found.size == if job_id == 45 { grid.cells().size } else { 0 }
    })))
  })

  for count in counts { expect count <= 20 * grid.cells().size }
}
