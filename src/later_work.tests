import fake_net
import random
import server/db { Schema }
import server/test_db
import ./database
import ./effort
import ./random_past { Past }

with fake_net.Network = test_db.network(),
  Net = fake_net.FakeNet {},
  test_db.TestDb = test_db.new(database.Migrations.steps)

// ## The statement against its definition

// What the statement returned for a job, given the edits up to `as_of`.
data Answer { job_id: Int, as_of: AsOf, found: Later }

fn Past.found_for(self, edit tx: Tx, job_id: Int, as_of: AsOf) -> Later {
  find(edit tx, access.all_edits(), access.all_changes(), job_id, @job(job_id), as_of)
}

// Asks about each job, as of the end of its life and of some earlier moments.
fn Past.ask(self, edit tx: Tx) -> List<Answer> {
  var answers = List<Answer>()
  for job in @edits.filter(row => row.kind == "job") {
    end = if @edits.first_where(row => row.undoes == job.id) is some(undo) {
      undo.id - 1
    } else {
      @edits.size
    }

    for as_of in job.id..=end {
      if (end - as_of) % 4 != 0 { continue }
      found = @found_for(edit tx, job.id, as_of)
      answers.push(Answer { job_id: job.id, as_of, found })
    }
  }

  answers
}

test "the statement finds enough of the later work, and nothing that isn't later work" {
  set_time_limit(2m)
  var rng = random.new(u64(each(0..16))), past = Past {}
  for _ in 0..30 { past.add_random_edit(edit rng) }

  answers = test_db.connect(connection => with db.Pool = db.new_pool(), db.Db = connection {
    db.transaction(tx => past.insert(edit tx))
    db.snapshot(tx => past.ask(edit tx))
  })

  for Answer { job_id, as_of, found } in answers {
    (job, all) = (past.job(job_id), all_in(past.as_of(as_of), job_id))
    claim reversal.is_enough(job, all, found)
  }
}

test "the statement finds the work since any edit, even a job that has been undone since" {
  set_time_limit(2m)
  var rng = random.new(u64(each(0..8))), past = Past {}
  for _ in 0..30 { past.add_random_edit(edit rng) }

  // Each edit comes with the cells of one that's no later, as a settling's `as_of` does.
  questions = past.edits.map(row => (row.id, past.job(1 + rng.below(row.id))))
  answers = test_db.connect(connection => with db.Pool = db.new_pool(), db.Db = connection {
    db.transaction(tx => past.insert(edit tx))
    db.snapshot(tx => questions.map(((since, job)) => {
      find(edit tx, access.all_edits(), access.all_changes(), since, job, moments.now)
    }))
  })

  for at, (since, job) in questions {
    (all, found) = (all_in(past.history, since), answers[at])
    claim reversal.is_enough(job, all, found)
  }
}

test "a cell's standing write is its latest that's neither an undo's nor was reversed" {
  set_time_limit(2m)
  var rng = random.new(u64(each(0..8))), past = Past {}
  for _ in 0..60 { past.add_random_edit(edit rng) }

  found = test_db.connect(connection => with db.Pool = db.new_pool(), db.Db = connection {
    db.transaction(tx => past.insert(edit tx))
    db.snapshot(tx => {
      standing_writes(edit tx, access.all_edits(), access.all_changes(), past.history.keys())
    })
  })

  for cell, entries in past.history {
    due = entries.last_where(entry => {
      entry.undoes is none and not entries.any(other => other.undoes == entry.edit_id)
    })

    expect found.get(cell)?.edit_id == due?.edit_id
  }
}

// ## What the statement costs

test "however much is done later, a plan is given enough, and at most three writes for each cell" {
  set_time_limit(2m)
  var rng = random.new(u64(each(0..8))), past = Past {}
  for at in 0..30 {
    if at >= 10 and rng.below(2) == 0 {
      past.add_random_growth(edit rng)
    } else {
      past.add_random_edit(edit rng)
    }
  }

  answers = test_db.connect(connection => with db.Pool = db.new_pool(), db.Db = connection {
    db.transaction(tx => past.insert(edit tx))
    db.snapshot(tx => past.ask(edit tx))
  })

  for Answer { job_id, as_of, found } in answers {
    (job, all) = (past.job(job_id), all_in(past.as_of(as_of), job_id))
    claim reversal.is_enough(job, all, found)
    expect found.size <= 3 * job.size
  }
}

// Later jobs that create records which a random history never has, and link them to others.
fn add_unrelated_work(edit tx: Tx) {
  tx.execute("""
    insert into edit (id, kind, author_id, made_at, note)
    select id, 'job', 1, now(), '' from generate_series(101, 105) id
    """)
  tx.execute("""
    insert into change (edit_id, kind, key, field, after, target_kind, target_key)
    select id, 'product', 'other' || number, cell.*
    from generate_series(101, 105) id, generate_series(1, 2000) number, (values
      ('exists', 'true', null, null),
      ('name', 'Other', null, null),
      ('brand', 'other', 'brand', 'other')) cell
    """)
}

test "finding a job's later work doesn't read the work on other records" {
  set_time_limit(2m)
  var rng = random.new(u64(each(0..3))), past = Past {}
  for _ in 0..30 { past.add_random_edit(edit rng) }

  jobs = past.edits.filter(row => row.kind == "job")
  counts = test_db.connect(connection => with db.Pool = db.new_pool(), db.Db = connection {
    db.transaction(tx => past.insert(edit tx))
    db.transaction(tx => add_unrelated_work(edit tx))

    // Postgres soon does this by itself. Until then, it may scan the rows that it doesn't know of.
    effort.analyze()
    db.snapshot(tx => jobs.map(job => effort.rows_read(edit tx, same => {
      _ = past.found_for(edit same, job.id, moments.now)
    })))
  })

  own_rows = past.history.values().sum(entries => entries.size) + past.edits.size
  for count in counts { expect count <= 20 * own_rows }
}
