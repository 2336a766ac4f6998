// Crashes, lost replies, and requests that are sent again.
import keys { KeyChecks }
import server/scenarios { wait }
import server/test_db
import /src/main { with_server }
import ./support/requests { choice, undo_job }
import ./support/shops { Shop, colors, mistake, stock_shop }
import ./support/tables { all_cells }
import ./support/team { hire }

with scenarios
with Keys, KeyChecks = team.secrets()

test "whatever fails, an undo is saved whole or not at all, and can be asked for again" {
  set_time_limit(5m)
  with_server(() => {
    meg = hire("meg", :manager)
    stock_shop(meg)
    original = all_cells()
    _ = meg.post("/jobs", mistake)
    mistaken = all_cells()

    reply = simulate(() => meg.post("/jobs/4/undo", ""))
    now = all_cells()
    expect now == original or (now == mistaken and reply.end is not :status(200))
    expect meg.post("/jobs/4/undo", "").int_at("job.undone_by") == 5
    expect all_cells() == original
  })
}

test "whatever fails, a settling is saved whole or not at all, and can be asked for again" {
  set_time_limit(5m)
  with_server(() => {
    shop = Shop.after_undo()
    (left, settled) = (colors(), "brown brown brown tan brown tan")
    reply = simulate(() => shop.settle("still_wrong"))
    now = colors()
    expect now == settled or (now == left and reply.end is not :status(200 | 201))

    wait(10s)  // A write whose client was cut off still runs to its end.
    due = if colors() == left { 2 } else { 0 }
    expect shop.settle("still_wrong").int_at("writes") == due
    expect colors() == settled and test_db.rows("select id from edit").size == 9
  })
}

test "a settling that's sent again with its idempotency key isn't made again, even once it's undone" {
  with_server(() => {
    retrying = Shop.after_undo().meg.with_header("idempotency-key", "k")
    first = retrying.post("/jobs/2/leftovers", choice(8, "still_wrong"))
    _ = undo_job(first.int_at("edit_id"))
    again = retrying.post("/jobs/2/leftovers", choice(8, "still_wrong"))
    expect again.status() == 201 and again.body == first.body
    expect colors() == "red red brown tan brown tan"
  })
}

test "a job that's sent again with its idempotency key runs once, even if a reply is lost" {
  with_server(() => {
    ann = hire("ann")
    stock_shop(ann)
    retrying = ann.with_header("idempotency-key", "k")
    _ = simulate(only: [:lost_reply], () => retrying.post("/jobs", mistake))
    expect retrying.post("/jobs", mistake).int_at("edit_id") == 4
    expect test_db.rows("select id from edit").size == 4
  })
}
