// Requests that are sent at the same time.
import keys { KeyChecks }
import tasks
import server/scenarios { Reply, TestClient }
import /src/later_work
import /src/main { with_server }
import ./support/jobs { create, delete, job_of, run_job }
import ./support/replies { lists_in }
import ./support/requests { choice, undo_except, undo_job }
import ./support/shops {
  Shop, boot, colors, mistake, new_brand, price, set_price, stock_boot, stock_shop, to_zed, wares,
}
import ./support/tables { saved_history }
import ./support/team { admin, hire }

with scenarios
with Keys, KeyChecks = team.secrets()

// ## Writers

// The proofs in later_work.stet take this for granted of the history that the server saves. A claim
// is only tried by its own file's tests, so main.tests has this too, and support/ can't.
fn expect_sound(history: [List<later_work.Entry>]) {
  claim every entries in history { later_work.is_sound(entries) }
}

test "when two managers undo while colleagues edit, it's undone once and no edit is lost" {
  set_time_limit(5m)
  first = each(0..4)
  with_server(() => {
    (ann, meg, max) = (hire("ann"), hire("meg", :manager), hire("max", :manager))
    stock_shop(ann)
    _ = ann.post("/jobs", mistake)

    replies = tasks.map_index(4, at => match (first + at) % 4 {
      0 => meg.post("/jobs/4/undo", "")
      1 => ann.patch("/catalog/product/boot", `{"attributes":{"color":"tan"}}`)
      2 => ann.post("/catalog/product/hat", `{"name":"Hat","add_categories":["sale"]}`)
      else => max.post("/jobs/4/undo", "")
    })

    expect replies.count(reply => reply.body.contains(`"status":"undone"`)) == 1
    expect replies.count(reply => reply.body.contains(`"status":"already_undone"`)) == 1
    expect ann.get("/catalog/product/boot").body == boot.replace("brown", "tan")

    // The hat either came first and keeps the category, or came too late and was refused.
    hat = replies[(6 - first) % 4].status()
    expect (hat, ann.get("/catalog/category/sale").status()) is (201, 200) | (422, 404)
    expect_sound(saved_history())
  })
}

test "when two jobs on one field are undone at once, the older one's value is gone or warned of" {
  set_time_limit(5m)
  first = each(0..2)
  with_server(() => {
    ann = hire("ann")
    stock_boot(ann)
    ids = [set_price(ann, 1), set_price(ann, 2)]
    replies = tasks.map_index(2, at => undo_job(ids[(first + at) % 2]))
    expect (price(), replies.sum(reply => reply.int_at("revived_count"))) is (100, 0) | (1, 1)
  })
}

test "when managers undo with different excepts at once, each is shown the one undo that was made" {
  set_time_limit(5m)
  first = each(0..3)
  with_server(() => {
    _ = Shop.after_sale()
    replies = tasks.map_index(3, at => undo_except(2, "product/p{(first + at) % 3 + 1}"))
    expect replies.count(reply => reply.text_at("status") == "undone") == 1
    winner = replies.find_where(reply => reply.text_at("status") == "undone") else panic("one did")
    expect replies.all(reply => lists_in(reply) == lists_in(replies[winner]))
    expect wares() == List<Text>.filled_by(4, at => if at == (first + winner) % 3 {
      "red 50"
    } else {
      "brown 100"
    })

    expect_sound(saved_history())
  })
}

test "when two managers settle while a colleague edits, it's done once and no edit is lost" {
  set_time_limit(5m)
  first = each(0..3)
  with_server(() => {
    shop = Shop.after_undo()
    replies = tasks.map_index(3, at => match (first + at) % 3 {
      0 => shop.settle("still_wrong")
      1 => shop.bo.patch("/catalog/product/p1", `{"attributes":{"color":"tan"}}`)
      else => admin().post("/jobs/2/leftovers", choice(8, "still_wrong"))
    })

    expect replies.map(reply => reply.status()).sorted() == [200, 200, 201]
    expect colors() == "tan brown brown tan brown tan"
    expect_sound(saved_history())
  })
}

// ## Readers

// Any of the read's statements may be held up, so that the job is saved just before it.
fn read_during_job(reader: TestClient, path: Str, author: TestClient, job: Str) -> Reply {
  replies = simulate(only: [:slow], () => tasks.map_index(2, at => {
    if at == 0 { reader.get(path) } else { author.post("/jobs", job) }
  }))

  expect replies[1].status() == 201
  replies[0]
}

test "a list of a brand's products never shows one that a job has just moved to another" {
  with_server(() => {
    (ann, bo) = (hire("ann"), hire("bo"))
    stock_shop(ann)
    _ = run_job(ann, [new_brand])
    list = read_during_job(bo, "/catalog/product?brand=acme", ann, job_of([to_zed]))
    expect list.json_at("items") == "[]" or list.json_at("items") == "[{boot}]"
  })
}

test "a read during a job shows what it would just before the job, or just after it" {
  set_time_limit(5m)
  path: Str = each(
    "/catalog/product",
    "/catalog/product?brand=acme",
    "/catalog/product?brand=acme&category=shoes",
    "/catalog/product/boot",
    "/catalog/product/boot/changes",
    "/catalog/brand",
  )

  with_server(() => {
    (ann, bo) = (hire("ann"), hire("bo"))
    stock_shop(ann)
    hat = create("product/hat", `{"name":"Hat"}`)
    before = bo.get(path).body
    during =
      read_during_job(bo, path, ann, job_of([new_brand, to_zed, hat, delete("brand/acme")])).body
    expect during == before or during == bo.get(path).body
  })
}
