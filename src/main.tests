// These tests run the real server beside an empty database, on a simulated network and clock.
import random
import sql { Sql }
import tasks
import server/access_test { Customer }
import server/db { Schema }
import server/scenarios { Reply, TestClient, wait }
import server/test_db
import ./later_work
import ./model { Timeline }
import ./scenes/support/jobs { create, delete, job_of, run_job, update_products }
import ./scenes/support/replies { conflicts_in, lists_in }
import ./scenes/support/requests {
  choice, leftovers_of, preview_except, settle_now, undo_except, undo_job,
}
import ./scenes/support/shops {
  Shop, boot, colors, mistake, new_brand, price, set_price, stock_boot, stock_shop, to_zed,
  unlink_boot, wares,
}
import ./scenes/support/tables { all_cells, by_hand, saved_history }
import ./scenes/support/team { admin, hire }

with scenarios
with Keys, KeyChecks = team.secrets()

pub fn with_server(scene: fn()) { test_db.run(main, database.Migrations.steps, scene) }

// Starts on a database that an older build left, which has had that many migrations.
pub fn with_older_database(migrations: Size, rows: Sql, scene: fn()) {
  test_db.run(main, database.Migrations.steps[..migrations], inserts: [rows], scene)
}

// ## Races and failures

test "when two managers undo while colleagues edit, it's undone once and no edit is lost" {
  set_time_limit(5m)
  first = each(0..4)
  with_server(() => {
    (ann, meg, max) = (hire("ann"), hire("meg", :manager), hire("max", :manager))
    stock_shop(ann)
    _ = ann.post("/jobs", mistake)

    replies = tasks.map_index(4, at => match (first + at) % 4 {
      0 => meg.post("/jobs/4/undo", "")
      1 => ann.patch("/catalog/product/boot", `{"attributes":{"color":"tan"}}`)
      2 => ann.post("/catalog/product/hat", `{"name":"Hat","add_categories":["sale"]}`)
      else => max.post("/jobs/4/undo", "")
    })

    expect replies.count(reply => reply.body.contains(`"status":"undone"`)) == 1
    expect replies.count(reply => reply.body.contains(`"status":"already_undone"`)) == 1
    expect ann.get("/catalog/product/boot").body == boot.replace("brown", "tan")

    // The hat either came first and keeps the category, or came too late and was refused.
    hat = replies[(6 - first) % 4].status()
    expect (hat, ann.get("/catalog/category/sale").status()) is (201, 200) | (422, 404)
    expect_sound(saved_history())
  })
}

test "when two jobs on one field are undone at once, the older one's value is gone or warned of" {
  set_time_limit(5m)
  first = each(0..2)
  with_server(() => {
    ann = hire("ann")
    stock_boot(ann)
    ids = [set_price(ann, 1), set_price(ann, 2)]
    replies = tasks.map_index(2, at => undo_job(ids[(first + at) % 2]))
    expect (price(), replies.sum(reply => reply.int_at("revived_count"))) is (100, 0) | (1, 1)
  })
}

test "when managers undo with different excepts at once, each is shown the one undo that was made" {
  set_time_limit(5m)
  first = each(0..3)
  with_server(() => {
    _ = Shop.after_sale()
    replies = tasks.map_index(3, at => undo_except(2, "product/p{(first + at) % 3 + 1}"))
    expect replies.count(reply => reply.text_at("status") == "undone") == 1
    winner = replies.find_where(reply => reply.text_at("status") == "undone") else panic("one did")
    expect replies.all(reply => lists_in(reply) == lists_in(replies[winner]))
    expect wares() == List<Text>.filled_by(4, at => if at == (first + winner) % 3 {
      "red 50"
    } else {
      "brown 100"
    })

    expect_sound(saved_history())
  })
}

// Any of the read's statements may be held up, so that the job is saved just before it.
fn read_during_job(reader: TestClient, path: Str, author: TestClient, job: Str) -> Reply {
  replies = simulate(only: [:slow], () => tasks.map_index(2, at => {
    if at == 0 { reader.get(path) } else { author.post("/jobs", job) }
  }))

  expect replies[1].status() == 201
  replies[0]
}

test "a list of a brand's products never shows one that a job has just moved to another" {
  with_server(() => {
    (ann, bo) = (hire("ann"), hire("bo"))
    stock_shop(ann)
    _ = run_job(ann, [new_brand])
    list = read_during_job(bo, "/catalog/product?brand=acme", ann, job_of([to_zed]))
    expect list.json_at("items") == "[]" or list.json_at("items") == "[{boot}]"
  })
}

test "a read during a job shows what it would just before the job, or just after it" {
  set_time_limit(5m)
  path: Str = each(
    "/catalog/product",
    "/catalog/product?brand=acme",
    "/catalog/product?brand=acme&category=shoes",
    "/catalog/product/boot",
    "/catalog/product/boot/changes",
    "/catalog/brand",
  )

  with_server(() => {
    (ann, bo) = (hire("ann"), hire("bo"))
    stock_shop(ann)
    hat = create("product/hat", `{"name":"Hat"}`)
    before = bo.get(path).body
    during =
      read_during_job(bo, path, ann, job_of([new_brand, to_zed, hat, delete("brand/acme")])).body
    expect during == before or during == bo.get(path).body
  })
}

test "whatever fails, an undo is saved whole or not at all, and can be asked for again" {
  set_time_limit(5m)
  with_server(() => {
    meg = hire("meg", :manager)
    stock_shop(meg)
    original = all_cells()
    _ = meg.post("/jobs", mistake)
    mistaken = all_cells()

    reply = simulate(() => meg.post("/jobs/4/undo", ""))
    now = all_cells()
    expect now == original or (now == mistaken and reply.end is not :status(200))
    expect meg.post("/jobs/4/undo", "").int_at("job.undone_by") == 5
    expect all_cells() == original
  })
}

test "when two managers settle while a colleague edits, it's done once and no edit is lost" {
  set_time_limit(5m)
  first = each(0..3)
  with_server(() => {
    shop = Shop.after_undo()
    replies = tasks.map_index(3, at => match (first + at) % 3 {
      0 => shop.settle("still_wrong")
      1 => shop.bo.patch("/catalog/product/p1", `{"attributes":{"color":"tan"}}`)
      else => admin().post("/jobs/2/leftovers", choice(8, "still_wrong"))
    })

    expect replies.map(reply => reply.status()).sorted() == [200, 200, 201]
    expect colors() == "tan brown brown tan brown tan"
    expect_sound(saved_history())
  })
}

test "whatever fails, a settling is saved whole or not at all, and can be asked for again" {
  set_time_limit(5m)
  with_server(() => {
    shop = Shop.after_undo()
    (left, settled) = (colors(), "brown brown brown tan brown tan")
    reply = simulate(() => shop.settle("still_wrong"))
    now = colors()
    expect now == settled or (now == left and reply.end is not :status(200 | 201))

    wait(10s)  // A write whose client was cut off still runs to its end.
    due = if colors() == left { 2 } else { 0 }
    expect shop.settle("still_wrong").int_at("writes") == due
    expect colors() == settled and test_db.rows("select id from edit").size == 9
  })
}

test "a settling that's sent again with its idempotency key isn't made again, even once it's undone" {
  with_server(() => {
    retrying = Shop.after_undo().meg.with_header("idempotency-key", "k")
    first = retrying.post("/jobs/2/leftovers", choice(8, "still_wrong"))
    _ = undo_job(first.int_at("edit_id"))
    again = retrying.post("/jobs/2/leftovers", choice(8, "still_wrong"))
    expect again.status() == 201 and again.body == first.body
    expect colors() == "red red brown tan brown tan"
  })
}

test "the database itself refuses a dangling link, a field with no record and a second undo" {
  with_server(() => {
    meg = hire("meg", :manager)
    stock_shop(meg)
    _ = meg.post("/jobs", mistake)
    _ = meg.post("/jobs/4/undo", "")
    with db.Pool = db.new_pool(), db.Db = test_db.of_scene() {
      expect db.execute(db.unchecked("delete from cell where key = 'acme'")) fails error.Error {
        cause: :foreign_key("target_exists"),
        ..,
      }

      expect db.execute(
        db.unchecked("delete from cell where key = 'boot' and field = 'exists'")
      ) fails error.Error { cause: :foreign_key("record_exists"), .. }
      expect db.execute(
        db.unchecked("insert into edit values (6, 'undo', 1, now(), '', 4)")
      ) fails error.Error { cause: :duplicate("edit_undoes_key"), .. }
    }
  })
}

test "the database itself refuses a link that doesn't name its target" {
  with_server(() => {
    stock_shop(hire("ann"))
    expect by_hand("update cell set value = 'zed' where field = 'brand'") fails error.Error {
      cause: :constraint("link_names_target"),
      ..,
    }

    expect by_hand(
      "insert into cell values ('product', 'boot', 'categories.sale', 'true')"
    ) fails error.Error { cause: :constraint("link_names_target"), .. }
  })
}

test "the database itself refuses to change or delete any of the history" {
  with_server(() => {
    ann = hire("ann")
    stock_shop(ann)

    // This job writes nothing, so no foreign key holds on to it.
    _ = run_job(ann, [update_products([], `{}`)])
    expect by_hand("delete from edit where id = 4") fails error.Error {
      reason: "it broke the rule edit_is_never_deleted",
      ..,
    }

    expect by_hand("update edit set author_id = 1") fails error.Error {
      reason: "it broke the rule edit_is_never_changed",
      ..,
    }

    expect by_hand("delete from change where edit_id = 3") fails error.Error {
      reason: "it broke the rule change_is_never_deleted",
      ..,
    }

    expect by_hand("update change set before = 'Old'") fails error.Error {
      reason: "it broke the rule change_is_never_changed",
      ..,
    }
  })
}

test "an undo doesn't overwrite an edit that was made behind the service's back" {
  with_server(() => {
    meg = hire("meg", :manager)
    stock_shop(meg)
    _ = meg.post("/jobs", mistake)
    by_hand("update cell set value = 'tan' where field = 'attributes.color'")
    edited = all_cells()

    refused = meg.post("/jobs/4/undo", "")
    expect refused.status() == 409 and refused.text_at("code") == "unrecorded_edit"
    expect refused.text_at("record") == "product/boot"
      and refused.text_at("field") == "attributes.color"
    expect all_cells() == edited and meg.get("/edits").int_at("items.size") == 4

    _ = meg.patch("/catalog/product/boot", `{"attributes":{"color":"tan"}}`)
    expect conflicts_in(meg.post("/jobs/4/undo", "")) == ["boot attributes.color edited 5 meg"]
    expect meg.get("/catalog/product/boot").body == boot.replace("brown", "tan")
  })
}

test "a preview doesn't promise to restore a field that was edited behind the service's back" {
  with_server(() => {
    meg = hire("meg", :manager)
    stock_shop(meg)
    _ = meg.post("/jobs", mistake)
    by_hand("update cell set value = 'tan' where field = 'attributes.color'")
    expect meg.get("/jobs/4/undo").status() == 409
  })
}

// Each of these changes the shop by hand, once its boot is in `sale` and has lost its brand and its
// size. It comes with the field that then stands in the way of an undo, if any does.
const hand_edits: List<(Sql, Text?)> = [
  (
    "update cell set value = 'tan' where field = 'attributes.color'",
    "product/boot attributes.color",
  ),
  ("delete from cell where field = 'attributes.color'", "product/boot attributes.color"),
  (
    "insert into cell values ('product', 'boot', 'attributes.size', '9')",
    "product/boot attributes.size",
  ),
  ("delete from cell where key = 'boot'", "product/boot exists"),
  ("delete from cell where key = 'shoes'", "category/shoes exists"),
  ("insert into cell values ('brand', 'acme', 'exists', 'true')", "brand/acme exists"),
  (
    "insert into cell values ('category', 'sale', 'attributes.ends', 'May')",
    "category/sale attributes.ends",
  ),
  (
    """
      insert into cell values ('product', 'hat', 'exists', 'true', null, null),
        ('product', 'hat', 'categories.sale', 'true', 'category', 'sale')
      """,
    "product/hat categories.sale",
  ),
  ("update cell set value = '1' where field = 'price_cents'", none),
  ("insert into cell values ('category', 'shoes', 'attributes.aisle', '3')", none),
]

test "whatever was changed by hand, a preview and an undo agree, and name what's in the way" {
  set_time_limit(2m)
  (statement, obstacle) = hand_edits[each(0..hand_edits.size)]
  with_server(() => {
    meg = hire("meg", :manager)
    stock_shop(meg)
    _ = meg.post("/jobs", mistake)
    by_hand(statement)
    edited = all_cells()

    (preview, undo) = (meg.get("/jobs/4/undo"), meg.post("/jobs/4/undo", ""))
    if obstacle is some(field) {
      expect undo.status() == 409 and undo.text_at("code") == "unrecorded_edit"
      expect "{undo.text_at("record")} {undo.text_at("field")}" == field
      expect preview.status() == 409 and preview.body == undo.body and all_cells() == edited
    } else {
      expect undo.int_at("restore_count") == 10
      expect preview.json_at("restores") == undo.json_at("restores")
    }
  })
}

test "an edit by hand isn't in an undo's way if its record is excepted" {
  with_server(() => {
    _ = Shop.after_sale()
    by_hand("update cell set value = 'tan' where key = 'p2' and value = 'red'")
    expect undo_except(2, "product/p1").status() == 409
    expect preview_except(2, "product/p2").status() == 200
    expect undo_except(2, "product/p2").int_at("restore_count") == 4
    expect wares() == ["brown 100", "tan 50", "brown 100", "brown 100"]
  })
}

test "settling doesn't overwrite an edit by hand, or write to a record that was deleted by hand" {
  with_server(() => {
    shop = Shop.after_undo()
    list = leftovers_of(2)
    (statement, field): (Sql, Str) = each(
      ("update cell set value = 'tan' where key = 'p2' and value = 'red'", "attributes.color"),
      ("delete from cell where key = 'p2' and value = 'red'", "attributes.color"),
      ("delete from cell where key = 'p2'", "exists"),
    )

    by_hand(statement)
    edited = all_cells()
    refused = shop.settle("still_wrong")
    expect refused.status() == 409 and refused.text_at("code") == "unrecorded_edit"
    expect refused.text_at("record") == "product/p2" and refused.text_at("field") == field
    expect all_cells() == edited and leftovers_of(2).body == list.body
    expect shop.settle("still_wrong", `"except":["product/p2"]`).int_at("writes") == 1
  })
}

test "settling doesn't link to a record that was deleted by hand" {
  with_server(() => {
    ann = hire("ann")
    stock_shop(ann)
    job = run_job(ann, [unlink_boot])
    _ = ann.patch("/catalog/product/boot", `{"brand":null}`)
    _ = undo_job(job)
    by_hand("delete from cell where key = 'acme'")
    refused = settle_now(job)
    expect refused.status() == 409 and refused.text_at("code") == "unrecorded_edit"
    expect refused.text_at("record") == "brand/acme"
  })
}

// ## Access

fn set_up_colleagues(name: Str) -> Customer {
  (manager, editor) = (hire("{name}-manager", :manager), hire(name))
  fields = json.object().text("name", name).finish()
  _ = editor.post("/catalog/brand/{name}", fields)
  _ = editor.patch("/catalog/brand/{name}", fields)
  job = run_job(editor, [create("brand/{name}-zed", `{"name":"Zed"}`)])
  _ = manager.get("/jobs/{job}/undo?except=brand/{name}-zed")
  undone = run_job(editor, [create("brand/{name}-nova", `{"name":"Zed"}`)])
  _ = manager.post("/jobs/{undone}/undo", "")
  _ = manager.get("/jobs/{undone}/leftovers?record=brand/{name}-nova")
  as_of = manager.get("/jobs/{undone}/leftovers").int_at("as_of")
  settling = json.object()
    .int("as_of", as_of)
    .text("state", "changed")
    .text("note", name)
    .text("author", name)
    .text("field", "name")
    .text("record", "brand/{name}-nova")
    .texts("except", ["brand/{name}-nova"])
  _ = manager.post("/jobs/{undone}/leftovers", settling.finish())
  Customer {
    people: [manager, editor],
    refused: [(editor, "/jobs/:id/undo"), (editor, "/jobs/:id/leftovers")],
    staff: [admin()],
    staff_only: ["/accounts/*"],
  }
}

// This finds each route by itself, including any that are added later.
test "each route turns away strangers and lower roles" {
  set_time_limit(5m)
  access_test.run(with_server, set_up_colleagues, [:shared("/*")])
}

// ## Against a model

fn catalog_rows() -> List<Text> {
  all_cells().map(row => row.first_items(4).filter_map(column => copy column).join(" ")).sorted()
}

// Compares a line at a time, so that a failure shows the field that differs.
fn expect_report(reply: Reply, due: model.Report) {
  shown = json.decode<model.Report>(reply.body)
  for at, conflict in due.conflicts {
    expect json.encode(shown.conflicts.get(at)) == json.encode(conflict)
  }

  expect json.encode(shown) == json.encode(due)
}

fn expect_listing(reply: Reply, due: model.Listing) {
  shown = json.decode<model.Listing>(reply.body)
  expect json.encode(shown.items) == json.encode(due.items)
  expect (shown.as_of, shown.counts, shown.by_author) == (due.as_of, due.counts, due.by_author)
}

// The proofs in later_work.stet take this for granted of the history that the server saves. A claim
// is only tried by its own file's tests, so this can't move to support/.
fn expect_sound(history: [List<later_work.Entry>]) {
  claim every entries in history { later_work.is_sound(entries) }
}

fn undo_path(job: Int, except: [Text]) -> Text {
  if except.is_empty() { "/jobs/{job}/undo" } else { "/jobs/{job}/undo?except={except.join(",")}" }
}

test "random edits, undos and settlings give the same catalog and replies as a plain model" {
  set_time_limit(5m)
  var rng = random.new(u64(each(0..model.seed_count))), expected = Timeline {}
  (does_settle, does_spare) = each((false, false), (true, false), (true, true))
  with_server(() => {
    var people = Map<Text, TestClient>(), undone = Map<Int, model.Report>()
    for name in model.editors { people[name] = hire(name) }
    for name in model.managers { people[name] = hire(name, :manager) }

    for _ in 0..if does_settle { model.settling_step_count } else { model.step_count } {
      step = if does_settle {
        expected.random_step(edit rng, does_spare)
      } else {
        expected.now.random_step(edit rng)
      }

      match step {
        :send(author, request, receipt) => {
          expect people[author].call(request.method, request.path, request.body).body == receipt
        }
        :preview(job, except, report) =>
          expect_report(people["meg"].get(undo_path(job, except)), report)
        :undo(manager, job, except, report) => {
          preview = people[manager].get(undo_path(job, except))
          expect_report(preview, report)
          for _ in 0..2 {
            reply = people[manager].post(undo_path(job, except), "")
            expect_report(reply, report)
            expect reply.json_at("conflicts") == preview.json_at("conflicts")  // with their times
          }

          undone[job] = report
        }
        :list(path, listing) => expect_listing(people["meg"].get(path), listing)
        :settle(manager, request, receipt) => {
          reply = people[manager].post(request.path, request.body)
          expect reply.status() == if receipt.writes == 0 { 200 } else { 201 }
          expect json.decode<model.Receipt>(reply.body) == receipt
        }
      }

      expect catalog_rows() == expected.now.rows()
    }

    // Whatever has happened since, undoing a job again only shows what its undo did.
    for job, report in undone {
      expect_report(people["max"].post("/jobs/{job}/undo", ""), report)
    }

    expect catalog_rows() == expected.now.rows()
    expect_sound(saved_history())
  })
}
