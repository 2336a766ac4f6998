// A scene runs the real server beside an empty database, on a simulated network and clock. The two
// here cover every route. The rest are in scenes/, by subject, and their helpers in
// scenes/support/.
import random
import sql { Sql }
import server/access_test { Customer }
import server/db { Schema }
import server/scenarios { Reply, TestClient }
import server/test_db
import ./later_work
import ./model { Timeline }
import ./scenes/support/jobs { create, run_job }
import ./scenes/support/tables { all_cells, saved_history }
import ./scenes/support/team { admin, hire }

with scenarios
with Keys, KeyChecks = team.secrets()

pub fn with_server(scene: fn()) { test_db.run(main, database.Migrations.steps, scene) }

// Starts on a database that an older build left, which has had that many migrations.
pub fn with_older_database(migrations: Size, rows: Sql, scene: fn()) {
  test_db.run(main, database.Migrations.steps[..migrations], inserts: [rows], scene)
}

// ## Access

fn set_up_colleagues(name: Str) -> Customer {
  (manager, editor) = (hire("{name}-manager", :manager), hire(name))
  fields = json.object().text("name", name).finish()
  _ = editor.post("/catalog/brand/{name}", fields)
  _ = editor.patch("/catalog/brand/{name}", fields)
  job = run_job(editor, [create("brand/{name}-zed", `{"name":"Zed"}`)])
  _ = manager.get("/jobs/{job}/undo?except=brand/{name}-zed")
  undone = run_job(editor, [create("brand/{name}-nova", `{"name":"Zed"}`)])
  _ = manager.post("/jobs/{undone}/undo", "")
  _ = manager.get("/jobs/{undone}/leftovers?record=brand/{name}-nova")
  as_of = manager.get("/jobs/{undone}/leftovers").int_at("as_of")
  settling = json.object()
    .int("as_of", as_of)
    .text("state", "changed")
    .text("note", name)
    .text("author", name)
    .text("field", "name")
    .text("record", "brand/{name}-nova")
    .texts("except", ["brand/{name}-nova"])
  _ = manager.post("/jobs/{undone}/leftovers", settling.finish())
  Customer {
    people: [manager, editor],
    refused: [(editor, "/jobs/:id/undo"), (editor, "/jobs/:id/leftovers")],
    staff: [admin()],
    staff_only: ["/accounts/*"],
  }
}

// This finds each route by itself, including any that are added later.
test "each route turns away strangers and lower roles" {
  set_time_limit(5m)
  access_test.run(with_server, set_up_colleagues, [:shared("/*")])
}

// ## Against a model

fn catalog_rows() -> List<Text> {
  all_cells().map(row => row.first_items(4).filter_map(column => copy column).join(" ")).sorted()
}

// Compares a line at a time, so that a failure shows the field that differs.
fn expect_report(reply: Reply, due: model.Report) {
  shown = json.decode<model.Report>(reply.body)
  for at, conflict in due.conflicts {
    expect json.encode(shown.conflicts.get(at)) == json.encode(conflict)
  }

  expect json.encode(shown) == json.encode(due)
}

fn expect_listing(reply: Reply, due: model.Listing) {
  shown = json.decode<model.Listing>(reply.body)
  expect json.encode(shown.items) == json.encode(due.items)
  expect (shown.as_of, shown.counts, shown.by_author) == (due.as_of, due.counts, due.by_author)
}

// The proofs in later_work.stet take this for granted of the history that the server saves. A claim
// is only tried by its own file's tests, so scenes/races.tests has this too.
fn expect_sound(history: [List<later_work.Entry>]) {
  claim every entries in history { later_work.is_sound(entries) }
}

fn undo_path(job: Int, except: [Text]) -> Text {
  if except.is_empty() { "/jobs/{job}/undo" } else { "/jobs/{job}/undo?except={except.join(",")}" }
}

test "random edits, undos and settlings give the same catalog and replies as a plain model" {
  set_time_limit(5m)
  var rng = random.new(u64(each(0..model.seed_count))), expected = Timeline {}
  (does_settle, does_spare) = each((false, false), (true, false), (true, true))
  with_server(() => {
    var people = Map<Text, TestClient>(), undone = Map<Int, model.Report>()
    for name in model.editors { people[name] = hire(name) }
    for name in model.managers { people[name] = hire(name, :manager) }

    for _ in 0..if does_settle { model.settling_step_count } else { model.step_count } {
      step = if does_settle {
        expected.random_step(edit rng, does_spare)
      } else {
        expected.now.random_step(edit rng)
      }

      match step {
        :send(author, request, receipt) => {
          expect people[author].call(request.method, request.path, request.body).body == receipt
        }
        :preview(job, except, report) =>
          expect_report(people["meg"].get(undo_path(job, except)), report)
        :undo(manager, job, except, report) => {
          preview = people[manager].get(undo_path(job, except))
          expect_report(preview, report)
          for _ in 0..2 {
            reply = people[manager].post(undo_path(job, except), "")
            expect_report(reply, report)
            expect reply.json_at("conflicts") == preview.json_at("conflicts")  // with their times
          }

          undone[job] = report
        }
        :list(path, listing) => expect_listing(people["meg"].get(path), listing)
        :settle(manager, request, receipt) => {
          reply = people[manager].post(request.path, request.body)
          expect reply.status() == if receipt.writes == 0 { 200 } else { 201 }
          expect json.decode<model.Receipt>(reply.body) == receipt
        }
      }

      expect catalog_rows() == expected.now.rows()
    }

    // Whatever has happened since, undoing a job again only shows what its undo did.
    for job, report in undone {
      expect_report(people["max"].post("/jobs/{job}/undo", ""), report)
    }

    expect catalog_rows() == expected.now.rows()
    expect_sound(saved_history())
  })
}
