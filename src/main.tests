// These tests run the real server beside an empty database, on a simulated network and clock.
import gzip
import random
import sql { Sql }
import tasks
import server/access_test { Customer }
import server/db { Schema }
import server/scenarios { Reply, TestClient, wait }
import server/test_db
import ./later_work
import ./model { Timeline }
import ./scenes/support/jobs { create, delete, job_of, priced, run_job, update, update_products }
import ./scenes/support/replies {
  conflicts_in, items_in, lists_in, revived_in, skipped_in, spared_in,
}
import ./scenes/support/requests {
  choice, leftovers_of, preview_except, preview_job, settle_now, undo_except, undo_job,
}
import ./scenes/support/shops {
  Shop, boot, colors, mistake, new_brand, paint, price, prices, set_price, stock_boot, stock_shop,
  to_acme, to_zed, unlink_boot, wares,
}
import ./scenes/support/tables { all_cells, by_hand, saved_history }
import ./scenes/support/team { admin, hire }

with scenarios
with Keys, KeyChecks = team.secrets()

pub fn with_server(scene: fn()) { test_db.run(main, database.Migrations.steps, scene) }

// Starts on a database that an older build left, which has had that many migrations.
pub fn with_older_database(migrations: Size, rows: Sql, scene: fn()) {
  test_db.run(main, database.Migrations.steps[..migrations], inserts: [rows], scene)
}

// ## Sparing

test "a preview shows the fields that its except would spare, and remembers nothing" {
  with_server(() => {
    _ = Shop.after_sale()
    preview = preview_except(2, "product/p2")
    expect preview.int_at("restore_count") == 4 and preview.int_at("conflict_count") == 0
    expect not preview.json_at("restores").contains("p2") and preview.int_at("spared_count") == 2
    expect preview.json_at("spared")
      == `[{"kind":"product","key":"p2","field":"attributes.color",`
        + `"before_job":"brown","after_job":"red"},`
        + `{"kind":"product","key":"p2","field":"price_cents","before_job":100,"after_job":50}]`

    whole = preview_job(2)
    expect whole.int_at("restore_count") == 6 and spared_in(whole) == []
    expect preview_except(2, "").body == whole.body
  })
}

test "every record in an except counts once, in whatever order and however it's sent" {
  with_server(() => {
    _ = Shop.after_sale()
    for except in [
      "product/p3,product/p1",
      "product%2Fp1%2Cproduct%2Fp3",
      "product/p1&except=product/p3",
      "&except=product/p1,product/p3&except=",
      "product/p3,".repeat(100) + "product/p1",
    ] {
      expect spared_in(preview_except(2, except))
        == ["p1 attributes.color", "p1 price_cents", "p3 attributes.color", "p3 price_cents"]
    }
  })
}

test "spared fields are paged, even after the other lists have run out" {
  with_server(() => {
    _ = Shop.after_sale()
    first = preview_except(2, "product/p1,product/p2,product/p3&limit=4")
    expect first.int_at("restore_count") == 0 and first.int_at("spared_count") == 6
    expect first.int_at("spared.size") == 4 and first.int_at("next_offset") == 4

    second = preview_except(2, "product/p1,product/p2,product/p3&limit=4&offset=4")
    expect second.int_at("spared.size") == 2 and second.text_at("spared.0.key") == "p3"
    expect not second.contains("next_offset")
  })
}

const malformed_excepts: List<Text> = [
  "p2",
  "product/",
  "shelf/p2",
  "product/p2/name",
  "product/p2,",
  ",",
  "product/p1,%20product/p2",
  "product/p1;product/p2",
  "product/p1&except=p2",
  "product/p%FF",
]

test "an except is refused if a record is malformed, or is one that the job wrote nothing to" {
  with_server(() => {
    shop = Shop.after_sale()
    before = all_cells()
    for method in ["GET", "POST"] {
      for except in malformed_excepts {
        expect shop.meg.call(method, "/jobs/2/undo?except={except}", "").status() == 400
      }

      for record in ["product/p4", "product/P2", "brand/p2"] {
        for except in [copy record, "product/p1,{record},product/p9"] {
          refused = shop.meg.call(method, "/jobs/2/undo?except={except}", "")
          expect refused.status() == 400 and refused.text_at("record") == record
        }
      }

      expect shop.ann.call(method, "/jobs/2/undo?except=p2", "").status() == 403
      expect shop.meg.call(method, "/jobs/9/undo?except=product/p2", "").status() == 404
    }

    expect all_cells() == before and preview_job(2).text_at("status") == "preview"
  })
}

test "an except names up to 100 records, even with the longest keys" {
  with_server(() => {
    keys = List.filled_by(101, at => at.zero_pad(64))
    paths = keys.map(key => "category/{key}")
    _ = run_job(admin(), paths.map(path => create(path, `{"name":"C"}`)))
    for method in ["GET", "POST"] {
      expect admin().call(method, "/jobs/1/undo?except={paths.join(",")}", "").status() == 400
      report = admin().call(method, "/jobs/1/undo?except={paths[1..].join(",")}", "")
      expect report.int_at("restore_count") == 2 and report.int_at("spared_count") == 200
    }
  })
}

test "an undo leaves the records in its except, and from then on its report says so" {
  with_server(() => {
    shop = Shop.after_sale()
    preview = preview_except(2, "product/p2")
    undone = shop.meg.post("/jobs/2/undo?except=product/p2,product/p2", "")
    expect undone.text_at("status") == "undone" and lists_in(undone) == lists_in(preview)
    expect wares() == ["brown 100", "red 50", "brown 100", "brown 100"]

    after = all_cells()
    for method in ["GET", "POST"] {
      for query in ["", "?except=product/p4", "?except=product/p1"] {
        again = shop.meg.call(method, "/jobs/2/undo{query}", "")
        expect again.text_at("status") == "already_undone" and lists_in(again) == lists_in(preview)
      }

      expect shop.meg.call(method, "/jobs/2/undo?except=p2", "").status() == 400
    }

    expect items_in(leftovers_of(2)) == []
    expect all_cells() == after and shop.meg.get("/edits").int_at("items.size") == 3
  })
}

test "a job counts as undone, even if everything was spared" {
  with_server(() => {
    _ = Shop.after_sale()
    before = all_cells()
    expect undo_except(2, "product/p1,product/p2,product/p3").int_at("job.undone_by") == 3
    again = undo_job(2)
    expect again.text_at("status") == "already_undone" and again.int_at("spared_count") == 6
    expect all_cells() == before
  })
}

test "an excepted record stays if the job created it, and stays deleted if the job deleted it" {
  with_server(() => {
    ann = hire("ann")
    for key in ["boot", "shoe"] { _ = ann.post("/catalog/product/{key}", `{"name":"P"}`) }
    _ = run_job(ann, [
      create("category/sale", `{"name":"Sale"}`),
      create("category/oops", `{"name":"Oops"}`),
      delete("product/boot"),
      delete("product/shoe"),
    ])

    expect spared_in(undo_except(3, "category/sale,product/boot"))
      == ["sale exists", "sale name", "boot exists", "boot name"]
    expect items_in(ann.get("/catalog/category"), ["key"]) == ["sale"]
    expect items_in(ann.get("/catalog/product"), ["key"]) == ["shoe"]
  })
}

test "a spared product keeps the job's new category, and the other products leave it" {
  with_server(() => {
    ann = hire("ann")
    stock_shop(ann)
    _ = ann.post("/catalog/product/clog", `{"name":"Clog","add_categories":["shoes"]}`)
    job = ann.post("/jobs", mistake).int_at("edit_id")
    mistaken = ann.get("/catalog/product/boot").body

    undone = undo_except(job, "product/boot")
    expect spared_in(undone)[..3] == ["sale exists", "sale name", "boot attributes.color"]
    expect undone.int_at("conflict_count") == 0
      and ann.get("/catalog/product/boot").body == mistaken
    expect ann.get("/catalog/category/sale").text_at("name") == "Sale"
    expect ann.get("/catalog/product/clog").json_at("categories") == `["shoes"]`
    expect ann.get("/catalog/brand/acme").status() == 200
  })
}

test "a brand that's excepted stays deleted, so the links to it are spared" {
  with_server(() => {
    ann = hire("ann")
    stock_shop(ann)
    _ = ann.post("/jobs", mistake)
    expect spared_in(undo_except(4, "brand/acme"))
      == ["acme attributes.country", "acme exists", "acme name", "boot brand"]
    expect ann.get("/catalog/product/boot").body == boot.replace(`"brand":"acme",`, "")
    expect ann.get("/catalog/brand/acme").status() == 404
  })
}

// The boot and the shoe cost 100. Job 3 sets both to 1, and job 4 sets both to `second`.
fn reprice_twice(author: TestClient, second: Int = 2) {
  stock_boot(author)
  _ = author.post("/catalog/product/shoe", `{"name":"Shoe","price_cents":100}`)
  for cents in [1, second] {
    _ = run_job(author, [update_products(["boot", "shoe"], priced(cents))])
  }
}

test "a spared field is still its job's, so an older job's undo leaves it" {
  with_server(() => {
    reprice_twice(hire("ann"))
    _ = undo_except(4, "product/boot")
    expect prices() == ["boot 2", "shoe 1"]
    expect conflicts_in(undo_job(3)) == ["boot price_cents edited 4 ann"]
    expect prices() == ["boot 2", "shoe 100"]
  })
}

test "a spared field isn't revived, until a later job's undo brings its value back" {
  with_server(() => {
    ann = hire("ann")
    reprice_twice(ann)
    _ = undo_job(3)
    expect revived_in(undo_except(4, "product/boot")) == ["shoe price_cents 1 3 100"]
    expect revived_in(undo_job(set_price(ann, 3))) == ["boot price_cents 2 4 1"]
  })
}

test "an excepted record's conflict is a leftover, and its spared field never is" {
  with_server(() => {
    shop = Shop.after_sale()
    _ = shop.bo.patch("/catalog/product/p2", `{"price_cents":70}`)
    undone = undo_except(2, "product/p2")
    expect undone.int_at("restore_count") == 4 and spared_in(undone) == ["p2 attributes.color"]
    expect conflicts_in(undone) == ["p2 price_cents edited 3 bo"]

    parts: List<Str> = ["key", "field", "state"]
    expect items_in(leftovers_of(2), parts) == ["p2 price_cents changed"]
    expect settle_now(2).int_at("writes") == 0 and wares()[1] == "red 70"

    _ = paint(shop.cy, "p2", "tan")
    expect items_in(leftovers_of(2), parts) == ["p2 price_cents changed"]
  })
}

test "a link that was spared for its target's sake isn't a leftover, even once that's back" {
  with_server(() => {
    ann = hire("ann")
    stock_shop(ann)
    _ = ann.post("/jobs", mistake)
    report = undo_except(4, "brand/acme")
    _ = ann.post("/catalog/brand/acme", `{"name":"Acme"}`)
    expect items_in(leftovers_of(4)) == [] and settle_now(4).int_at("writes") == 0
    expect lists_in(preview_job(4)) == lists_in(report)
  })
}

test "a settling can be undone except for a record, which then stays settled" {
  with_server(() => {
    (ann, bo) = (hire("ann"), hire("bo"))
    stock_boot(ann)
    _ = ann.post("/catalog/product/shoe", `{"name":"Shoe","price_cents":100}`)
    _ = run_job(ann, [update_products(["boot", "shoe"], `{"price_cents":1}`)])
    for key in ["boot", "shoe"] { _ = bo.patch("/catalog/product/{key}", `{"price_cents":70}`) }
    _ = undo_job(3)
    settling = settle_now(3, "changed").int_at("edit_id")

    undone = undo_except(settling, "product/boot")
    expect undone.json_at("restores")
      == `[{"kind":"product","key":"shoe","field":"price_cents","from":100,"to":70}]`
    expect spared_in(undone) == ["boot price_cents"] and prices() == ["boot 100", "shoe 70"]
    expect items_in(leftovers_of(3)) == ["boot right", "shoe changed"]
    expect items_in(leftovers_of(settling)) == []
  })
}

test "settling an older job skips a spared value, until someone writes that field again" {
  with_server(() => {
    (ann, bo) = (hire("ann"), hire("bo"))
    stock_boot(ann)
    (a, b) = (set_price(ann, 1), set_price(ann, 2))
    _ = undo_except(b, "product/boot")
    _ = undo_job(a)
    for _ in 0..2 {
      expect items_in(leftovers_of(a)) == ["boot changed"]
      settled = settle_now(a, "changed")
      expect settled.status() == 200 and settled.int_at("writes") == 0 and price() == 2
      expect skipped_in(settled) == ["boot price_cents spared {b} ann"]
      _ = undo_job(set_price(ann, 3))
    }

    _ = bo.patch("/catalog/product/boot", `{"price_cents":70}`)
    expect settle_now(a, "changed").status() == 201 and price() == 100
  })
}

test "settling skips a value that was spared after its as_of" {
  with_server(() => {
    reprice_twice(hire("ann"), second: 1)
    as_of = undo_job(3).int_at("job.undone_by")
    expect items_in(leftovers_of(3)) == ["boot still_wrong", "shoe still_wrong"]
    _ = undo_except(4, "product/boot")
    settled = admin().post("/jobs/3/leftovers", choice(as_of, "still_wrong"))
    expect settled.status() == 201 and settled.int_at("writes") == 1
    expect skipped_in(settled) == ["boot price_cents spared 4 ann"]
    expect prices() == ["boot 1", "shoe 100"]
  })
}

test "settling lists its skips in order, and leaves its own except out of them" {
  with_server(() => {
    (ann, bo) = (hire("ann"), hire("bo"))
    for key in ["boot", "clog", "hat"] {
      _ = ann.post("/catalog/product/{key}", `{"name":"P","price_cents":100}`)
    }

    for cents in [1, 2] {
      _ = run_job(ann, [update_products(["boot", "clog", "hat"], priced(cents))])
    }

    _ = undo_job(4)
    as_of = leftovers_of(4).int_at("as_of")
    _ = bo.patch("/catalog/product/hat", `{"price_cents":70}`)
    _ = undo_except(5, "product/boot,product/clog")

    settled =
      admin().post("/jobs/4/leftovers", choice(as_of, "changed", `"except":["product/clog"]`))
    expect settled.status() == 200 and settled.int_at("writes") == 0
    expect skipped_in(settled) == ["boot price_cents spared 5 ann", "hat price_cents edited 7 bo"]
    expect prices() == ["boot 2", "clog 2", "hat 70"]
  })
}

test "a spared value that was written since as_of is skipped as edited" {
  with_server(() => {
    ann = hire("ann")
    stock_boot(ann)
    (a, _) = (set_price(ann, 1), set_price(ann, 2))
    as_of = undo_job(a).int_at("job.undone_by")
    c = set_price(ann, 3)
    _ = undo_except(c, "product/boot")
    expect skipped_in(admin().post("/jobs/{a}/leftovers", choice(as_of, "changed")))
      == ["boot price_cents edited {c} ann"]
  })
}

test "an excepted record's conflict wasn't spared, even once its value is back" {
  with_server(() => {
    ann = hire("ann")
    stock_boot(ann)
    (a, b, c) = (set_price(ann, 1), set_price(ann, 2), set_price(ann, 3))
    expect spared_in(undo_except(b, "product/boot")) == []
    for id in [c, a] { _ = undo_job(id) }
    expect price() == 2 and skipped_in(settle_now(a, "changed")) == [] and price() == 100
  })
}

test "settling skips a brand's field that was spared for the sake of a link to it" {
  with_server(() => {
    ann = hire("ann")
    stock_shop(ann)
    rename = update("brand/acme", `{"name":"Oops"}`)
    a = run_job(ann, [rename])
    _ = ann.delete("/catalog/brand/acme")
    b = run_job(ann, [create("brand/acme", `{"name":"Zed"}`), to_acme])
    _ = undo_except(b, "product/boot")
    _ = undo_job(a)
    expect skipped_in(settle_now(a, "changed")) == ["acme name spared {b} ann"]
  })
}

test "settling skips a link that was spared for its target's sake, even once that's back" {
  with_server(() => {
    ann = hire("ann")
    stock_shop(ann)
    _ = ann.post("/catalog/brand/zed", `{"name":"Zed"}`)
    a = run_job(ann, [to_zed])
    b = run_job(ann, [delete("brand/zed")])
    _ = undo_except(b, "brand/zed")
    _ = undo_job(a)
    _ = ann.post("/catalog/brand/zed", `{"name":"Zed"}`)
    expect skipped_in(settle_now(a, "changed")) == ["boot brand spared {b} ann"]
  })
}

test "an undo from before there was except has spared nothing" {
  old_history: Sql = """
    insert into edit (id, kind, author_id, made_at, note, undoes) values
      (1, 'job', 1, now(), '', null), (2, 'single', 1, now(), '', null), (3, 'undo', 1, now(), '', 1);
    insert into change (edit_id, kind, key, field, before, after) values
      (1, 'product', 'boot', 'name', 'Boot', 'X'), (1, 'product', 'hat', 'name', 'Hat', 'X'),
      (2, 'product', 'boot', 'name', 'X', 'Y'), (3, 'product', 'hat', 'name', 'X', 'Hat')
    """

  with_older_database(16, old_history, () => {
    report = preview_except(1, "product/hat")
    expect report.int_at("restore_count") == 1 and spared_in(report) == []
    expect items_in(leftovers_of(1)) == ["boot changed"]
  })
}

// ## Slips

test "a preview and an undo refuse a name in the query that they don't take, and say which" {
  with_server(() => {
    shop = Shop.after_sale()
    slips: List<(Text, Text)> = [
      ("exept=product/p2", "exept"),
      ("Except=product/p2", "Except"),
      ("except[]=product/p2", "except[]"),
      ("dry_run=1", "dry_run"),
      ("except=product/p1&product/p2", "product/p2"),
    ]

    for method in ["GET", "POST"] {
      for (query, name) in slips {
        refused = shop.meg.call(method, "/jobs/2/undo?{query}", "")
        expect refused.status() == 400 and refused.text_at("field") == name
        expect shop.bo.call(method, "/jobs/2/undo?{query}", "").status() == 403
        expect shop.meg.call(method, "/jobs/9/undo?{query}", "").status() == 400
      }
    }

    expect prices() == ["p1 50", "p2 50", "p3 50", "p4 100"]
    undone = shop.meg.post("/jobs/2/undo?except=product/p2&limit=1&offset=1", "")
    expect undone.int_at("restore_count") == 4 and undone.int_at("spared_count") == 2
    for method in ["GET", "POST"] {
      expect shop.meg.call(method, "/jobs/2/undo?exept=product/p2", "").status() == 400
    }
  })
}

const stray_bodies: List<Text> = [
  `{"except": ["product/p2"]}`,
  `{"note":"Oops","except":"product/p2"}`,
  `{"except":null}`,
  `{"\u0065xcept":[]}`,
  `{"params":[{"except":"product/p2"}]}`,
  `{"except":["product/p2"],"except":[]}`,
  `{except: ["product/p2"]`,
  `"except=product/p2"`,
  "except=product/p2",
  `{"a":`.repeat(5000) + `{"except":1}` + "}".repeat(5000),
  `{"note":"except"}`,
  `{"exclude": ["product/p2"]}`,
  `{"Except": ["product/p2"]}`,
  `["product/p2"]`,
  "null",
  "yes",
]

test "an undo refuses a body with anything in it, however it's encoded" {
  with_server(() => {
    shop = Shop.after_sale()
    before = all_cells()
    for body in stray_bodies {
      expect shop.meg.post("/jobs/2/undo", body).status() == 400
      expect shop.meg.post("/jobs/2/undo", body, :form).status() == 400
      expect shop.meg.post("/jobs/2/undo?except=product/p2", body, :text).status() == 400
      expect shop.bo.post("/jobs/2/undo", body).status() == 403
      expect shop.meg.post("/jobs/9/undo", body).status() == 400
    }

    except: Str = `{"except": ["product/p2"]}`
    zipping = shop.meg.with_header("content-encoding", "gzip")
    expect zipping.call_with_bytes("POST", "/jobs/2/undo", gzip.compress(except)).status() == 400
    wide = shop.meg.with_header("content-type", "application/json; charset=utf-16")
    utf16 = concat([[0xFF, 0xFE], except.bytes.flat_map(byte => [byte, 0])])
    expect wide.call_with_bytes("POST", "/jobs/2/undo", utf16).status() == 400

    expect all_cells() == before and preview_job(2).text_at("status") == "preview"
    expect shop.meg.post("/jobs/2/undo", each("\{}", "\{ }\n")).int_at("restore_count") == 6
    expect shop.meg.post("/jobs/2/undo", except).status() == 400
  })
}

test "an undo goes ahead just if its body is empty, or is the JSON for an empty object" {
  set_time_limit(2m)
  var rng = random.new(u64(each(0..3)))
  spaces: List<Text> = ["", "", " ", "\t", "\r\n"]
  others: List<Text> = ["", "\{", "}", "\{}", "[]", "x", `"a":1`, ",", "\u{0}", "\u{FEFF}"]
  with_server(() => {
    ann = hire("ann")
    stock_boot(ann)
    for _ in 0..60 {
      parts: List<Str> = if rng.below(5) == 0 { [""] } else { ["", "\{", "", "}", ""] }
      body = parts
        .map(part => {
          if rng.below(6) == 0 { return copy others[rng.below(others.size)] }
          if part.is_empty() { copy spaces[rng.below(spaces.size)] } else { copy part }
        })
        .join("")

      is_bare = body.is_empty()
        or (not body.contains("\u{FEFF}")
          and json.try_decode<Map<Text, Int>>(body) is some(members)
          and members.is_empty())
      job = set_price(ann, 1)
      reply = admin().post("/jobs/{job}/undo", body)
      expect reply.status() == if is_bare { 200 } else { 400 }
      expect (preview_job(job).text_at("status") == "already_undone") == is_bare
    }
  })
}

test "a preview doesn't look at its body, and an undo refuses one that's only whitespace" {
  with_server(() => {
    ann = hire("ann")
    stock_boot(ann)
    job = set_price(ann, 1)
    preview = admin().call("GET", "/jobs/{job}/undo", `{"except": ["product/boot"]}`)
    expect preview.status() == 200 and preview.int_at("restore_count") == 1
    expect spared_in(preview) == []

    refused = admin().post("/jobs/{job}/undo", " ")
    expect refused.status() == 400 and refused.text_at("code") == "bad_except" and price() == 1
  })
}

test "settling and its list refuse a slip in the query or in except, and say what it was" {
  with_server(() => {
    shop = Shop.with_two_leftovers()
    body = choice(5, "changed")
    for (query, name) in [("except=product/p1", "except"), ("record=product/p2", "record")] {
      refused = shop.meg.post("/jobs/2/leftovers?{query}", body)
      expect refused.status() == 400 and refused.text_at("field") == name
    }

    misspelled = shop.meg.post("/jobs/2/leftovers", choice(5, "changed", `"except":["product/P1"]`))
    expect misspelled.status() == 400 and misspelled.text_at("record") == "product/P1"
    for (query, name) in [("autor=bo", "autor"), ("except=product/p1", "except")] {
      refused = leftovers_of(2, query)
      expect refused.status() == 400 and refused.text_at("field") == name
    }

    for method in ["GET", "POST"] {
      expect shop.bo.call(method, "/jobs/2/leftovers?autor=bo", body).status() == 403
      expect shop.meg.call(method, "/jobs/9/leftovers?autor=bo", body).status() == 404
      expect shop.meg.call(method, "/jobs/1/leftovers?autor=bo", body).status() == 409
    }

    expect prices() == ["p1 70", "p2 70", "p3 100", "p4 100"]
    expect shop.meg.get("/edits?autor=bo").status() == 200

    except: Str = `"except":["product/p1","product/p3"]`
    settled = shop.meg.post("/jobs/2/leftovers", choice(5, "changed", except))
    expect settled.status() == 201 and settled.int_at("writes") == 1
    expect prices() == ["p1 70", "p2 100", "p3 100", "p4 100"]
  })
}

// Each name that one of the routes for undoing takes, with a value that changes its reply.
const parameters: List<(Text, Text)> = [
  ("except", "product/p2"),
  ("limit", "1"),
  ("offset", "1"),
  ("as_of", "5"),
  ("state", "right"),
  ("author", "bo"),
  ("field", "name"),
  ("record", "product/p2"),
]

// Returns the name as it is, or with a slip in it.
fn mistyped(edit rng: random.Rng, name: Str) -> Text {
  at = rng.below(name.size)
  extras: List<Text> = ["[]", "[0]", ".0", "s", " ", ";", "?", "=", "&", "%", "é", "\u{0}"]
  match rng.below(10) {
    0 => name[..at] + name[(at + 1)..]
    1 => name[..at] + name[at..].upper_ascii()
    2 => name + extras[rng.below(extras.size)]
    3 => extras[rng.below(extras.size)] + name
    4 => copy name[..at]
    else => copy name
  }
}

// A query, as it's sent and with no needless escapes. `unknown` is its first name that isn't taken.
data DrawnQuery { sent: Text = "", plain: Text = "", unknown: Text? = none }

fn DrawnQuery.draw(edit rng: random.Rng, taken: [Str]) -> DrawnQuery {
  var query = DrawnQuery {}, names = Set<Text>()
  for (proper, value) in parameters {
    if rng.below(if taken.has(proper) { 2 } else { 8 }) > 0 { continue }
    name = mistyped(edit rng, proper)
    if names.has(name) { continue }
    names.add(name)
    if query.unknown is none and not taken.has(name) { query.unknown = name }
    for byte in name.bytes {
      is_escaped = not byte.is_letter() or rng.below(4) == 0
      query.sent.add(if is_escaped { "%{byte.hex(2)}" } else { "{Char(byte)}" })
    }

    query.sent.add("={value}&")
    query.plain.add("{name}={value}&")
  }

  query
}

test "a preview and an undo heed every name in the query, or refuse one and change nothing" {
  var rng = random.new(u64(each(0..3)))
  with_server(() => {
    meg = Shop.after_sale().meg
    for _ in 0..80 {
      query = DrawnQuery.draw(edit rng, ["except", "limit", "offset"])
      path = "/jobs/2/undo?{query.sent}"
      if query.unknown is some(name) {
        for refused in [meg.get(path), meg.post(path, "")] {
          expect refused.status() == 400 and refused.text_at("field") == name
        }
      } else {
        preview = meg.get(path)
        expect preview.status() == 200
          and preview.body == meg.get("/jobs/2/undo?{query.plain}").body
      }
    }

    expect meg.get("/edits/3").status() == 404
  })
}

test "a list of leftovers heeds every name in its query or refuses one, and settling takes none" {
  var rng = random.new(u64(each(0..3)))
  taken: List<Str> = ["as_of", "state", "author", "field", "record", "limit", "offset"]
  with_server(() => {
    meg = Shop.with_two_leftovers().meg
    for _ in 0..80 {
      query = DrawnQuery.draw(edit rng, taken)
      list = leftovers_of(2, query.sent)
      if query.unknown is some(name) {
        expect list.status() == 400 and list.text_at("field") == name
      } else {
        expect list.status() == 200 and list.body == leftovers_of(2, query.plain).body
      }

      stray = DrawnQuery.draw(edit rng, [])
      name = stray.unknown else continue
      refused = meg.post("/jobs/2/leftovers?{stray.sent}", choice(5, "changed"))
      expect refused.status() == 400 and refused.text_at("field") == name
    }

    expect meg.get("/edits/6").status() == 404
  })
}

// ## Races and failures

test "when two managers undo while colleagues edit, it's undone once and no edit is lost" {
  set_time_limit(5m)
  first = each(0..4)
  with_server(() => {
    (ann, meg, max) = (hire("ann"), hire("meg", :manager), hire("max", :manager))
    stock_shop(ann)
    _ = ann.post("/jobs", mistake)

    replies = tasks.map_index(4, at => match (first + at) % 4 {
      0 => meg.post("/jobs/4/undo", "")
      1 => ann.patch("/catalog/product/boot", `{"attributes":{"color":"tan"}}`)
      2 => ann.post("/catalog/product/hat", `{"name":"Hat","add_categories":["sale"]}`)
      else => max.post("/jobs/4/undo", "")
    })

    expect replies.count(reply => reply.body.contains(`"status":"undone"`)) == 1
    expect replies.count(reply => reply.body.contains(`"status":"already_undone"`)) == 1
    expect ann.get("/catalog/product/boot").body == boot.replace("brown", "tan")

    // The hat either came first and keeps the category, or came too late and was refused.
    hat = replies[(6 - first) % 4].status()
    expect (hat, ann.get("/catalog/category/sale").status()) is (201, 200) | (422, 404)
    expect_sound(saved_history())
  })
}

test "when two jobs on one field are undone at once, the older one's value is gone or warned of" {
  set_time_limit(5m)
  first = each(0..2)
  with_server(() => {
    ann = hire("ann")
    stock_boot(ann)
    ids = [set_price(ann, 1), set_price(ann, 2)]
    replies = tasks.map_index(2, at => undo_job(ids[(first + at) % 2]))
    expect (price(), replies.sum(reply => reply.int_at("revived_count"))) is (100, 0) | (1, 1)
  })
}

test "when managers undo with different excepts at once, each is shown the one undo that was made" {
  set_time_limit(5m)
  first = each(0..3)
  with_server(() => {
    _ = Shop.after_sale()
    replies = tasks.map_index(3, at => undo_except(2, "product/p{(first + at) % 3 + 1}"))
    expect replies.count(reply => reply.text_at("status") == "undone") == 1
    winner = replies.find_where(reply => reply.text_at("status") == "undone") else panic("one did")
    expect replies.all(reply => lists_in(reply) == lists_in(replies[winner]))
    expect wares() == List<Text>.filled_by(4, at => if at == (first + winner) % 3 {
      "red 50"
    } else {
      "brown 100"
    })

    expect_sound(saved_history())
  })
}

// Any of the read's statements may be held up, so that the job is saved just before it.
fn read_during_job(reader: TestClient, path: Str, author: TestClient, job: Str) -> Reply {
  replies = simulate(only: [:slow], () => tasks.map_index(2, at => {
    if at == 0 { reader.get(path) } else { author.post("/jobs", job) }
  }))

  expect replies[1].status() == 201
  replies[0]
}

test "a list of a brand's products never shows one that a job has just moved to another" {
  with_server(() => {
    (ann, bo) = (hire("ann"), hire("bo"))
    stock_shop(ann)
    _ = run_job(ann, [new_brand])
    list = read_during_job(bo, "/catalog/product?brand=acme", ann, job_of([to_zed]))
    expect list.json_at("items") == "[]" or list.json_at("items") == "[{boot}]"
  })
}

test "a read during a job shows what it would just before the job, or just after it" {
  set_time_limit(5m)
  path: Str = each(
    "/catalog/product",
    "/catalog/product?brand=acme",
    "/catalog/product?brand=acme&category=shoes",
    "/catalog/product/boot",
    "/catalog/product/boot/changes",
    "/catalog/brand",
  )

  with_server(() => {
    (ann, bo) = (hire("ann"), hire("bo"))
    stock_shop(ann)
    hat = create("product/hat", `{"name":"Hat"}`)
    before = bo.get(path).body
    during =
      read_during_job(bo, path, ann, job_of([new_brand, to_zed, hat, delete("brand/acme")])).body
    expect during == before or during == bo.get(path).body
  })
}

test "whatever fails, an undo is saved whole or not at all, and can be asked for again" {
  set_time_limit(5m)
  with_server(() => {
    meg = hire("meg", :manager)
    stock_shop(meg)
    original = all_cells()
    _ = meg.post("/jobs", mistake)
    mistaken = all_cells()

    reply = simulate(() => meg.post("/jobs/4/undo", ""))
    now = all_cells()
    expect now == original or (now == mistaken and reply.end is not :status(200))
    expect meg.post("/jobs/4/undo", "").int_at("job.undone_by") == 5
    expect all_cells() == original
  })
}

test "when two managers settle while a colleague edits, it's done once and no edit is lost" {
  set_time_limit(5m)
  first = each(0..3)
  with_server(() => {
    shop = Shop.after_undo()
    replies = tasks.map_index(3, at => match (first + at) % 3 {
      0 => shop.settle("still_wrong")
      1 => shop.bo.patch("/catalog/product/p1", `{"attributes":{"color":"tan"}}`)
      else => admin().post("/jobs/2/leftovers", choice(8, "still_wrong"))
    })

    expect replies.map(reply => reply.status()).sorted() == [200, 200, 201]
    expect colors() == "tan brown brown tan brown tan"
    expect_sound(saved_history())
  })
}

test "whatever fails, a settling is saved whole or not at all, and can be asked for again" {
  set_time_limit(5m)
  with_server(() => {
    shop = Shop.after_undo()
    (left, settled) = (colors(), "brown brown brown tan brown tan")
    reply = simulate(() => shop.settle("still_wrong"))
    now = colors()
    expect now == settled or (now == left and reply.end is not :status(200 | 201))

    wait(10s)  // A write whose client was cut off still runs to its end.
    due = if colors() == left { 2 } else { 0 }
    expect shop.settle("still_wrong").int_at("writes") == due
    expect colors() == settled and test_db.rows("select id from edit").size == 9
  })
}

test "a settling that's sent again with its idempotency key isn't made again, even once it's undone" {
  with_server(() => {
    retrying = Shop.after_undo().meg.with_header("idempotency-key", "k")
    first = retrying.post("/jobs/2/leftovers", choice(8, "still_wrong"))
    _ = undo_job(first.int_at("edit_id"))
    again = retrying.post("/jobs/2/leftovers", choice(8, "still_wrong"))
    expect again.status() == 201 and again.body == first.body
    expect colors() == "red red brown tan brown tan"
  })
}

test "the database itself refuses a dangling link, a field with no record and a second undo" {
  with_server(() => {
    meg = hire("meg", :manager)
    stock_shop(meg)
    _ = meg.post("/jobs", mistake)
    _ = meg.post("/jobs/4/undo", "")
    with db.Pool = db.new_pool(), db.Db = test_db.of_scene() {
      expect db.execute(db.unchecked("delete from cell where key = 'acme'")) fails error.Error {
        cause: :foreign_key("target_exists"),
        ..,
      }

      expect db.execute(
        db.unchecked("delete from cell where key = 'boot' and field = 'exists'")
      ) fails error.Error { cause: :foreign_key("record_exists"), .. }
      expect db.execute(
        db.unchecked("insert into edit values (6, 'undo', 1, now(), '', 4)")
      ) fails error.Error { cause: :duplicate("edit_undoes_key"), .. }
    }
  })
}

test "the database itself refuses a link that doesn't name its target" {
  with_server(() => {
    stock_shop(hire("ann"))
    expect by_hand("update cell set value = 'zed' where field = 'brand'") fails error.Error {
      cause: :constraint("link_names_target"),
      ..,
    }

    expect by_hand(
      "insert into cell values ('product', 'boot', 'categories.sale', 'true')"
    ) fails error.Error { cause: :constraint("link_names_target"), .. }
  })
}

test "the database itself refuses to change or delete any of the history" {
  with_server(() => {
    ann = hire("ann")
    stock_shop(ann)

    // This job writes nothing, so no foreign key holds on to it.
    _ = run_job(ann, [update_products([], `{}`)])
    expect by_hand("delete from edit where id = 4") fails error.Error {
      reason: "it broke the rule edit_is_never_deleted",
      ..,
    }

    expect by_hand("update edit set author_id = 1") fails error.Error {
      reason: "it broke the rule edit_is_never_changed",
      ..,
    }

    expect by_hand("delete from change where edit_id = 3") fails error.Error {
      reason: "it broke the rule change_is_never_deleted",
      ..,
    }

    expect by_hand("update change set before = 'Old'") fails error.Error {
      reason: "it broke the rule change_is_never_changed",
      ..,
    }
  })
}

test "an undo doesn't overwrite an edit that was made behind the service's back" {
  with_server(() => {
    meg = hire("meg", :manager)
    stock_shop(meg)
    _ = meg.post("/jobs", mistake)
    by_hand("update cell set value = 'tan' where field = 'attributes.color'")
    edited = all_cells()

    refused = meg.post("/jobs/4/undo", "")
    expect refused.status() == 409 and refused.text_at("code") == "unrecorded_edit"
    expect refused.text_at("record") == "product/boot"
      and refused.text_at("field") == "attributes.color"
    expect all_cells() == edited and meg.get("/edits").int_at("items.size") == 4

    _ = meg.patch("/catalog/product/boot", `{"attributes":{"color":"tan"}}`)
    expect conflicts_in(meg.post("/jobs/4/undo", "")) == ["boot attributes.color edited 5 meg"]
    expect meg.get("/catalog/product/boot").body == boot.replace("brown", "tan")
  })
}

test "a preview doesn't promise to restore a field that was edited behind the service's back" {
  with_server(() => {
    meg = hire("meg", :manager)
    stock_shop(meg)
    _ = meg.post("/jobs", mistake)
    by_hand("update cell set value = 'tan' where field = 'attributes.color'")
    expect meg.get("/jobs/4/undo").status() == 409
  })
}

// Each of these changes the shop by hand, once its boot is in `sale` and has lost its brand and its
// size. It comes with the field that then stands in the way of an undo, if any does.
const hand_edits: List<(Sql, Text?)> = [
  (
    "update cell set value = 'tan' where field = 'attributes.color'",
    "product/boot attributes.color",
  ),
  ("delete from cell where field = 'attributes.color'", "product/boot attributes.color"),
  (
    "insert into cell values ('product', 'boot', 'attributes.size', '9')",
    "product/boot attributes.size",
  ),
  ("delete from cell where key = 'boot'", "product/boot exists"),
  ("delete from cell where key = 'shoes'", "category/shoes exists"),
  ("insert into cell values ('brand', 'acme', 'exists', 'true')", "brand/acme exists"),
  (
    "insert into cell values ('category', 'sale', 'attributes.ends', 'May')",
    "category/sale attributes.ends",
  ),
  (
    """
      insert into cell values ('product', 'hat', 'exists', 'true', null, null),
        ('product', 'hat', 'categories.sale', 'true', 'category', 'sale')
      """,
    "product/hat categories.sale",
  ),
  ("update cell set value = '1' where field = 'price_cents'", none),
  ("insert into cell values ('category', 'shoes', 'attributes.aisle', '3')", none),
]

test "whatever was changed by hand, a preview and an undo agree, and name what's in the way" {
  set_time_limit(2m)
  (statement, obstacle) = hand_edits[each(0..hand_edits.size)]
  with_server(() => {
    meg = hire("meg", :manager)
    stock_shop(meg)
    _ = meg.post("/jobs", mistake)
    by_hand(statement)
    edited = all_cells()

    (preview, undo) = (meg.get("/jobs/4/undo"), meg.post("/jobs/4/undo", ""))
    if obstacle is some(field) {
      expect undo.status() == 409 and undo.text_at("code") == "unrecorded_edit"
      expect "{undo.text_at("record")} {undo.text_at("field")}" == field
      expect preview.status() == 409 and preview.body == undo.body and all_cells() == edited
    } else {
      expect undo.int_at("restore_count") == 10
      expect preview.json_at("restores") == undo.json_at("restores")
    }
  })
}

test "an edit by hand isn't in an undo's way if its record is excepted" {
  with_server(() => {
    _ = Shop.after_sale()
    by_hand("update cell set value = 'tan' where key = 'p2' and value = 'red'")
    expect undo_except(2, "product/p1").status() == 409
    expect preview_except(2, "product/p2").status() == 200
    expect undo_except(2, "product/p2").int_at("restore_count") == 4
    expect wares() == ["brown 100", "tan 50", "brown 100", "brown 100"]
  })
}

test "settling doesn't overwrite an edit by hand, or write to a record that was deleted by hand" {
  with_server(() => {
    shop = Shop.after_undo()
    list = leftovers_of(2)
    (statement, field): (Sql, Str) = each(
      ("update cell set value = 'tan' where key = 'p2' and value = 'red'", "attributes.color"),
      ("delete from cell where key = 'p2' and value = 'red'", "attributes.color"),
      ("delete from cell where key = 'p2'", "exists"),
    )

    by_hand(statement)
    edited = all_cells()
    refused = shop.settle("still_wrong")
    expect refused.status() == 409 and refused.text_at("code") == "unrecorded_edit"
    expect refused.text_at("record") == "product/p2" and refused.text_at("field") == field
    expect all_cells() == edited and leftovers_of(2).body == list.body
    expect shop.settle("still_wrong", `"except":["product/p2"]`).int_at("writes") == 1
  })
}

test "settling doesn't link to a record that was deleted by hand" {
  with_server(() => {
    ann = hire("ann")
    stock_shop(ann)
    job = run_job(ann, [unlink_boot])
    _ = ann.patch("/catalog/product/boot", `{"brand":null}`)
    _ = undo_job(job)
    by_hand("delete from cell where key = 'acme'")
    refused = settle_now(job)
    expect refused.status() == 409 and refused.text_at("code") == "unrecorded_edit"
    expect refused.text_at("record") == "brand/acme"
  })
}

// ## Access

fn set_up_colleagues(name: Str) -> Customer {
  (manager, editor) = (hire("{name}-manager", :manager), hire(name))
  fields = json.object().text("name", name).finish()
  _ = editor.post("/catalog/brand/{name}", fields)
  _ = editor.patch("/catalog/brand/{name}", fields)
  job = run_job(editor, [create("brand/{name}-zed", `{"name":"Zed"}`)])
  _ = manager.get("/jobs/{job}/undo?except=brand/{name}-zed")
  undone = run_job(editor, [create("brand/{name}-nova", `{"name":"Zed"}`)])
  _ = manager.post("/jobs/{undone}/undo", "")
  _ = manager.get("/jobs/{undone}/leftovers?record=brand/{name}-nova")
  as_of = manager.get("/jobs/{undone}/leftovers").int_at("as_of")
  settling = json.object()
    .int("as_of", as_of)
    .text("state", "changed")
    .text("note", name)
    .text("author", name)
    .text("field", "name")
    .text("record", "brand/{name}-nova")
    .texts("except", ["brand/{name}-nova"])
  _ = manager.post("/jobs/{undone}/leftovers", settling.finish())
  Customer {
    people: [manager, editor],
    refused: [(editor, "/jobs/:id/undo"), (editor, "/jobs/:id/leftovers")],
    staff: [admin()],
    staff_only: ["/accounts/*"],
  }
}

// This finds each route by itself, including any that are added later.
test "each route turns away strangers and lower roles" {
  set_time_limit(5m)
  access_test.run(with_server, set_up_colleagues, [:shared("/*")])
}

// ## Against a model

fn catalog_rows() -> List<Text> {
  all_cells().map(row => row.first_items(4).filter_map(column => copy column).join(" ")).sorted()
}

// Compares a line at a time, so that a failure shows the field that differs.
fn expect_report(reply: Reply, due: model.Report) {
  shown = json.decode<model.Report>(reply.body)
  for at, conflict in due.conflicts {
    expect json.encode(shown.conflicts.get(at)) == json.encode(conflict)
  }

  expect json.encode(shown) == json.encode(due)
}

fn expect_listing(reply: Reply, due: model.Listing) {
  shown = json.decode<model.Listing>(reply.body)
  expect json.encode(shown.items) == json.encode(due.items)
  expect (shown.as_of, shown.counts, shown.by_author) == (due.as_of, due.counts, due.by_author)
}

// The proofs in later_work.stet take this for granted of the history that the server saves. A claim
// is only tried by its own file's tests, so this can't move to support/.
fn expect_sound(history: [List<later_work.Entry>]) {
  claim every entries in history { later_work.is_sound(entries) }
}

fn undo_path(job: Int, except: [Text]) -> Text {
  if except.is_empty() { "/jobs/{job}/undo" } else { "/jobs/{job}/undo?except={except.join(",")}" }
}

test "random edits, undos and settlings give the same catalog and replies as a plain model" {
  set_time_limit(5m)
  var rng = random.new(u64(each(0..model.seed_count))), expected = Timeline {}
  (does_settle, does_spare) = each((false, false), (true, false), (true, true))
  with_server(() => {
    var people = Map<Text, TestClient>(), undone = Map<Int, model.Report>()
    for name in model.editors { people[name] = hire(name) }
    for name in model.managers { people[name] = hire(name, :manager) }

    for _ in 0..if does_settle { model.settling_step_count } else { model.step_count } {
      step = if does_settle {
        expected.random_step(edit rng, does_spare)
      } else {
        expected.now.random_step(edit rng)
      }

      match step {
        :send(author, request, receipt) => {
          expect people[author].call(request.method, request.path, request.body).body == receipt
        }
        :preview(job, except, report) =>
          expect_report(people["meg"].get(undo_path(job, except)), report)
        :undo(manager, job, except, report) => {
          preview = people[manager].get(undo_path(job, except))
          expect_report(preview, report)
          for _ in 0..2 {
            reply = people[manager].post(undo_path(job, except), "")
            expect_report(reply, report)
            expect reply.json_at("conflicts") == preview.json_at("conflicts")  // with their times
          }

          undone[job] = report
        }
        :list(path, listing) => expect_listing(people["meg"].get(path), listing)
        :settle(manager, request, receipt) => {
          reply = people[manager].post(request.path, request.body)
          expect reply.status() == if receipt.writes == 0 { 200 } else { 201 }
          expect json.decode<model.Receipt>(reply.body) == receipt
        }
      }

      expect catalog_rows() == expected.now.rows()
    }

    // Whatever has happened since, undoing a job again only shows what its undo did.
    for job, report in undone {
      expect_report(people["max"].post("/jobs/{job}/undo", ""), report)
    }

    expect catalog_rows() == expected.now.rows()
    expect_sound(saved_history())
  })
}
