// Undoing a job except for some records, and what becomes of the values that are spared.
import keys { KeyChecks }
import sql { Sql }
import server/scenarios { TestClient }
import /src/main { with_server, with_older_database }
import ./support/jobs { create, delete, priced, run_job, update, update_products }
import ./support/replies { conflicts_in, items_in, lists_in, revived_in, skipped_in, spared_in }
import ./support/requests {
  choice, leftovers_of, preview_except, preview_job, settle_now, undo_except, undo_job,
}
import ./support/shops {
  Shop, boot, mistake, paint, price, prices, set_price, stock_boot, stock_shop, to_acme, to_zed,
  wares,
}
import ./support/tables { all_cells }
import ./support/team { admin, hire }

with scenarios
with Keys, KeyChecks = team.secrets()

// The boot and the shoe cost 100. Job 3 sets both to 1, and job 4 sets both to `second`.
fn reprice_twice(author: TestClient, second: Int = 2) {
  stock_boot(author)
  _ = author.post("/catalog/product/shoe", `{"name":"Shoe","price_cents":100}`)
  for cents in [1, second] {
    _ = run_job(author, [update_products(["boot", "shoe"], priced(cents))])
  }
}

// ## An undo with an except

test "a preview shows the fields that its except would spare, and remembers nothing" {
  with_server(() => {
    _ = Shop.after_sale()
    preview = preview_except(2, "product/p2")
    expect preview.int_at("restore_count") == 4 and preview.int_at("conflict_count") == 0
    expect not preview.json_at("restores").contains("p2") and preview.int_at("spared_count") == 2
    expect preview.json_at("spared")
      == `[{"kind":"product","key":"p2","field":"attributes.color",`
        + `"before_job":"brown","after_job":"red"},`
        + `{"kind":"product","key":"p2","field":"price_cents","before_job":100,"after_job":50}]`

    whole = preview_job(2)
    expect whole.int_at("restore_count") == 6 and spared_in(whole) == []
    expect preview_except(2, "").body == whole.body
  })
}

test "every record in an except counts once, in whatever order and however it's sent" {
  with_server(() => {
    _ = Shop.after_sale()
    for except in [
      "product/p3,product/p1",
      "product%2Fp1%2Cproduct%2Fp3",
      "product/p1&except=product/p3",
      "&except=product/p1,product/p3&except=",
      "product/p3,".repeat(100) + "product/p1",
    ] {
      expect spared_in(preview_except(2, except))
        == ["p1 attributes.color", "p1 price_cents", "p3 attributes.color", "p3 price_cents"]
    }
  })
}

test "spared fields are paged, even after the other lists have run out" {
  with_server(() => {
    _ = Shop.after_sale()
    first = preview_except(2, "product/p1,product/p2,product/p3&limit=4")
    expect first.int_at("restore_count") == 0 and first.int_at("spared_count") == 6
    expect first.int_at("spared.size") == 4 and first.int_at("next_offset") == 4

    second = preview_except(2, "product/p1,product/p2,product/p3&limit=4&offset=4")
    expect second.int_at("spared.size") == 2 and second.text_at("spared.0.key") == "p3"
    expect not second.contains("next_offset")
  })
}

test "an undo leaves the records in its except, and from then on its report says so" {
  with_server(() => {
    shop = Shop.after_sale()
    preview = preview_except(2, "product/p2")
    undone = shop.meg.post("/jobs/2/undo?except=product/p2,product/p2", "")
    expect undone.text_at("status") == "undone" and lists_in(undone) == lists_in(preview)
    expect wares() == ["brown 100", "red 50", "brown 100", "brown 100"]

    after = all_cells()
    for method in ["GET", "POST"] {
      for query in ["", "?except=product/p4", "?except=product/p1"] {
        again = shop.meg.call(method, "/jobs/2/undo{query}", "")
        expect again.text_at("status") == "already_undone" and lists_in(again) == lists_in(preview)
      }

      expect shop.meg.call(method, "/jobs/2/undo?except=p2", "").status() == 400
    }

    expect items_in(leftovers_of(2)) == []
    expect all_cells() == after and shop.meg.get("/edits").int_at("items.size") == 3
  })
}

test "a job counts as undone, even if everything was spared" {
  with_server(() => {
    _ = Shop.after_sale()
    before = all_cells()
    expect undo_except(2, "product/p1,product/p2,product/p3").int_at("job.undone_by") == 3
    again = undo_job(2)
    expect again.text_at("status") == "already_undone" and again.int_at("spared_count") == 6
    expect all_cells() == before
  })
}

test "an undo from before there was except has spared nothing" {
  old_history: Sql = """
    insert into edit (id, kind, author_id, made_at, note, undoes) values
      (1, 'job', 1, now(), '', null), (2, 'single', 1, now(), '', null), (3, 'undo', 1, now(), '', 1);
    insert into change (edit_id, kind, key, field, before, after) values
      (1, 'product', 'boot', 'name', 'Boot', 'X'), (1, 'product', 'hat', 'name', 'Hat', 'X'),
      (2, 'product', 'boot', 'name', 'X', 'Y'), (3, 'product', 'hat', 'name', 'X', 'Hat')
    """

  with_older_database(16, old_history, () => {
    report = preview_except(1, "product/hat")
    expect report.int_at("restore_count") == 1 and spared_in(report) == []
    expect items_in(leftovers_of(1)) == ["boot changed"]
  })
}

// ## Links

test "an excepted record stays if the job created it, and stays deleted if the job deleted it" {
  with_server(() => {
    ann = hire("ann")
    for key in ["boot", "shoe"] { _ = ann.post("/catalog/product/{key}", `{"name":"P"}`) }
    _ = run_job(ann, [
      create("category/sale", `{"name":"Sale"}`),
      create("category/oops", `{"name":"Oops"}`),
      delete("product/boot"),
      delete("product/shoe"),
    ])

    expect spared_in(undo_except(3, "category/sale,product/boot"))
      == ["sale exists", "sale name", "boot exists", "boot name"]
    expect items_in(ann.get("/catalog/category"), ["key"]) == ["sale"]
    expect items_in(ann.get("/catalog/product"), ["key"]) == ["shoe"]
  })
}

test "a spared product keeps the job's new category, and the other products leave it" {
  with_server(() => {
    ann = hire("ann")
    stock_shop(ann)
    _ = ann.post("/catalog/product/clog", `{"name":"Clog","add_categories":["shoes"]}`)
    job = ann.post("/jobs", mistake).int_at("edit_id")
    mistaken = ann.get("/catalog/product/boot").body

    undone = undo_except(job, "product/boot")
    expect spared_in(undone)[..3] == ["sale exists", "sale name", "boot attributes.color"]
    expect undone.int_at("conflict_count") == 0
      and ann.get("/catalog/product/boot").body == mistaken
    expect ann.get("/catalog/category/sale").text_at("name") == "Sale"
    expect ann.get("/catalog/product/clog").json_at("categories") == `["shoes"]`
    expect ann.get("/catalog/brand/acme").status() == 200
  })
}

test "a brand that's excepted stays deleted, so the links to it are spared" {
  with_server(() => {
    ann = hire("ann")
    stock_shop(ann)
    _ = ann.post("/jobs", mistake)
    expect spared_in(undo_except(4, "brand/acme"))
      == ["acme attributes.country", "acme exists", "acme name", "boot brand"]
    expect ann.get("/catalog/product/boot").body == boot.replace(`"brand":"acme",`, "")
    expect ann.get("/catalog/brand/acme").status() == 404
  })
}

// ## Later undos and leftovers

test "a spared field is still its job's, so an older job's undo leaves it" {
  with_server(() => {
    reprice_twice(hire("ann"))
    _ = undo_except(4, "product/boot")
    expect prices() == ["boot 2", "shoe 1"]
    expect conflicts_in(undo_job(3)) == ["boot price_cents edited 4 ann"]
    expect prices() == ["boot 2", "shoe 100"]
  })
}

test "a spared field isn't revived, until a later job's undo brings its value back" {
  with_server(() => {
    ann = hire("ann")
    reprice_twice(ann)
    _ = undo_job(3)
    expect revived_in(undo_except(4, "product/boot")) == ["shoe price_cents 1 3 100"]
    expect revived_in(undo_job(set_price(ann, 3))) == ["boot price_cents 2 4 1"]
  })
}

test "an excepted record's conflict is a leftover, and its spared field never is" {
  with_server(() => {
    shop = Shop.after_sale()
    _ = shop.bo.patch("/catalog/product/p2", `{"price_cents":70}`)
    undone = undo_except(2, "product/p2")
    expect undone.int_at("restore_count") == 4 and spared_in(undone) == ["p2 attributes.color"]
    expect conflicts_in(undone) == ["p2 price_cents edited 3 bo"]

    parts: List<Str> = ["key", "field", "state"]
    expect items_in(leftovers_of(2), parts) == ["p2 price_cents changed"]
    expect settle_now(2).int_at("writes") == 0 and wares()[1] == "red 70"

    _ = paint(shop.cy, "p2", "tan")
    expect items_in(leftovers_of(2), parts) == ["p2 price_cents changed"]
  })
}

test "a link that was spared for its target's sake isn't a leftover, even once that's back" {
  with_server(() => {
    ann = hire("ann")
    stock_shop(ann)
    _ = ann.post("/jobs", mistake)
    report = undo_except(4, "brand/acme")
    _ = ann.post("/catalog/brand/acme", `{"name":"Acme"}`)
    expect items_in(leftovers_of(4)) == [] and settle_now(4).int_at("writes") == 0
    expect lists_in(preview_job(4)) == lists_in(report)
  })
}

test "a settling can be undone except for a record, which then stays settled" {
  with_server(() => {
    (ann, bo) = (hire("ann"), hire("bo"))
    stock_boot(ann)
    _ = ann.post("/catalog/product/shoe", `{"name":"Shoe","price_cents":100}`)
    _ = run_job(ann, [update_products(["boot", "shoe"], `{"price_cents":1}`)])
    for key in ["boot", "shoe"] { _ = bo.patch("/catalog/product/{key}", `{"price_cents":70}`) }
    _ = undo_job(3)
    settling = settle_now(3, "changed").int_at("edit_id")

    undone = undo_except(settling, "product/boot")
    expect undone.json_at("restores")
      == `[{"kind":"product","key":"shoe","field":"price_cents","from":100,"to":70}]`
    expect spared_in(undone) == ["boot price_cents"] and prices() == ["boot 100", "shoe 70"]
    expect items_in(leftovers_of(3)) == ["boot right", "shoe changed"]
    expect items_in(leftovers_of(settling)) == []
  })
}

// ## Settling an older job

test "settling an older job skips a spared value, until someone writes that field again" {
  with_server(() => {
    (ann, bo) = (hire("ann"), hire("bo"))
    stock_boot(ann)
    (a, b) = (set_price(ann, 1), set_price(ann, 2))
    _ = undo_except(b, "product/boot")
    _ = undo_job(a)
    for _ in 0..2 {
      expect items_in(leftovers_of(a)) == ["boot changed"]
      settled = settle_now(a, "changed")
      expect settled.status() == 200 and settled.int_at("writes") == 0 and price() == 2
      expect skipped_in(settled) == ["boot price_cents spared {b} ann"]
      _ = undo_job(set_price(ann, 3))
    }

    _ = bo.patch("/catalog/product/boot", `{"price_cents":70}`)
    expect settle_now(a, "changed").status() == 201 and price() == 100
  })
}

test "settling skips a value that was spared after its as_of" {
  with_server(() => {
    reprice_twice(hire("ann"), second: 1)
    as_of = undo_job(3).int_at("job.undone_by")
    expect items_in(leftovers_of(3)) == ["boot still_wrong", "shoe still_wrong"]
    _ = undo_except(4, "product/boot")
    settled = admin().post("/jobs/3/leftovers", choice(as_of, "still_wrong"))
    expect settled.status() == 201 and settled.int_at("writes") == 1
    expect skipped_in(settled) == ["boot price_cents spared 4 ann"]
    expect prices() == ["boot 1", "shoe 100"]
  })
}

test "settling lists its skips in order, and leaves its own except out of them" {
  with_server(() => {
    (ann, bo) = (hire("ann"), hire("bo"))
    for key in ["boot", "clog", "hat"] {
      _ = ann.post("/catalog/product/{key}", `{"name":"P","price_cents":100}`)
    }

    for cents in [1, 2] {
      _ = run_job(ann, [update_products(["boot", "clog", "hat"], priced(cents))])
    }

    _ = undo_job(4)
    as_of = leftovers_of(4).int_at("as_of")
    _ = bo.patch("/catalog/product/hat", `{"price_cents":70}`)
    _ = undo_except(5, "product/boot,product/clog")

    settled =
      admin().post("/jobs/4/leftovers", choice(as_of, "changed", `"except":["product/clog"]`))
    expect settled.status() == 200 and settled.int_at("writes") == 0
    expect skipped_in(settled) == ["boot price_cents spared 5 ann", "hat price_cents edited 7 bo"]
    expect prices() == ["boot 2", "clog 2", "hat 70"]
  })
}

test "a spared value that was written since as_of is skipped as edited" {
  with_server(() => {
    ann = hire("ann")
    stock_boot(ann)
    (a, _) = (set_price(ann, 1), set_price(ann, 2))
    as_of = undo_job(a).int_at("job.undone_by")
    c = set_price(ann, 3)
    _ = undo_except(c, "product/boot")
    expect skipped_in(admin().post("/jobs/{a}/leftovers", choice(as_of, "changed")))
      == ["boot price_cents edited {c} ann"]
  })
}

test "an excepted record's conflict wasn't spared, even once its value is back" {
  with_server(() => {
    ann = hire("ann")
    stock_boot(ann)
    (a, b, c) = (set_price(ann, 1), set_price(ann, 2), set_price(ann, 3))
    expect spared_in(undo_except(b, "product/boot")) == []
    for id in [c, a] { _ = undo_job(id) }
    expect price() == 2 and skipped_in(settle_now(a, "changed")) == [] and price() == 100
  })
}

test "settling skips a brand's field that was spared for the sake of a link to it" {
  with_server(() => {
    ann = hire("ann")
    stock_shop(ann)
    rename = update("brand/acme", `{"name":"Oops"}`)
    a = run_job(ann, [rename])
    _ = ann.delete("/catalog/brand/acme")
    b = run_job(ann, [create("brand/acme", `{"name":"Zed"}`), to_acme])
    _ = undo_except(b, "product/boot")
    _ = undo_job(a)
    expect skipped_in(settle_now(a, "changed")) == ["acme name spared {b} ann"]
  })
}

test "settling skips a link that was spared for its target's sake, even once that's back" {
  with_server(() => {
    ann = hire("ann")
    stock_shop(ann)
    _ = ann.post("/catalog/brand/zed", `{"name":"Zed"}`)
    a = run_job(ann, [to_zed])
    b = run_job(ann, [delete("brand/zed")])
    _ = undo_except(b, "brand/zed")
    _ = undo_job(a)
    _ = ann.post("/catalog/brand/zed", `{"name":"Zed"}`)
    expect skipped_in(settle_now(a, "changed")) == ["boot brand spared {b} ann"]
  })
}
