// Putting leftovers back. sparing.tests has the spared values that this has to skip.
import json
import keys { KeyChecks }
import server/scenarios
import /src/main { with_server }
import ./support/jobs { create, delete, run_job, update }
import ./support/replies { items_in, skipped_in }
import ./support/requests { choice, leftovers_of, preview_job, settle_now, undo_job }
import ./support/shops {
  Shop, boot, colors, paint, paint_all, price, set_price, stock_boot, stock_shop, to_zed,
}
import ./support/tables { all_cells }
import ./support/team { admin, hire }

with scenarios
with Keys, KeyChecks = team.secrets()

test "settling puts the chosen fields back as one job, and a repeat writes nothing" {
  with_server(() => {
    shop = Shop.after_undo()
    (list, report) = (leftovers_of(2), preview_job(2))
    settled = shop.settle("still_wrong", `"note":"Form repeats"`)
    expect settled.status() == 201
    expect settled.body
      == `{"edit_id":9,"writes":2,"revived_count":0,"skipped_count":0,"skipped":[]}`
    expect colors() == "brown brown brown tan brown tan"

    job = shop.bo.get("/edits/9")
    expect job.text_at("kind") == "job" and job.text_at("author") == "meg"
    expect job.int_at("settles") == 2 and job.text_at("note") == "Form repeats"
    expect shop.bo.get("/edits").json_at("items.0") == job.body
    expect leftovers_of(2).json_at("items.0.last_edit") == job.body
    expect leftovers_of(2).int_at("counts.right") == 3
    expect leftovers_of(2, "as_of=8").body == list.body and preview_job(2).body == report.body

    again = shop.settle("still_wrong")
    expect again.status() == 200 and again.int_at("writes") == 0 and not again.contains("edit_id")
    expect skipped_in(again)
      == ["p1 attributes.color edited 9 meg", "p2 attributes.color edited 9 meg"]
    expect again.json_at("skipped.0.later_edit") == job.body
    expect shop.bo.get("/edits/10").status() == 404
  })
}

test "settling skips what was saved since the list, and leaves what only matches since" {
  with_server(() => {
    shop = Shop.after_undo()
    newest = paint(shop.bo, "p1", "red")
    _ = paint(shop.cy, "p4", "red")
    settled = shop.settle("still_wrong")
    expect settled.int_at("writes") == 1 and colors() == "red brown brown red brown tan"
    expect skipped_in(settled) == ["p1 attributes.color edited {newest} bo"]
  })
}

test "a job that was run and undone since the list isn't in the way" {
  with_server(() => {
    shop = Shop.after_undo()
    _ = undo_job(paint_all(shop.ann, ["p1"], "blue"))
    expect skipped_in(shop.settle("still_wrong")) == []
    expect colors() == "brown brown brown tan brown tan"
  })
}

test "the undo of a job that the list showed is in the way, even if that job is its as_of" {
  with_server(() => {
    shop = Shop.after_undo()
    job = paint_all(shop.ann, ["p1"], "blue")
    as_of = if each(true, false) { job } else { paint(shop.bo, "p6", "tan") }
    _ = undo_job(job)
    expect skipped_in(shop.meg.post("/jobs/2/leftovers", choice(as_of, "changed")))
      == ["p1 attributes.color edited {as_of + 1} admin"]
    expect colors() == "red red brown brown brown tan"
  })
}

test "settling can leave records out or pick one, and can itself be undone" {
  with_server(() => {
    shop = Shop.after_undo()
    expect skipped_in(shop.settle("still_wrong", `"except":["product/p2"]`)) == []
    expect colors() == "brown red brown tan brown tan"
    for filter in [`"author":"bo"`, `"field":"name"`, `"record":"product/p1"`] {
      expect shop.settle("changed", filter).body
        == `{"writes":0,"revived_count":0,"skipped_count":0,"skipped":[]}`
    }

    second = shop.settle("changed", `"record":"product/p4"`).int_at("edit_id")
    expect colors() == "brown red brown brown brown tan"

    undone = undo_job(second)
    expect undone.int_at("job.settles") == 2 and colors() == "brown red brown tan brown tan"
    expect items_in(leftovers_of(2, "state=changed"), ["key", "last_edit.id"])
      == ["p4 {undone.int_at("job.undone_by")}"]
  })
}

test "jobs that were undone oldest first are settled newest first, with a warning on the way" {
  with_server(() => {
    ann = hire("ann")
    stock_boot(ann)
    (a, b, c) = (set_price(ann, 1), set_price(ann, 2), set_price(ann, 3))
    for id in [a, b, c] { _ = undo_job(id) }
    expect price() == 2 and items_in(leftovers_of(a)) == ["boot changed"]
    expect items_in(leftovers_of(b), ["field", "state", "revives.id"])
      == ["price_cents still_wrong {a}"]
    expect items_in(leftovers_of(c)) == []

    expect settle_now(b).int_at("revived_count") == 1 and price() == 1
    list = leftovers_of(a)
    expect items_in(list) == ["boot still_wrong"] and not list.contains("revives")
    expect settle_now(a).int_at("revived_count") == 0 and price() == 100
  })
}

test "a settling counts its revived writes as things stand, and not as they were listed" {
  with_server(() => {
    ann = hire("ann")
    stock_boot(ann)
    (a, b, _) = (set_price(ann, 1), set_price(ann, 2), set_price(ann, 2))
    as_of = undo_job(b).int_at("job.undone_by")
    _ = undo_job(a)
    settled = admin().post("/jobs/{b}/leftovers", choice(as_of, "still_wrong"))
    expect settled.int_at("revived_count") == 1 and price() == 1
  })
}

test "a filter that's empty in a query, or null in a settling, is left out" {
  with_server(() => {
    (ann, bo) = (hire("ann"), hire("bo"))
    stock_boot(ann)
    job = set_price(ann, 1)
    _ = bo.patch("/catalog/product/boot", `{"price_cents":70}`)
    as_of = undo_job(job).int_at("job.undone_by")
    list = leftovers_of(job, "state=&author=&field=&record=")
    expect list.body == leftovers_of(job).body and items_in(list) == ["boot changed"]

    nulls: Str = `"author":null,"field":null,"record":null`
    settled = admin().post("/jobs/{job}/leftovers", choice(as_of, "changed", nulls))
    expect settled.status() == 201 and settled.int_at("writes") == 1 and price() == 100
  })
}

test "a link is blocked while its old target is missing, and skipped if that goes again" {
  with_server(() => {
    (ann, bo, cy) = (hire("ann"), hire("bo"), hire("cy"))
    stock_shop(ann)
    _ = ann.post("/catalog/brand/zed", `{"name":"Zed"}`)
    job = run_job(ann, [to_zed])
    _ = bo.delete("/catalog/brand/acme")
    _ = undo_job(job)
    parts: List<Str> = ["key", "field", "state", "last_edit.id"]
    expect items_in(leftovers_of(job), parts) == ["boot brand blocked {job}"]

    as_of = bo.post("/catalog/brand/acme", `{"name":"Acme"}`).int_at("edit_id")
    expect items_in(leftovers_of(job), parts) == ["boot brand still_wrong {job}"]
    is_deleted_again = each(false, true)
    if is_deleted_again { _ = cy.delete("/catalog/brand/acme") }

    settled = admin().post("/jobs/{job}/leftovers", choice(as_of, "still_wrong"))
    if is_deleted_again {
      expect settled.status() == 200
      expect skipped_in(settled) == ["boot brand target_deleted {as_of + 1} cy"]
      expect ann.get("/catalog/product/boot").body == boot.replace("acme", "zed")
    } else {
      expect settled.status() == 201 and ann.get("/catalog/product/boot").body == boot
    }
  })
}

test "a new record's fields are blocked, and those of a record that was made again aren't" {
  with_server(() => {
    (ann, bo) = (hire("ann"), hire("bo"))
    stock_boot(ann)
    job = run_job(ann, [create("brand/nova", `{"name":"Nova"}`), delete("product/boot")])
    _ = bo.post("/catalog/product/boot", `{"name":"Clog","brand":"nova"}`)
    _ = undo_job(job)
    expect items_in(leftovers_of(job), ["key", "field", "state"]) == [
      "nova exists blocked",
      "nova name blocked",
      "boot exists right",
      "boot name changed",
      "boot price_cents still_wrong",
    ]

    expect settle_now(job).int_at("writes") == 1
    expect ann.get("/catalog/product/boot").body
      == `{"key":"boot","name":"Clog","price_cents":100,"brand":"nova",`
        + `"categories":[],"attributes":{}}`
  })
}

test "settling lists its first 1,000 skips, and takes an except of any length that a job could" {
  set_time_limit(2m)
  with_server(() => {
    ann = hire("ann")
    stock_boot(ann)
    attributes = json.encode(Map.of_pairs(List.filled_by(1001, at => ("a{at.zero_pad(4)}", "x"))))
    fields = `{"attributes":` + attributes + "}"
    keys = List.filled_by(1200, at => at.zero_pad(64))
    brands = keys.map(key => create("brand/{key}", `{"name":"B"}`))
    job = run_job(ann, [update("product/boot", fields)] + brands)
    _ = ann.patch("/catalog/product/boot", fields)
    as_of = undo_job(job).int_at("job.undone_by")
    _ = ann.patch("/catalog/product/boot", fields)

    others = json.encode(List.filled_by(10_000, at => "brand/{keys[at % keys.size]}"))
    settled =
      admin().post("/jobs/{job}/leftovers", choice(as_of, "still_wrong", `"except":` + others))
    expect settled.int_at("skipped_count") == 1001 and settled.int_at("skipped.size") == 1000
    expect settled.text_at("skipped.999.field") == "attributes.a0999"
  })
}

test "settling is only for a manager, an undone job, and fields that are wrong or changed" {
  with_server(() => {
    shop = Shop.after_undo()
    before = all_cells()
    expect shop.bo.post("/jobs/2/leftovers", choice(8, "still_wrong")).status() == 403
    for body in [choice(8, "still_wrong"), "\{}"] {
      standing = shop.meg.post("/jobs/1/leftovers", body)
      expect standing.status() == 409 and standing.text_at("code") == "not_undone"
      for id in [3, 8, 9] {
        expect shop.meg.post("/jobs/{id}/leftovers", body).status() == 404
      }
    }

    bad_bodies: List<Text> = [
      `{"state":"still_wrong"}`,
      `{"as_of":8}`,
      choice(2, "still_wrong"),
      choice(7, "still_wrong"),
      choice(9, "still_wrong"),
      choice(8, "blocked"),
      choice(8, "right"),
      choice(8, "wrong"),
      choice(8, "still_wrong", `"except":["p2"]`),
      choice(8, "still_wrong", `"record":"p2"`),
      choice(8, "still_wrong", `"record":""`),
      choice(8, "still_wrong", `"exept":["product/p2"]`),
      choice(8, "still_wrong", "\"note\":\"{"x".repeat(1001)}\""),
    ]

    for body in bad_bodies {
      expect shop.meg.post("/jobs/2/leftovers", body).status() == 400
    }

    expect all_cells() == before and shop.meg.get("/edits/9").status() == 404
  })
}
