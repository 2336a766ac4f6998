// Listing what an undo had to leave.
import keys { KeyChecks }
import server/scenarios
import /src/main { with_server }
import ./support/jobs { create, delete, run_job }
import ./support/replies { items_in }
import ./support/requests { leftovers_of, preview_job, undo_job }
import ./support/shops { Shop, paint, paint_all, set_price, stock_boot }
import ./support/tables { all_cells, by_hand }
import ./support/team { hire }

with scenarios
with Keys, KeyChecks = team.secrets()

test "the leftovers are the fields that a job changed and its undo left, as they stand now" {
  with_server(() => {
    shop = Shop.after_undo()
    before = all_cells()
    list = shop.meg.get("/jobs/2/leftovers")
    expect list.int_at("as_of") == 8 and not list.contains("next_offset")
    expect items_in(list) == ["p1 still_wrong", "p2 still_wrong", "p3 right", "p4 changed"]
    expect list.json_at("items.3")
      == `{"kind":"product","key":"p4","field":"attributes.color","before_job":"brown",`
        + `"after_job":"red","value":"tan","last_edit":`
        + preview_job(2).json_at("conflicts.3.later_edit")
        + `,"state":"changed"}`
    expect all_cells() == before and shop.meg.get("/edits").int_at("items.size") == 8
  })
}

test "leftovers are counted by state and by author, over all that the filters match" {
  with_server(() => {
    _ = Shop.after_undo()
    list = leftovers_of(2, "limit=1")
    expect list.json_at("counts") == `{"right":1,"blocked":0,"still_wrong":2,"changed":1}`
    expect list.json_at("by_author")
      == `{"bo":{"right":0,"blocked":0,"still_wrong":2,"changed":0},`
        + `"cy":{"right":1,"blocked":0,"still_wrong":0,"changed":1}}`

    narrow = leftovers_of(2, "author=cy&state=changed")
    one_changed: Str = `{"right":0,"blocked":0,"still_wrong":0,"changed":1}`
    expect items_in(narrow) == ["p4 changed"] and narrow.json_at("counts") == one_changed
    expect narrow.json_at("by_author") == `{"cy":` + one_changed + "}"
    expect items_in(leftovers_of(2, "record=product/p2&field=attributes.color"))
      == ["p2 still_wrong"]
    expect items_in(leftovers_of(2, "author=cy&offset=1")) == ["p4 changed"]
  })
}

test "a filter matches exactly, and one that matches nothing is no error" {
  with_server(() => {
    _ = Shop.after_undo()
    for query in [
      "author=nobody",
      "author=Bo",
      "author=bo&state=changed",
      "state=blocked",
      "field=attributes",
      "field=attributes.Color",
      "record=product/p",
      "record=brand/p1",
    ] {
      expect leftovers_of(2, query).body
        == `{"as_of":8,"counts":{"right":0,"blocked":0,"still_wrong":0,"changed":0},`
          + `"by_author":{},"items":[]}`
    }

    expect leftovers_of(2, "state=wrong").status() == 400
    for record in ["p2", "product/", "/p2", "shelf/p2", "product/p2/name", "product/p%202"] {
      expect leftovers_of(2, "record={record}").status() == 400
    }
  })
}

test "a list's pages agree while people work, down to the edits that they name" {
  with_server(() => {
    shop = Shop.after_undo()
    job = paint_all(shop.ann, ["p2", "p4"], "blue")
    (whole, first) = (leftovers_of(2), leftovers_of(2, "limit=3"))
    expect first.int_at("as_of") == job and first.int_at("next_offset") == 3

    _ = undo_job(job)
    _ = shop.bo.delete("/catalog/product/p1")
    second = leftovers_of(2, "limit=3&offset=3&as_of={job}")
    expect items_in(first) + items_in(second) == items_in(whole)
    expect not second.contains("next_offset") and leftovers_of(2, "as_of={job}").body == whole.body
    expect items_in(leftovers_of(2), ["key", "state", "last_edit.id"])
      == ["p1 blocked 11", "p2 still_wrong 10", "p3 right 5", "p4 changed 10"]
  })
}

test "a colleague's value that an undo put back is listed under the manager who made that undo" {
  with_server(() => {
    (ann, bo) = (hire("ann"), hire("bo"))
    stock_boot(ann)
    a = set_price(ann, 1)
    _ = bo.patch("/catalog/product/boot", `{"price_cents":70}`)
    for id in [set_price(ann, 2), a] { _ = undo_job(id) }
    expect items_in(leftovers_of(a, "author=admin"), ["value", "last_edit.kind"]) == ["70 undo"]
    expect items_in(leftovers_of(a, "author=bo")) == []
  })
}

test "a product that one job deleted and another made stays deleted if they're undone oldest first" {
  with_server(() => {
    ann = hire("ann")
    stock_boot(ann)
    a = run_job(ann, [delete("product/boot")])
    b = run_job(ann, [create("product/boot", `{"name":"Clog"}`)])
    for id in [a, b] { _ = undo_job(id) }
    expect ann.get("/catalog/product/boot").status() == 404
    expect items_in(leftovers_of(a), ["field", "state"])
      == ["exists blocked", "name blocked", "price_cents blocked"]
  })
}

test "a leftover revives a job from the moment that the job is undone" {
  with_server(() => {
    ann = hire("ann")
    stock_boot(ann)
    (a, b, _) = (set_price(ann, 1), set_price(ann, 2), set_price(ann, 3))
    earlier = undo_job(b).int_at("job.undone_by")
    undone = undo_job(a)
    expect leftovers_of(b).json_at("items.0.revives") == undone.json_at("job")
    expect not leftovers_of(b, "as_of={earlier}").contains("revives")
  })
}

test "a record that's older than the history isn't taken for a missing one" {
  with_server(() => {
    ann = hire("ann")
    by_hand("insert into cell values ('product', 'boot', 'exists', 'true')")
    job = paint_all(ann, ["boot"], "red")
    _ = paint(ann, "boot", "red")
    _ = undo_job(job)
    expect items_in(leftovers_of(job)) == ["boot still_wrong"]
  })
}

test "only a manager lists leftovers, of an undone job, as of an edit from its undo on" {
  with_server(() => {
    shop = Shop.after_undo()
    expect shop.bo.get("/jobs/2/leftovers").status() == 403
    for query in ["", "as_of=x"] {
      standing = leftovers_of(1, query)
      expect standing.status() == 409 and standing.text_at("code") == "not_undone"
      for id in [3, 8, 9] { expect leftovers_of(id, query).status() == 404 }
    }

    for query in [
      "as_of=2",
      "as_of=7",
      "as_of=9",
      "as_of=x",
      "as_of={Int.max_value()}",
      "limit=0",
    ] {
      expect leftovers_of(2, query).status() == 400
    }

    expect leftovers_of(2, "as_of=7").text_at("field") == "as_of"
  })
}
