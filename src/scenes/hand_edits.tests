// Changes that another program has made to the catalog, which aren't in the history.
import keys { KeyChecks }
import sql { Sql }
import server/scenarios
import /src/main { with_server }
import ./support/jobs { run_job }
import ./support/replies { conflicts_in }
import ./support/requests { leftovers_of, preview_except, settle_now, undo_except, undo_job }
import ./support/shops { Shop, boot, mistake, stock_shop, unlink_boot, wares }
import ./support/tables { all_cells, by_hand }
import ./support/team { hire }

with scenarios
with Keys, KeyChecks = team.secrets()

// ## Undoing

test "an undo doesn't overwrite an edit that was made behind the service's back" {
  with_server(() => {
    meg = hire("meg", :manager)
    stock_shop(meg)
    _ = meg.post("/jobs", mistake)
    by_hand("update cell set value = 'tan' where field = 'attributes.color'")
    edited = all_cells()

    refused = meg.post("/jobs/4/undo", "")
    expect refused.status() == 409 and refused.text_at("code") == "unrecorded_edit"
    expect refused.text_at("record") == "product/boot"
      and refused.text_at("field") == "attributes.color"
    expect all_cells() == edited and meg.get("/edits").int_at("items.size") == 4

    _ = meg.patch("/catalog/product/boot", `{"attributes":{"color":"tan"}}`)
    expect conflicts_in(meg.post("/jobs/4/undo", "")) == ["boot attributes.color edited 5 meg"]
    expect meg.get("/catalog/product/boot").body == boot.replace("brown", "tan")
  })
}

test "a preview doesn't promise to restore a field that was edited behind the service's back" {
  with_server(() => {
    meg = hire("meg", :manager)
    stock_shop(meg)
    _ = meg.post("/jobs", mistake)
    by_hand("update cell set value = 'tan' where field = 'attributes.color'")
    expect meg.get("/jobs/4/undo").status() == 409
  })
}

// Each of these changes the shop by hand, once its boot is in `sale` and has lost its brand and its
// size. It comes with the field that then stands in the way of an undo, if any does.
const hand_edits: List<(Sql, Text?)> = [
  (
    "update cell set value = 'tan' where field = 'attributes.color'",
    "product/boot attributes.color",
  ),
  ("delete from cell where field = 'attributes.color'", "product/boot attributes.color"),
  (
    "insert into cell values ('product', 'boot', 'attributes.size', '9')",
    "product/boot attributes.size",
  ),
  ("delete from cell where key = 'boot'", "product/boot exists"),
  ("delete from cell where key = 'shoes'", "category/shoes exists"),
  ("insert into cell values ('brand', 'acme', 'exists', 'true')", "brand/acme exists"),
  (
    "insert into cell values ('category', 'sale', 'attributes.ends', 'May')",
    "category/sale attributes.ends",
  ),
  (
    """
      insert into cell values ('product', 'hat', 'exists', 'true', null, null),
        ('product', 'hat', 'categories.sale', 'true', 'category', 'sale')
      """,
    "product/hat categories.sale",
  ),
  ("update cell set value = '1' where field = 'price_cents'", none),
  ("insert into cell values ('category', 'shoes', 'attributes.aisle', '3')", none),
]

test "whatever was changed by hand, a preview and an undo agree, and name what's in the way" {
  set_time_limit(2m)
  (statement, obstacle) = hand_edits[each(0..hand_edits.size)]
  with_server(() => {
    meg = hire("meg", :manager)
    stock_shop(meg)
    _ = meg.post("/jobs", mistake)
    by_hand(statement)
    edited = all_cells()

    (preview, undo) = (meg.get("/jobs/4/undo"), meg.post("/jobs/4/undo", ""))
    if obstacle is some(field) {
      expect undo.status() == 409 and undo.text_at("code") == "unrecorded_edit"
      expect "{undo.text_at("record")} {undo.text_at("field")}" == field
      expect preview.status() == 409 and preview.body == undo.body and all_cells() == edited
    } else {
      expect undo.int_at("restore_count") == 10
      expect preview.json_at("restores") == undo.json_at("restores")
    }
  })
}

test "an edit by hand isn't in an undo's way if its record is excepted" {
  with_server(() => {
    _ = Shop.after_sale()
    by_hand("update cell set value = 'tan' where key = 'p2' and value = 'red'")
    expect undo_except(2, "product/p1").status() == 409
    expect preview_except(2, "product/p2").status() == 200
    expect undo_except(2, "product/p2").int_at("restore_count") == 4
    expect wares() == ["brown 100", "tan 50", "brown 100", "brown 100"]
  })
}

// ## Settling

test "settling doesn't overwrite an edit by hand, or write to a record that was deleted by hand" {
  with_server(() => {
    shop = Shop.after_undo()
    list = leftovers_of(2)
    (statement, field): (Sql, Str) = each(
      ("update cell set value = 'tan' where key = 'p2' and value = 'red'", "attributes.color"),
      ("delete from cell where key = 'p2' and value = 'red'", "attributes.color"),
      ("delete from cell where key = 'p2'", "exists"),
    )

    by_hand(statement)
    edited = all_cells()
    refused = shop.settle("still_wrong")
    expect refused.status() == 409 and refused.text_at("code") == "unrecorded_edit"
    expect refused.text_at("record") == "product/p2" and refused.text_at("field") == field
    expect all_cells() == edited and leftovers_of(2).body == list.body
    expect shop.settle("still_wrong", `"except":["product/p2"]`).int_at("writes") == 1
  })
}

test "settling doesn't link to a record that was deleted by hand" {
  with_server(() => {
    ann = hire("ann")
    stock_shop(ann)
    job = run_job(ann, [unlink_boot])
    _ = ann.patch("/catalog/product/boot", `{"brand":null}`)
    _ = undo_job(job)
    by_hand("delete from cell where key = 'acme'")
    refused = settle_now(job)
    expect refused.status() == 409 and refused.text_at("code") == "unrecorded_edit"
    expect refused.text_at("record") == "brand/acme"
  })
}
