// The warnings of values that come back from jobs that have been undone.
import keys { KeyChecks }
import server/scenarios
import /src/main { with_server }
import ./support/jobs { delete, run_job, update }
import ./support/replies { revived_in }
import ./support/requests { preview_job, settle_now, undo_job }
import ./support/shops { price, set_price, stock_boot, stock_shop, to_zed }
import ./support/team { admin, hire }

with scenarios
with Keys, KeyChecks = team.secrets()

test "each report warns when an undo brings back the value of a job that has been undone" {
  with_server(() => {
    (ann, bo, meg) = (hire("ann"), hire("bo"), hire("meg", :manager))
    stock_boot(meg)
    (a, b) = (set_price(ann, 1), set_price(bo, 2))
    first = meg.post("/jobs/{a}/undo", "")
    expect first.int_at("conflict_count") == 1 and first.text_at("job.author") == "ann"

    for (method, status) in [("GET", "preview"), ("POST", "undone"), ("POST", "already_undone")] {
      report = meg.call(method, "/jobs/{b}/undo", "")
      expect report.text_at("status") == status and report.int_at("conflict_count") == 0
      expect report.json_at("restores")
        == `[{"kind":"product","key":"boot","field":"price_cents","from":2,"to":1}]`
      expect report.int_at("revived_count") == 1
      expect report.json_at("revived")
        == `[{"kind":"product","key":"boot","field":"price_cents","to":1,"undone_job":`
          + first.json_at("job")
          + `,"before_undone_job":100}]`
    }

    expect first.int_at("revived_count") == 0 and first.json_at("revived") == "[]"
    expect price() == 1
  })
}

test "undoing newest first revives nothing, and a later undo doesn't change a report" {
  with_server(() => {
    ann = hire("ann")
    stock_boot(ann)
    (a, b) = (set_price(ann, 1), set_price(ann, 2))
    for id in [b, a, b] { expect revived_in(undo_job(id)) == [] }
    expect revived_in(preview_job(b)) == [] and price() == 100
  })
}

test "a value isn't revived if someone chose it again, or if the undone job didn't change it" {
  with_server(() => {
    (ann, cy) = (hire("ann"), hire("cy"))
    stock_boot(ann)
    (cents, is_saved_again) = each((1, true), (100, false))
    a = set_price(ann, cents)
    if is_saved_again { _ = cy.patch("/catalog/product/boot", `{"price_cents":1}`) }
    b = set_price(ann, 2)
    for id in [a, b] { expect revived_in(undo_job(id)) == [] }
    expect price() == cents
  })
}

test "a warning looks past a job that was reversed" {
  with_server(() => {
    ann = hire("ann")
    stock_boot(ann)
    a = set_price(ann, 1)
    _ = undo_job(set_price(ann, 2))
    c = set_price(ann, 3)
    _ = undo_job(a)
    expect revived_in(preview_job(c)) == ["boot price_cents 1 {a} 100"]
  })
}

test "of several undone jobs, a warning names the last that changed the value" {
  with_server(() => {
    ann = hire("ann")
    stock_boot(ann)
    second_price = each(2, 1)
    (a, b, c) = (set_price(ann, 1), set_price(ann, second_price), set_price(ann, 3))
    for id in [a, b] { _ = undo_job(id) }
    expect revived_in(preview_job(c))
      == [if second_price == 2 { "boot price_cents 2 {b} 1" } else { "boot price_cents 1 {a} 100" }]
  })
}

test "a link is revived, but not the brand that comes back with it" {
  with_server(() => {
    ann = hire("ann")
    stock_shop(ann)
    _ = ann.post("/catalog/brand/zed", `{"name":"Zed"}`)
    a = run_job(ann, [to_zed])
    b = run_job(ann, [delete("brand/zed")])
    _ = undo_job(a)
    report = preview_job(b)
    expect report.int_at("restore_count") == 3 and report.int_at("conflict_count") == 0
    expect revived_in(report) == ["boot brand zed {a} acme"]
  })
}

test "warnings are paged by their own positions, and not by those of their restores" {
  with_server(() => {
    ann = hire("ann")
    stock_boot(ann)
    _ = run_job(ann, [update("product/boot", `{"attributes":{"d":"1","b":"1","e":"1"}}`)])
    _ = run_job(ann, [
      update("product/boot", `{"attributes":{"e":"2","d":"2","c":"2","b":"2","a":"2"}}`),
    ])
    _ = undo_job(2)

    page = admin().get("/jobs/3/undo?offset=1&limit=1")
    expect page.int_at("revived_count") == 3 and page.int_at("revived.size") == 1
    expect page.text_at("revived.0.field") == "attributes.d" and page.int_at("next_offset") == 2
    expect admin().get("/jobs/3/undo?offset=3").json_at("revived") == "[]"
  })
}

test "a value that a settling wrote is only warned of again once that settling is undone" {
  with_server(() => {
    ann = hire("ann")
    stock_boot(ann)
    (a, b, c) = (set_price(ann, 1), set_price(ann, 2), set_price(ann, 3))
    for id in [a, b, c] { _ = undo_job(id) }
    settled = settle_now(b)
    expect settled.int_at("revived_count") == 1 and price() == 1

    (settling, d) = (settled.int_at("edit_id"), set_price(ann, 4))
    expect revived_in(preview_job(d)) == []
    expect undo_job(settling).int_at("conflict_count") == 1
    expect revived_in(preview_job(d)) == ["boot price_cents 1 {settling} 2"]
  })
}
