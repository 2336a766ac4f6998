// Editing the catalog, and reading it and its history.
import json
import keys { KeyChecks }
import server/scenarios { anonymous }
import /src/main { with_server }
import ./support/jobs { colored, delete, job_of }
import ./support/shops { boot, mistake, new_brand, stock_shop }
import ./support/team { hire }

with scenarios
with Keys, KeyChecks = team.secrets()

// ## Single edits

test "a record is created, edited and deleted" {
  with_server(() => {
    ann = hire("ann")
    stock_shop(ann)
    expect ann.get("/catalog/product/boot").body == boot

    edited = ann.patch("/catalog/product/boot", `{"price_cents":null,"attributes":{"size":null}}`)
    expect edited.body == `{"edit_id":4,"writes":2}`
    expect ann.delete("/catalog/brand/acme").status() == 200
    expect ann.delete("/catalog/category/shoes").status() == 200
    expect ann.get("/catalog/brand/acme").status() == 404
    expect ann.get("/catalog/product/boot").body
      == `{"key":"boot","name":"Boot","categories":[],"attributes":{"color":"brown"}}`
  })
}

test "a bad edit is refused, and saves nothing" {
  with_server(() => {
    ann = hire("ann")
    stock_shop(ann)
    refused = ann.patch("/catalog/product/boot", `{"name":"Clog","brand":"zed"}`)
    expect refused.status() == 422 and refused.text_at("code") == "unknown_link"
    expect refused.text_at("record") == "brand/zed"

    for body in [
      `{"name":null}`,
      `{"name":" "}`,
      `{"name":"\u0000"}`,
      `{"price_cents":-1}`,
      `{"colour":"red"}`,
      `{"attributes":{"a.b":"c"}}`,
    ] {
      expect ann.patch("/catalog/product/boot", body).status() == 400
    }

    expect ann.post("/catalog/product/boot", `{"name":"Clog"}`).status() == 409
    expect ann.delete("/catalog/product/clog").status() == 404
    expect anonymous().delete("/catalog/product/boot").status() == 401
    expect ann.get("/catalog/product/boot").body == boot
  })
}

test "a text may have 1,000 bytes, and a single edit's request 64 KiB" {
  with_server(() => {
    ann = hire("ann")
    stock_shop(ann)
    (extra, is_allowed) = each((0, true), (1, false))
    text = "é".repeat(500) + "x".repeat(extra)
    for body in [json.object().text("name", text).finish(), colored(text)] {
      reply = ann.patch("/catalog/product/boot", body)
      expect reply.status() == if is_allowed { 200 } else { 400 }
    }

    noted = json.object().text("note", text).raw_list("operations", [new_brand])
    job = ann.post("/jobs", noted.finish())
    expect job.status() == if is_allowed { 201 } else { 400 }
    padded = ann.patch("/catalog/product/boot", `{"name":"Boot"}`.pad_end(65_536 + extra))
    expect padded.status() == if is_allowed { 200 } else { 413 }
  })
}

// ## Jobs

test "a job edits every product that it selects, and no other" {
  with_server(() => {
    ann = hire("ann")
    stock_shop(ann)
    _ = ann.post("/catalog/product/hat", `{"name":"Hat"}`)
    expect ann.post("/jobs", mistake).body == `{"edit_id":5,"writes":10}`
    expect ann.get("/catalog/product/boot").body
      == `{"key":"boot","name":"Boot","price_cents":9000,"categories":["sale"],`
        + `"attributes":{"color":"red"}}`
    expect ann.get("/catalog/product/hat").json_at("attributes") == `{}`
    expect ann.get("/catalog/brand").int_at("items.size") == 0
  })
}

test "a job with one bad operation saves nothing, and says which it was" {
  with_server(() => {
    ann = hire("ann")
    stock_shop(ann)
    refused = ann.post("/jobs", job_of([delete("brand/acme"), delete("brand/acme")]))
    expect refused.status() == 404 and refused.text_at("field") == "operations[1]"
    expect ann.post("/jobs", job_of([])).status() == 400
    expect ann.get("/catalog/product/boot").body == boot
  })
}

// ## Reading

test "products are listed a page at a time, by brand and by category" {
  with_server(() => {
    ann = hire("ann")
    stock_shop(ann)
    _ = ann.post("/catalog/product/hat", `{"name":"Hat","brand":"acme"}`)
    _ = ann.post("/catalog/product/clog", `{"name":"Clog","add_categories":["shoes"]}`)

    first = ann.get("/catalog/product?brand=acme&limit=1")
    expect first.json_at("items") == "[{boot}]"
    second = ann.get("/catalog/product?brand=acme&after={first.text_at("next")}")
    expect second.int_at("items.size") == 1 and second.text_at("items.0.key") == "hat"
    expect ann.get("/catalog/product?brand=acme&category=shoes").json_at("items") == "[{boot}]"
    expect ann.get("/catalog/product").int_at("items.size") == 3
  })
}

test "the history says who ran each job, and what it changed" {
  with_server(() => {
    (ann, bo) = (hire("ann"), hire("bo"))
    stock_shop(bo)
    id = ann.post("/jobs", mistake).int_at("edit_id")

    jobs = bo.get("/edits?kind=job")
    expect jobs.json_at("items") == "[{bo.get("/edits/{id}").body}]"
    expect jobs.text_at("items.0.author") == "ann"
      and jobs.text_at("items.0.note") == "Spring cleanup"
    expect bo.get("/edits?author=bo").int_at("items.size") == 3

    first = bo.get("/edits/{id}/changes?limit=2")
    expect first.json_at("items.1")
      == `{"edit_id":4,"kind":"brand","key":"acme","field":"exists","before":true,"after":false}`
    expect bo.get("/edits/{id}/changes?after={first.text_at("next")}").int_at("items.size") == 8
    expect bo.get("/edits/99/changes").status() == 404

    deleted = bo.get("/catalog/brand/acme/changes")
    expect deleted.int_at("items.size") == 6 and deleted.text_at("items.0.before") == "Acme"
  })
}
