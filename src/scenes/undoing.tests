// Previewing and undoing a whole job.
import keys { KeyChecks }
import server/scenarios { day, kill, start, wait }
import /src/main { with_server }
import ./support/jobs { create, delete, run_job }
import ./support/replies { conflicts_in, restores_in }
import ./support/requests { preview_job, undo_job }
import ./support/shops {
  boot, mistake, new_brand, stock_boot, stock_shop, to_acme, to_zed, unlink_boot,
}
import ./support/tables { all_cells }
import ./support/team { hire }

with scenarios
with Keys, KeyChecks = team.secrets()

test "with no later edits, an undo restores everything, and a second one does nothing" {
  with_server(() => {
    (ann, meg) = (hire("ann"), hire("meg", :manager))
    stock_shop(ann)
    original = all_cells()
    _ = ann.post("/jobs", mistake)
    mistaken = all_cells()

    preview = meg.get("/jobs/4/undo")
    expect preview.text_at("status") == "preview" and all_cells() == mistaken
    expect preview.int_at("restore_count") == 10 and preview.int_at("conflict_count") == 0
    expect preview.json_at("restores.7")
      == `{"kind":"product","key":"boot","field":"brand","from":null,"to":"acme"}`

    undone = meg.post("/jobs/4/undo", "")
    expect undone.text_at("status") == "undone" and all_cells() == original
    expect undone.json_at("restores") == preview.json_at("restores")
    expect ann.get("/edits/{undone.int_at("job.undone_by")}").text_at("author") == "meg"

    // Even if the job's values come back, they're no longer the job's.
    _ = ann.post("/jobs", mistake)
    again = meg.post("/jobs/4/undo", "")
    expect again.text_at("status") == "already_undone" and all_cells() == mistaken
    expect again.json_at("restores") == undone.json_at("restores")
    expect ann.get("/edits").int_at("items.size") == 6
  })
}

test "days later, an undo keeps colleagues' work, and names each of them" {
  with_server(() => {
    (ann, bo, cy, meg) = (hire("ann"), hire("bo"), hire("cy"), hire("meg", :manager))
    stock_shop(ann)
    _ = ann.post("/jobs", mistake)
    _ = bo.patch("/catalog/product/boot", `{"price_cents":8000,"attributes":{"color":"tan"}}`)
    _ = cy.post("/catalog/product/hat", `{"name":"Hat","add_categories":["sale"]}`)
    kill()
    wait(day * 9)
    start([])

    preview = meg.get("/jobs/4/undo")
    expect conflicts_in(preview) == [
      "sale exists record_in_use 6 cy",
      "sale name record_in_use 6 cy",
      "boot attributes.color edited 5 bo",
    ]
    expect preview.contains(`"before_job":"brown","after_job":"red","kept":"tan"`)

    expect conflicts_in(meg.post("/jobs/4/undo", "")) == conflicts_in(preview)
    expect ann.get("/catalog/product/boot").body
      == boot.replace("9000", "8000").replace("brown", "tan")
    expect ann.get("/catalog/product/hat").json_at("categories") == `["sale"]`
    expect ann.get("/catalog/brand/acme").text_at("attributes.country") == "US"
  })
}

test "an edit after the preview is kept, even one that only confirms the job's value" {
  with_server(() => {
    (ann, meg) = (hire("ann"), hire("meg", :manager))
    stock_shop(ann)
    _ = ann.post("/jobs", mistake)
    expect meg.get("/jobs/4/undo").int_at("conflict_count") == 0
    _ = ann.patch("/catalog/product/boot", `{"attributes":{"color":"red"}}`)
    expect conflicts_in(meg.post("/jobs/4/undo", "")) == ["boot attributes.color edited 5 ann"]
    expect ann.get("/catalog/product/boot").body == boot.replace("brown", "red")
  })
}

test "a second undo doesn't pick up a conflict that has since gone away" {
  with_server(() => {
    meg = hire("meg", :manager)
    stock_shop(meg)
    _ = run_job(meg, [unlink_boot])
    _ = meg.delete("/catalog/brand/acme")
    _ = meg.post("/jobs/4/undo", "")
    _ = meg.post("/catalog/brand/acme", `{"name":"Acme"}`)

    expect conflicts_in(meg.post("/jobs/4/undo", "")) == ["boot brand target_deleted 5 meg"]
    expect meg.get("/catalog/product/boot").body == boot.replace(`"brand":"acme",`, "")
  })
}

test "only a manager can undo, and only a job" {
  with_server(() => {
    (ann, meg) = (hire("ann"), hire("meg", :manager))
    stock_shop(ann)
    _ = ann.post("/jobs", mistake)
    expect ann.get("/jobs/4/undo").status() == 403 and ann.post("/jobs/4/undo", "").status() == 403
    expect meg.post("/jobs/4/undo", "").status() == 200
    for id in [3, 5, 6] { expect meg.post("/jobs/{id}/undo", "").status() == 404 }
  })
}

// ## Several jobs

test "two jobs on one field are both reversed, newest first" {
  with_server(() => {
    meg = hire("meg", :manager)
    stock_shop(meg)
    original = all_cells()
    _ = run_job(meg, [new_brand, to_zed])
    _ = run_job(meg, [to_zed])
    expect meg.get("/jobs/4/undo").int_at("conflict_count") == 3
    for id in [5, 4] {
      expect meg.post("/jobs/{id}/undo", "").int_at("conflict_count") == 0
    }

    expect all_cells() == original
  })
}

test "undoing an earlier job counts as later work" {
  with_server(() => {
    (ann, meg) = (hire("ann"), hire("meg", :manager))
    stock_shop(ann)
    _ = run_job(ann, [new_brand, to_zed])
    _ = run_job(ann, [to_acme])
    expect conflicts_in(meg.post("/jobs/4/undo", "")) == ["boot brand edited 5 ann"]
    expect conflicts_in(meg.post("/jobs/5/undo", "")) == ["boot brand target_deleted 6 meg"]
    expect ann.get("/catalog/product/boot").body == boot
  })
}

// ## Records that were created or deleted

test "a new brand is kept by the latest link to it that's still there" {
  with_server(() => {
    (ann, bo, cy) = (hire("ann"), hire("bo"), hire("cy"))
    stock_boot(ann)
    _ = ann.post("/catalog/product/shoe", `{"name":"Shoe"}`)
    _ = run_job(ann, [new_brand])
    _ = bo.patch("/catalog/product/boot", `{"brand":"zed"}`)
    _ = cy.patch("/catalog/product/shoe", `{"brand":"zed"}`)
    expect conflicts_in(preview_job(3))
      == ["zed exists record_in_use 5 cy", "zed name record_in_use 5 cy"]

    _ = cy.patch("/catalog/product/shoe", `{"brand":null}`)
    expect conflicts_in(preview_job(3))
      == ["zed exists record_in_use 4 bo", "zed name record_in_use 4 bo"]

    _ = bo.patch("/catalog/product/boot", `{"brand":null}`)
    undone = undo_job(3)
    expect undone.int_at("restore_count") == 2 and undone.int_at("conflict_count") == 0
    expect ann.get("/catalog/brand/zed").status() == 404
  })
}

test "deleting a brand counts as an edit of a new product that linked to it" {
  with_server(() => {
    (ann, bo, meg) = (hire("ann"), hire("bo"), hire("meg", :manager))
    stock_shop(ann)
    hat = create("product/hat", `{"name":"Hat","brand":"acme"}`)
    _ = run_job(ann, [hat])
    _ = bo.delete("/catalog/brand/acme")
    expect conflicts_in(meg.post("/jobs/4/undo", ""))
      == ["hat brand edited 5 bo", "hat exists record_in_use 5 bo", "hat name record_in_use 5 bo"]
  })
}

test "a deleted record comes back without its links to targets that were deleted since" {
  with_server(() => {
    (ann, bo, meg) = (hire("ann"), hire("bo"), hire("meg", :manager))
    stock_shop(ann)
    _ = run_job(ann, [delete("product/boot")])
    (path, field, link) = each(
      ("/catalog/brand/acme", "brand", `"brand":"acme",`),
      ("/catalog/category/shoes", "categories.shoes", `"shoes"`),
    )

    _ = bo.delete(path)
    expect conflicts_in(meg.post("/jobs/4/undo", "")) == ["boot {field} target_deleted 5 bo"]
    expect ann.get("/catalog/product/boot").body == boot.replace(link, "")
    expect ann.get(path).status() == 404
  })
}

test "creating a deleted brand or category again clears a target_deleted conflict" {
  with_server(() => {
    (ann, bo, cy, meg) = (hire("ann"), hire("bo"), hire("cy"), hire("meg", :manager))
    stock_shop(ann)
    _ = run_job(ann, [unlink_boot])
    _ = bo.delete("/catalog/brand/acme")
    _ = cy.delete("/catalog/category/shoes")

    // Neither of these is the same record: one's key has another case, and the other's kind
    // differs.
    expect ann.post("/catalog/brand/ACME", `{"name":"Acme"}`).status() == 201
    expect ann.post("/catalog/brand/shoes", `{"name":"Shoes"}`).status() == 201
    expect conflicts_in(meg.get("/jobs/4/undo"))
      == ["boot brand target_deleted 5 bo", "boot categories.shoes target_deleted 6 cy"]

    _ = ann.post("/catalog/brand/acme", `{"name":"New Acme"}`)
    expect conflicts_in(meg.get("/jobs/4/undo")) == ["boot categories.shoes target_deleted 6 cy"]
    _ = ann.post("/catalog/category/shoes", `{"name":"New shoes"}`)
    expect meg.post("/jobs/4/undo", "").int_at("conflict_count") == 0
    expect ann.get("/catalog/product/boot").body == boot
    expect ann.get("/catalog/brand/acme").text_at("name") == "New Acme"
  })
}

test "a record that the job made and deleted again stays with whoever has made it since" {
  with_server(() => {
    (ann, bo) = (hire("ann"), hire("bo"))
    job = run_job(ann, [new_brand, delete("brand/zed")])
    expect restores_in(preview_job(job)) == ["zed exists", "zed name"]

    _ = bo.post("/catalog/brand/zed", `{"name":"Bo's"}`)
    _ = bo.post("/catalog/product/boot", `{"name":"Boot","brand":"zed"}`)
    expect conflicts_in(undo_job(job)) == ["zed exists edited 2 bo", "zed name edited 2 bo"]
    expect ann.get("/catalog/brand/zed").text_at("name") == "Bo's"
  })
}

test "a record that the job deleted and made again gets its old fields back, beside a later edit" {
  with_server(() => {
    (ann, bo) = (hire("ann"), hire("bo"))
    stock_boot(ann)
    _ = run_job(ann, [
      delete("product/boot"),
      create("product/boot", `{"name":"Clog","attributes":{"color":"red"}}`),
    ])
    _ = bo.patch("/catalog/product/boot", `{"name":"Mule"}`)

    undone = undo_job(2)
    expect restores_in(undone) == ["boot attributes.color", "boot exists", "boot price_cents"]
    expect conflicts_in(undone) == ["boot name edited 3 bo"]
    expect ann.get("/catalog/product/boot").body
      == `{"key":"boot","name":"Mule","price_cents":100,"categories":[],"attributes":{}}`
  })
}

// ## A report's pages

test "a report is shown a part at a time, but all of the job is undone" {
  with_server(() => {
    meg = hire("meg", :manager)
    stock_shop(meg)
    original = all_cells()
    _ = meg.post("/jobs", mistake)
    last = meg.get("/jobs/4/undo?offset=7&limit=3")
    expect last.text_at("restores.0.field") == "brand" and not last.contains("next_offset")
    expect meg.get("/jobs/4/undo?offset=99").int_at("restores.size") == 0

    undone = meg.post("/jobs/4/undo?limit=3", "")
    expect undone.int_at("restores.size") == 3 and undone.int_at("next_offset") == 3
    expect all_cells() == original
  })
}

test "a report's pages show every conflict once, even after its restores have run out" {
  with_server(() => {
    meg = hire("meg", :manager)
    stock_shop(meg)
    _ = meg.post("/jobs", mistake)
    _ = meg.delete("/catalog/product/boot")
    _ = meg.patch("/catalog/category/sale", `{"name":"Bargains"}`)
    whole = meg.get("/jobs/4/undo")
    expect whole.int_at("restore_count") == 3 and whole.int_at("conflict_count") == 7

    var listed = List<Text>(), offset = 0
    loop {
      page = meg.get("/jobs/4/undo?limit=3&offset={offset}")
      listed.append(conflicts_in(page))
      if not page.contains("next_offset") { break }
      offset = page.int_at("next_offset")
    }

    expect listed == conflicts_in(whole) and offset == 6
  })
}
