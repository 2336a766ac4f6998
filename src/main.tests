// These tests run the real server beside an empty database, on a simulated network and clock.
import server/db { Schema }
import server/scenarios { TestClient, anonymous }
import server/test_db
import ./team { admin, hire }

with scenarios
with Keys, KeyChecks = team.secrets()

fn with_server(scene: fn()) { test_db.run(main, database.Migrations.steps, scene) }

// ## Accounts

test "only an admin hands out tokens, and a new token ends the last one" {
  with_server(() => {
    meg = hire("meg", :manager)
    expect anonymous().post("/accounts/2/token", "").status() == 401
    expect meg.post("/accounts/2/token", "").status() == 403
    expect admin().post("/accounts/2/token", "").status() == 201
    expect meg.post("/accounts/2/token", "").status() == 401
  })
}

test "two people can't have one name" {
  with_server(() => {
    _ = hire("ann")
    expect admin().post("/accounts", `{"name":"ann","role":"editor"}`).status() == 409
  })
}

// ## Editing

// Makes a boot, its brand and its category, as edits 1 to 3.
fn stock_shop(editor: TestClient) {
  expect editor.post("/catalog/brand/acme", `{"name":"Acme","attributes":{"country":"US"}}`)
      .status()
    == 201
  expect editor.post("/catalog/category/shoes", `{"name":"Shoes"}`).status() == 201
  expect editor.post(
    "/catalog/product/boot",
    `
      {"name":"Boot","price_cents":9000,"brand":"acme","add_categories":["shoes"],
        "attributes":{"color":"brown","size":"42"}}
      `,
  ).status() == 201
}

const boot: Text = `{"key":"boot","name":"Boot","price_cents":9000,"brand":"acme",`
  + `"categories":["shoes"],"attributes":{"color":"brown","size":"42"}}`

test "a record is created, edited and deleted" {
  with_server(() => {
    ann = hire("ann")
    stock_shop(ann)
    expect ann.get("/catalog/product/boot").body == boot

    edited = ann.patch("/catalog/product/boot", `{"price_cents":null,"attributes":{"size":null}}`)
    expect edited.body == `{"edit_id":4,"writes":2}`
    expect ann.delete("/catalog/brand/acme").status() == 200
    expect ann.delete("/catalog/category/shoes").status() == 200
    expect ann.get("/catalog/brand/acme").status() == 404
    expect ann.get("/catalog/product/boot").body
      == `{"key":"boot","name":"Boot","categories":[],"attributes":{"color":"brown"}}`
  })
}

test "a bad edit is refused, and saves nothing" {
  with_server(() => {
    ann = hire("ann")
    stock_shop(ann)
    refused = ann.patch("/catalog/product/boot", `{"name":"Clog","brand":"zed"}`)
    expect refused.status() == 422 and refused.text_at("code") == "unknown_link"
    expect refused.text_at("record") == "brand/zed"

    for body in [
      `{"name":null}`,
      `{"name":" "}`,
      `{"name":"\u0000"}`,
      `{"price_cents":-1}`,
      `{"colour":"red"}`,
      `{"attributes":{"a.b":"c"}}`,
    ] {
      expect ann.patch("/catalog/product/boot", body).status() == 400
    }

    expect ann.post("/catalog/product/boot", `{"name":"Clog"}`).status() == 409
    expect ann.delete("/catalog/product/clog").status() == 404
    expect anonymous().delete("/catalog/product/boot").status() == 401
    expect ann.get("/catalog/product/boot").body == boot
  })
}
