// The catalogs that scenes begin with, and the edits that many of them make.
import json
import server/scenarios { Reply, TestClient }
import ./jobs { colored, create, priced, run_job, update, update_products }
import ./replies { items_in }
import ./requests { choice }
import ./team { admin, hire }

// ## A boot with a brand and a category

// Makes a boot, its brand and its category, as edits 1 to 3.
pub fn stock_shop(editor: TestClient) {
  expect editor.post("/catalog/brand/acme", `{"name":"Acme","attributes":{"country":"US"}}`)
      .status()
    == 201
  expect editor.post("/catalog/category/shoes", `{"name":"Shoes"}`).status() == 201
  expect editor.post(
    "/catalog/product/boot",
    `
      {"name":"Boot","price_cents":9000,"brand":"acme","add_categories":["shoes"],
        "attributes":{"color":"brown","size":"42"}}
      `,
  ).status() == 201
}

// The boot as `stock_shop` makes it.
pub const boot: Text = `{"key":"boot","name":"Boot","price_cents":9000,"brand":"acme",`
  + `"categories":["shoes"],"attributes":{"color":"brown","size":"42"}}`

// It moves the shoes to a new category, rewrites their attributes and deletes their brand.
pub const mistake: Str = `
  {"note":"Spring cleanup","operations":[
    {"op":"create","kind":"category","key":"sale","fields":{"name":"Sale"}},
    {"op":"update_products","select":{"category":"shoes"},"fields":{
      "remove_categories":["shoes"],"add_categories":["sale"],
      "attributes":{"color":"red","size":null}}},
    {"op":"delete","kind":"brand","key":"acme"}]}
  `

pub const new_brand = create("brand/zed", `{"name":"Zed"}`)
pub const to_zed = update("product/boot", `{"brand":"zed"}`)
pub const to_acme = update("product/boot", `{"brand":"acme"}`)
pub const unlink_boot = update("product/boot", `{"brand":null,"remove_categories":["shoes"]}`)

// ## A boot with only a price

// The boot costs 100, as edit 1.
pub fn stock_boot(editor: TestClient) {
  expect editor.post("/catalog/product/boot", `{"name":"Boot","price_cents":100}`).status() == 201
}

// Runs a job, and returns its id.
pub fn set_price(author: TestClient, cents: Int) -> Int {
  run_job(author, [update("product/boot", priced(cents))])
}

pub fn price() -> Int { admin().get("/catalog/product/boot").int_at("price_cents") }

pub fn prices() -> List<Text> {
  items_in(admin().get("/catalog/product"), ["key", "price_cents"])
}

// ## Several products, and a team of four

pub data Shop { ann: TestClient, bo: TestClient, cy: TestClient, meg: TestClient }

// Edit 1 makes four brown products at 100, and 2 is ann's job, which makes three of them red at 50.
pub fn Shop.after_sale() -> Shop {
  (ann, bo, cy, meg) = (hire("ann"), hire("bo"), hire("cy"), hire("meg", :manager))
  fields: Str = `{"name":"P","price_cents":100,"attributes":{"color":"brown"}}`
  _ = run_job(ann, List.filled_by(4, at => create("product/p{at + 1}", fields)))
  sale = update_products(["p1", "p2", "p3"], `{"price_cents":50,"attributes":{"color":"red"}}`)
  expect run_job(ann, [sale]) == 2
  Shop { ann, bo, cy, meg }
}

// After the sale, bo makes two of the products 70, and edit 5 undoes the job.
pub fn Shop.with_two_leftovers() -> Shop {
  shop = Shop.after_sale()
  for key in ["p1", "p2"] {
    _ = shop.bo.patch("/catalog/product/{key}", `{"price_cents":70}`)
  }

  expect shop.meg.post("/jobs/2/undo", "").int_at("job.undone_by") == 5
  shop
}

// Edit 1 makes six products, 2 is ann's job, 3 to 7 are bo's and cy's edits, and 8 undoes the job.
pub fn Shop.after_undo() -> Shop {
  (ann, bo, cy, meg) = (hire("ann"), hire("bo"), hire("cy"), hire("meg", :manager))
  keys = List.filled_by(6, at => "p{at + 1}")
  _ = run_job(ann, keys.map(key => {
    colors = json.object().text("color", if key == "p6" { "red" } else { "brown" })
    create("product/{key}", json.object().text("name", "P").object("attributes", colors).finish())
  }))

  _ = paint_all(ann, keys, "red")
  for key in ["p1", "p2"] { _ = paint(bo, key, "red") }
  _ = paint(cy, "p3", "brown")
  for key in ["p4", "p6"] { _ = paint(cy, key, "tan") }
  expect meg.post("/jobs/2/undo", "").int_at("job.undone_by") == 8
  Shop { ann, bo, cy, meg }
}

// Settles the job of `after_undo`, as of its undo.
pub fn Shop.settle(self, state: Str, more: Str = "") -> Reply {
  @meg.post("/jobs/2/leftovers", choice(8, state, more))
}

// Makes a single edit, and returns its id.
pub fn paint(author: TestClient, key: Str, color: Str) -> Int {
  author.patch("/catalog/product/{key}", colored(color)).int_at("edit_id")
}

// Runs a job, and returns its id.
pub fn paint_all(author: TestClient, keys: [Text], color: Str) -> Int {
  run_job(author, [update_products(keys, colored(color))])
}

pub fn colors() -> Text {
  items_in(admin().get("/catalog/product"), ["attributes.color"]).join(" ")
}

pub fn wares() -> List<Text> {
  items_in(admin().get("/catalog/product"), ["attributes.color", "price_cents"])
}
