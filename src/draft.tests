import json

const shop: Str = `
  [{"op":"create","kind":"brand","key":"acme","fields":{"name":"Acme"}},
  {"op":"create","kind":"category","key":"shoes","fields":{"name":"Shoes"}},
  {"op":"create","kind":"product","key":"hat","fields":{"name":"Hat"}},
  {"op":"create","kind":"product","key":"boot",
    "fields":{"name":"Boot","brand":"acme","add_categories":["shoes"]}}]
  `

// Runs the operations on the shop, and describes what they write.
fn written(operations_json: [Str], limit: Size = max_writes) -> Text {
  var stored = Map<Cell, Text>()
  for cell, value in writes_of(json.decode<List<Operation>>(shop), Map()) {
    if value is some(text) { stored[cell] = text }
  }

  writes = writes_of(operations_json.map(text => json.decode<Operation>(text)), stored, limit)
  writes.map((cell, value) => "{cell.record.key}.{cell.field}={value else "-"}").sorted().join(" ")
}

test "an update writes just the fields that it names, and null clears one" {
  expect written([
    `{"op":"update","kind":"product","key":"boot","fields":{"price_cents":5,"brand":null}}`,
    `{"op":"update","kind":"product","key":"hat","fields":{"attributes":{"a":"red","b":null}}}`,
  ]) == "boot.brand=- boot.price_cents=5 hat.attributes.a=red hat.attributes.b=-"
}

test "an update that both adds and removes a category leaves the product in it" {
  expect written([
    `
      {"op":"update","kind":"product","key":"hat",
        "fields":{"add_categories":["shoes"],"remove_categories":["shoes"]}}
      `,
  ]) == "hat.categories.shoes=true"
}

test "deleting a record empties its cells and the links to it" {
  expect written([`{"op":"delete","kind":"brand","key":"acme"}`])
    == "acme.exists=- acme.name=- boot.brand=-"
  expect written([`{"op":"delete","kind":"product","key":"boot"}`])
    == "boot.brand=- boot.categories.shoes=- boot.exists=- boot.name=-"
}

test "a selection sees what the earlier operations did" {
  expect written([
    `{"op":"update_products","select":{"brand":"acme"},"fields":{"remove_categories":["shoes"]}}`,
    `{"op":"update_products","select":{"keys":["hat"]},"fields":{"add_categories":["shoes"]}}`,
    `{"op":"update_products","select":{"category":"shoes"},"fields":{"price_cents":1}}`,
  ]) == "boot.categories.shoes=- hat.categories.shoes=true hat.price_cents=1"
}

test "a product that has moved keeps its new brand when the old one is deleted" {
  expect written([
    `{"op":"create","kind":"brand","key":"zed","fields":{"name":"Zed"}}`,
    `{"op":"update_products","select":{"brand":"acme"},"fields":{"brand":"zed"}}`,
    `{"op":"delete","kind":"brand","key":"acme"}`,
  ]) == "acme.exists=- acme.name=- boot.brand=zed zed.exists=true zed.name=Zed"
}

test "an operation that makes no sense is refused" {
  cases: List<(Str, Fault)> = [
    (`{"op":"delete","kind":"brand","key":"boot"}`, :not_found),
    (`{"op":"update","kind":"brand","key":"zed","fields":{"name":"Z"}}`, :not_found),
    (`{"op":"update_products","select":{"brand":"zed"},"fields":{"name":"Z"}}`, :not_found),
    (`{"op":"create","kind":"brand","key":"acme","fields":{"name":"A"}}`, :already_exists),
    (`{"op":"create","kind":"brand","key":"zed","fields":{}}`, :name_required),
    (`{"op":"update","kind":"brand","key":"acme","fields":{}}`, :no_fields),
    (`{"op":"update","kind":"brand","key":"acme","fields":{"brand":"acme"}}`, :products_only),
    (`{"op":"update","kind":"product","key":"hat","fields":{"brand":"zed"}}`, :unknown_link),
    (
      `{"op":"update","kind":"product","key":"hat","fields":{"remove_categories":["x"]}}`,
      :unknown_link,
    ),
  ]

  for (operation, expected) in cases {
    fault: Fault? = {
      _ = written([operation])
      none
    } catch Refusal(refusal) {
      some(refusal.fault)
    }

    expect fault == expected
  }
}

test "every write counts toward the limit, even a second one to the same cell" {
  rename: Str = `{"op":"update","kind":"product","key":"hat","fields":{"name":"Cap"}}`
  expect written([rename, rename], limit: 2) == "hat.name=Cap"
  expect written([rename, rename, rename], limit: 2) fails Refusal {
    operation: 2,
    fault: :too_large,
    ..,
  }
}
