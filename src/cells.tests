test "a field reads back from its spelling" (field: Field) { expect Field.read("{field}") == field }

test "only a product's brand and categories are links" {
  boot = RecordId { kind: :product, key: "boot" }
  expect boot.cell(:brand).target("acme") == RecordId { kind: :brand, key: "acme" }
  expect boot.cell(:category("sale")).target(present) == RecordId { kind: :category, key: "sale" }
  expect boot.cell(:category("sale")).target(none) is none
  expect boot.cell(:attribute("brand")).target("acme") is none
}

expect is_slug("SKU_12-a") and is_slug("a".repeat(64))
expect not is_slug("") and not is_slug("a b") and not is_slug("..") and not is_slug("a".repeat(65))
