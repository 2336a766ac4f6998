// The catalog is a set of cells, and a cell is one field or one link of one record. It's the unit
// that an edit writes, that the history remembers, and that an undo puts back or leaves alone.
//
// A cell's value is a `Text?`, which is none if the cell is empty. Whether a record exists is a
// cell too, so creating and deleting need no history of their own.

import json { Json, RawJson }
import sql { Row }

// A SKU, the short name of a brand or a category, or an attribute's name.
pub type Slug = Text where is_slug(it), "must be 1 to 64 letters, digits, hyphens or underscores"

fn is_slug(text: Str) -> Bool {
  1 <= text.size <= 64 and text.bytes.all(c => c.is_letter() or c.is_digit() or c is '-' | '_')
}

pub type Kind = product | brand | category
pub Kind is Json
pub Kind is Row

pub data RecordId is Row { kind: Kind, key: Text }

// A record as a request names it, such as `product/boot`.
pub data RecordPath { record: RecordId }

pub RecordPath is Shown, FromText {
  misfit = "must be a kind and a key, as in product/boot"
  fn text(self) -> Text { "{@record.kind}/{@record.key}" }

  fn read(text: Str) -> RecordPath? {
    (kind, key) = text.cut('/')
    RecordPath { record: RecordId { kind: try Kind.from_name(kind), key: try Slug.of(try key) } }
  }
}

pub fn RecordId.path(self) -> Text { "{RecordPath { record: self }}" }

pub type Field = exists | name | price_cents | brand | attribute(Text) | category(Text)

// The API and the database both spell a field this way.
pub Field is Shown, FromText {
  fn text(self) -> Text {
    match self {
      :exists => "exists"
      :name => "name"
      :price_cents => "price_cents"
      :brand => "brand"
      :attribute(name) => "attributes.{name}"
      :category(key) => "categories.{key}"
    }
  }

  fn read(text: Str) -> Field? {
    match text.cut('.') {
      ("exists", none) => :exists
      ("name", none) => :name
      ("price_cents", none) => :price_cents
      ("brand", none) => :brand
      ("attributes", some(name)) => :attribute(name)
      ("categories", some(key)) => :category(key)
      else => none
    }
  }
}

pub data Cell is Row { record: RecordId, field: Field }

// This has to match `planning.path`, which is how a statement finds a cell.
pub fn Cell.path(self) -> Text { "{@record.kind}/{@record.key}/{@field}" }

// The value of a cell that's only there or not, which is `exists` or a link to a category.
pub const present: Str = "true"

pub fn cents(value: Str) -> Int { value.to_int() else panic("a price is saved as its digits") }

// Returns a cell's value as the API writes it.
pub fn shown(field: Field, value: Text?) -> RawJson {
  match field {
    :exists | :category(_) => json.encode_raw(value is not none)
    :price_cents => json.encode_raw(value.map(text => cents(text)))
    :name | :brand | :attribute(_) => json.encode_raw(value)
  }
}

pub fn RecordId.cell(self, take field: Field) -> Cell { Cell { record: self, field } }

// Returns the record that this cell links to when it holds `value`. Only products have links, and
// nothing links to a product.
pub fn Cell.target(self, value: Text?) -> RecordId? {
  // The undo's claims say "links to" by calling this, so it needs claims of its own.
  claim (result is not none)
    == (@record.kind == :product and value is not none and @field is :brand | :category(_))
  claim if result is some(target) {
    (target.kind == :brand and @field == :brand and value == target.key)
      or (target.kind == :category and @field is :category(key) and key == target.key)
  }

  if @record.kind != :product { return none }
  held = try value
  match @field {
    :brand => RecordId { kind: :brand, key: held }
    :category(key) => RecordId { kind: :category, key }
    :exists | :name | :price_cents | :attribute(_) => none
  }
}
