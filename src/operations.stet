// What an edit may ask for, as it's written in a request.
import json { Json }
import ./cells { Field, Kind, RecordId, Slug, present }

type Name = Text
  where not it.is_blank() and it.size <= 1000, "must be 1 to 1000 bytes, and not blank"

type AttributeValue = Text where it.size <= 1000

// Any client's JSON reader keeps this many digits.
type Cents = Int where 0 <= it <= 999_999_999_999_999

// The fields to write. One that's left out stays as it is, and one that's null is cleared.
pub data Fields {
  name: Name? = none,
  price_cents: Cents?? = none,
  brand: Slug?? = none,
  attributes: Map<Slug, AttributeValue?> = Map(),
  remove_categories: List<Slug> = [],
  add_categories: List<Slug> = [],
}

pub Fields is Json { null_is_none = false }

// Returns each field with its new value, in the order that they're written.
pub fn Fields.values(self) -> List<(Field, Text?)> {
  var values = List<(Field, Text?)>()
  if @name is some(name) { values.push((:name, name)) }
  if @price_cents is some(price) { values.push((:price_cents, price.map(cents => "{cents}"))) }
  if @brand is some(brand) { values.push((:brand, brand)) }
  for name, value in @attributes { values.push((:attribute(name), value)) }
  for key in @remove_categories { values.push((:category(key), none)) }
  for key in @add_categories { values.push((:category(key), present)) }
  values
}

pub type Selection = keys(List<Slug>) | brand(Slug) | category(Slug)

pub data RecordFields { kind: Kind, key: Slug, fields: Fields }
pub data ProductsFields { select: Selection, fields: Fields }

pub fn RecordFields.record(self) -> RecordId { RecordId { kind: @kind, key: @key } }

pub type Operation =
  | create(RecordFields)
  | update(RecordFields)
  | update_products(ProductsFields)
  | delete(RecordId)

pub Operation is Json { tag = :member("op") }
