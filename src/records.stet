// The routes that show the catalog as it is now.
import error
import json { Json }
import sql { Row }
import server/db
import server/http
import server/owned
import server/verbs { Verbs }
import ./access { Member }
import ./cells { Kind, Slug }
import ./store { StoredCell }

// These use no transaction, and so have connections of their own. Writers that are waiting behind a
// large job may be holding all of the others.
pub fn add_routes(edit router: http.Router<Text>) {
  router.read("GET /catalog/:kind", list_records)
  router.read("GET /catalog/:kind/:key", show_record)
}

data Record is Json {
  key: Text,
  name: Text = "",
  price_cents: Int? = none,
  brand: Text? = none,
  categories: List<Text>? = none,
  attributes: Map<Text, Text> = Map(),
}

fn Record.from_cells(kind: Kind, key: Text, stored: [StoredCell]) -> Record {
  var record = Record { key }, categories = List<Text>()
  for StoredCell { cell, value } in stored {
    match cell.field {
      :exists => {}
      :name => record.name = value
      :price_cents => record.price_cents = cells.cents(value)
      :brand => record.brand = value
      :attribute(name) => record.attributes[name] = value
      :category(category) => categories.push(category)
    }
  }

  if kind == :product { record.categories = categories }
  record
}

// Returns those of the records that exist, in order of key.
fn find_all(member: Member, kind: Kind, keys: [Text]) -> List<Record> {
  stored = db.all<StoredCell>("""
    select * from {access.cells(member)} where kind = {kind} and key = any({keys})
    order by key, field
    """)
  stored
    .group_by(each => copy each.cell.record.key)
    .map((key, own) => Record.from_cells(kind, key, own))
}

fn show_record(member: Member, kind: Kind, key: Slug) -> Record {
  find_all(member, kind, [key]).first() else fail error.not_found()
}

data Filter is http.Query { brand: Slug? = none, category: Slug? = none }
data Listed is Row { key: Text }
data RecordPage is Json { items: List<Record>, next: Text? }

fn list_records(
  member: Member,
  kind: Kind,
  filter: Filter,
  paging: owned.Wanted<500>,
) -> RecordPage {
  var rows = access.cells(member).where("kind = {kind} and field = 'exists'")
  for (target_kind, wanted) in [(Kind.brand, filter.brand), (Kind.category, filter.category)] {
    target_key = wanted else continue
    rows = rows.where("""
      (kind, key) in (
        select link.kind, link.key from {access.cells(member)} link
        where link.target_kind = {target_kind} and link.target_key = {target_key})
      """)
  }

  page = db.page<Listed>(rows, "key", paging.page())
  RecordPage {
    items: find_all(member, kind, page.items.map(each => copy each.key)),
    next: page.next,
  }
}
