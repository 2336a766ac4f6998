// The routes that show the catalog as it is now.
import error
import json { Json }
import sql { Row }
import server/db
import server/http
import server/owned
import server/verbs { Verbs }
import ./access { Cells, Member }
import ./cells { Field, Kind, Slug }

// These use no transaction, and so have connections of their own. Writers that are waiting behind a
// large job may be holding all of the others.
pub fn add_routes(edit router: http.Router<Text>) {
  router.read("GET /catalog/:kind", list_records)
  router.read("GET /catalog/:kind/:key", show_record)
}

data Record is Json {
  key: Text,
  name: Text = "",
  price_cents: Int? = none,
  brand: Text? = none,
  categories: List<Text>? = none,
  attributes: Map<Text, Text> = Map(),
}

data StoredRecord is Row { key: Text, fields: List<Field>, contents: List<Text> }

// Returns the record of each of those cells. A reply is read by one statement, so that a job which
// is saved meanwhile is either all in it or not in it at all.
fn records_of(member: Member, chosen: sql.Rows<Cells>) -> sql.Rows<StoredRecord> {
  all = access.cells(member)
  """
    select chosen.key,
      array(select own.field from {all} own
        where own.kind = chosen.kind and own.key = chosen.key order by own.field) as fields,
      array(select own.value from {all} own
        where own.kind = chosen.kind and own.key = chosen.key order by own.field) as contents
    from {chosen} chosen
    """
}

fn Record.from_stored(kind: Kind, stored: StoredRecord) -> Record {
  var record = Record { key: stored.key }, categories = List<Text>()
  for at, field in stored.fields {
    value = stored.contents[at]
    match field {
      :exists => {}
      :name => record.name = value
      :price_cents => record.price_cents = cells.cents(value)
      :brand => record.brand = value
      :attribute(name) => record.attributes[name] = value
      :category(category) => categories.push(category)
    }
  }

  if kind == :product { record.categories = categories }
  record
}

fn show_record(member: Member, kind: Kind, key: Slug) -> Record {
  rows = records_of(member, one_cell_each(member, kind, Filter {}))
  stored = db.one<StoredRecord>("select * from {rows} record where key = {key}")
  Record.from_stored(kind, error.found(stored))
}

data Filter is http.Query { brand: Slug? = none, category: Slug? = none }
data RecordPage is Json { items: List<Record>, next: Text? }

fn list_records(
  member: Member,
  kind: Kind,
  filter: Filter,
  paging: owned.Wanted<500>,
) -> RecordPage {
  rows = records_of(member, one_cell_each(member, kind, filter))
  page = db.page<StoredRecord>(rows, "key", paging.page())
  RecordPage { items: page.items.map(stored => Record.from_stored(kind, stored)), next: page.next }
}

// Picks one cell of each record that the filter lets through. This has no join, since Postgres can
// pick one that takes quadratic time while its statistics are stale.
fn one_cell_each(member: Member, kind: Kind, filter: Filter) -> sql.Rows<Cells> {
  all = access.cells(member)
  all.where("kind = {kind}").where(match (filter.brand, filter.category) {
    (none, none) => "field = 'exists'"
    (some(brand), none) => "target_kind = 'brand' and target_key = {brand}"
    (none, some(category)) => "target_kind = 'category' and target_key = {category}"
    (some(brand), some(category)) => """
      target_kind = 'brand' and target_key = {brand} and exists (
        select from {all} link
        where link.kind = cell.kind and link.key = cell.key
          and link.field = {Field.category(category)} offset 0)
      """
  })
}
