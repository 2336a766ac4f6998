// A plain model of the service, written from SPEC.md and NOTES.md. It shares no code with the
// server, and works differently: each field has a stack of its writers, and an undo tries to put
// everything back, and gives fields up until the catalog that results is whole.
import json
import random

pub data Spot { kind: Text, key: Text, field: Text }

fn Spot.existence(self) -> Spot { Spot { kind: @kind, key: @key, field: "exists" } }

fn Spot.link(self, value: Str) -> Spot? {
  if @field == "brand" { return Spot { kind: "brand", key: value, field: "exists" } }
  Spot { kind: "category", key: try @field.strip_prefix("categories."), field: "exists" }
}

pub data Model {
  values: Map<Spot, Text> = Map(),
  writers: Map<Spot, List<Int>> = Map(),
  // For each job that hasn't been undone, what its fields held before it.
  originals: Map<Int, Map<Spot, Text?>> = Map(),
  last_edit: Int = 0,
}

pub fn Model.rows(self) -> List<Text> {
  @values.map((spot, value) => "{spot.kind} {spot.key} {spot.field} {value}").sorted()
}

fn put(edit values: Map<Spot, Text>, spot: Spot, value: Text?) {
  if value is some(text) { values[spot] = text } else { _ = values.swap_remove(spot) }
}

// ## Undoing

// Returns the fields that are in conflict.
pub fn Model.undo(edit self, job: Int) -> List<Text> {
  original = @originals.swap_remove(job) else panic("the job has been undone")
  var back = copy original
  back.retain((spot, _) => not @is_taken_over(job, original, spot))
  while @must_give_up(back) is some(given_up) {
    back.retain((spot, _) => spot != given_up and spot.existence() != given_up)
  }

  @last_edit += 1
  for spot, value in back {
    put(edit @values, spot, value)
    _ = @writers[spot].pop()
  }

  original.keys().filter(spot => not back.has(spot)).map(spot => "{spot.key} {spot.field}").sorted()
}

fn Model.is_taken_over(self, job: Int, original: Map<Spot, Text?>, spot: Spot) -> Bool {
  is_new = original.get(spot.existence()) is some(none)
  @writers.any((other, stack) => {
    matters = other == spot
      or other == spot.existence()
      or (is_new and other.existence() == spot.existence())
    matters and stack.any(writer => writer > job)
  })
}

// Looks for a link that would dangle, and returns either it or the record that it needs.
fn Model.must_give_up(self, back: Map<Spot, Text?>) -> Spot? {
  var outcome = copy @values
  for spot, value in back { put(edit outcome, spot, value) }
  for spot, value in outcome {
    if spot.link(value) is some(target) and not outcome.has(target) {
      return if back.has(spot) { spot } else { target }
    }
  }

  none
}

// ## Random edits
// There are few keys and few values, so that edits often meet.

const records: List<(Text, Text)> = [
  ("product", "p"),
  ("product", "q"),
  ("product", "r"),
  ("brand", "a"),
  ("brand", "b"),
  ("category", "a"),
  ("category", "b"),
]

pub data Request { method: Text, path: Text, body: Text }

// Makes a job or a single edit on the model. Returns the request that makes it on the server, and
// the receipt that's due.
pub fn Model.random_edit(edit self, edit rng: random.Rng) -> (Request, Text) {
  @last_edit += 1
  @originals[@last_edit] = Map()
  is_job = rng.below(3) > 0
  request = if is_job { @random_job(edit rng) } else { @random_operation(edit rng).as_single() }
  receipt = json.object().put("edit_id", @last_edit).put("writes", @originals[@last_edit].size)
  if not is_job { _ = @originals.swap_remove(@last_edit) }
  (request, receipt.finish())
}

fn Model.random_job(edit self, edit rng: random.Rng) -> Request {
  var steps = List<Text>()
  for _ in 0..=rng.below(4) {
    steps.push(
      if rng.below(4) == 0 {
        @random_mass_update(edit rng)
      } else {
        @random_operation(edit rng).as_step()
      }
    )
  }

  Request { method: "POST", path: "/jobs", body: `{"operations":[` + steps.join(",") + "]}" }
}

// An operation on one record. Its `fields` are JSON, and a deletion has none.
data Operation { op: Text, record: Spot, fields: Text = "" }

fn Operation.as_step(self) -> Text {
  step = json.object().text("op", @op).text("kind", @record.kind).text("key", @record.key)
  if @op == "delete" { return step.finish() }
  step.put("fields", json.decode<json.RawJson>(@fields)).finish()
}

fn Operation.as_single(self) -> Request {
  method: Str = match @op {
    "create" => "POST"
    "update" => "PATCH"
    else => "DELETE"
  }

  Request { method, path: "/catalog/{@record.kind}/{@record.key}", body: @fields }
}

fn Model.random_operation(edit self, edit rng: random.Rng) -> Operation {
  (kind, key) = records[rng.below(records.size)]
  record = Spot { kind, key, field: "exists" }
  is_new = not @values.has(record)
  if not is_new and rng.below(3) == 0 {
    for spot, value in copy @values {
      if spot.existence() == record or spot.link(value) == record { @write(spot, spot.field, none) }
    }

    return Operation { op: "delete", record }
  }

  if is_new { @write(record, "exists", "true") }
  (fields, values) = @random_fields(edit rng, kind, is_new)
  for (field, value) in values { @write(record, field, value) }
  Operation { op: if is_new { "create" } else { "update" }, record, fields }
}

fn Model.random_mass_update(edit self, edit rng: random.Rng) -> Text {
  (select, keys) = @random_selection(edit rng)
  (fields, values) = @random_fields(edit rng, "product", false)
  for key in keys {
    product = Spot { kind: "product", key, field: "exists" }
    for (field, value) in values { @write(product, field, value) }
  }

  `{"op":"update_products","select":` + select + `,"fields":` + fields + "}"
}

// Returns a selection as JSON, and the keys of the products that it selects.
fn Model.random_selection(self, edit rng: random.Rng) -> (Text, List<Text>) {
  kind: Str = if rng.below(2) == 0 { "brand" } else { "category" }
  if rng.below(3) > 0 and rng.choice(@keys_of(kind)) is some(key) {
    group = Spot { kind, key, field: "exists" }
    members = @values.filter_map((spot, value) => {
      if spot.link(value) == group { some(copy spot.key) } else { none }
    })

    return (json.object().text(kind, key).finish(), members)
  }

  keys = @keys_of("product").filter(_ => rng.below(3) > 0)
  (json.object().put("keys", keys).finish(), keys)
}

// Returns some fields as JSON, and the value that each of them is given.
fn Model.random_fields(
  self,
  edit rng: random.Rng,
  kind: Str,
  needs_name: Bool,
) -> (Text, List<(Text, Text?)>) {
  var fields = List<Text>(), values = List<(Text, Text?)>()
  if rng.below(2) == 0 {
    color: Text? = if rng.below(3) == 0 { none } else { "color{rng.below(2)}" }
    values.push(("attributes.color", color))
    fields.push(`"attributes":{"color":` + json.encode(color) + "}")
  }

  if kind == "product" and rng.below(3) == 0 {
    price: Text? = if rng.below(3) == 0 { none } else { "{rng.below(2) * 995}" }
    values.push(("price_cents", price))
    fields.push("\"price_cents\":{price else "null"}")
  }

  if kind == "product" and rng.below(2) == 0 {
    brand: Text? = if rng.below(6) == 0 { none } else { rng.choice(@keys_of("brand")) }
    values.push(("brand", brand))
    fields.push(`"brand":` + json.encode(brand))
  }

  if kind == "product" and rng.below(2) == 0 and rng.choice(@keys_of("category")) is some(key) {
    is_added = rng.below(3) > 0
    values.push(("categories.{key}", if is_added { "true" } else { none }))
    fields.push("\"{if is_added { "add" } else { "remove" }}_categories\":[\"{key}\"]")
  }

  if needs_name or fields.is_empty() {
    name = "name{rng.below(2)}"
    values.push(("name", name))
    fields.push(`"name":` + json.encode(name))
  }

  ("\{{fields.join(",")}}", values)
}

fn Model.keys_of(self, kind: Str) -> List<Text> {
  found = @values.keys().filter(spot => spot.kind == kind and spot.field == "exists")
  found.map(spot => copy spot.key)
}

fn Model.write(edit self, record: Spot, field: Str, value: Text?) {
  spot = Spot { kind: record.kind, key: record.key, field }
  if not @originals[@last_edit].has(spot) {
    @originals[@last_edit][spot] = @values.get(spot)
    @writers.get_or_insert(spot, []).push(@last_edit)
  }

  put(edit @values, spot, value)
}
