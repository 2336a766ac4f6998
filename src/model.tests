// A plain model of the service, written from SPEC.md and NOTES.md. It shares no code with the
// server, and works differently: each field has a stack of its writers, and an undo tries to put
// everything back, and gives fields up until the catalog that results is whole.
import json
import random

pub data Spot { kind: Text, key: Text, field: Text }

fn Spot.existence(self) -> Spot { Spot { kind: @kind, key: @key, field: "exists" } }

fn Spot.link(self, value: Str) -> Spot? {
  if @field == "brand" { return Spot { kind: "brand", key: value, field: "exists" } }
  Spot { kind: "category", key: try @field.strip_prefix("categories."), field: "exists" }
}

pub data Model {
  values: Map<Spot, Text> = Map(),
  writers: Map<Spot, List<Int>> = Map(),
  // For each job that hasn't been undone, what its fields held before it.
  originals: Map<Int, Map<Spot, Text?>> = Map(),
  last_edit: Int = 0,
}

pub fn Model.rows(self) -> List<Text> {
  @values.map((spot, value) => "{spot.kind} {spot.key} {spot.field} {value}").sorted()
}

fn put(edit values: Map<Spot, Text>, spot: Spot, value: Text?) {
  if value is some(text) { values[spot] = text } else { _ = values.swap_remove(spot) }
}

// ## Undoing

// Returns the fields that are in conflict.
pub fn Model.undo(edit self, job: Int) -> List<Text> {
  original = @originals.swap_remove(job) else panic("the job has been undone")
  var back = copy original
  back.retain((spot, _) => not @is_taken_over(job, original, spot))
  while @must_give_up(back) is some(given_up) {
    back.retain((spot, _) => spot != given_up and spot.existence() != given_up)
  }

  @last_edit += 1
  for spot, value in back {
    put(edit @values, spot, value)
    _ = @writers[spot].pop()
  }

  original.keys().filter(spot => not back.has(spot)).map(spot => "{spot.key} {spot.field}").sorted()
}

fn Model.is_taken_over(self, job: Int, original: Map<Spot, Text?>, spot: Spot) -> Bool {
  is_new = original.get(spot.existence()) is some(none)
  @writers.any((other, stack) => {
    matters = other == spot
      or other == spot.existence()
      or (is_new and other.existence() == spot.existence())
    matters and stack.any(writer => writer > job)
  })
}

// Looks for a link that would dangle, and returns either it or the record that it needs.
fn Model.must_give_up(self, back: Map<Spot, Text?>) -> Spot? {
  var outcome = copy @values
  for spot, value in back { put(edit outcome, spot, value) }
  for spot, value in outcome {
    if spot.link(value) is some(target) and not outcome.has(target) {
      return if back.has(spot) { spot } else { target }
    }
  }

  none
}

// ## Random jobs
// There are few keys and few values, so that jobs often meet.

const records: List<(Text, Text)> = [
  ("product", "p"),
  ("product", "q"),
  ("product", "r"),
  ("brand", "a"),
  ("brand", "b"),
  ("category", "a"),
  ("category", "b"),
]

// Runs a job on the model, and returns the request that runs it on the server.
pub fn Model.random_job(edit self, edit rng: random.Rng) -> Text {
  @last_edit += 1
  @originals[@last_edit] = Map()
  var steps = List<Text>()
  for _ in 0..=rng.below(4) { steps.push(@random_operation(edit rng)) }
  `{"operations":[` + steps.join(",") + "]}"
}

fn Model.random_operation(edit self, edit rng: random.Rng) -> Text {
  (kind, key) = records[rng.below(records.size)]
  record = Spot { kind, key, field: "exists" }
  request = json.object().text("kind", kind).text("key", key)
  is_new = not @values.has(record)
  if not is_new and rng.below(3) == 0 {
    for spot, value in copy @values {
      if spot.existence() == record or spot.link(value) == record { @write(spot, spot.field, none) }
    }

    return request.text("op", "delete").finish()
  }

  if is_new { @write(record, "exists", "true") }
  fields = json.decode<json.RawJson>(@random_fields(edit rng, record, is_new))
  request.text("op", if is_new { "create" } else { "update" }).put("fields", fields).finish()
}

fn Model.random_fields(edit self, edit rng: random.Rng, record: Spot, needs_name: Bool) -> Text {
  var fields = List<Text>()
  if rng.below(2) == 0 {
    color: Text? = if rng.below(3) == 0 { none } else { "color{rng.below(2)}" }
    @write(record, "attributes.color", color)
    fields.push(`"attributes":{"color":` + json.encode(color) + "}")
  }

  if record.kind == "product" and rng.below(2) == 0 {
    brand = @random_key(edit rng, "brand")
    @write(record, "brand", brand)
    fields.push(`"brand":` + json.encode(brand))
  }

  if record.kind == "product"
      and rng.below(2) == 0
      and @random_key(edit rng, "category") is some(key) {
    is_added = rng.below(3) > 0
    @write(record, "categories.{key}", if is_added { "true" } else { none })
    fields.push("\"{if is_added { "add" } else { "remove" }}_categories\":[\"{key}\"]")
  }

  if needs_name or fields.is_empty() {
    name = "name{rng.below(2)}"
    @write(record, "name", name)
    fields.push(`"name":` + json.encode(name))
  }

  "\{{fields.join(",")}}"
}

fn Model.random_key(self, edit rng: random.Rng, kind: Str) -> Text? {
  found = @values.keys().filter(spot => spot.kind == kind and spot.field == "exists")
  rng.choice(found)?.key
}

fn Model.write(edit self, record: Spot, field: Str, value: Text?) {
  spot = Spot { kind: record.kind, key: record.key, field }
  if not @originals[@last_edit].has(spot) {
    @originals[@last_edit][spot] = @values.get(spot)
    @writers.get_or_insert(spot, []).push(@last_edit)
  }

  put(edit @values, spot, value)
}
