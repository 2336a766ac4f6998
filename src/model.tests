// A plain model of the service, written from SPEC.md and NOTES.md. It shares no code with the
// server, and works differently: each field has a stack of its writers, and an undo tries to put
// everything back, and gives fields up until the catalog that results is whole.
import json { Json, RawJson }
import random

pub data Spot { kind: Text, key: Text, field: Text }

fn Spot.existence(self) -> Spot { Spot { kind: @kind, key: @key, field: "exists" } }

fn Spot.record(self) -> Text { "{@kind}/{@key}" }

fn Spot.link(self, value: Str) -> Spot? {
  if @field == "brand" { return Spot { kind: "brand", key: value, field: "exists" } }
  Spot { kind: "category", key: try @field.strip_prefix("categories."), field: "exists" }
}

pub data Edit { id: Int, kind: Text, author: Text, settles: Int? = none }

// A field that an undo changed.
pub data Reversal { spot: Spot, job: Int, undo: Int }

pub data Model {
  values: Map<Spot, Text> = Map(),
  writers: Map<Spot, List<Int>> = Map(),
  reversals: List<Reversal> = [],
  // For each job that hasn't been undone, what its fields held before it, and just after it.
  originals: Map<Int, Map<Spot, Text?>> = Map(),
  results: Map<Int, Map<Spot, Text?>> = Map(),
  undone: Map<Int, Map<Spot, Text?>> = Map(),  // A job's originals move here when it's undone.
  edits: List<Edit> = [],
  last_edits: Map<Spot, Int> = Map(),  // Unlike `writers`, this forgets nothing for an undo.
  left: Map<Int, List<Spot>> = Map(),  // For each undone job, its conflicts that it had changed.
  spared: Set<(Int, Spot)> = Set(),    // Each job's fields that only an `except` kept.
}

pub fn Model.rows(self) -> List<Text> {
  @values.map((spot, value) => "{spot.kind} {spot.key} {spot.field} {value}").sorted()
}

fn Model.last_edit(self) -> Int { @edits.size }

fn Model.begin(edit self, kind: Str, author: Str, settles: Int? = none) {
  @edits.push(Edit { id: @last_edit() + 1, kind, author, settles })
}

fn put(edit values: Map<Spot, Text>, spot: Spot, value: Text?) {
  if value is some(text) { values[spot] = text } else { _ = values.swap_remove(spot) }
}

// ## Undoing

// `except` has records, as in `product/p`.
pub fn Model.undo(edit self, job: Int, except: [Text], manager: Str) {
  (possible, back) = (@going_back(job, []), @going_back(job, except))
  @begin("undo", manager)
  @undone[job] = @originals.swap_remove(job) else panic("a job is undone once")
  @left[job] = @undone[job].keys()
    .filter(spot => not possible.has(spot) and @undone[job][spot] != @results[job][spot])
    .sorted_by(spot => "{spot.kind} {spot.key} {spot.field}")
  for spot, _ in possible {
    if not back.has(spot) { @spared.add((job, copy spot)) }
  }

  for spot, value in back {
    @last_edits[spot] = @last_edit()
    if @values.get(spot) != value { @reversals.push(Reversal { spot, job, undo: @last_edit() }) }
    put(edit @values, spot, value)
    _ = @writers[spot].pop()
  }
}

// Returns the fields that an undo would put back, with their old values.
fn Model.going_back(self, job: Int, except: [Text]) -> Map<Spot, Text?> {
  original = @originals[job]
  var back = copy original
  back.retain(
    (spot, _) => not @is_taken_over(job, original, spot) and not except.has(spot.record())
  )
  while @must_give_up(back) is some(given_up) {
    back.retain((spot, _) => spot != given_up and spot.existence() != given_up)
  }

  back
}

fn Model.is_taken_over(self, job: Int, original: Map<Spot, Text?>, spot: Spot) -> Bool {
  is_new = original.get(spot.existence()) is some(none)
  @writers.any((other, stack) => {
    matters = other == spot
      or other == spot.existence()
      or (is_new and other.existence() == spot.existence())
    matters and stack.any(writer => writer > job)
  })
}

// Looks for a link that would dangle, and returns either it or the record that it needs.
fn Model.must_give_up(self, back: Map<Spot, Text?>) -> Spot? {
  var outcome = copy @values
  for spot, value in back { put(edit outcome, spot, value) }
  for spot, value in outcome {
    if spot.link(value) is some(target) and not outcome.has(target) {
      return if back.has(spot) { spot } else { target }
    }
  }

  none
}

// ## Reports

// A report, without its status, times and notes.
pub data Report {
  restore_count: Int,
  conflict_count: Int,
  revived_count: Int,
  spared_count: Int,
  restores: List<Restore>,
  conflicts: List<Conflict>,
  revived: List<Revived>,
  spared: List<Spared>,
}

pub Report is Json
pub Conflict is Json

pub data Restore { kind: Text, key: Text, field: Text, from: RawJson, to: RawJson }

pub data Conflict {
  kind: Text,
  key: Text,
  field: Text,
  before_job: RawJson,
  after_job: RawJson,
  kept: RawJson,
  reason: Text,
  later_edit: Edit,
}

pub data Revived {
  kind: Text,
  key: Text,
  field: Text,
  to: RawJson,
  undone_job: Edit,
  before_undone_job: RawJson,
}

pub data Spared { kind: Text, key: Text, field: Text, before_job: RawJson, after_job: RawJson }

pub fn Model.preview(self, job: Int, except: [Text]) -> Report {
  (original, possible, back) = (@originals[job], @going_back(job, []), @going_back(job, except))
  var restores = List<Restore>(), conflicts = List<Conflict>(), revived = List<Revived>()
  var spared = List<Spared>()
  for spot in original.keys().sorted_by(spot => "{spot.kind} {spot.key} {spot.field}") {
    Spot { kind, key, field } = spot
    (before, now) = (spot.shown(original[spot]), spot.shown(@values.get(spot)))
    if back.has(spot) {
      restores.push(Restore { kind, key, field, from: now, to: before })
      if @revival(job, spot) is some(warning) { revived.push(warning) }
      continue
    }

    if possible.has(spot) {
      spared.push(Spared { kind, key, field, before_job: before, after_job: now })
      continue
    }

    (reason, edit_id) = @explain(job, possible, spot)
    conflicts.push(Conflict {
      kind,
      key,
      field,
      before_job: before,
      after_job: spot.shown(@results[job][spot]),
      kept: now,
      reason,
      later_edit: @edits[edit_id - 1],
    })
  }

  Report {
    restore_count: restores.size,
    conflict_count: conflicts.size,
    revived_count: revived.size,
    spared_count: spared.size,
    restores,
    conflicts,
    revived,
    spared,
  }
}

// A field's stack has no undos, nor the writes that they reversed.
fn Model.revival(self, job: Int, spot: Spot) -> Revived? {
  for _, writer in reverse @writers[spot] {
    if writer >= job { continue }
    (before, written) = ((try @undone.get(writer))[spot], @results[writer][spot])
    if before == written { continue }
    return Revived {
      kind: spot.kind,
      key: spot.key,
      field: spot.field,
      to: spot.shown(written),
      undone_job: @edits[writer - 1],
      before_undone_job: spot.shown(before),
    }
  }

  none
}

fn Spot.shown(self, value: Text?) -> RawJson {
  if @field == "price_cents" { return json.decode<RawJson>(value else "null") }
  is_flag = @field == "exists" or @field.starts_with("categories.")
  if is_flag { json.encode_raw(value is not none) } else { json.encode_raw(value) }
}

// Says why a field was given up, and which edit is responsible.
fn Model.explain(self, job: Int, back: Map<Spot, Text?>, spot: Spot) -> (Text, Int) {
  record = spot.existence()
  is_gone = not @values.has(record)
  if is_gone and @last_writer(job, record) is some(id) { return ("record_deleted", id) }
  if @last_writer(job, spot) is some(id) { return ("edited", id) }
  if @last_writer(job, record) is some(id) { return ("record_replaced", id) }
  if @originals[job][spot] is some(value) and spot.link(value) is some(target) {
    return ("target_deleted", @last_writer(job, target) else panic("nobody deleted the target"))
  }

  // What keeps the record is an edit of one of its fields, or a link to it that will remain.
  fields = @writers.keys().filter(other => other.existence() == record)
  links = @values.filter_map((other, value) => {
    if other.link(value) == record and not back.has(other) { some(copy other) } else { none }
  })

  responsible = fields.filter_map(field => @last_writer(job, field))
    + links.map(link => @last_writer(job, link) else @explain(job, back, link).1)
  ("record_in_use", responsible.max() else panic("nothing keeps the record"))
}

// Returns the latest edit of the field since the job, which may be an older job's undo. Settling
// asks this of its `as_of`, whose own undo counts too.
fn Model.last_writer(self, job: Int, spot: Spot) -> Int? {
  undos = @reversals.filter(each => each.spot == spot and each.job <= job).map(each => each.undo)
  (undos + (@writers.get(spot) else [])).filter(id => id > job).max()
}

// ## Leftovers

pub data Listing { as_of: Int, counts: Counts, by_author: Map<Text, Counts>, items: List<Item> }
pub Listing is Json
pub Item is Json
pub data Counts { right: Int, blocked: Int, still_wrong: Int, changed: Int }

pub data Item {
  kind: Text,
  key: Text,
  field: Text,
  before_job: RawJson,
  after_job: RawJson,
  value: RawJson,
  last_edit: Edit,
  state: Text,
  revives: Edit?,
}

fn Model.leftovers(self, job: Int) -> List<Item> {
  @left[job].map(spot => {
    (before, after, now) = (@undone[job][spot], @results[job][spot], @values.get(spot))
    is_blocked = not @values.has(spot.existence())
      or @undone[job].get(spot.existence()) is some(none)
      or @would_dangle(spot, before) is not none
    fitting: List<(Text, Bool)> = [
      ("right", now == before),
      ("blocked", is_blocked),
      ("still_wrong", now == after),
    ]

    Item {
      kind: spot.kind,
      key: spot.key,
      field: spot.field,
      before_job: spot.shown(before),
      after_job: spot.shown(after),
      value: spot.shown(now),
      last_edit: @edits[@last_edits[spot] - 1],
      state: fitting.first_where(each => each.1)?.0 else "changed",
      revives: @revival(job, spot)?.undone_job,
    }
  })
}

// Returns the missing record that the field would link to.
fn Model.would_dangle(self, spot: Spot, value: Text?) -> Spot? {
  target = try spot.link(try value)
  if @values.has(target) { none } else { target }
}

// What each filter is compared with, by its name.
fn Item.facets(self) -> List<(Text, Text)> {
  [("state", @state), ("author", @last_edit.author), ("field", @field), ("record", @record())]
}

fn Item.record(self) -> Text { "{@kind}/{@key}" }

fn Counts.of(items: [Item]) -> Counts {
  Counts {
    right: items.count(item => item.state == "right"),
    blocked: items.count(item => item.state == "blocked"),
    still_wrong: items.count(item => item.state == "still_wrong"),
    changed: items.count(item => item.state == "changed"),
  }
}

fn Listing.of(as_of: Int, items: [Item]) -> Listing {
  by_author = Map.of(items, item => {
    author = item.last_edit.author
    (copy author, Counts.of(items.filter(other => other.last_edit.author == author)))
  })

  Listing { as_of, counts: Counts.of(items), by_author, items }
}

pub data Receipt {
  edit_id: Int? = none,
  writes: Int = 0,
  revived_count: Int = 0,
  skipped_count: Int = 0,
  skipped: List<Skip> = [],
}

pub Receipt is Json
pub data Skip { kind: Text, key: Text, field: Text, reason: Text, later_edit: Edit }

fn Model.settle(edit self, job: Int, as_of: Int, chosen: [Item], manager: Str) -> Receipt {
  var free = List<Spot>(), skipped = List<Skip>()
  for Item { kind, key, field, .. } in chosen {
    spot = Spot { kind, key, field }
    match @obstacle(as_of, spot, @undone[job][spot]) {
      some((reason, id)) =>
        skipped.push(Skip { kind, key, field, reason, later_edit: @edits[id - 1] })
      none => free.push(spot)
    }
  }

  receipt = Receipt { skipped_count: skipped.size, skipped }
  if free.is_empty() { return receipt }

  revived_count = free.count(spot => @revival(job, spot) is not none)
  @begin("job", manager, settles: job)
  edit_id = @last_edit()
  @originals[edit_id] = Map()
  @results[edit_id] = Map()
  for spot in free { @write(spot, spot.field, @undone[job][spot]) }
  Receipt { ..receipt, edit_id, writes: free.size, revived_count }
}

fn Model.obstacle(self, as_of: Int, spot: Spot, wanted: Text?) -> (Text, Int)? {
  record = spot.existence()
  if not @values.has(record) {
    return ("record_deleted", @last_writer(as_of, record) else panic("nobody deleted the record"))
  }

  if @last_writer(as_of, spot) is some(id) { return ("edited", id) }
  if @last_writer(as_of, record) is some(id) { return ("record_replaced", id) }
  if @would_dangle(spot, wanted) is some(target) {
    return ("target_deleted", @last_writer(as_of, target) else panic("nobody deleted the target"))
  }

  latest = try @writers[spot].last()
  if @spared.has((latest, copy spot)) { ("spared", latest) } else { none }
}

// ## Random steps

pub type Step =
  | send(author: Text, request: Request, receipt: Text)
  | preview(job: Int, except: List<Text>, report: Report)
  | undo(manager: Text, job: Int, except: List<Text>, report: Report)
  | list(path: Text, listing: Listing)
  | settle(manager: Text, request: Request, receipt: Receipt)

pub const editors: List<Text> = ["ann", "bo"]
pub const managers: List<Text> = ["meg", "max"]

// Takes a step on the model. Returns it, with the reply that the server owes.
pub fn Model.random_step(edit self, edit rng: random.Rng, does_spare: Bool = false) -> Step {
  jobs = @originals.keys().sorted()
  draw = rng.below(10)
  if draw < 2 and rng.choice(jobs.last_items(12)) is some(job) {
    except = if does_spare { @random_except(edit rng, job) } else { [] }
    return :preview(job, except, @preview(job, except))
  }

  // An old job is all conflicts, so this picks among the recent ones.
  if draw < 5 and rng.choice(jobs.last_items(3)) is some(job) {
    except = if does_spare { @random_except(edit rng, job) } else { [] }
    (manager, report) = (managers[rng.below(managers.size)], @preview(job, except))
    @undo(job, except, manager)
    return :undo(manager, job, except, report)
  }

  people = editors + managers
  @random_edit(edit rng, people[rng.below(people.size)], does_launch: does_spare)
}

fn Model.random_except(self, edit rng: random.Rng, job: Int) -> List<Text> {
  Set.of(@originals[job].map((spot, _) => spot.record())).keys().filter(_ => rng.below(3) == 0)
}

// A model, with a copy of itself from just after each edit.
pub data Timeline { now: Model = Model {}, then: Map<Int, Model> = Map() }

// Takes one of the steps above, or else lists or settles some leftovers.
pub fn Timeline.random_step(edit self, edit rng: random.Rng, does_spare: Bool = false) -> Step {
  step = if rng.below(3) == 0 and @random_list(edit rng) is some((job, as_of)) {
    @random_leftover_step(edit rng, job, as_of)
  } else {
    @now.random_step(edit rng, does_spare)
  }

  @then[@now.last_edit()] = copy @now
  step
}

// Looks for a list that has something to settle, and returns its job and its `as_of`. It may be an
// old one, since it takes a while for a record to be deleted and made again.
fn Timeline.random_list(self, edit rng: random.Rng) -> (Int, Int)? {
  for _ in 0..5 {
    as_of = try rng.choice(@then.keys().last_items([3, 15, 60][rng.below(3)]))
    job = rng.choice(@then[as_of].left.keys().last_items(6)) else continue
    if @then[as_of].leftovers(job).any(item => item.can_be_settled()) { return (job, as_of) }
  }

  none
}

fn Item.can_be_settled(self) -> Bool { @state == "still_wrong" or @state == "changed" }

fn Timeline.random_leftover_step(edit self, edit rng: random.Rng, job: Int, as_of: Int) -> Step {
  all = @then[as_of].leftovers(job)

  // The filters are some of one item's own facets, so that they often match.
  open = all.filter(item => item.can_be_settled())
  sample = open[rng.below(open.size)]
  var filters = Map.of_pairs(sample.facets().filter(_ => rng.below(6) == 0))
  path = "/jobs/{job}/leftovers"
  if rng.below(3) == 0 {
    query = filters.map((name, value) => "&{name}={value}").join("")
    return :list("{path}?as_of={as_of}{query}", Listing.of(as_of, matching(all, filters)))
  }

  filters["state"] = sample.state
  except = all.filter(_ => rng.below(8) == 0).map(item => item.record())
  chosen = matching(all, filters).filter(item => not except.has(item.record()))
  var body = json.object().put("as_of", as_of).put("except", except)
  for name, value in filters { body = body.put(name, value) }

  manager = managers[rng.below(managers.size)]
  request = Request { method: "POST", path, body: body.finish() }
  :settle(manager, request, @now.settle(job, as_of, chosen, manager))
}

fn matching(items: [Item], filters: Map<Text, Text>) -> List<Item> {
  items.filter(item => filters.all((name, value) => item.facets().has((name, value))))
}

// ## Random edits
// There are few keys and few values, so that edits often meet.

const records: List<(Text, Text)> = [
  ("product", "p"),
  ("product", "q"),
  ("product", "r"),
  ("brand", "a"),
  ("brand", "b"),
  ("category", "a"),
  ("category", "b"),
]

pub data Request { method: Text, path: Text, body: Text }

fn Model.random_edit(edit self, edit rng: random.Rng, author: Str, does_launch: Bool) -> Step {
  is_job = rng.below(3) > 0
  @begin(if is_job { "job" } else { "single" }, author)
  id = @last_edit()
  @originals[id] = Map()
  @results[id] = Map()
  request = if is_job {
    @random_job(edit rng, does_launch)
  } else {
    @random_operation(edit rng).as_single()
  }

  if not is_job { _ = @originals.swap_remove(id) }
  :send(author, request, json.object().put("edit_id", id).put("writes", @results[id].size).finish())
}

fn Model.random_job(edit self, edit rng: random.Rng, does_launch: Bool) -> Request {
  var steps = if does_launch { @random_launch(edit rng) } else { List<Text>() }
  for _ in 0..=rng.below(4) {
    steps.push(
      if rng.below(4) == 0 {
        @random_mass_update(edit rng)
      } else {
        @random_operation(edit rng).as_step()
      }
    )
  }

  Request { method: "POST", path: "/jobs", body: `{"operations":[` + steps.join(",") + "]}" }
}

// May create a brand or a category and link every product to it, which other steps seldom do.
fn Model.random_launch(edit self, edit rng: random.Rng) -> List<Text> {
  (kind, key) = records[rng.below(records.size)]
  record = Spot { kind, key, field: "exists" }
  if kind == "product" or @values.has(record) { return [] }

  @write(record, "exists", "true")
  @write(record, "name", "new")
  (field, value, fields): (Text, Text, Text) = if kind == "brand" {
    ("brand", key, json.object().put("brand", key).finish())
  } else {
    ("categories.{key}", "true", "\{\"add_categories\":[\"{key}\"]}")
  }

  var steps: List<Text> = [Operation { op: "create", record, fields: `{"name":"new"}` }.as_step()]
  for each in @keys_of("product") {
    product = Spot { kind: "product", key: each, field: "exists" }
    @write(product, field, value)
    steps.push(Operation { op: "update", record: product, fields }.as_step())
  }

  steps
}

// An operation on one record. Its `fields` are JSON, and a deletion has none.
data Operation { op: Text, record: Spot, fields: Text = "" }

fn Operation.as_step(self) -> Text {
  step = json.object().text("op", @op).text("kind", @record.kind).text("key", @record.key)
  if @op == "delete" { return step.finish() }
  step.put("fields", json.decode<RawJson>(@fields)).finish()
}

fn Operation.as_single(self) -> Request {
  method: Str = match @op {
    "create" => "POST"
    "update" => "PATCH"
    else => "DELETE"
  }

  Request { method, path: "/catalog/{@record.kind}/{@record.key}", body: @fields }
}

fn Model.random_operation(edit self, edit rng: random.Rng) -> Operation {
  (kind, key) = records[rng.below(records.size)]
  record = Spot { kind, key, field: "exists" }
  is_new = not @values.has(record)
  if not is_new and rng.below(3) == 0 {
    for spot, value in copy @values {
      if spot.existence() == record or spot.link(value) == record { @write(spot, spot.field, none) }
    }

    return Operation { op: "delete", record }
  }

  if is_new { @write(record, "exists", "true") }
  (fields, values) = @random_fields(edit rng, kind, is_new)
  for (field, value) in values { @write(record, field, value) }
  Operation { op: if is_new { "create" } else { "update" }, record, fields }
}

fn Model.random_mass_update(edit self, edit rng: random.Rng) -> Text {
  (select, keys) = @random_selection(edit rng)
  (fields, values) = @random_fields(edit rng, "product", false)
  for key in keys {
    product = Spot { kind: "product", key, field: "exists" }
    for (field, value) in values { @write(product, field, value) }
  }

  `{"op":"update_products","select":` + select + `,"fields":` + fields + "}"
}

// Returns a selection as JSON, and the keys of the products that it selects.
fn Model.random_selection(self, edit rng: random.Rng) -> (Text, List<Text>) {
  kind: Str = if rng.below(2) == 0 { "brand" } else { "category" }
  if rng.below(3) > 0 and rng.choice(@keys_of(kind)) is some(key) {
    group = Spot { kind, key, field: "exists" }
    members = @values.filter_map((spot, value) => {
      if spot.link(value) == group { some(copy spot.key) } else { none }
    })

    return (json.object().text(kind, key).finish(), members)
  }

  keys = @keys_of("product").filter(_ => rng.below(3) > 0)
  (json.object().put("keys", keys).finish(), keys)
}

// Returns some fields as JSON, and the value that each of them is given.
fn Model.random_fields(
  self,
  edit rng: random.Rng,
  kind: Str,
  needs_name: Bool,
) -> (Text, List<(Text, Text?)>) {
  var fields = List<Text>(), values = List<(Text, Text?)>()
  if rng.below(2) == 0 {
    color: Text? = if rng.below(3) == 0 { none } else { "color{rng.below(2)}" }
    values.push(("attributes.color", color))
    fields.push(`"attributes":{"color":` + json.encode(color) + "}")
  }

  if kind == "product" and rng.below(3) == 0 {
    price: Text? = if rng.below(3) == 0 { none } else { "{rng.below(2) * 995}" }
    values.push(("price_cents", price))
    fields.push("\"price_cents\":{price else "null"}")
  }

  if kind == "product" and rng.below(2) == 0 {
    brand: Text? = if rng.below(6) == 0 { none } else { rng.choice(@keys_of("brand")) }
    values.push(("brand", brand))
    fields.push(`"brand":` + json.encode(brand))
  }

  if kind == "product" and rng.below(2) == 0 and rng.choice(@keys_of("category")) is some(key) {
    is_added = rng.below(3) > 0
    values.push(("categories.{key}", if is_added { "true" } else { none }))
    fields.push("\"{if is_added { "add" } else { "remove" }}_categories\":[\"{key}\"]")
  }

  if needs_name or fields.is_empty() {
    name = "name{rng.below(2)}"
    values.push(("name", name))
    fields.push(`"name":` + json.encode(name))
  }

  ("\{{fields.join(",")}}", values)
}

fn Model.keys_of(self, kind: Str) -> List<Text> {
  found = @values.keys().filter(spot => spot.kind == kind and spot.field == "exists")
  found.map(spot => copy spot.key)
}

fn Model.write(edit self, record: Spot, field: Str, value: Text?) {
  spot = Spot { kind: record.kind, key: record.key, field }
  id = @last_edit()
  if not @originals[id].has(spot) {
    @originals[id][spot] = @values.get(spot)
    @writers.get_or_insert(spot, []).push(id)
  }

  @results[id][spot] = value
  @last_edits[spot] = id
  put(edit @values, spot, value)
}

// The server's test runs this many steps on each seed.
pub const seed_count = 12
pub const step_count = 160
pub const settling_step_count = 240

test "the steps reach each reason for a conflict, with each kind of edit to blame" {
  var seen = Set<Text>()
  for seed in 0..seed_count {
    var rng = random.new(u64(seed)), model = Model {}
    for _ in 0..step_count {
      (:preview(_, _, report) | :undo(_, _, _, report)) = model.random_step(edit rng) else continue
      seen.extend(report.conflicts.map(each => "{each.reason} by {each.later_edit.kind}"))
    }
  }

  for reason in ["edited", "record_deleted", "record_replaced", "target_deleted", "record_in_use"] {
    expect seen.has("{reason} by single") and seen.has("{reason} by job")
  }

  expect seen.has("target_deleted by undo") and seen.has("record_in_use by undo")
}

test "the steps revive each kind of field" {
  var seen = Set<Text>()
  for seed in 0..seed_count {
    var rng = random.new(u64(seed)), model = Model {}
    for _ in 0..step_count {
      (:preview(_, _, report) | :undo(_, _, _, report)) = model.random_step(edit rng) else continue
      seen.extend(report.revived.map(each => copy each.field.cut('.').0))
    }
  }

  expect seen == Set.of(["exists", "name", "price_cents", "brand", "attributes", "categories"])
}

test "the steps with settling reach each state, each reason to skip, and a settling's own undo" {
  var seen = Set<Text>()
  for seed in 0..seed_count {
    var rng = random.new(u64(seed)), timeline = Timeline {}
    for _ in 0..settling_step_count {
      match timeline.random_step(edit rng) {
        :list(_, listing) => for item in listing.items {
          seen.add(item.state)
          if item.revives is not none { seen.add("revives") }
        }
        :settle(_, _, receipt) => {
          seen.extend(receipt.skipped.map(each => copy each.reason))
          seen.extend(receipt.skipped.map(each => "by {each.later_edit.kind}"))
          if receipt.revived_count > 0 { seen.add("revived") }
        }
        :undo(_, job, _, _) => if timeline.now.edits[job - 1].settles is not none {
          seen.add("undone")
        }
        :send(_, _, _) | :preview(_, _, _) => {}
      }
    }
  }

  expect seen.has_all(Set.of(["right", "blocked", "still_wrong", "changed", "revives", "revived"]))
  expect seen.has_all(Set.of(["edited", "record_deleted", "record_replaced", "target_deleted"]))
  expect seen.has_all(Set.of(["by single", "by job", "by undo", "undone"]))
}

test "the steps with except spare fields of other records, and meet conflicts and warnings" {
  var seen = Set<Text>()
  for seed in 0..seed_count {
    var rng = random.new(u64(seed)), timeline = Timeline {}
    for _ in 0..settling_step_count {
      :undo(_, _, except, report) = timeline.random_step(edit rng, does_spare: true) else continue
      for each in report.spared {
        if except.has("{each.kind}/{each.key}") { continue }
        seen.add("{each.kind} {each.field.cut('.').0}")
      }

      if report.spared_count > 0 and report.revived_count > 0 { seen.add("revived") }
      if report.conflicts.any(each => except.has("{each.kind}/{each.key}")) { seen.add("conflict") }
    }
  }

  expect seen.has_all(Set.of(["product brand", "product categories", "revived", "conflict"]))
  expect seen.has_all(Set.of(["brand exists", "category exists"]))
}

test "the steps with except have settling skip spared fields, of each kind of record" {
  var seen = Set<Text>()
  for seed in 0..seed_count {
    var rng = random.new(u64(seed)), timeline = Timeline {}
    for _ in 0..settling_step_count {
      :settle(_, _, receipt) = timeline.random_step(edit rng, does_spare: true) else continue
      for each in receipt.skipped {
        if each.reason == "spared" { seen.add(each.kind) }
      }
    }
  }

  expect seen == Set.of(["product", "brand", "category"])
}
