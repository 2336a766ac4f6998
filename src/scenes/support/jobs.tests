// Writes a job's operations as JSON, and runs them. A `record` is as in `product/boot`, and
// `fields` is a JSON object.
import json
import server/scenarios { TestClient }

fn operation(op: Str, record: Str) -> json.Writer {
  (kind, key) = record.cut('/')
  json.object().text("op", op).text("kind", kind).text("key", key else panic("a record has a key"))
}

pub fn create(record: Str, fields: Str) -> Text {
  operation("create", record).raw("fields", fields).finish()
}

pub fn update(record: Str, fields: Str) -> Text {
  operation("update", record).raw("fields", fields).finish()
}

pub fn delete(record: Str) -> Text { operation("delete", record).finish() }

pub fn update_products(keys: [Text], fields: Str) -> Text {
  select = json.object().texts("keys", keys)
  json.object()
    .text("op", "update_products")
    .object("select", select)
    .raw("fields", fields)
    .finish()
}

pub fn job_of(steps: [Text]) -> Text { json.object().raw_list("operations", steps).finish() }

// Returns the job's id.
pub fn run_job(author: TestClient, steps: [Text]) -> Int {
  author.post("/jobs", job_of(steps)).int_at("edit_id")
}

// ## Fields

pub fn priced(cents: Int) -> Text { json.object().int("price_cents", cents).finish() }

pub fn colored(color: Str) -> Text {
  json.object().object("attributes", json.object().text("color", color)).finish()
}
