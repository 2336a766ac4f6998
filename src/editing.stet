// The routes that edit the catalog.
import error
import json { Json }
import server/db { Tx }
import server/http { Created }
import server/verbs { Verbs }
import ./access { Member }
import ./cells { Kind, RecordId, Slug }
import ./draft { Fault, Refusal }
import ./operations { Fields, Operation, RecordFields }
import ./refusals
import ./store { Purpose }

pub const job_limits = http.Options { max_body: 32 << 20 }

pub fn add_routes(edit router: http.Router<Text>) {
  router.change("POST /catalog/:kind/:key", create_record)
  router.change("PATCH /catalog/:kind/:key", update_record)
  router.change("DELETE /catalog/:kind/:key", delete_record)
  router.with(job_limits, large => large.change("POST /jobs", run_job))
}

data Receipt is Json { edit_id: Int, writes: Int }

const single = Purpose { kind: :single }

fn create_record(
  author: Member,
  edit tx: Tx,
  kind: Kind,
  key: Slug,
  fields: Fields,
) -> Created<Receipt> {
  Created(perform(edit tx, author, single, [:create(RecordFields { kind, key, fields })]))
}

fn update_record(author: Member, edit tx: Tx, kind: Kind, key: Slug, fields: Fields) -> Receipt {
  perform(edit tx, author, single, [:update(RecordFields { kind, key, fields })])
}

fn delete_record(author: Member, edit tx: Tx, kind: Kind, key: Slug) -> Receipt {
  perform(edit tx, author, single, [:delete(RecordId { kind, key })])
}

pub type Note = Text where it.size <= 1000
type Steps = List<Operation> where not it.is_empty(), "can't be empty"
data NewJob is Json { note: Note = "", operations: Steps }

fn run_job(author: Member, edit tx: Tx, job: NewJob) -> Created<Receipt> {
  Created(perform(edit tx, author, Purpose { kind: :job, note: job.note }, job.operations))
}

// Saves all of the operations as one edit, or none of them.
fn perform(edit tx: Tx, author: Member, purpose: Purpose, steps: [Operation]) -> Receipt {
  turn = access.take_turn(edit tx, author)
  stored = store.load(edit tx, turn, draft.needs_of(steps))
  writes = draft.writes_of(steps, stored) catch refusal { fail error_for(refusal) }
  Receipt { edit_id: store.save(edit tx, turn, purpose, writes).edit_id, writes: writes.size }
}

table explain(fault: Fault) -> (u16, Literal) {
  :not_found      => (404, "There's no such record.")
  :already_exists => (409, "That key is taken.")
  :name_required  => (422, "A new record needs a name.")
  :no_fields      => (422, "An update has to name a field.")
  :products_only  => (422, "Only a product has a price, a brand or categories.")
  :unknown_link   => (422, "There's no such brand or category.")
  :too_large      => (413, "That's too many fields for one edit. Split it into several jobs.")
}

fn error_for(refusal: Refusal) -> error.Error {
  (status, sentence) = explain(refusal.fault)
  refusals.new(status, "{refusal.fault}", sentence, [
    ("field", "operations[{refusal.operation}]"),
    ("record", refusal.record.path()),
  ])
}
