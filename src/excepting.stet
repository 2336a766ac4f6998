// Reads an undo's `except` from its request. An undo can't be taken back, so any slip gets 400.
import error
import json { Tree }
import server/http
import ./cells { RecordId, RecordPath }
import ./reversal { Job }
import ./sparing { Except }

const max_records = 100

// Each of these is a list with commas, since a query may have `except` more than once.
pub data Asked { except: List<Text> = [] }
pub Asked is http.Query

pub fn Asked.records(self) -> Except {
  var records = Except()
  for list in @except {
    if list.is_empty() { continue }
    for text in list.split(',') {
      path = RecordPath.read(text)
        else fail refusal("A record is a kind and a key, as in product/boot.", [("record", text)])
      records.add(path.record)
    }
  }

  if records.size > max_records { fail refusal("An undo can except up to 100 records.") }
  records
}

// An undo reads nothing else from its body, so it would undo the records that are named there. A
// form or broken JSON is the same slip.
pub fn check_body(body: [u8]) {
  has_except = match json.try_decode<Tree>(body.utf8_lossy()) {
    some(tree) if tree is :object(_) => has_except_member(tree)
    else => body.contains("except")
  }

  if has_except {
    fail refusal("An undo takes except in the query, and not in the body.")
  }
}

// The decoder limits a tree's depth.
fn has_except_member(tree: Tree) -> Bool {
  match tree {
    :object(fields) =>
      fields.names.has("except") or fields.values.any(each => has_except_member(each))
    :list(items) => items.any(each => has_except_member(each))
    :null | :bool(_) | :number(_) | :text(_) => false
  }
}

// Fails, and names the record, if the job wrote nothing to one of them.
pub fn check_written(job: Job, except: Except) {
  claim succeeds == every record in except { wrote_to(job, record) }

  var written = Except()
  for cell, _ in job {
    invariant every record in written { wrote_to(job, record) }
    invariant every done, _ in job {
      _rest.has(done) or written.has(done.record) == except.has(done.record)
    }

    if except.has(cell.record) { written.add(cell.record) }
  }

  for record in except {
    if not written.has(record) {
      path = RecordPath { record }
      fail refusal("The job wrote nothing to that record.", [("record", "{path}")])
    }
  }
}

pub spec fn wrote_to(job: Job, record: RecordId) -> Bool {
  any cell, _ in job { cell.record == record }
}

fn refusal(sentence: Literal, details: [(Text, Text)] = []) -> error.Error {
  error.with_sentence(
    error.new(400, code: "bad_except"),
    sentence,
    [("code", "bad_except"), ("field", "except")] + details,
  )
}
