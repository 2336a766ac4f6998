// Reads and checks an `except`. A slip in one would overwrite what it was to keep, so it gets 400.
import error
import server/http
import ./cells { RecordId, RecordPath }
import ./refusals
import ./reversal { Job }
import ./partial_undo { Except }

const max_records = 100

// Each of these is a list with commas, since a query may have `except` more than once.
pub data Asked { except: List<Text> = [] }
pub Asked is http.Query

pub fn Asked.records(self) -> Except {
  var records = Except()
  for list in @except {
    if list.is_empty() { continue }
    for text in list.split(',') {
      path = RecordPath.read(text)
        else fail refusal("A record is a kind and a key, as in product/boot.", [("record", text)])
      records.add(path.record)
    }
  }

  if records.size > max_records { fail refusal("An undo can except up to 100 records.") }
  records
}

// An undo reads nothing from its body, so it would ignore whatever is there.
pub fn check_body(body: [u8]) {
  if not (body.is_empty() or is_empty_object(body)) {
    fail refusal("An undo takes nothing in its body. Put except in the query.")
  }
}

fn is_empty_object(body: [u8]) -> Bool { body.filter(byte => not byte.is_space()) == "\{}".bytes }

// Fails, and names the record, if the job wrote nothing to one of them.
pub fn check_written(job: Job, except: Except) {
  claim succeeds == every record in except { wrote_to(job, record) }

  var written = Except()
  for cell, _ in job {
    invariant every record in written { wrote_to(job, record) }
    invariant every done, _ in job {
      _rest.has(done) or written.has(done.record) == except.has(done.record)
    }

    if except.has(cell.record) { written.add(cell.record) }
  }

  for record in except {
    if not written.has(record) {
      fail refusal("The job wrote nothing to that record.", [("record", record.path())])
    }
  }
}

pub spec fn wrote_to(job: Job, record: RecordId) -> Bool {
  any cell, _ in job { cell.record == record }
}

fn refusal(sentence: Literal, details: [(Text, Text)] = []) -> error.Error {
  refusals.new(400, "bad_except", sentence, [("field", "except")] + details)
}
