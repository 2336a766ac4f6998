// Reads an undo's `except` from its request. An undo can't be taken back, so any slip gets 400.
import error
import server/http
import ./cells { RecordId, RecordPath }
import ./reversal { Job }
import ./sparing { Except }

const max_records = 100

// Each of these is a list with commas, since a query may have `except` more than once.
pub data Asked { except: List<Text> = [] }
pub Asked is http.Query

pub fn Asked.records(self) -> Except {
  var records = Except()
  for list in @except {
    if list.is_empty() { continue }
    for text in list.split(',') {
      path = RecordPath.read(text)
        else fail refusal("A record is a kind and a key, as in product/boot.", [("record", text)])
      records.add(path.record)
    }
  }

  if records.size > max_records { fail refusal("An undo can except up to 100 records.") }
  records
}

// Fails, and names the record, if the job wrote nothing to one of them.
pub fn check_written(job: Job, except: Except) {
  var unwritten = copy except
  for cell, _ in job { _ = unwritten.swap_remove(cell.record) }
  for record in except {
    if unwritten.has(record) {
      path = RecordPath { record }
      fail refusal("The job wrote nothing to that record.", [("record", "{path}")])
    }
  }
}

fn refusal(sentence: Literal, details: [(Text, Text)] = []) -> error.Error {
  error.with_sentence(
    error.new(400, code: "bad_except"),
    sentence,
    [("code", "bad_except"), ("field", "except")] + details,
  )
}
