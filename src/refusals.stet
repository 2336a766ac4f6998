// The refusals whose replies have a `code` for programs, and say what was at fault.
import error { Sentence }

// `details` are the reply's other members. `main.error_reply` writes them out.
pub fn new(
  status: u16,
  code: Sentence,
  sentence: Literal,
  details: [(Text, Text)] = [],
) -> error.Error {
  error.with_sentence(error.new(status, code: code), sentence, [("code", "{code}")] + details)
}
