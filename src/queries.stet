// The library ignores a name in a query that a handler doesn't read. Where that could turn a slip
// into lost work, the handler says which names it takes.
import error
import url
import server/http

// Fails with 400, and says which name it was, if the query has one that isn't in `taken`.
pub fn check(request: http.Request, taken: [Str]) {
  (_, query) = request.target().cut('?')
  for parameter in url.parse_query(query else "") {
    if taken.has(parameter.name) { continue }
    fail error.with_sentence(
      error.new(400, code: "unknown_name"),
      "This route doesn't take that name in its query.",
      [("code", "unknown_name"), ("field", parameter.name)],
    )
  }
}
