// The library ignores a name in a query that a handler doesn't read. Where that could turn a slip
// into lost work, the handler says which names it takes.
import url
import server/http
import ./refusals

// Fails with 400, and says which name it was, if the query has one that isn't in `taken`.
pub fn check(request: http.Request, taken: [Str]) {
  (_, query) = request.target().cut('?')
  for parameter in url.parse_query(query else "") {
    if taken.has(parameter.name) { continue }
    fail refusals.new(400, "unknown_name", "This route doesn't take that name in its query.", [
      ("field", parameter.name),
    ])
  }
}
