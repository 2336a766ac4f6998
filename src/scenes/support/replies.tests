// Reads the lists in a reply as lines of text, which a test can compare at a glance.
import server/scenarios { Reply }

// Returns a line for each item in that list, made of those of its members.
fn lines_in(reply: Reply, list: Str, members: [Str]) -> List<Text> {
  List.filled_by(reply.int_at("{list}.size"), at => {
    members.map(member => reply.text_at("{list}.{at}.{member}")).join(" ")
  })
}

// The same, for a list that has to be as long as the reply's count of it.
fn all_lines_in(reply: Reply, list: Str, members: [Str]) -> List<Text> {
  expect reply.int_at("{list}_count") == reply.int_at("{list}.size")
  lines_in(reply, list, members)
}

const blame: [Str] = ["key", "field", "reason", "later_edit.id", "later_edit.author"]

pub fn restores_in(report: Reply) -> List<Text> { lines_in(report, "restores", ["key", "field"]) }
pub fn conflicts_in(report: Reply) -> List<Text> { lines_in(report, "conflicts", blame) }
pub fn spared_in(report: Reply) -> List<Text> { all_lines_in(report, "spared", ["key", "field"]) }
pub fn skipped_in(receipt: Reply) -> List<Text> { all_lines_in(receipt, "skipped", blame) }

pub fn revived_in(report: Reply) -> List<Text> {
  all_lines_in(report, "revived", ["key", "field", "to", "undone_job.id", "before_undone_job"])
}

pub fn items_in(list: Reply, members: [Str] = ["key", "state"]) -> List<Text> {
  lines_in(list, "items", members)
}

// Returns each of a report's lists whole, as JSON.
pub fn lists_in(report: Reply) -> List<Text> {
  lists: List<Str> = ["restores", "conflicts", "revived", "spared"]
  lists.map(list => report.json_at(list))
}
