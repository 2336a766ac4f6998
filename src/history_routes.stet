// The routes that show who changed what, and when.
import error
import json { Json, RawJson }
import sql { Row }
import server/db { Page }
import server/http
import server/owned
import server/verbs { Verbs }
import ./access { Member }
import ./cells { Cell, Field, Kind, Slug, shown }
import ./history { Edit }
import ./store { EditKind }

pub fn add_routes(edit router: http.Router<Text>) {
  router.read("GET /edits", list_edits)
  router.read("GET /edits/:id", show_edit)
  router.read("GET /edits/:id/changes", changes_by_edit)
  router.read("GET /catalog/:kind/:key/changes", changes_to_record)
}

type Paging = owned.Wanted<500>

data Filter is http.Query { kind: EditKind? = none, author: Text? = none }

fn list_edits(member: Member, filter: Filter, paging: Paging) -> Page<Edit> {
  var rows = history.edits(member)
  if filter.kind is some(kind) { rows = rows.where("kind = {kind}") }
  if filter.author is some(author) { rows = rows.where("author = {author}") }
  db.page<Edit>(rows, "id desc", paging.page())
}

fn show_edit(member: Member, id: Int) -> Edit {
  error.found(db.find<Edit>(history.edits(member), id))
}

data StoredChange is Row { edit_id: Int, cell: Cell, before: Text?, after: Text? }

data Change is Json {
  edit_id: Int,
  kind: Kind,
  key: Text,
  field: Field,
  before: RawJson,
  after: RawJson,
}

data ChangePage is Json { items: List<Change>, next: Text? }

fn ChangePage.of(page: Page<StoredChange>) -> ChangePage {
  items = page.items.map(change => Change {
    edit_id: change.edit_id,
    kind: change.cell.record.kind,
    key: change.cell.record.key,
    field: change.cell.field,
    before: shown(change.cell.field, change.before),
    after: shown(change.cell.field, change.after),
  })

  ChangePage { items, next: page.next }
}

fn changes_by_edit(member: Member, id: Int, paging: Paging) -> ChangePage {
  found = show_edit(member, id)
  rows = access.changes(member).where("edit_id = {found.id}")
  ChangePage.of(db.page<StoredChange>(rows, "kind, key, field", paging.page()))
}

// A deleted record still has its history.
fn changes_to_record(member: Member, kind: Kind, key: Slug, paging: Paging) -> ChangePage {
  rows = access.changes(member).where("kind = {kind} and key = {key}")
  ChangePage.of(db.page<StoredChange>(rows, "edit_id desc, field desc", paging.page()))
}
