// The routes that show who changed what, and when.
import error
import json { Json, RawJson }
import sql { Row }
import server/db { Page, Tx }
import server/http
import server/owned
import server/verbs { Verbs }
import ./access { Member }
import ./cells { Cell, Field, Kind, Slug }
import ./store { EditKind }

pub fn add_routes(edit router: http.Router<Text>) {
  router.read("GET /edits", list_edits)
  router.read("GET /edits/:id", show_edit)
  router.read("GET /edits/:id/changes", changes_by_edit)
  router.read("GET /catalog/:kind/:key/changes", changes_to_record)
}

type Paging = owned.Wanted<500>

pub data Edit {
  id: Int,
  kind: EditKind,
  author: Text,
  made_at: Moment,
  note: Text,
  undoes: Int?,
  undone_by: Int?,
  settles: Int?,
}

pub Edit is Json
pub Edit is Row

pub fn edits(member: Member) -> sql.Rows<Edit> {
  """
    select edit.id, edit.kind, author.name as author, edit.made_at, edit.note, edit.undoes,
      undo.id as undone_by, edit.settles
    from {access.edits(member)}
    join {access.names(member)} author on author.id = edit.author_id
    left join {access.edits(member)} undo on undo.undoes = edit.id
    """
}

// planning.stet says why this is written as it is.
pub fn edits_among(member: Member, ids: Set<Int>) -> sql.Rows<Edit> {
  """
    select found.* from unnest({ids}::bigint[]) wanted (id),
      lateral (select * from {edits(member)} edit where id = wanted.id offset 0) found
    """
}

pub fn find_all(member: Member, edit tx: Tx, ids: [Int]) -> Map<Int, Edit> {
  found = tx.all<Edit>("select * from {edits_among(member, Set.of(ids))} edit")
  Map.of(found, each => (each.id, copy each))
}

data Filter is http.Query { kind: EditKind? = none, author: Text? = none }

fn list_edits(member: Member, filter: Filter, paging: Paging) -> Page<Edit> {
  var rows = edits(member)
  if filter.kind is some(kind) { rows = rows.where("kind = {kind}") }
  if filter.author is some(author) { rows = rows.where("author = {author}") }
  db.page<Edit>(rows, "id desc", paging.page())
}

fn show_edit(member: Member, id: Int) -> Edit { error.found(db.find<Edit>(edits(member), id)) }

// Returns a cell's value as the API writes it.
pub fn shown(field: Field, value: Text?) -> RawJson {
  match field {
    :exists | :category(_) => json.encode_raw(value is not none)
    :price_cents => json.encode_raw(value.map(text => cells.cents(text)))
    :name | :brand | :attribute(_) => json.encode_raw(value)
  }
}

data StoredChange is Row { edit_id: Int, cell: Cell, before: Text?, after: Text? }

data Change is Json {
  edit_id: Int,
  kind: Kind,
  key: Text,
  field: Field,
  before: RawJson,
  after: RawJson,
}

data ChangePage is Json { items: List<Change>, next: Text? }

fn ChangePage.of(page: Page<StoredChange>) -> ChangePage {
  items = page.items.map(change => Change {
    edit_id: change.edit_id,
    kind: change.cell.record.kind,
    key: change.cell.record.key,
    field: change.cell.field,
    before: shown(change.cell.field, change.before),
    after: shown(change.cell.field, change.after),
  })

  ChangePage { items, next: page.next }
}

fn changes_by_edit(member: Member, id: Int, paging: Paging) -> ChangePage {
  found = show_edit(member, id)
  rows = access.changes(member).where("edit_id = {found.id}")
  ChangePage.of(db.page<StoredChange>(rows, "kind, key, field", paging.page()))
}

// A deleted record still has its history.
fn changes_to_record(member: Member, kind: Kind, key: Slug, paging: Paging) -> ChangePage {
  rows = access.changes(member).where("kind = {kind} and key = {key}")
  ChangePage.of(db.page<StoredChange>(rows, "edit_id desc, field desc", paging.page()))
}
