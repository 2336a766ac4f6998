// Reads the history, which has every edit, and each cell's value before and after it.
import error
import json { Json }
import sql { Row }
import server/db { Tx }
import server/row
import ./access { Member }
import ./cells { Cell, RecordPath }
import ./last_writes
import ./later_work
import ./moments { AsOf }
import ./partial_undo { Except }
import ./planning { age_of, by_cell }
import ./reversal { Change, Job, Later, Write }
import ./revivals { Revival }
import ./store { EditKind }

// ## Edits

pub data Edit {
  id: Int,
  kind: EditKind,
  author: Text,
  made_at: Moment,
  note: Text,
  undoes: Int?,
  undone_by: Int?,
  settles: Int?,
}

pub Edit is Json
pub Edit is Row

pub fn edits(member: Member) -> sql.Rows<Edit> {
  """
    select edit.id, edit.kind, author.name as author, edit.made_at, edit.note, edit.undoes,
      undo.id as undone_by, edit.settles
    from {access.edits(member)}
    join {access.names(member)} author on author.id = edit.author_id
    left join {access.edits(member)} undo on undo.undoes = edit.id
    """
}

// Each edit is looked up by itself (rule 2 in planning.stet).
fn edits_among(member: Member, ids: Set<Int>) -> sql.Rows<Edit> {
  """
    select found.* from unnest({ids}::bigint[]) wanted (id),
      lateral (select * from {edits(member)} edit where id = wanted.id offset 0) found
    """
}

pub fn find_all(member: Member, edit tx: Tx, ids: [Int]) -> Map<Int, Edit> {
  found = tx.all<Edit>("select * from {edits_among(member, Set.of(ids))} edit")
  Map.of(found, each => (each.id, copy each))
}

data Authorship is Row { id: Int, author: Text }

// A list may name an edit for each of its cells, so this leaves their notes out.
pub fn authors_of(member: Member, edit tx: Tx, ids: Set<Int>) -> Map<Int, Text> {
  rows = tx.all<Authorship>("select id, author from {edits_among(member, ids)} edit")
  Map.of(rows, each => (each.id, copy each.author))
}

pub fn newest_edit(member: Member, edit tx: Tx) -> Int {
  row.required(tx.one<Int>("select id from {access.edits(member)} order by id desc limit 1"))
}

// ## Jobs and their undos

// Fails with 404 unless that edit is a job.
pub fn find_job(member: Member, edit tx: Tx, id: Int) -> Edit {
  error.found(tx.find<Edit>(edits(member).where("kind = 'job'"), id))
}

pub fn undo_of(member: Member, edit tx: Tx, job_id: Int) -> Int? {
  tx.one<Int>("select id from {access.edits(member)} where undoes = {job_id}")
}

pub data UndoneJob is Row { id: Int, undo_id: Int }

// Returns the jobs after that one whose undos had an `except`.
pub fn undone_with_except(member: Member, edit tx: Tx, after: Int) -> List<UndoneJob> {
  tx.all<UndoneJob>("""
    select undoes as id, id as undo_id from {access.edits(member)}
    where undoes > {after} and cardinality(excepted) > 0
    """)
}

pub fn except_of(member: Member, edit tx: Tx, undo_id: Int) -> Except {
  paths =
    tx.all<RecordPath>("select unnest(excepted) from {access.edits(member)} where id = {undo_id}")
  Set.of(paths.map(path => copy path.record))
}

// ## What an edit wrote

data ChangeRow is Row { cell: Cell, before: Text?, after: Text? }

pub fn changes_of(member: Member, edit tx: Tx, edit_id: Int) -> Job {
  job_of(
    tx.all<ChangeRow>(
      "select * from {access.changes(member)} where edit_id = {edit_id} order by kind, key, field"
    )
  )
}

// Returns the edit's changes to just those cells, without reading the rest (rules 2 to 4 in
// planning.stet).
pub fn changes_among(member: Member, edit tx: Tx, edit_id: Int, wanted: Set<Cell>) -> Job {
  job_of(tx.all<ChangeRow>("""
    select found.* from unnest({wanted.map(cell => cell.path())}::text[]) wanted (path), lateral (
      select kind, key, field, before, after from {by_cell(access.changes(member))} change
      where path = wanted.path and age = {age_of(edit_id)} offset 0) found
    """))
}

fn job_of(take rows: List<ChangeRow>) -> Job {
  var job = Job()
  for ChangeRow { cell, before, after } in take rows { job[cell] = Change { before, after } }
  job
}

// ## What has happened to some cells
// Each of these statements has a module of its own, which says just what it returns. There it takes
// the tables and not a caller, so that a test can hold it to its definition.

pub fn work_since(member: Member, edit tx: Tx, since: AsOf, job: Job, as_of: AsOf) -> Later {
  later_work.find(edit tx, access.edits(member), access.changes(member), since, job, as_of)
}

pub fn standing_writes(member: Member, edit tx: Tx, wanted: [Cell]) -> Later {
  later_work.standing_writes(edit tx, access.edits(member), access.changes(member), wanted)
}

pub fn last_writes_to(
  member: Member,
  edit tx: Tx,
  wanted: [Cell],
  since: AsOf,
  as_of: AsOf,
) -> Map<Cell, Write> {
  last_writes.find(edit tx, by_cell(access.changes(member)), wanted, since, as_of)
}

pub fn revived_among(
  member: Member,
  edit tx: Tx,
  job_id: Int,
  restored: [Cell],
  as_of: AsOf,
) -> Map<Cell, Revival> {
  revivals.find(edit tx, access.edits(member), access.changes(member), job_id, restored, as_of)
}
