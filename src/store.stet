// Loads cells, and saves an edit together with its history.
import json { Json }
import sql { Row }
import server/db { Tx }
import ./access { Cells, Turn }
import ./cells { Cell, Kind, RecordId }
import ./draft { Needs }
import ./planning

data StoredCell is Row { cell: Cell, value: Text }

// What this returns stays true for as long as the turn lasts.
pub fn load(edit tx: Tx, turn: Turn, needs: Needs) -> Map<Cell, Text> {
  load_from(edit tx, turn.cells().read_only(), needs)
}

// Each record is looked up by itself (rule 2 in planning.stet).
pub fn load_from(edit tx: Tx, catalog: sql.Rows<Cells>, needs: Needs) -> Map<Cell, Text> {
  rows = tx.all<StoredCell>("""
    select found.* from ({listed(needs.existence_of)}) wanted, lateral (
      select * from {catalog}
      where kind = wanted.kind and key = wanted.key and field = 'exists' offset 0) found
    union all select found.* from ({listed(needs.cells_of)}) wanted, lateral (
      select * from {catalog} where kind = wanted.kind and key = wanted.key offset 0) found
    union all select found.* from ({listed(needs.links_to)}) wanted, lateral (
      select * from {catalog}
      where target_kind = wanted.kind and target_key = wanted.key offset 0) found
    """)
  Map.of(rows, stored => (copy stored.cell, copy stored.value))
}

fn listed(records: Set<RecordId>) -> sql.Fragment<RecordId> {
  kinds = records.map(record => record.kind)
  keys = records.map(record => copy record.key)
  "select * from unnest({kinds}::text[], {keys}::text[]) as listed (kind, key)"
}

pub type EditKind = single | job | undo
pub EditKind is Json
pub EditKind is Row

pub data Purpose {
  kind: EditKind,
  note: Text = "",
  undoes: Int? = none,
  settles: Int? = none,
  except: Set<RecordId> = Set(),
}

// What a cell links to. It has columns of its own, so that links can be indexed and enforced.
data Target is Row { target_kind: Kind?, target_key: Text? }

fn Target.of(cell: Cell, value: Text?) -> Target {
  target = cell.target(value)
  Target { target_kind: target?.kind, target_key: target?.key }
}

data CellRow is Row { cell: Cell, value: Text, target: Target }
data ChangeRow is Row { edit_id: Int, cell: Cell, before: Text?, after: Text?, target: Target }

// `replaced` has what the written cells held before, apart from those that were empty.
pub data Saved { edit_id: Int, replaced: Map<Cell, Text> }

// Writes the cells as one edit, with their history. A claim in main.stet makes every write to the
// catalog come through here.
pub fn save(edit tx: Tx, turn: Turn, purpose: Purpose, writes: Map<Cell, Text?>) -> Saved {
  edit_id = turn.next_edit_id(edit tx)
  excepted = purpose.except.map(record => record.path())
  tx.execute("""
    insert into {turn.edits()} (id, kind, author_id, made_at, note, undoes, settles, excepted)
    values ({edit_id}, {purpose.kind}, {turn.author_id}, {Clock.now()}, {purpose.note},
      {purpose.undoes}, {purpose.settles}, {excepted}::text[])
    """)

  before = current_values(edit tx, turn.cells().read_only(), writes.keys())
  _ = tx.insert_all(
    turn.changes(),
    writes.map((cell, after) => {
      ChangeRow { edit_id, cell, before: before.get(cell), after, target: Target.of(cell, after) }
    }),
  )

  // The foreign keys need records to come before their fields, and deletions to come last.
  var filled = writes.filter_map((cell, value) => CellRow {
    cell,
    value: try value,
    target: Target.of(cell, value),
  })

  filled.sort_by(row => row.cell.field != :exists)
  _ = tx.insert_all(turn.cells(), filled, on_conflict: """
    (kind, key, field) do update
    set value = excluded.value, target_kind = excluded.target_kind, target_key = excluded.target_key
    """)

  emptied = before.keys().filter(cell => writes[cell] is none)
  tx.execute("delete from {turn.cells()} where {is_among(emptied)}")
  Saved { edit_id, replaced: before }
}

pub fn current_values(edit tx: Tx, catalog: sql.Rows<Cells>, wanted: [Cell]) -> Map<Cell, Text> {
  rows = tx.all<StoredCell>("select * from {catalog} where {is_among(wanted)}")
  Map.of(rows, stored => (copy stored.cell, copy stored.value))
}

// One search of `cell_by_path` finds them all (rule 3 in planning.stet). As a join, it could read
// the whole list for each row.
fn is_among(wanted: [Cell]) -> sql.Fragment<Cell> {
  "{planning.path} = any({wanted.map(cell => cell.path())}::text[])"
}
