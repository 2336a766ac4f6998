// Random histories, for the tests that compare a statement with its definition. They're wilder than
// the server's. An edit writes any cells, whether or not their records exist, and an undo puts back
// any of its job's.
import random
import sql { Row }
import server/db { Tx }
import ./cells { Cell, Field, RecordId, present }
import ./later_work { Entry, History }
import ./reversal { Change, Job }

pub data Past { edits: List<EditRow> = [], history: History = Map() }
pub data EditRow is Row { id: Int, kind: Text, undoes: Int? }

fn random_cell(edit rng: random.Rng) -> Cell {
  fields: List<Field> = [:exists, :exists, :name, :brand, :category("a"), :category("b")]
  kind = cells.Kind.all[rng.below(3)]
  record = RecordId { kind, key: random_key(edit rng) }
  record.cell(fields[rng.below(if kind == :product { 6 } else { 3 })])
}

fn random_key(edit rng: random.Rng) -> Text {
  if rng.below(2) == 0 { "a" } else { "b" }
}

pub fn Past.add_random_edit(edit self, edit rng: random.Rng) {
  id = @edits.size + 1
  open = @edits.filter(job => job.kind == "job" and not @edits.any(each => each.undoes == job.id))
  if rng.below(3) == 0 and rng.choice(open) is some(job) {
    @edits.push(EditRow { id, kind: "undo", undoes: job.id })
    for cell, change in @job(job.id) {
      if rng.below(4) > 0 { @write(cell, change.before) }
    }

    return
  }

  @edits.push(EditRow { id, kind: if rng.below(4) == 0 { "single" } else { "job" }, undoes: none })
  for cell in Set.of(List.filled_by(4, _ => random_cell(edit rng))) {
    value: Text = if cell.field is :name | :brand { random_key(edit rng) } else { copy present }
    @write(cell, if rng.below(3) == 0 { none } else { value })
  }
}

// Adds a job that writes new fields of the same records, and links new products to them or away.
pub fn Past.add_random_growth(edit self, edit rng: random.Rng) {
  @edits.push(EditRow { id: @edits.size + 1, kind: "job", undoes: none })
  for number in 0..25 {
    record = random_cell(edit rng).record
    product = RecordId { kind: :product, key: "new{number}" }
    (cell, value): (Cell, Text) = match (rng.below(2), record.kind) {
      (0, :brand) => (product.cell(:brand), copy record.key)
      (0, :category) => (product.cell(:category(record.key)), copy present)
      else => (record.cell(:attribute("a{number}")), "x")
    }

    @write(cell, if rng.below(3) == 0 { none } else { value })
  }
}

fn Past.write(edit self, cell: Cell, after: Text?) {
  EditRow { id, undoes, .. } = @edits[@edits.size - 1]
  edit entries = @history.get_or_insert(cell, [])
  before = copy entries.last()?.after
  entries.push(Entry { edit_id: id, undoes, before, after })
}

pub fn Past.job(self, id: Int) -> Job {
  var job = Job()
  for cell, entries in @history {
    entry = entries.first_where(each => each.edit_id == id) else continue
    job[cell] = Change { before: entry.before, after: entry.after }
  }

  job
}

pub fn Past.as_of(self, as_of: Int) -> History {
  var history = copy @history
  for _, edit entries in history { entries.retain(entry => entry.edit_id <= as_of) }
  history
}

pub fn Past.insert(self, edit tx: Tx) {
  (ids, kinds) = (@edits.map(row => row.id), @edits.map(row => copy row.kind))
  tx.execute("""
    insert into edit (id, kind, undoes, author_id, made_at, note)
    select *, 1, now(), ''
    from unnest({ids}::bigint[], {kinds}::text[], {@edits.map(row => row.undoes)}::bigint[])
    """)
  for cell, entries in @history {
    for Entry { edit_id, before, after, .. } in entries {
      (field, target) = ("{cell.field}", cell.target(after))
      tx.execute("""
        insert into change values ({edit_id}, {cell.record.kind}, {cell.record.key}, {field},
          {before}, {after}, {target?.kind}, {target?.key})
        """)
    }
  }
}
