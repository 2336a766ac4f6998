// Records, changes and later writes, for the tests of a plan.
import ./cells { Cell, RecordId, present }
import ./reversal { Change, Later, Write }

pub const boot = RecordId { kind: :product, key: "boot" }
pub const hat = RecordId { kind: :product, key: "hat" }
pub const acme = RecordId { kind: :brand, key: "acme" }
pub const zed = RecordId { kind: :brand, key: "zed" }

pub fn changed(cell: Cell, before: Text?, after: Text?) -> (Cell, Change) {
  (cell, Change { before, after })
}

pub fn created(record: RecordId) -> (Cell, Change) { changed(record.cell(:exists), none, present) }
pub fn deleted(record: RecordId) -> (Cell, Change) { changed(record.cell(:exists), present, none) }

// The writes are edits 1, 2 and so on.
pub fn later_of(writes: [(Cell, Text?)]) -> Later {
  var later = Later()
  for at, (cell, value) in writes { later[cell] = Write { edit_id: at + 1, value } }

  later
}
