import ./cells { present }
import ./samples { acme, boot, changed, created, deleted, hat, later_of, zed }

// Says what becomes of each of the job's changes.
fn outcomes(job: [(Cell, Change)], writes: [(Cell, Text?)]) -> Text {
  planned = plan(Map.of_pairs(job), later_of(writes))
  job
    .map(((cell, _)) => match planned.conflicts.get(cell) {
      some(conflict) => "{conflict.reason} by {conflict.edit_id}"
      none => "to {planned.restores[cell] else "nothing"}"
    })
    .join(", ")
}

test "a later edit protects its own field, even if it left the job's value there" {
  job = [changed(boot.cell(:name), "Boot", "X"), changed(boot.cell(:price_cents), "9", "1")]
  expect outcomes(job, []) == "to Boot, to 9"
  expect outcomes(job, [(boot.cell(:name), each("X", "Y"))]) == "edited by 1, to 9"
}

test "nothing is put back on a record that was deleted or replaced later" {
  job = [changed(boot.cell(:attribute("size")), "42", none)]
  expect outcomes(job, [(boot.cell(:exists), none)]) == "record_deleted by 1"
  expect outcomes(job, [(boot.cell(:exists), present)]) == "record_replaced by 1"
}

test "a deleted brand comes back, with the links that nobody has set since" {
  job = [
    deleted(acme),
    changed(boot.cell(:brand), "acme", none),
    changed(hat.cell(:brand), "acme", none),
  ]
  expect outcomes(job, [(hat.cell(:brand), "zed")]) == "to true, to acme, edited by 1"
}

test "a new brand is kept if it was edited or linked to, and the latest such edit is named" {
  job = [created(zed), changed(boot.cell(:brand), "acme", "zed")]
  expect outcomes(job, [(hat.cell(:brand), "zed")]) == "record_in_use by 1, to acme"
  expect outcomes(job, [(hat.cell(:brand), "zed"), (zed.cell(:name), "Z")])
    == "record_in_use by 2, to acme"
  expect outcomes(job, [(boot.cell(:brand), none)]) == "to nothing, edited by 1"
}

test "a new product that's kept keeps its new brand" {
  job = [created(zed), created(hat), changed(hat.cell(:brand), none, "zed")]
  expect outcomes(job, [(hat.cell(:price_cents), "5")])
    == "record_in_use by 1, record_in_use by 1, record_in_use by 1"
}

test "a product whose old brand is gone keeps its new one" {
  job = [created(zed), changed(boot.cell(:brand), "acme", "zed")]
  expect outcomes(job, [(acme.cell(:exists), none)]) == "record_in_use by 1, target_deleted by 1"
}
