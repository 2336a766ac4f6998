import ./cells { present }
import ./samples { acme, boot, changed, created, deleted, hat, later_of, zed }

// Says which of the plan's lists each of the job's changes is in.
fn outcomes(changes: [(Cell, Change)], except: [RecordId], writes: [(Cell, Text?)] = []) -> Text {
  job = Map.of_pairs(changes)
  planned = plan(job, later_of(writes), Set.of(except))
  var lists = List<Text>()
  for cell, _ in job {
    if planned.restores.has(cell) { lists.push("back") }
    if planned.conflicts.has(cell) { lists.push("conflict") }
    if planned.spared.has(cell) { lists.push("spared") }
  }

  lists.join(" ")
}

test "an excepted record's fields are spared, unless they're conflicts anyway" {
  job = [
    changed(boot.cell(:name), "Boot", "X"),
    changed(boot.cell(:price_cents), "9", "1"),
    changed(hat.cell(:name), "Hat", "X"),
  ]
  expect outcomes(job, []) == "back back back"
  expect outcomes(job, [boot]) == "spared spared back"
  expect outcomes(job, [boot], [(boot.cell(:name), "Y")]) == "conflict spared back"
}

test "a new brand stays whole for as long as a spared product links to it" {
  job = [
    created(zed),
    changed(zed.cell(:name), none, "Zed"),
    changed(boot.cell(:brand), "acme", "zed"),
    changed(hat.cell(:brand), "acme", "zed"),
  ]
  expect outcomes(job, [boot]) == "spared spared spared back"
  expect outcomes(job, [boot], [(boot.cell(:brand), none)]) == "back back conflict back"
  expect outcomes(job, [zed]) == "spared spared back back"
}

test "an older brand goes back, even if a spared product links to it" {
  job = [changed(zed.cell(:name), "Zed", "X"), changed(boot.cell(:brand), "acme", "zed")]
  expect outcomes(job, [boot]) == "back spared"
}

test "links to a brand that stays deleted are spared, and so is the new brand that they need" {
  job = [
    deleted(acme),
    created(zed),
    changed(boot.cell(:brand), "acme", "zed"),
    changed(boot.cell(:name), "Boot", "X"),
  ]
  expect outcomes(job, [acme]) == "spared spared spared back"
}

test "a link goes back to an excepted brand that's there" {
  link = changed(boot.cell(:brand), "acme", none)
  expect outcomes([changed(acme.cell(:exists), present, present), link], [acme]) == "spared back"
  expect outcomes([deleted(acme), link], [acme], [(acme.cell(:exists), present)]) == "conflict back"
}
