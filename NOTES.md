# Notes

## Open questions about the spec
None.

## Rules that must always hold
1. An undo never overwrites a field or a link that someone edited after the job.
2. A record that the job created is kept if later work refers to it.
3. With no later edits and no `except`, an undo restores every value and link exactly.
4. Undoing a job again does nothing.
5. An undo touches only what its job wrote. All of that either goes back, or is listed as spared, or
   as a conflict with the later edit and the person responsible.
6. A preview changes nothing, and shows just what an undo at that moment would do.
7. No product is ever left with a brand or a category that doesn't exist.
8. Every write that the service makes to the catalog is in the history, which is only ever added to.
9. No undo brings back an undone job's value without saying so, in its preview and in its report.
10. Settling writes only fields that were chosen from the list at `as_of`, and never overwrites work
    that's been done since.
11. Settling never creates or deletes a record, or leaves a link to a missing one.
12. Listing leftovers changes nothing.
13. An undo writes nothing to a record in its `except`. No settling, of any job, overwrites a spared
    value until someone has written that field again.
14. Without `except`, an undo spares nothing.
15. An undo or a settling never goes ahead while ignoring part of its query or body, and a refusal
    changes nothing.
16. Later work may make an undo or its preview slower, but never makes it run out of memory.

## Other rules that a user would notice
- Only a job can be undone, however old it is. A single edit or an undo can't.
- An undo puts back all that it safely can, and conflicts don't stop it. It's worked out afresh, so
  it can differ from an earlier preview.
- A later job that has been undone no longer protects the fields that its undo put back. So two
  mistaken jobs can both be reversed, newest first.
- Saving a field with the value that it already has is an edit, so an undo leaves that field alone.
- A record that the job created is also kept if someone edited it, even if nothing links to it.
- To tell whether a restore is revived, go back through its field's writes from just before the job.
  Pass over undos, the writes that they reversed, and any undone job that wrote the value that was
  already there. It's revived if the first write that's left is an undone job's, even if the field
  holds that value now. This covers links and `exists` too, and never a conflict.
- A warning changes nothing that an undo writes, so jobs may be undone in any order.
- Once a job is undone, its report has the warnings as they stood at that undo, whatever is undone
  later. That includes undos that were made before there were warnings.
- A second undo does nothing, even if one of the first one's conflicts has since gone away.
- Other programs aren't to write the tables, and no trigger is to be added to stop them. If a change
  that was made by hand is in the way of an undo, its preview or a settling, that gets 409
  `unrecorded_edit`, and names one such field. Saving that field through the API lets it go ahead. If
  the field is `exists`, create its record if that's missing, and otherwise delete it.
- Each attribute and each link to a category is a field of its own. Adding a product to a third
  category doesn't keep it out of the one that the job took it from.
- A new record that's kept is kept whole, with its links and any new records that those need. The
  job's links to it from older products still go back.
- A later link that has since been removed doesn't keep a new record. If several edits keep one, its
  conflicts name the latest.
- Deleting a brand or a category counts as an edit of each product that linked to it.
- A key is a record's identity, and keys are case-sensitive. If a deleted brand or category is
  created again, an undo restores links to it, which is how to clear a `target_deleted` conflict.
- A job that deletes a record and creates another with the same key hasn't created that record. So
  its undo brings the old fields back, beside any that were edited since.
- A record that the job deleted comes back without the links whose targets have since been deleted.
- If `except` names a brand or a category that the job deleted, the links to it can't go back, and
  are spared too. That's not so if someone has created it again.
- A brand or a category that the job created is spared whole, if a spared link needs it. The job's
  other links to it still go back, as they do if it's in `except` itself.
- A spared field still counts as its job's work, so it's in the way of an older job's undo. If a
  later job overwrites it and is undone, the value that comes back is `revived`, and is still spared.
- A field that was a conflict wasn't spared, even if its record was in `except`. So settling may
  overwrite it, if the job's value is there again.
- If a query has `except` more than once, the lists are joined. The limit of 100 is on different records.
- A body that's only whitespace is neither empty nor `{}`, so an undo refuses it. A preview doesn't
  look at its body.
- A malformed or overlong `except`, an unknown name in the query, or something in an undo's body gets
  400 even if the job is undone or missing.
- A report lists every field that the job wrote, even one that already had that value.
- A list of leftovers at one `as_of` never changes. So an edit in it has no `undone_by` if that undo
  came later, and `revives` only counts the undos up to `as_of`. It's read from the history, and
  doesn't show a change that was made by hand.
- Work since `as_of` is counted as it is since a job. A job that was run and undone since then isn't
  in settling's way, but the undo of a job from `as_of` or before is, if it changed the field.
- Settling is an ordinary job to the rule for `revived` too. So a value that it wrote isn't warned of
  again, unless the settling is undone.
- A record in a settling's `except` isn't chosen, so its fields aren't in `skipped`. It needn't have
  any leftovers, so long as the job wrote to it.
- The routes for leftovers refuse with 403, 404, 409 `not_undone` and 400, in that order. A `field`
  that no record could have just matches nothing. A filter that's null, or empty in a query, is left out.
- If one update both removes and adds a category, the product ends up in it.
- A key or an attribute's name has 1 to 64 ASCII letters, digits, hyphens or underscores. A name, an
  attribute's value or a note has up to 1,000 bytes.
- A record's size has no limit. A page of about 150 MB of fields gets 507, and needs a smaller
  `limit`. A single record of that size can be edited and undone, but not shown.
- A job's request can be 32 MiB, including a settling's, and any other 64 KiB. An edit of over 200,000
  writes gets 413, so a category that's larger than that has to be emptied in parts before it's deleted.
- A page of a list shows the catalog at one moment, so a job is either all in it or not in it at all.
- A list answers promptly, even while Postgres's statistics are stale, as just after an import. A job,
  a preview, an undo and a settling take seconds, whatever the catalog's shape and those statistics.
- ADMIN_TOKEN is separate from a token that's handed out for the `admin` account. Replacing either one
  doesn't end the other.
- No two people have the same name, since a conflict names the person responsible. Accounts from
  before README.md's rules on new names keep their names and tokens, even if they clash.
- In a name, whitespace is what Unicode calls White_Space, such as a tab or a no-break space.
