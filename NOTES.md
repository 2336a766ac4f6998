# Notes

## Open questions about the spec
None.

## Rules that must always hold

### Undoing
1. An undo never overwrites a field or a link that someone edited after the job.
2. A record that the job created is kept if later work refers to it.
3. Without `except`, an undo spares nothing. With no later edits either, it restores every value and
   link exactly.
4. Undoing a job again does nothing, even if one of the first undo's conflicts has since gone away.
5. An undo touches only what its job wrote. All of that either goes back, or is listed as spared, or
   as a conflict with the later edit and the person responsible.
6. No undo brings back an undone job's value without saying so, in its preview and in its report.
7. Later work may make an undo or its preview slower, but never makes it run out of memory.

### Sparing and settling
8. An undo writes nothing to a record in its `except`. No settling, of any job, overwrites a spared
   value until someone has written that field again.
9. Settling writes only fields that were chosen from the list at `as_of`. It never overwrites work
   that's been done since, and never creates or deletes a record.

### Requests
10. A preview, a list of leftovers and a refusal change nothing. A preview shows just what an undo at
    that moment would do.
11. An undo or a settling never goes ahead while ignoring part of its query or body.

### The catalog
12. No edit, undo or settling leaves a link to a brand or a category that doesn't exist.
13. Every write that the service makes to the catalog is in the history, which is only ever added to.

## Other rules that a user would notice

### Records and edits
- A key is a record's identity, and keys are case-sensitive.
- A key or an attribute's name has 1 to 64 ASCII letters, digits, hyphens or underscores. A name, an
  attribute's value or a note has up to 1,000 bytes.
- If one update both removes and adds a category, the product ends up in it.
- A job's request can be 32 MiB, including a settling's, and any other 64 KiB. A category of over
  200,000 products has to be emptied in parts before it's deleted, or that gets 413.
- A record's size has no limit. A page of about 150 MB of fields gets 507, and needs a smaller
  `limit`. A single record of that size can be edited and undone, but not shown.
- A page of a list shows the catalog at one moment, so a job is either all in it or not in it at all.
- A list answers promptly, and a job, a preview, an undo and a settling take seconds. That's so
  whatever the catalog's shape and Postgres's statistics, as just after an import.

### What counts as later work
- Each attribute and each link to a category is a field of its own. Adding a product to a third
  category doesn't keep it out of the one that the job took it from.
- Saving a field with the value that it already has is an edit, so an undo leaves that field alone.
- Deleting a brand or a category counts as an edit of each product that linked to it.
- A later job that has been undone no longer protects the fields that its undo put back. So two
  mistaken jobs can both be reversed, newest first.

### Undoing
- Only a job can be undone, however old it is, and jobs may be undone in any order. A single edit or
  an undo can't be undone.
- An undo puts back all that it safely can, and conflicts don't stop it. It's worked out afresh, so
  it can differ from an earlier preview.
- A report lists every field that the job wrote, even one that already had that value.
- A new record that's kept is kept whole, with its links and any new records that those need. The
  job's links to it from older products still go back.
- A later link that has since been removed doesn't keep a new record. If several edits keep one, its
  conflicts name the latest.
- A record that the job deleted comes back without the links whose targets have since been deleted.
- If a deleted brand or category is created again, an undo restores links to it, which is how to clear
  a `target_deleted` conflict.
- A job that deletes a record and creates another with the same key hasn't created that record. So
  its undo brings the old fields back, beside any that were edited since.

### Warnings
- To tell whether a restore is revived, go back through its field's writes from just before the job.
  Pass over undos, the writes that they reversed, and any undone job that wrote the value that was
  already there. It's revived if the first write that's left is an undone job's, even if the field
  holds that value now. This covers links and `exists` too, and never a conflict.
- Once a job is undone, by any build, its report has the warnings as they stood at that undo.
- A value that a settling wrote isn't warned of again, unless that settling is undone.

### Sparing
- If a query has `except` more than once, the lists are joined.
- The links to an excepted brand or category that the job deleted do go back, if someone has created
  it again.
- A new brand or category that a spared link needs is spared whole. The job's other links to it still
  go back, as they do if it's in `except` itself.
- A spared field still counts as its job's work, so it's in the way of an older job's undo. If a
  later job overwrites it and is undone, the value that comes back is `revived`, and is still spared.
- A field that was a conflict wasn't spared, even if its record was in `except`. So settling may
  overwrite it, if the job's value is there again.

### Leftovers and settling
- A list of leftovers at one `as_of` never changes. So an edit in it has no `undone_by` if that undo
  came later, and `revives` only counts the undos up to `as_of`. It's read from the history, and
  doesn't show a change that was made by hand.
- A `field` that no record could have just matches nothing. A filter that's null, or empty in a query,
  is left out.
- Work since `as_of` is counted as it is since a job. A job that was run and undone since then isn't
  in settling's way, but the undo of a job from `as_of` or before is, if it changed the field.
- A record in a settling's `except` isn't chosen, so its fields aren't in `skipped`. It needn't have
  any leftovers.

### Refusals
- A malformed or overlong `except`, an unknown name in the query, or something in an undo's body gets
  400 even if the job is undone or missing.
- An undo refuses a body that's only whitespace. A preview doesn't look at its body.
- The routes for leftovers refuse with 403, 404, 409 `not_undone` and 400, in that order.

### Edits by hand
- Other programs aren't to write the tables, and no trigger is to be added to stop them.
- A 409 `unrecorded_edit` names one field that's in the way. Saving that field through the API lets
  the undo or the settling go ahead. If the field is `exists`, create its record if that's missing,
  and otherwise delete it.

### Accounts
- ADMIN_TOKEN is separate from a token that's handed out for the `admin` account. Replacing either one
  doesn't end the other.
- Accounts from before README.md's rules on new names keep their names and tokens, even if they clash.
- In a name, whitespace is what Unicode calls White_Space, such as a tab or a no-break space.
