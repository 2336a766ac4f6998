# Notes

## Open questions about the spec
- **Does a later job still protect a field once it has been undone itself?** We say no, for the
  fields that its undo put back. So two mistaken jobs can both be reversed, newest first.
- **Is saving a field with the value that it already has an edit?** We say yes. Whoever named that
  field chose its value, so an undo leaves it alone.
- **Is a record that the job created also kept if someone edited it, but nothing links to it?** We
  say yes, since deleting it would lose that edit.
- **May a second undo pick up conflicts that have since gone away?** We say no, since "undoing again
  does nothing". So if two jobs wrote one field and the older is undone first, undoing the newer
  brings back the older job's value.

## Rules that must always hold
1. An undo never overwrites a field or a link that someone edited after the job.
2. A record that the job created is kept if later work refers to it.
3. With no later edits, an undo restores every value and link exactly.
4. Undoing a job again does nothing.
5. An undo touches only what its job wrote. All of that either goes back, or is listed as a conflict
   with the later edit and the person responsible.
6. A preview changes nothing, and shows just what an undo at that moment would do.
7. No product is ever left with a brand or a category that doesn't exist.
