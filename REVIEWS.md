# Reviews

## 2027-01-09, at 5f5b391

### Bugs, worst first

**1. Undoing a new shop's first big import takes minutes, holds up every edit, and can fail.**

- Input: on an empty database, one job creates 5 products, each with a name, a price and 10
  attributes. Wait until Postgres has analyzed `cell` by itself, which took a minute (`analyze` does
  the same). Another job then creates 30,000 products, each with a name and a price. Undo that at once.
- Right answer: an undo in seconds. It has 90,000 writes, and README.md gives about 7 s for 200,000.
  With 10 products at the start instead of 5, the same undo took 4 s.
- What it did: the undo took 176 s, and a colleague's edit of one price waited 161 s. With 66,000
  products, it got 503 after 300 s and undid nothing, and the edit waited 285 s.
- A preview is slow too. For 20,000 products it took 80 s, and 1 s after another `analyze`. So is a
  job that deletes the 30,000: that took 155 s, in a shop that began with one product of 300 attributes.

**2. An undo whose body has `except` goes ahead, if the body is gzipped or in UTF-16.**

- Input: a job sets the price of `p1` to `p3`. Send `POST /jobs/:id/undo` with the body
  `{"except": ["product/p1"]}`, either gzipped with `content-encoding: gzip`, or in UTF-16 with
  `content-type: application/json; charset=utf-16`.
- Right answer: a refusal that changes nothing. The ticket and README.md give 400 for an undo whose
  body has `except`, since an undo can't be taken back. `POST /jobs` refuses both kinds of body.
- What it did: 200 `undone`, with 3 restores and nothing spared, so `p1` lost the job's price. Few
  clients send such a body.

### For the owner to decide

I saw each of these. They follow the rules as written, or are named as gaps, but could hurt someone.

1. **Should an undo refuse other slips in `except`?** With `?exept=`, `?Except=`, `?except[]=` or
   `?except[0]=`, or the body `{"Except": […]}` or `["product/p1"]`, the whole job is undone for good.
   Some HTTP clients write a list as `except[]`. I'd refuse any unknown query name, and any body with
   something in it. A preview ignores `except` in its body too.
2. **Should settling refuse `except` and filters in its query?** An undo takes `except` only in the
   query, and settling only in the body. `POST /jobs/:id/leftovers?except=product/p1` gives 201 and
   overwrites a colleague's price on `p1`. `?record=` is ignored too, so every record is settled. A
   misspelled key in the body's `except` also passes. A settling can at least be undone.
3. **May settling an older job take back a spared value?** A price is 100, A sets it to 1, and B to 2.
   Undo B except for that product, undo A, and settle A's `changed` leftovers. The price is 100 again,
   though rule 13 in NOTES.md says that settling doesn't take back what an undo spared. A's list shows
   the 2 as the work of an undone job, and doesn't say that a manager chose to keep it.
4. **Should a spared value be warned of as `revived`?** It is, once a later job that overwrote it is
   undone. So a value that a manager chose to keep looks like a mistake.
5. **Should an `except` that spares other records get 400?** A job moves products from the brand `old`
   to a new one, and deletes `old`. With `except=brand/old`, none of that goes back, and the job can't
   be undone again. The preview does show it.
6. **Should a deleted record be recoverable after this?** A deletes a product, and B creates one with
   its key. Undo A, and then B. Both jobs are undone, but the product is gone, and its leftovers are
   `blocked`. It has to be typed in again from its history.
7. **Should look-alike names be refused?** `bo`, `bо` with a Cyrillic `о`, and `bo` with a character of
   no width can all have accounts, so a conflict can seem to name the wrong person.

### What else I tried, and found right

- 120 random histories of jobs, undos with `except`, and settlings, against a checker of my own. Each
  undo matched its preview and the catalog, and kept later work. Old reports and lists stayed the same.
- Five undos with different excepts at once, among previews and 2,000 edits. Killing the server during
  a large undo, and restarting after one. Strangers, editors, repeated keys and an edit by hand.
- Keys such as `NULL` and `true`, control characters, bad cursors, huge ids and offsets, an empty job,
  and 100 of the longest keys in `except`.
- Jobs of up to 200,000 writes in other shapes: 100,000 new products, 60,000 new categories on one
  product, a category of 198,000 products, 5,000 attribute names, and a million later writes. No
  request took over 17 s.

## 2027-01-09, a second review, at d7f4437

The code is the same as above, so that review's bugs and questions are still open.

### Bugs, worst first

**1. In a shop with one brand, an undo can take minutes and fail, even with fresh statistics.**

- Input: one job creates the brand `acme`, and a product with only a name. Four jobs then each create
  60,000 products, with a name and that brand. Undo three of the four, newest first. Wait two minutes,
  for Postgres to vacuum and analyze `cell` by itself, and undo the last.
- Right answer: an undo in seconds. It has 180,000 writes, like the other three, which took 8 to 9 s.
- What it did: it got 503 after 300 s, and undid nothing. A colleague's edit of one price waited 295 s.
- With 30,000 in each job, the preview took 75 s and the undo 85 s, against 3 s for the other three.
  With six such jobs, and a price on each product as well, all was quick.
- A job that deletes can be slow too. Just after `analyze`, in a shop whose only links were to one
  category, deleting 9,000 products took 16 s. That time went in `store.load_from`, as in the first
  review's bug 1. But fresh statistics don't help here, so try a cure on both reviews' inputs.

**2. A job that created records can't be undone at all, once enough has been added to them.**

- Input: the product `boot` has the brand `acme`. One job creates 60,000 products, each with a name
  and a price, and deletes `acme`. Forty later jobs each give all 60,000 three more attributes, with
  the value `some ordinary value`. Preview the first job's undo, and then ask for it.
- Right answer: 3 restores, which bring back `acme` and its link, and 180,000 conflicts. The preview
  gave that after 37 of the later jobs. SPEC.md has a job undone days later, whatever was done since.
  README.md only says that it takes longer, and NOTES.md that a record's size has no limit.
- What it did: the preview got 507, and the undo 500, "this needs more than a request's memory limit
  of 3221225472 bytes: it may have been done". `acme` stayed deleted. Both had `limit=1`.
- It also failed with 50,000 new products that had gained 44 attributes of 1,000 bytes, and the 1,000
  older prices that the job had changed stayed wrong. Asking again with an `except` got 500 too. Only
  a large catalog gets this far.

### For the owner to decide

1. **Should a leftover name the person who chose its value?** A sets a price to 1, and Bo sets it to
   70. B sets it to 2, and Meg undoes B, and then A. A's conflict names Bo, but its leftover and
   `by_author` name Meg. So `author=bo` finds nothing, and settling `author: meg` overwrites Bo's 70.
2. **Should a preview take `as_of`, as leftovers do?** A job changes `p1` to `p4`. With `limit=2`, the
   first page's restores are `p1` and `p2`. Bo then edits `p1`, and the second page has only `p4`. The
   manager never sees that `p3` will go back, and nothing says that the pages disagree.
3. **Is it all right that work on other fields slows an undo?** Two jobs each changed one field of
   150,000 products, and the second also set 60 attributes on one of them. Later jobs set those
   attributes on them all. The first job's undo took 10 s. The second's took 36 s, and 26 s more to
   say `already_undone`. Other edits wait for both.
4. **Should an older copy that's still serving be stopped from writing?** README.md warns of this.
   After an upgrade, one took `?except=product/p2`, answered 200, and undid `p2` too.
5. **Should replacing a token stop its edits that are waiting?** Bo's deletion of a product was waiting
   behind a large job when the admin replaced his token, and it was then carried out.

### What else I tried, and found right

- Upgrading from three older builds, each with about 300 random undos. Old reports and leftovers
  stayed the same, and the remaining jobs could be undone. Undoing after `pg_dump` and a restore.
- 124 random shops of large jobs, undos, settlings and lists, with statistics taken at random moments.
  Only three had a slow request, and one of those led to bug 1.
- Undoing a job that had emptied the catalog, after a vacuum.
- Idempotency keys that were reused, shared, sent four at once, or sent again with a new token. A
  settling whose reply is over 1 MB is made once, though its repeat gets 409 `already_done`.
- Postgres's connections ended during an undo, stalled uploads, 60 edits waiting behind a job, and 20
  large previews at once.
- Unknown and repeated JSON members, odd numbers and text, odd encodings of the query, lists read one
  item at a time over awkward keys, and README.md's examples.
- 200,000 values of 1,000 quotation marks under the longest keys, through undoing and settling, in at
  most 26 s a request. An undo after 7 million later writes to its prices took 23 s, and the last of
  15 rounds of a large job and its undo took 13 s.
