# Reviews

## 2027-01-09, at 5f5b391

### Bugs, worst first

**1. Undoing a new shop's first big import takes minutes, holds up every edit, and can fail.**

- Input: on an empty database, one job creates 5 products, each with a name, a price and 10
  attributes. Wait until Postgres has analyzed `cell` by itself, which took a minute (`analyze` does
  the same). Another job then creates 30,000 products, each with a name and a price. Undo that at once.
- Right answer: an undo in seconds. It has 90,000 writes, and README.md gives about 7 s for 200,000.
  With 10 products at the start instead of 5, the same undo took 4 s.
- What it did: the undo took 176 s, and a colleague's edit of one price waited 161 s. With 66,000
  products, it got 503 after 300 s and undid nothing, and the edit waited 285 s.
- A preview is slow too. For 20,000 products it took 80 s, and 1 s after another `analyze`. So is a
  job that deletes the 30,000: that took 155 s, in a shop that began with one product of 300 attributes.

**2. An undo whose body has `except` goes ahead, if the body is gzipped or in UTF-16.**

- Input: a job sets the price of `p1` to `p3`. Send `POST /jobs/:id/undo` with the body
  `{"except": ["product/p1"]}`, either gzipped with `content-encoding: gzip`, or in UTF-16 with
  `content-type: application/json; charset=utf-16`.
- Right answer: a refusal that changes nothing. The ticket and README.md give 400 for an undo whose
  body has `except`, since an undo can't be taken back. `POST /jobs` refuses both kinds of body.
- What it did: 200 `undone`, with 3 restores and nothing spared, so `p1` lost the job's price. Few
  clients send such a body.

### For the owner to decide

I saw each of these. They follow the rules as written, or are named as gaps, but could hurt someone.

1. **Should an undo refuse other slips in `except`?** With `?exept=`, `?Except=`, `?except[]=` or
   `?except[0]=`, or the body `{"Except": […]}` or `["product/p1"]`, the whole job is undone for good.
   Some HTTP clients write a list as `except[]`. I'd refuse any unknown query name, and any body with
   something in it. A preview ignores `except` in its body too.
2. **Should settling refuse `except` and filters in its query?** An undo takes `except` only in the
   query, and settling only in the body. `POST /jobs/:id/leftovers?except=product/p1` gives 201 and
   overwrites a colleague's price on `p1`. `?record=` is ignored too, so every record is settled. A
   misspelled key in the body's `except` also passes. A settling can at least be undone.
3. **May settling an older job take back a spared value?** A price is 100, A sets it to 1, and B to 2.
   Undo B except for that product, undo A, and settle A's `changed` leftovers. The price is 100 again,
   though rule 13 in NOTES.md says that settling doesn't take back what an undo spared. A's list shows
   the 2 as the work of an undone job, and doesn't say that a manager chose to keep it.
4. **Should a spared value be warned of as `revived`?** It is, once a later job that overwrote it is
   undone. So a value that a manager chose to keep looks like a mistake.
5. **Should an `except` that spares other records get 400?** A job moves products from the brand `old`
   to a new one, and deletes `old`. With `except=brand/old`, none of that goes back, and the job can't
   be undone again. The preview does show it.
6. **Should a deleted record be recoverable after this?** A deletes a product, and B creates one with
   its key. Undo A, and then B. Both jobs are undone, but the product is gone, and its leftovers are
   `blocked`. It has to be typed in again from its history.
7. **Should look-alike names be refused?** `bo`, `bо` with a Cyrillic `о`, and `bo` with a character of
   no width can all have accounts, so a conflict can seem to name the wrong person.

### What else I tried, and found right

- 120 random histories of jobs, undos with `except`, and settlings, against a checker of my own. Each
  undo matched its preview and the catalog, and kept later work. Old reports and lists stayed the same.
- Five undos with different excepts at once, among previews and 2,000 edits. Killing the server during
  a large undo, and restarting after one. Strangers, editors, repeated keys and an edit by hand.
- Keys such as `NULL` and `true`, control characters, bad cursors, huge ids and offsets, an empty job,
  and 100 of the longest keys in `except`.
- Jobs of up to 200,000 writes in other shapes: 100,000 new products, 60,000 new categories on one
  product, a category of 198,000 products, 5,000 attribute names, and a million later writes. No
  request took over 17 s.
