# Undoing a bulk edit

This is a catalog service that reverses one mistaken bulk edit days later, and keeps the work that
other people have done since. It's an HTTP API, and its data is in Postgres.

The catalog holds products, brands and categories. A bulk edit is called a *job*, and one job can
create, change and delete thousands of them. The service remembers who wrote each field and link. So
a manager can preview a job's undo, see what would go back and what conflicts with whose later edit,
and then carry it out.

## Undoing a job

You need Stet, curl and Postgres 14 or later. Run these examples in order, in one shell. The first
starts the service on a new, empty development database, and waits until it's up.

    stet build
    export ADMIN_TOKEN=$(openssl rand -hex 16)
    DATA=$(mktemp -d) kit/bin/with-database tmp/main &
    curl -s --retry 30 --retry-delay 1 --retry-connrefused 127.0.0.1:8080/healthz

Add two editors and a manager, and stock the shop. Edits are numbered in order, so these are 1 to 3.

    api() { curl -s -w '\n' -H "Authorization: Bearer $1" -X "$2" "127.0.0.1:8080$3" ${4:+--json "$4"}; }
    hire() {
      id=$(api $ADMIN_TOKEN POST /accounts "{\"name\": \"$1\", \"role\": \"$2\"}" | tr -dc 0-9)
      api $ADMIN_TOKEN POST /accounts/$id/token | cut -d'"' -f4
    }
    ann=$(hire ann editor) bo=$(hire bo editor) meg=$(hire meg manager)

    api $ann POST /catalog/brand/acme '{"name": "Acme"}'
    for key in boot clog; do
      api $ann POST /catalog/product/$key \
        '{"name": "Shoe", "price_cents": 100, "brand": "acme", "attributes": {"color": "brown"}}'
    done

Ann's mistake is job 4, which makes Acme's products red and deletes the brand. Before anyone notices,
Bo makes the boot tan. Meg then previews the undo.

    api $ann POST /jobs '{"note": "Spring cleanup", "operations": [
      {"op": "update_products", "select": {"brand": "acme"}, "fields": {"attributes": {"color": "red"}}},
      {"op": "delete", "kind": "brand", "key": "acme"}]}'
    api $bo PATCH /catalog/product/boot '{"attributes": {"color": "tan"}}'
    api $meg GET /jobs/4/undo

The report has five `restores`, which bring back the brand, both links to it and the clog's color.
Its `conflicts` has one item, which says why the boot's color has to stay:

```json
{"kind": "product", "key": "boot", "field": "attributes.color",
 "before_job": "brown", "after_job": "red", "kept": "tan", "reason": "edited",
 "later_edit": {"id": 5, "kind": "single", "author": "bo", "made_at": "…", "note": ""}}
```

Meg carries it out, as edit 6. The boot is Acme's again, and is still tan.

    api $meg POST /jobs/4/undo
    api $meg GET /catalog/product/boot

### Settling what's left

The fields that a job changed, and that its undo had to leave as conflicts, are its *leftovers*. A
manager can list them, and *settle* some, which gives those their values from before the job.

    api $meg GET /jobs/4/leftovers
    api $meg POST /jobs/4/leftovers '{"as_of": 6, "state": "changed", "note": "It really is brown"}'

The list is `as_of` edit 6, and shows the boot's color as `changed`. Settling makes it brown.

### Sparing a few records

If part of a job was right, name those records in `except`. Here job 8 halves both prices, and its
undo leaves the boot at 50.

    api $ann POST /jobs '{"operations": [
      {"op": "update_products", "select": {"brand": "acme"}, "fields": {"price_cents": 50}}]}'
    api $meg POST '/jobs/8/undo?except=product/boot'

The report restores the clog's price, and lists the boot's as `spared`:

```json
{"kind": "product", "key": "boot", "field": "price_cents", "before_job": 100, "after_job": 50}
```

## What's proved, and what's only tested

An undo or a settling reads the history, makes a plan, and saves it. The plans are proved right for
any input. No proof sees what a SQL statement does, so the reading and the saving are only tested.

### Proved

**An undo's plan** (src/reversal.stet) is made from the job's changes and each field's last later write.
It:

- never overwrites a field or a link that was written later;
- leaves a record that the job created as it is, if later work edited it or links to it;
- restores every value and link exactly, if there are no later writes;
- touches only what the job wrote, and either gives each field its old value or lists it as a conflict;
- names in each conflict a later edit that did what the reason says. Where that keeps a new record
  (`record_in_use`), no write to the record or of a link to it is newer than the edit that's named;
- leaves no link to a missing record and no field of one, if there was none before the job or the undo.

**An `except`** (src/partial_undo.stet) only moves fields from that plan's restores to the spared, and
an empty one changes nothing. It spares every restore of an excepted record. It spares another field
just if that used to link to an excepted record which stays deleted, or is on a new record which a
spared link needs. It still leaves no link to a missing record and no field of one.

**Leftovers** (src/leftovers.stet) are just the fields that the job changed, and that its undo neither
wrote nor spared. Settling's plan writes only listed fields that the filters match and `except`
doesn't name, and gives each its `before_job`. It skips any that was found to hold a spared value, and
with no work since `as_of` it writes all the rest. If the history is right about which records there
were, it never creates or deletes one, or writes a field of a missing one or a link to one.

**Later work and warnings** have plain definitions, in src/later_work.stet and src/revivals.stet.
Suppose that the statements follow those, and that the history is sound: each write starts from the
value that the last one left, and earlier undos kept these rules. Then:

- an undo or a settling leaves alone each field that a job or a single edit has written since, unless
  that write was undone. It overwrites only the job's own value, or the one that was listed;
- its plan is the same as if it had loaded all of the later work;
- a restore with no warning gives its field the last value, before the job, from a single edit or
  a job that hasn't been undone, or leaves it empty if there's none. A warning names an undone job
  that changed the field to that very value.

**The routes** that undo and settle read nothing until they hold the writers' lock. They save at most
once, and save just their plan, after it's been checked for edits by hand. Neither goes ahead if
`except` names a record that the job didn't write. An undo saves only if the job hadn't been undone,
and hands its report the plan that it saved. A preview plans and checks in the same way.

### Checked by the compiler, or on every request

The compiler checks that a preview or a list of leftovers can't write, and that outside
src/access.stet only `store.save` can write the catalog or its history.

The database refuses a link to a missing record, a field of one, a second undo of a job, a change to
a row of the history, and a new name that differs from another only in ASCII case.

A preview, an undo and a settling compare their plan with the catalog itself. If another program's
write is in the way, they get 409 `unrecorded_edit`. They can't notice a write that left the same
value there, or one that's made while they're saving.

### Only tested

- **That the statements find the later work, the warnings and each field's last write.** They're
  compared with the definitions on random histories.
- **What an edit writes, what's read back and what a reply shows.** Four people's random edits, undos
  and settlings are compared with a plain model. That covers each author that's named, each leftover's
  state, what a filter matches, finding the spared values, and that the saved history is sound.
- **That all of a request's `except` and filters reach the plan, and that a good request is carried
  out.** The proofs start from what was read from the request, and only limit what may be saved.
- **That writers take turns, and that an undo or a settling is saved whole or not at all.** The tests
  race them against edits, and inject crashes and lost replies. They also read during a job.
- **Speed and memory.** Tests bound what the statements read, whatever Postgres's statistics say.
  Scripts time the largest jobs and awkward shops, and need `psql`. The gate doesn't run
  slow/largest_shops.py, which tries an undo after 7 million later writes.
- **Finding edits by hand, roles, names, paging, limits on sizes, and which slips are refused.**

## Limits

- A preview's pages can disagree if someone edits between them.
- A leftover's `last_edit` may be the undo that put a colleague's value back, so the filter `author`
  finds it under the manager.
- If one job deletes a product and another creates one with its key, undoing them oldest first leaves
  it deleted, with `blocked` leftovers.
- Replacing a token doesn't stop its edits that are already waiting.
- One edit can write 200,000 fields and links, and a larger one gets 413. But a job that would delete
  millions of fields may get 500 at the memory limit instead, and saves nothing. That was seen with
  60,000 products of 120 attributes, while 20,000 got 413.

## Reference

NOTES.md has the finer rules.

### Routes

Each request has a bearer token. The roles are `editor`, `manager` and `admin`, and each may do all
that the one before may. A `:kind` is `product`, `brand` or `category`.

| Route | Role | What it does |
|-|-|-|
| `POST /accounts`, `POST /accounts/:id/token` | admin | Adds a person, or gives them a token that ends their last one |
| `GET /catalog/:kind` | editor | Lists records, or just the products of a `brand` or `category` |
| `GET`, `POST`, `PATCH`, `DELETE /catalog/:kind/:key` | editor | Shows, creates, edits or deletes one record |
| `POST /jobs` | editor | Runs a job. Its `edit_id` is the job's id |
| `GET /edits`, `GET /edits/:id` | editor | Shows edits, newest first, by `author` or `kind` (`single`, `job` or `undo`) |
| `GET /edits/:id/changes`, `GET /catalog/:kind/:key/changes` | editor | Shows values before and after |
| `GET /jobs/:id/undo` | manager | Previews an undo, or shows the one that was done |
| `POST /jobs/:id/undo` | manager | Undoes the job |
| `GET`, `POST /jobs/:id/leftovers` | manager | Lists an undone job's leftovers, or settles some |

A list takes a `limit`, and the last page's `next` as `after`. A report or a list of leftovers has the
full counts, and shows up to `limit` (1,000, and at most 10,000) of each list from `offset`. An edit
that's sent again within a day, with the same `idempotency-key` header, is only made once.

A new account's name gets 400 if it begins or ends with whitespace, and 409 if it's someone else's,
even with its ASCII letters in another case. Other look-alikes aren't caught, such as `É` for `é`, a
Cyrillic `о` for an `o`, or a character of no width.

### Jobs

A job's operations run in order, and all are saved or none is.

| `op` | Its other members |
|-|-|
| `create`, `update` | `kind`, `key` and `fields` |
| `update_products` | `fields`, and a `select` of `{"keys": […]}`, `{"brand": …}` or `{"category": …}` |
| `delete` | `kind` and `key`. Links to the record are removed with it |

The fields are `name` and `attributes`, and for a product also `price_cents`, `brand`,
`add_categories` and `remove_categories`. One that's left out is untouched, and null clears a price,
a brand or an attribute.

### Undos

| A conflict's `reason` | Why the field stays as it is |
|-|-|
| `edited` | Someone wrote it after the job |
| `record_deleted` | Its record was deleted afterward |
| `record_replaced` | Its record's key has been given to a new record |
| `target_deleted` | It used to link to a brand or a category that was deleted afterward |
| `record_in_use` | The job created its record, and later work edited that or needs a link to it |

A report warns of each restore whose value was written by another job that has been undone, as when
two jobs on one field are undone oldest first. The field still goes back. `revived` lists these in
the order of `restores`, each with its `to`, the `undone_job` and the value `before_undone_job`.

The `except` of a preview or an undo names up to 100 different records, with commas between them.
Spared fields aren't restores, warnings or leftovers, and a field that's a conflict anyway is shown as
one. Other records' fields may be spared too, so that no link points to a missing record. The job
counts as undone even if everything was spared. From then on its report shows what that undo did, and
a well-formed `except` is ignored.

These get 400 `bad_except`:

- a malformed record, or too many;
- a record that the job wrote nothing to, which the reply names as its `record`;
- an undo whose body is neither empty nor a plain `{}` with any whitespace.

A name in the query other than `except`, `limit` and `offset` gets 400 `unknown_name`, and is the
reply's `field`.

### Leftovers

The list shows them as they stood just after the edit `as_of`. That's the newest edit unless you give
one, so pass the first page's to the others. Each of `items` has the field's `before_job`, `after_job`,
`value`, `last_edit` and `state`. If `before_job` is an undone job's value, `revives` shows that job.

| `state`, the first that fits | What it means |
|-|-|
| `right` | It holds `before_job` |
| `blocked` | Its record is missing, the job created its record, or `before_job` links to a missing record |
| `still_wrong` | It holds `after_job`, whether a form repeated that or someone really chose it |
| `changed` | It holds something else |

The filters `state`, `author` (of `last_edit`), `field` and `record` (such as `product/boot`) match
exactly, and combine. `counts` has the number in each state of all that match, and `by_author` has
such counts for each author.

Settling's body needs `as_of`, and a `state` of `still_wrong` or `changed`. It also takes the other
filters, a `note`, and `except`, a list of records to leave alone. It chooses from the list at `as_of`,
and skips a field if work since then is in the way, for any of a conflict's reasons but `record_in_use`.

Failing those, it skips a field as `spared` if its latest write is one that an undo spared, before or
after `as_of`, and `later_edit` is the spared job. Undos and the writes that they reversed don't count
as the latest. The list doesn't show which fields those are. Saving one again lets it be settled.

The writes are one ordinary job, which can be undone, and whose `settles` is the undone job's id. The
reply is 201, with `edit_id`, `writes`, `revived_count`, `skipped_count` and the first 1,000 `skipped`,
each with its `reason` and `later_edit`. With nothing to write, no job is made, and the reply is 200.

Both routes give 409 `not_undone` for a job that still stands, and 400 for an `as_of` before the job's
undo or after the newest edit. As with an undo, a name in the query that they don't take gets
`unknown_name`, and settling takes none there. A record in its `except` that the job wrote nothing to
gets `bad_except`.

### Timings

These are for 200,000 fields, on four cores.

| Request | With short values | With 1,000-byte values, in 1.6 GB of memory |
|-|-|-|
| A job | 4 to 7 s | up to 15 s |
| Its preview | 1 to 3 s | up to 15 s |
| Its undo, with every field revived | about 7 s | up to 15 s |
| A page of leftovers | 2 to 3 s | 4 s |
| Settling them all | 12 s | 26 s |

Other edits wait for a job, an undo or a settling, and reads go on. A preview or a list of leftovers
waits too, if 14 edits are under way. A job takes longer the more its fields have been written before,
and an undo the more that has been done and undone on its job's records since. An undo's memory is
bounded by the size of its job. An `except` adds little to its time, but a few seconds to the settling
of an older job.

### Serving and upgrading

Without `DATA`, `kit/bin/with-database` keeps its database from one run to the next. Set DATABASE_URL
to use your own, and HOST, PORT and HOSTS (the names that it answers to) to serve elsewhere.

Several copies can share a database, but stop the older ones before an upgrade. Its first start may
have to rewrite the catalog's table. And a build from before `except` that's still serving would ignore
one, and would take spared fields for leftovers. Such a build won't start once this one has.
