# Undoing a bulk edit

A catalog service on Postgres that reverses one mistaken bulk edit days later, and keeps the work
that other people have done since.

It holds products, brands and categories, and remembers who wrote each field and link. A manager
previews the undo of one job, sees what would go back and what conflicts with whose later edit, and
then carries it out. Afterward they can list what the undo had to leave, and put that back too.

## Running it

    stet build
    export ADMIN_TOKEN=$(openssl rand -hex 16)
    kit/bin/with-database tmp/main &

That serves http://127.0.0.1:8080 on a development database, for which Postgres 14 or later has to
be installed. Set DATABASE_URL to use your own, and HOST, PORT and HOSTS (the names that it answers
to) to serve elsewhere. Several copies can share a database. Stop older ones before an upgrade,
since its first start may have to rewrite the catalog's table.

## An example

    api() { curl -s -w '\n' -H "Authorization: Bearer $1" -X "$2" "127.0.0.1:8080$3" ${4:+--json "$4"}; }
    hire() {
      id=$(api $ADMIN_TOKEN POST /accounts "{\"name\": \"$1\", \"role\": \"$2\"}" | tr -dc 0-9)
      api $ADMIN_TOKEN POST /accounts/$id/token | cut -d'"' -f4
    }
    ann=$(hire ann editor) bo=$(hire bo editor) meg=$(hire meg manager)

    api $ann POST /catalog/brand/acme '{"name": "Acme"}'
    api $ann POST /catalog/product/boot '{"name": "Boot", "brand": "acme", "attributes": {"color": "brown"}}'

    # Ann's mistake is edit 3, and Bo then edits one of the same fields.
    api $ann POST /jobs '{"note": "Spring cleanup", "operations": [
      {"op": "update_products", "select": {"brand": "acme"}, "fields": {"attributes": {"color": "red"}}},
      {"op": "delete", "kind": "brand", "key": "acme"}]}'
    api $bo PATCH /catalog/product/boot '{"attributes": {"color": "tan"}}'

    api $meg GET /jobs/3/undo
    api $meg POST /jobs/3/undo
    api $meg GET /catalog/product/boot    # It's Acme's again, and still tan.

The preview has three `restores`, which bring back the brand and its link, and this conflict:

    {"kind": "product", "key": "boot", "field": "attributes.color",
     "before_job": "brown", "after_job": "red", "kept": "tan", "reason": "edited",
     "later_edit": {"id": 4, "kind": "single", "author": "bo", "made_at": "…", "note": ""}}

## The API

Each request has a bearer token. The roles are `editor`, `manager` and `admin`, and each may do all
that the one before may. A `:kind` is `product`, `brand` or `category`.

| Route | Role | What it does |
|-|-|-|
| `POST /accounts`, `POST /accounts/:id/token` | admin | Adds a person, or gives them a token that ends their last one |
| `GET /catalog/:kind` | editor | Lists records, or just the products of a `brand` or `category` |
| `GET`, `POST`, `PATCH`, `DELETE /catalog/:kind/:key` | editor | Shows, creates, edits or deletes one record |
| `POST /jobs` | editor | Runs a bulk edit. Its `edit_id` is the job's id |
| `GET /edits`, `GET /edits/:id` | editor | Shows edits, newest first, by `author` or `kind` (`single`, `job` or `undo`) |
| `GET /edits/:id/changes`, `GET /catalog/:kind/:key/changes` | editor | Shows values before and after |
| `GET /jobs/:id/undo` | manager | Previews an undo, or shows the one that was done |
| `POST /jobs/:id/undo` | manager | Undoes the job, or all of it `except` for a few records |
| `GET /jobs/:id/leftovers` | manager | Lists the fields that an undone job changed, and its undo had to leave |
| `POST /jobs/:id/leftovers` | manager | Settles some of those, by giving them their values from before the job |

A new account's name gets 400 if it begins or ends with whitespace, and 409 if it's someone else's,
even with its ASCII letters in another case. Other look-alikes aren't caught, such as `É` for `é`, a
Cyrillic `о` for an `o`, or a character of no width.

A list takes a `limit`, and the last page's `next` as `after`. An undo's report has the full counts,
and shows up to `limit` (1,000, and at most 10,000) of each list from `offset`. An edit that's sent
again within a day, with the same `idempotency-key` header, is only made once.

**Fields** are `name` and `attributes`, and for a product also `price_cents`, `brand`,
`add_categories` and `remove_categories`. One that's left out is untouched, and null clears a price,
a brand or an attribute.

**A job's operations** run in order, and all are saved or none is.

| `op` | Its other members |
|-|-|
| `create`, `update` | `kind`, `key` and `fields` |
| `update_products` | `fields`, and a `select` of `{"keys": […]}`, `{"brand": …}` or `{"category": …}` |
| `delete` | `kind` and `key`. Links to the record are removed with it |

| A conflict's `reason` | Why the field stays as it is |
|-|-|
| `edited` | Someone wrote it after the job |
| `record_deleted` | Its record was deleted afterward |
| `record_replaced` | Its record's key has been given to a new record |
| `target_deleted` | It used to link to a brand or a category that was deleted afterward |
| `record_in_use` | The job created its record, and later work edited that or needs a link to it |

**A report warns** of each restore whose value was written by another job that has been undone, as
when two jobs on one field are undone oldest first. The field still goes back. `revived_count` counts
these, and `revived` lists them in the order of `restores`:

    {"kind": "product", "key": "boot", "field": "price_cents", "to": 1,
     "undone_job": {"id": 2, "kind": "job", "author": "ann", …}, "before_undone_job": 100}

One edit can write 200,000 fields and links, as in ten on each of 20,000 products. On four cores,
such a job took 4 to 7 s, its preview 1 to 3 s, and its undo about 7 s with every field revived. With
1,000-byte attributes they took up to 15 s and 1.6 GB of memory. Other edits wait meanwhile, and reads
go on. A preview waits too, if 14 edits are under way. A job takes longer the more its fields have
been written before, and an undo the more that has been done and undone on its job's records since.
An undo's memory is bounded by the size of its job, however much has been done since.

## Sparing a few records

A preview and an undo take `except` in the query, which names up to 100 records of any kind:

    api $meg POST '/jobs/3/undo?except=product/boot,category/sale'

Those stay as they are, and the rest of the job is undone. Every report has `spared_count` and
`spared`, for the fields that would have gone back but stay because of `except`:

    {"kind": "product", "key": "boot", "field": "price_cents", "before_job": 100, "after_job": 50}

A field that's a conflict anyway is shown as one. Spared fields aren't restores, warnings or leftovers.

No link is left pointing at a missing record, so **other records' fields may be spared too.** If you
except a brand or a category that the job deleted, the links to it can't go back. And one that the
job created stays, if a spared link points to it. The preview shows both.

The job counts as undone even if everything was spared. From then on its report shows what that undo
did, and a well-formed `except` is ignored. These get 400 `bad_except`, and change nothing:

- a malformed record, or more than 100 different ones;
- a record that the job wrote nothing to, which the reply names as its `record`;
- an undo whose body isn't empty, or a plain `{}` with any whitespace.

A preview and an undo take only `except`, `limit` and `offset` in the query. Any other name gets 400
`unknown_name`, and is the reply's `field`.

An `except` adds little to an undo's time. Builds from before it would ignore it, and would take
spared fields for leftovers. They won't start once this one has, so stop any that are still serving.

## Leftovers

A job's leftovers are the fields that it changed to a different value, and that its undo left as
conflicts. To go on with the example, whose undo was edit 5:

    api $meg GET /jobs/3/leftovers
    api $meg POST /jobs/3/leftovers '{"as_of": 5, "state": "changed", "note": "It really is brown"}'

**The list** shows them as they stood just after the edit `as_of`. That's the newest edit unless you
give one, so pass the first page's to the others. It's paged as a report is, and each of `items` is
like this:

    {"kind": "product", "key": "boot", "field": "attributes.color",
     "before_job": "brown", "after_job": "red", "value": "tan", "state": "changed",
     "last_edit": {"id": 4, "kind": "single", "author": "bo", "made_at": "…", "note": ""}}

| `state`, the first that fits | What it means |
|-|-|
| `right` | It holds `before_job` |
| `blocked` | Its record is missing, the job created its record, or `before_job` links to a missing record |
| `still_wrong` | It holds `after_job` |
| `changed` | It holds something else |

`still_wrong` can't tell a form's repeat from someone's real choice, which is why a manager decides.
If `before_job` is an undone job's value, the item also has `revives`, which shows that job.

The filters `state`, `author` (of `last_edit`), `field` and `record` (such as `product/boot`) match
exactly, and combine. `counts` has the number in each state of all that match, and `by_author` has
such counts for each author.

**Settling** needs `as_of`, and a `state` of `still_wrong` or `changed`. It also takes the other
filters, a `note`, and `except`, a list of records to leave alone. It chooses from the list at `as_of`,
and gives each chosen field its `before_job`. It skips one if work since then is in the way, for any
of a conflict's reasons but `record_in_use`.

Failing those, it skips a field as `spared` if its latest write is one that an undo spared, before or
after `as_of`, and `later_edit` is the spared job. Undos and the writes that they reversed don't count
as the latest. The list doesn't show which fields those are. Saving one again lets it be settled.

The writes are one ordinary job, which can be undone, and whose `settles` is the undone job's id. The
reply is 201, with `edit_id`, `writes`, `revived_count`, `skipped_count` and the first 1,000 `skipped`,
each with its `reason` and `later_edit`. With nothing to write, no job is made, and the reply is 200.

Both routes give 409 `not_undone` for a job that still stands, and 400 for an `as_of` before the job's
undo or after the newest edit. They give 400 `unknown_name` for a name in the query that they don't
take, and settling takes none there. It gives 400 `bad_except` for a record in `except` that the job
wrote nothing to. Those replies name the slip, as an undo's do.

On four cores, a page of 200,000 leftovers took 2 to 3 s, and settling them all 12 s. With 1,000-byte
attributes that was 4 s and 26 s, and 1.6 GB of memory. It takes a few seconds more if a later job has
been undone with an `except`. Other edits wait for a settling, and a list waits as a preview does.

## What's proved, and what's tested

### Proved

An undo first makes a plan, which says which fields go back and which stay. src/reversal.stet makes
the plan for an undo with no `except`, from the job's changes and the last later write to each field
and link. Whatever those are, the plan:

- never overwrites a field or a link that was written later;
- leaves a record that the job created as it is, if later work edited it or links to it;
- restores every value and link exactly, if there are no later writes;
- touches only what the job wrote, and either gives each field its old value or lists it as a
  conflict;
- has a conflict only for one of the five reasons above, and names a later edit that did what the
  reason says. For `record_in_use`, that edit wrote to the record, linked to it, or is why one of the
  job's own links to it has to stay. No later write to the record, or of a link to it, is newer;
- leaves no link to a missing record and no field of one, if there was none before the job or before
  the undo.

src/partial_undo.stet narrows that plan for an `except`. The narrower plan:

- writes nothing to a record in `except`, and is the very same plan if `except` is empty;
- has the same conflicts, and either keeps each restore as it was or lists it as spared;
- spares another record's field just if it used to link to an excepted record that stays deleted, or
  if the job created its record and a spared link points to that;
- still leaves no link to a missing record and no field of one, on the same condition;
- spares a field or not whatever else the job wrote, apart from creating or deleting its record or an
  excepted one. That doesn't cover a field of a brand or a category that the job created. Settling
  relies on this, to read only part of a job when it looks for spared values.

Some of the proofs below assume a sound history. That means that each write in it starts from the
value that the one before left, and that earlier undos followed these rules.

src/later_work.stet defines which writes in the history count as later work, and which of those have
to be read from the database. If they are read, the plan:

- is the same as if it had been given all of the later work;
- leaves alone each field that a job or a single edit wrote afterward, unless that write has
  itself been undone;
- overwrites only the job's own values, and takes each field to hold the value that was last
  written to it. Both assume a sound history.

src/revivals.stet defines which restores are revived. With a sound history:

- a restore that isn't revived gives its field the last value, before the job, from a single edit or
  a job that hasn't been undone, or leaves it empty if there's none;
- one that's revived names an undone job that changed the field to that very value, and the value
  that it changed it from.

That a report's warnings follow this definition is only tested.

The undo's route:

- reads nothing until it holds the lock that makes writers take turns;
- saves at most once, and only if the job hadn't been undone;
- saves the same plan that it hands to the report. A preview makes its plan in the same way, and
  neither reports a new one until the check for edits by hand, below, has passed;
- saves nothing to a record in `except`, and refuses a record that the job wrote nothing to, unless
  the job is already undone.

src/leftovers.stet decides what's listed and chosen, from the job's changes, what its undo wrote and
spared, and each field's last write up to `as_of`. Settling hands its choice to the plan in
src/reversal.stet, and then takes out the fields that were found to hold spared values. Whatever
those are:

- the list has just the fields that the job changed to a different value, and its undo neither wrote
  nor spared;
- settling writes only listed fields that the filters match and `except` doesn't name, and gives each
  its `before_job`. If there's no work since `as_of`, it writes all of those that weren't found spared;
- it writes no field that was found spared, and skips it naming that job, unless another reason applies;
- it leaves alone each field that a job or a single edit has written since `as_of`, unless that write
  has been undone, and only overwrites the value that a field had at `as_of`. Both assume that the
  later work was read, and that the history is sound;
- it never creates or deletes a record, or writes a field of a missing one or a link to one. That
  assumes that the history is right about which records there were at `as_of`.

Settling's route reads nothing until it holds the writers' lock. It saves at most once, as a job with
`settles`. What it saves is the plan for the chosen fields at the request's `as_of`, once that's been
checked for edits by hand. It saves nothing unless the job wrote to every record in `except`. What a
filter matches, and which state a field is shown in, are only tested.

Two things about both routes are only tested:

- **That all of a request's `except` and filters reach the plan.** The proofs start from what was taken
  out of the request, so they wouldn't notice a record or a filter that was dropped on the way. Which
  queries and bodies are refused is only tested too.
- **That a good request is carried out.** The proofs limit what a route may save, and would still hold
  if it saved nothing.

### Checked by the compiler

A preview or a list of leftovers can't write. Outside src/access.stet, which declares the tables, the only function that
can write the catalog or its history is `store.save`.

### Checked at run time

The database refuses a link to a missing record, a field of one, a second undo of a job, an update
or a deletion of a row of the history, and a new name that differs from another only in ASCII case.

Each undo and preview checks that the fields to go back hold the job's values, that the records they
need are there, and that a record to be deleted has gained no field or link. Settling checks the same,
with the values at `as_of`. Otherwise it gets 409 `unrecorded_edit`. That's the only defense against
another program's writes to the `cell` table, and it can't notice one that left the same value there,
or one that's made while the undo or the settling is saving.

### Only tested

No proof sees what a SQL statement does. So these are only tested:

- **That the statements find the later work, the revived restores, and a field's last write up to
  `as_of`.** They're compared with the definitions on random histories.
- **Reading the job's changes, and saving,** and that the history which that leaves is as the proofs
  assume.
- **That an undo's `except` is read back,** so that its report and its leftovers know what it spared.
- **Finding the spared values that settling has to skip.** The plain model below checks which they
  are. A script checks that many large jobs with an `except` don't make that slow.
- **That the check for edits by hand finds them.** Only its comparison of values is proved.
- **What a job or a single edit writes, and what a report shows,** including the author of the edit
  that it names. Four people's random edits, previews and undos are compared with a plain model, on
  the whole catalog and on each conflict's field, values, reason, later edit and author, and on each
  warning and spared field.
- **What a list of leftovers and a settling's reply show.** The same model gives each item, count and
  skip, for random filters and a random `as_of`.
- **That writers take turns, and that an undo or a settling is saved whole or not at all.** The tests
  race them against edits, inject crashes and lost replies, and run the largest on the built program.
- **That a read during a job shows one moment,** and that a wide record or a long history of other
  records doesn't make an undo slow.
- **That a list or a warning isn't slow while Postgres's statistics are stale.** A script reads lists
  just after an import of 20,000 products. It needs `psql`.
- **That no statistics make a job, an undo or a settling slow.** A test bounds what their lookups and
  saves read for each field, in random shops whose statistics were taken at any moment. Scripts time
  the routes in two new shops, and in one with a single brand.
- **That later work doesn't use up an undo's memory.** On random histories, it loads at most three later
  writes for each of the job's. slow/largest_shops.py, which the gate doesn't run, tries 7 million.
- **Roles, the rules on names, paging and the limits on sizes.**
