// The tables.
import server/db
import server/db_rules
import server/idempotency_sql

pub type Migrations {}

// At startup the server runs any of these that it hasn't run before. To change a table, add a step
// at the end, and never edit one that has run.
pub Migrations is db.Schema {
  steps = [
    // Another app has another id, so neither starts on the other's database. Only change it if you
    // copy this project to begin a new app.
    db.app_id("477b39d58c5423db"),
    idempotency_sql.create_table,
    db.step(
      "create_account",
      """
        create table account (
          id bigserial primary key,
          name text not null unique,
          role text not null,
          token_hash bytea unique);
        insert into account (name, role) values ('admin', 'admin')
        """,
    ),
    // Each cell that isn't empty has a row. The foreign keys tie it to the `exists` cell of its
    // own record, and to that of the record which it links to.
    db.step(
      "create_cell",
      """
        create table cell (
          kind text collate "C" not null,
          key text collate "C" not null,
          field text collate "C" not null,
          value text not null,
          target_kind text collate "C",
          target_key text collate "C",
          anchor text collate "C" not null default 'exists' check (anchor = 'exists'),
          primary key (kind, key, field),
          constraint record_exists foreign key (kind, key, anchor) references cell,
          constraint target_exists foreign key (target_kind, target_key, anchor) references cell);
        create index cell_by_target on cell (target_kind, target_key, key)
          where target_key is not null
        """,
    ),
    // The history, which is only ever added to. An undo is an edit too, and a job has at most one.
    db.step(
      "create_history",
      """
        create table edit_counter (last_id bigint not null);
        insert into edit_counter values (0);
        create table edit (
          id bigint primary key,
          kind text not null,
          author_id bigint not null references account,
          made_at timestamptz not null,
          note text not null,
          undoes bigint unique references edit check ((undoes is not null) = (kind = 'undo')));
        create table change (
          edit_id bigint not null references edit,
          kind text collate "C" not null,
          key text collate "C" not null,
          field text collate "C" not null,
          before text,
          after text,
          target_kind text collate "C",
          target_key text collate "C",
          primary key (edit_id, kind, key, field));
        create index change_by_record on change (kind, key, edit_id)
        """,
    ),
    db_rules.on_update("edit_is_never_changed", "edit", "false").ignorable(),
    db_rules.on_delete("edit_is_never_deleted", "edit", "false").ignorable(),
    db_rules.on_update("change_is_never_changed", "change", "false").ignorable(),
    db_rules.on_delete("change_is_never_deleted", "change", "false").ignorable(),
    // A foreign key ignores nulls, so a link whose target was left out could dangle unnoticed.
    db.step(
      "check_cell_target",
      """
        alter table cell add constraint link_names_target check (
          coalesce(target_kind || '/' || target_key, '') = case
            when kind = 'product' and field = 'brand' then 'brand/' || value
            when kind = 'product' and field like 'categories.%' then 'category/' || substr(field, 12)
            else '' end) not valid
        """,
    ).ignorable(),
    db.step("validate_cell_target", "alter table cell validate constraint link_names_target")
      .ignorable(),
    // Postgres looks for references to each deleted row whose referenced key isn't null. With
    // `anchor` that was every cell, and each search read all of its record's fields and links.
    db.step(
      "refer_only_to_records",
      """
        alter table cell
          drop column anchor,
          add column record_key text collate "C"
            generated always as (case when field = 'exists' then key end) stored,
          add constraint one_record unique (record_key, kind);
        alter table cell
          add constraint record_exists foreign key (key, kind) references cell (record_key, kind),
          add constraint target_exists foreign key (target_key, target_kind)
            references cell (record_key, kind)
        """,
    ).ignorable(),
    db.step(
      "index_change_by_target",
      """
        create index concurrently if not exists change_by_target
        on change (target_kind, target_key, edit_id) where target_key is not null
        """,
    ),
    // Names that already clashed are kept, and the oldest stands for them all in the index. With
    // the collation "C", `lower` only changes ASCII letters.
    db.step(
      "refuse_names_in_another_case",
      """
        alter table account add column is_namesake boolean not null default false;
        update account set is_namesake = true
          where id not in (select min(id) from account group by lower(name collate "C"));
        create unique index one_name_in_any_case on account (lower(name collate "C"))
          where not is_namesake
        """,
    ).ignorable(),
    // Each cell's writes, newest first. Rules 3 and 4 in planning.stet say why it's on expressions.
    db.step(
      "index_change_by_cell",
      """
        create index concurrently if not exists change_by_cell
        on change ((kind || '/' || key || '/' || field), (-edit_id))
        """,
    ),
    // To an older build, a job that settles another's leftovers is just a job.
    db.step("add_edit_settles", "alter table edit add column settles bigint references edit")
      .ignorable(),
    // An undo's `except`. An older build would report the spared fields as restored, and settle
    // them.
    db.step(
      "add_edit_excepted",
      "alter table edit add column excepted text[] not null default '\{}'",
    ).block_rollback(),
    // While `kind` was in both indexes, a foreign key's check could pick the wrong one, and read
    // every record of that kind for each cell. Now only one index fits each check.
    db.step(
      "refer_by_record_kind",
      """
        alter table cell
          drop constraint record_exists,
          drop constraint target_exists,
          drop constraint one_record,
          add column record_kind text collate "C"
            generated always as (case when field = 'exists' then kind end) stored,
          add constraint one_record unique (record_key, record_kind);
        alter table cell
          add constraint record_exists foreign key (key, kind)
            references cell (record_key, record_kind),
          add constraint target_exists foreign key (target_key, target_kind)
            references cell (record_key, record_kind)
        """,
    ).ignorable(),
    // This lets one statement delete a list of cells with no join.
    db.step(
      "index_cell_by_path",
      """
        create index concurrently if not exists cell_by_path
        on cell ((kind || '/' || key || '/' || field))
        """,
    ),
  ]
}
