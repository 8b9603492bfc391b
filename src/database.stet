// The database and its tables.
import settings
import sql
import server/api_keys_sql
import server/db { Tx }
import server/db_group
import server/idempotency_sql
import server/members_sql
import server/session_sql

// Transactions behave as if they ran one at a time, across all copies of the server. So what a
// handler has checked is still true when it commits.
pub fn open() -> db.Database {
  url = settings.postgres("DATABASE_URL") else fail settings.invalid("DATABASE_URL", "is required")
  db.open(preferring_indexes(url), db.all_serializable())
}

// One group or product often has most of a table's rows. Postgres would take it for the usual one,
// and scan the whole table for each of the others. A scan that it can't avoid then looks so costly
// that it would compile the statement first, so that's turned off too.
fn preferring_indexes(url: settings.Postgres) -> settings.Postgres {
  // A pooler doesn't keep a session's settings, so there they have to be the role's (README.md).
  if url.options.has(("pgbouncer", "true")) { return url }
  url.with_setting("enable_seqscan", "off").with_setting("jit", "off")
}

// Postgres ends a transaction that has sent nothing for 3 s, so that a frozen copy can't keep its
// locks. Hashing or encoding the largest plan can take longer than that on a busy machine.
pub fn allow_long_pauses(edit tx: Tx) {
  _ = tx.one<Text>("select set_config('idle_in_transaction_session_timeout', '30s', true)")
}

pub type NameTest {}

// Put this after a column, in place of `= any`, if the list may be long and the table has several
// indexes. Postgres may keep a plan that finds rows by another column, and compares each with every
// name in turn. So a long list goes in a subquery, which `is true` stops it from turning into a
// join, and which it then hashes. That can't use the column's index, as a short list should.
pub fn is_among(names: [Text]) -> sql.Fragment<NameTest> {
  if names.size <= 100 { return "= any({names})" }
  "in (select unnest((select {names}::text[]))) is true"
}

pub type Migrations {}

// At startup the server runs any of these that it hasn't run before. To change a table, add a step
// at the end, and never edit one that has run.
pub Migrations is db.Schema {
  steps = [
    // Another app has another id, so neither starts on the other's database.
    db.app_id("7a8d93c7cd160731"),
    idempotency_sql.create_table,
    db.step("create_product", "create table product (name text primary key)"),
    db_group.create_table,
    db.step(
      "create_purchase",
      """
        create table purchase (
          id bigserial primary key,
          product text not null references product,
          seats integer not null);
        create index purchase_by_product on purchase (product, id)
        """,
    ),
    db.step(
      "create_person_and_seat",
      """
        create table person (name text primary key);
        create table person_grant (
          product text references product,
          person text references person,
          primary key (product, person));
        create index person_grant_by_person on person_grant (person);
        create table seat (
          product text references product,
          person text references person,
          primary key (product, person));
        create index seat_by_person on seat (person)
        """,
    ),
    db.step(
      "create_group",
      """
        create table staff_group (name text primary key);
        create table membership (
          group_name text references staff_group on delete cascade,
          person text references person,
          primary key (group_name, person));
        create index membership_by_person on membership (person);
        create table group_grant (
          product text references product,
          group_name text references staff_group,
          primary key (product, group_name));
        create index group_grant_by_group on group_grant (group_name)
        """,
    ),
    db.step(
      "add_source",
      """
        alter table person add source text not null default 'manual';
        alter table staff_group add source text not null default 'manual'
        """,
    ),
    members_sql.create_table,
    session_sql.create_table,
    api_keys_sql.create_table,
    // src/history_store.stet explains these. No name in them is a foreign key, since an entry
    // outlasts whatever it names.
    db.step(
      "create_history",
      """
        create table history_start (at timestamptz not null);
        create table history_batch (
          id bigint primary key,
          product text not null,
          first_id bigint not null,
          last_id bigint not null unique,
          at timestamptz not null,
          actor text not null,
          plan text,
          purchased bigint not null,
          assigned bigint not null);
        create index history_batch_by_product on history_batch (product, last_id);
        create table history_entry (
          batch bigint,
          position integer,
          product text not null,
          event text not null,
          seats bigint,
          person text collate "C",
          group_name text,
          why text,
          primary key (batch, position));
        create index history_entry_by_person on history_entry (person, product);
        create index history_entry_by_seat on history_entry (product, person)
          where event in ('freed', 'taken');
        create sequence history_last_batch minvalue 0;
        create sequence history_last_id minvalue 0;
        create sequence history_last_micros
        """,
    ),
    // An older build would change seats and leave no entry, so it mustn't start after this.
    db.step(
      "open_history",
      """
        insert into history_start values (now());
        insert into history_entry (batch, position, product, event, seats, person, group_name, why)
        select
          dense_rank() over (order by product collate "C"),
          row_number() over (
            partition by product order by place, coalesce(person, group_name) collate "C") - 1,
          product, event, seats, person, group_name, why
        from (
          select product, 1, 'bought', sum(seats), null, null, null from purchase
          group by product having sum(seats) <> 0
          union all select product, 2, 'granted', null, null, group_name, null from group_grant
          union all select product, 3, 'granted', null, person, null, null from person_grant
          union all select product, 4, 'taken', null, person, null, '[]' from seat
        ) existing (product, place, event, seats, person, group_name, why);
        insert into history_batch (id, product, first_id, last_id, at, actor, purchased, assigned)
        select
          batch, product,
          sum(count(*)) over (order by batch) - count(*) + 1, sum(count(*)) over (order by batch),
          (select at from history_start), '\{"opening":true}',
          coalesce(sum(seats), 0), count(*) filter (where event = 'taken')
        from history_entry group by batch, product;
        select
          setval('history_last_batch', (select count(*) from history_batch)),
          setval('history_last_id', (select count(*) from history_entry)),
          setval('history_last_micros', (extract(epoch from at) * 1000000)::bigint)
        from history_start
        """,
    ).block_rollback(),
  ]
}
