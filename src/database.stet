// The database and its tables.
import settings
import server/api_keys_sql
import server/db
import server/db_group
import server/idempotency_sql
import server/members_sql
import server/session_sql

// Transactions behave as if they ran one at a time, across all copies of the server. So what a
// handler has checked is still true when it commits.
pub fn open() -> db.Database {
  url = settings.postgres("DATABASE_URL") else fail settings.invalid("DATABASE_URL", "is required")
  var opened = db.open(preferring_indexes(url), db.all_serializable())
  if settings.int("SQL_POOL", 1, 1024) is some(size) { opened.set_max_connections(size) }
  opened
}

// One group or product often has most of a table's rows. Postgres would take it for the usual one,
// and scan the whole table for each of the others. A scan that it can't avoid then looks so costly
// that it would compile the statement first, so that's turned off too.
fn preferring_indexes(url: settings.Postgres) -> settings.Postgres {
  // A pooler doesn't keep a session's settings, so there they have to be the role's (README.md).
  if url.options.has(("pgbouncer", "true")) { return url }
  url.with_setting("enable_seqscan", "off").with_setting("jit", "off")
}

pub type Migrations {}

// At startup the server runs any of these that it hasn't run before. To change a table, add a step
// at the end, and never edit one that has run.
pub Migrations is db.Schema {
  steps = [
    // Another app has another id, so neither starts on the other's database.
    db.app_id("7a8d93c7cd160731"),
    idempotency_sql.create_table,
    db.step("create_product", "create table product (name text primary key)"),
    db_group.create_table,
    db.step(
      "create_purchase",
      """
        create table purchase (
          id bigserial primary key,
          product text not null references product,
          seats integer not null);
        create index purchase_by_product on purchase (product, id)
        """,
    ),
    db.step(
      "create_person_and_seat",
      """
        create table person (name text primary key);
        create table person_grant (
          product text references product,
          person text references person,
          primary key (product, person));
        create index person_grant_by_person on person_grant (person);
        create table seat (
          product text references product,
          person text references person,
          primary key (product, person));
        create index seat_by_person on seat (person)
        """,
    ),
    db.step(
      "create_group",
      """
        create table staff_group (name text primary key);
        create table membership (
          group_name text references staff_group on delete cascade,
          person text references person,
          primary key (group_name, person));
        create index membership_by_person on membership (person);
        create table group_grant (
          product text references product,
          group_name text references staff_group,
          primary key (product, group_name));
        create index group_grant_by_group on group_grant (group_name)
        """,
    ),
    db.step(
      "add_source",
      """
        alter table person add source text not null default 'manual';
        alter table staff_group add source text not null default 'manual'
        """,
    ),
    members_sql.create_table,
    session_sql.create_table,
    api_keys_sql.create_table,
  ]
}
