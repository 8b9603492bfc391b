// The only module that reads or writes the history. Its rows are never changed or deleted.
//
// One change's entries for one product are a batch. The batch's row has what they share, and the
// range of their ids, so an entry's own row only has its position in that range. That lets a
// change write all of its entries first, however long that takes, and number them as it commits.
import json { Json }
import sql { Row }
import server/db { Page, Tx }
import server/row
import server/tables
import ./access { Admin }
import ./entries { Actor, Entry, Event }
import ./license { Update }
import ./reconcile { Plan }
import ./seat_reasons { Reason }
import ./turns { Lock }

type Start {}
Start is tables.Shared { name = "history_start" }

type Batches {}
Batches is tables.Shared { name = "history_batch" }

type Entries {}
Entries is tables.Shared { name = "history_entry" }

// ## Recording a change

// Call this last in the transaction, as `publish` explains. `why` is for any seats that moved.
pub fn record_by_hand(edit tx: Tx, admin: Admin, updates: Map<Text, Update>, why: List<Reason>) {
  if updates.is_empty() { return }
  by = access.administrator(edit tx, admin.id)
  var batches = List<Batch>()
  for product, update in updates {
    batches.push(add_batch(edit tx, product, update, entries.by_hand(update.difference, why)))
  }

  publish(edit tx, batches, by, plan: none)
}

// The same for a sync, whose `updates` have to be just what its plan lists.
pub fn record_sync(edit tx: Tx, by: Actor, updates: Map<Text, Update>, plan: Plan) {
  if updates.is_empty() { return }
  var batches = List<Batch>()
  for listed in plan.products {
    update = updates[listed.product]
    batches.push(add_batch(edit tx, listed.product, update, entries.of_sync(listed)))
  }

  publish(edit tx, batches, by, plan.id)
}

// Entries that are written, and can't be seen until they're published.
data Batch { id: Int, product: Text, size: Int, purchased: Int, assigned: Int }

data StoredEntry is Row {
  batch: Int,
  position: Int,
  product: Text,
  event: Event,
  seats: Int?,
  person: Text?,
  group_name: Text?,
  why: json.AsText<List<Reason>>?,
}

fn add_batch(edit tx: Tx, product: Text, update: Update, take added: List<Entry>) -> Batch {
  id = row.required(tx.execute_one<Int>("select nextval('history_last_batch')"))
  var rows = List<StoredEntry>()
  for position, entry in take added {
    Entry { event, seats, person, group, why } = take entry
    rows.push(StoredEntry {
      batch: id,
      position,
      product,
      event,
      seats,
      person,
      group_name: group,
      why: why.map(reasons => json.AsText(reasons)),
    })
  }

  _ = tx.insert_all(Entries.rows(), rows)
  Batch { id, product, size: rows.size, purchased: update.purchased, assigned: update.assigned }
}

// Gives one change's batches their ids and their time. The lock lasts until the commit, so changes
// are seen in the order of their ids. Both statements are only sent with the commit, so it's held
// for an instant, provided that the transaction sends nothing more.
//
// The last id and time are in sequences, which don't belong to a transaction's snapshot. If a
// change read them from any table, a long sync would have to start again after every change by
// hand.
fn publish(edit tx: Tx, take batches: List<Batch>, by: Actor, plan: Text?) {
  batches.sort_by(batch => batch.product[..])
  tx.execute("select pg_advisory_xact_lock({Lock.history.id()})")
  tx.execute("""
    insert into {Batches.rows()}
      (id, product, first_id, last_id, at, actor, plan, purchased, assigned)
    select id, product, last_id - size + 1, last_id, at, {json.AsText(by)}, {plan}, purchased, assigned
    from (
      select
        *,
        (select setval('history_last_id', nextval('history_last_id') - 1 + {batches.sum(batch => batch.size)}))
          - sum(size) over () + sum(size) over (order by place) as last_id,
        timestamptz 'epoch' + interval '1 microsecond' * (
          select setval('history_last_micros', greatest(
            nextval('history_last_micros'),
            (extract(epoch from clock_timestamp()) * 1000000)::bigint))
        ) as at
      from unnest(
        {batches.map(batch => batch.id)}::bigint[],
        {batches.map(batch => batch.product)}::text[],
        {batches.map(batch => batch.size)}::bigint[],
        {batches.map(batch => batch.purchased)}::bigint[],
        {batches.map(batch => batch.assigned)}::bigint[]
      ) with ordinality as batch (id, product, size, purchased, assigned, place)
    ) numbered
    """)
}

// ## Listing entries

pub data ListedEntry {
  id: Int,
  at: Moment,
  by: json.AsText<Actor>,
  product: Text,
  event: Event,
  seats: Int?,
  person: Text?,
  group: Text?,
  why: json.AsText<List<Reason>>?,
  plan: Text?,
}

pub ListedEntry is Json

pub ListedEntry is Row {
  by as "actor"
  group as "group_name"
}

// Returns up to `limit` of the entries whose ids are above `after`.
pub fn page(product: Str?, person: Str?, after: Int, limit: Int) -> Page<ListedEntry> {
  var batches = Batches.rows().read_only()
  if product is some(name) { batches = batches.where("product = {name}") }

  var items = if person is some(name) {
    named = entries_naming(name, batches)
    db.all<ListedEntry>("select * from {named} where id > {after} order by id limit {limit + 1}")
  } else {
    entries_in(batches, after, limit + 1)
  }

  if items.size <= limit { return Page { items, next: none } }
  items.truncate(limit)
  next = "{items[limit - 1].id}"
  Page { items, next }
}

// A batch may have one entry or a million. So this works out which ids are on the page from the
// batches alone, and reads just those entries.
fn entries_in(batches: sql.Rows<Batches>, after: Int, limit: Int) -> List<ListedEntry> {
  db.all<ListedEntry>("""
    select first_id + position as id, at, actor, product, event, seats, person, group_name, why, plan
    from (
      select *, sum(last_id - skipped_id) over (order by last_id)::bigint - {limit} as excess
      from (
        select *, greatest(first_id - 1, {after}) as skipped_id from {batches}
        where last_id > {after} order by last_id limit {limit}
      ) later
    ) batch, lateral (
      select position, event, seats, person, group_name, why from {Entries.rows()}
      where history_entry.batch = batch.id
        and position > batch.skipped_id - batch.first_id
        and position <= batch.last_id - batch.excess - batch.first_id
      order by position
    ) entry
    order by 1
    """)
}

// One person has few entries, so this starts from those. The inner `limit` holds Postgres to that.
fn entries_naming(person: Str, batches: sql.Rows<Batches>) -> sql.Rows<ListedEntry> {
  """
    select first_id + position as id, at, actor, product, event, seats, person, group_name, why, plan
    from {Entries.rows()}, lateral (
      select first_id, at, actor, plan from {batches}
      where history_batch.id = history_entry.batch limit 1
    ) batch
    where person = {person}
    """
}

// ## Looking things up

pub fn began_at(edit tx: Tx) -> Moment {
  row.required(tx.one<Moment>("select at from {Start.rows()}"))
}

data LastTaken is Row { product: Text, at: Moment? }

// Returns when this person last took a seat of each product.
pub fn last_taken(edit tx: Tx, person: Str) -> Map<Text, Moment> {
  found = tx.all<LastTaken>("""
    select product, max(at) filter (where event = 'taken') as at
    from {entries_naming(person, Batches.rows().read_only())} group by product
    """)
  Map.of_pairs(found.filter_map(last => (last.product, try last.at)))
}

data SeatEvent is Row { person: Text, is_taken: Bool, at: Moment }

// Each time that a seat of this product was taken or freed, up to and including `until`.
fn seat_events(product: Str, until: Moment) -> sql.Rows<SeatEvent> {
  """
    select person, event = 'taken' as is_taken, at
    from {Entries.rows()}, lateral (
      select at from {Batches.rows()} where history_batch.id = history_entry.batch limit 1
    ) batch
    where product = {product} and event in ('freed', 'taken') and person is not null
      and at <= {until}
    """
}

// This is about one person's events. Postgres would expect an `=` to match almost nobody, and so
// would sort all of a product's events for each page of holders.
const still_holds: Sql = "count(*) filter (where is_taken) > count(*) filter (where not is_taken)"

pub data PastHolder is Json, Row { person: Text, since: Moment }

pub fn holders_at(product: Str, moment: Moment) -> sql.Rows<PastHolder> {
  """
    select person, max(at) as since from {seat_events(product, moment)}
    group by person having {still_holds}
    """
}

pub data Usage is Json, Row { purchased: Int, assigned: Int, peak: Int, people: Int }

// A change frees its seats before it takes any, so the peak is never partway through one.
pub fn usage(edit tx: Tx, product: Str, from: Moment, to: Moment) -> Usage {
  batches = Batches.rows().where("product = {product} and at <= {to}")
  row.required(tx.one<Usage>("""
    select
      coalesce((select purchased from {batches} order by last_id desc limit 1), 0) as purchased,
      coalesce((select assigned from {batches} order by last_id desc limit 1), 0) as assigned,
      greatest(
        (select assigned from {batches} where at <= {from} order by last_id desc limit 1),
        (select max(assigned) from {batches} where at > {from}),
        0
      ) as peak,
      (select count(*) from (
        select person from {seat_events(product, to)} group by person
        having max(at) > {from} or {still_holds}
      ) holder) as people
    """))
}
