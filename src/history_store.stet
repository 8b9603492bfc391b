// The only module that reads or writes the history. Its rows are never changed or deleted.
//
// One change's entries for one product are a batch. The batch's row has what they share, and the
// range of their ids, so an entry's own row only has its position in that range.
import json { Json }
import sql { Row }
import server/db { Page }
import server/tables
import ./entries { Actor, Event }
import ./reconcile { Reason }

type Batches {}
Batches is tables.Shared { name = "history_batch" }

type Entries {}
Entries is tables.Shared { name = "history_entry" }

// ## Listing entries

pub data ListedEntry {
  id: Int,
  at: Moment,
  by: json.AsText<Actor>,
  product: Text,
  event: Event,
  seats: Int?,
  person: Text?,
  group: Text?,
  why: json.AsText<List<Reason>>?,
  plan: Text?,
}

pub ListedEntry is Json

pub ListedEntry is Row {
  by as "actor"
  group as "group_name"
}

// Returns up to `limit` of the entries whose ids are above `after`.
pub fn page(product: Str?, person: Str?, after: Int, limit: Int) -> Page<ListedEntry> {
  var batches = Batches.rows().read_only()
  if product is some(name) { batches = batches.where("product = {name}") }

  var items = if person is some(name) {
    entries_naming(name, batches, after, limit + 1)
  } else {
    entries_in(batches, after, limit + 1)
  }

  if items.size <= limit { return Page { items, next: none } }
  items.truncate(limit)
  next = "{items[limit - 1].id}"
  Page { items, next }
}

// A batch may have one entry or a million. So this works out which ids are on the page from the
// batches alone, and reads just those entries.
fn entries_in(batches: sql.Rows<Batches>, after: Int, limit: Int) -> List<ListedEntry> {
  db.all<ListedEntry>("""
    select first_id + position as id, at, actor, product, event, seats, person, group_name, why, plan
    from (
      select *, sum(last_id - skipped_id) over (order by last_id)::bigint - {limit} as excess
      from (
        select *, greatest(first_id - 1, {after}) as skipped_id from {batches}
        where last_id > {after} order by last_id limit {limit}
      ) later
    ) batch, lateral (
      select position, event, seats, person, group_name, why from {Entries.rows()}
      where history_entry.batch = batch.id
        and position > batch.skipped_id - batch.first_id
        and position <= batch.last_id - batch.excess - batch.first_id
      order by position
    ) entry
    order by 1
    """)
}

// One person has few entries, so this starts from those. The inner `limit` holds Postgres to that.
fn entries_naming(
  person: Str,
  batches: sql.Rows<Batches>,
  after: Int,
  limit: Int,
) -> List<ListedEntry> {
  db.all<ListedEntry>("""
    select first_id + position as id, at, actor, product, event, seats, person, group_name, why, plan
    from {Entries.rows()}, lateral (
      select first_id, at, actor, plan from {batches}
      where history_batch.id = history_entry.batch limit 1
    ) batch
    where person = {person} and first_id + position > {after}
    order by 1 limit {limit}
    """)
}
