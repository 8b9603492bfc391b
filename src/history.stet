// The routes that read the history.
import error
import time { Timestamp }
import server/db { Page, Tx }
import server/http
import server/owned
import server/verbs { Verbs }
import ./access { Admin }
import ./history_store { ListedEntry, PastHolder, Usage }
import ./license_store
import ./names { Name }
import ./refusals

pub fn add_routes(edit router: http.Router<Text>) {
  router.read("GET /history", list_entries)
  router.query("GET /products/:product/holders", list_holders)
  router.query("GET /products/:product/usage", show_usage)
}

// An empty name is kept, so that a script with an unset variable doesn't get everyone's entries.
data Filter { product: Text?, person: Text? }
Filter is http.Query { null_is_none = false }

fn list_entries(_: Admin, filter: Filter, paging: owned.Wanted<1000>) -> Page<ListedEntry> {
  wanted = paging.page()
  after = match wanted.after {
    none => 0
    some(id) => id.parse_digits(10) else fail error.bad_request("after has to be an entry's id")
  }

  // Postgres would reject a name that has a NUL, instead of matching nothing.
  if [filter.product, filter.person].any(given => given is some(name) and Name.of(name) is none) {
    return Page { items: [], next: none }
  }

  history_store.page(filter.product, filter.person, after, wanted.limit)
}

data Instant is http.Query { at: Text }

fn list_holders(
  _: Admin,
  edit tx: Tx,
  product: Name,
  instant: Instant,
  paging: owned.Wanted<1000>,
) -> Page<PastHolder> {
  at = error.check_field("at", parse_time(instant.at), time_form).moment()
  check_covered(edit tx, product, at)
  tx.page<PastHolder>(history_store.holders_at(product, at), "person", paging.page())
}

data Span is http.Query { from: Text, to: Text }

fn show_usage(_: Admin, edit tx: Tx, product: Name, span: Span) -> Usage {
  from = error.check_field("from", parse_time(span.from), time_form)
  to = error.check_field("to", parse_time(span.to), time_form)
  if from > to { fail error.bad_request("from can't be after to") }
  check_covered(edit tx, product, from.moment())
  history_store.usage(edit tx, product, from.moment(), to.moment())
}

fn check_covered(edit tx: Tx, product: Name, earliest: Moment) {
  license_store.check_product(edit tx, product)
  began_at = history_store.began_at(edit tx)
  if earliest < began_at { fail refusals.before_history(began_at) }
}

const time_form = "must be an RFC 3339 time, with any + written as %2B"

fn parse_time(text: Str) -> Timestamp? {
  // The library would also take an offset such as +01 or +0100.
  has_offset = text.get(text.size - 6) is some('+' | '-') and text.get(text.size - 3) == ':'
  if not has_offset and text.get(text.size - 1) is not some('Z' | 'z') { return none }

  Timestamp.parse(text) catch e {
    if e is not :too_large { return none }

    // Its offset takes it past the years 0 to 9999, and no change is made that far off.
    nearest = if text.starts_with("9") {
      "9999-12-31T23:59:59.999999999Z"
    } else {
      "0000-01-01T00:00:00Z"
    }

    Timestamp.parse(nearest) catch _ { panic("both of those are times") }
  }
}
