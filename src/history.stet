// The routes that read the history.
import error
import server/db { Page }
import server/http
import server/owned
import server/verbs { Verbs }
import ./access { Admin }
import ./history_store { ListedEntry }
import ./names { Name }

pub fn add_routes(edit router: http.Router<Text>) { router.read("GET /history", list_entries) }

// An empty name is kept, so that a script with an unset variable doesn't get everyone's entries.
data Filter { product: Text?, person: Text? }
Filter is http.Query { null_is_none = false }

fn list_entries(_: Admin, filter: Filter, paging: owned.Wanted<1000>) -> Page<ListedEntry> {
  wanted = paging.page()
  after = match wanted.after {
    none => 0
    some(id) => id.parse_digits(10) else fail error.bad_request("after has to be an entry's id")
  }

  // Postgres would reject a name that has a NUL, instead of matching nothing.
  if [filter.product, filter.person].any(given => given is some(name) and Name.of(name) is none) {
    return Page { items: [], next: none }
  }

  history_store.page(filter.product, filter.person, after, wanted.limit)
}
