// The routes for the administrators, who are the only accounts that there are.
import json { Json }
import server/http
import server/members_sql
import server/verbs { Verbs }
import ./access { Admin }

pub fn add_routes(edit router: http.Router<Text>) { router.read("GET /admins", list_admins) }

data ListedAdmin is Json { name: Text }
data AdminList is Json { items: List<ListedAdmin> }

fn list_admins(_: Admin) -> AdminList {
  AdminList { items: members_sql.list().items.map(admin => ListedAdmin { name: admin.name }) }
}
