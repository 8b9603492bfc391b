// Runs the real server for a scene, beside an empty database, on a simulated network and clock. The
// scenes are in src/scenes/, with a file for each topic, and they share src/scenes/helpers.tests.
import sql
import server/db { Schema }
import server/scenarios { TestClient, as_user }
import server/test_db
import ./scenes/helpers { log_in, password }

// Gives the scene a client who is signed in as the administrator. Every scene has to leave the
// saved seats and the history in order, including the access test's, which calls any route that's
// added later.
pub fn with_server(scene: fn(TestClient)) { with_server_on(database.Migrations.steps, [], scene) }

// The database has run these migrations, and has these rows, before the server starts.
pub fn with_server_on(steps: [db.Step], inserts: [Sql], scene: fn(TestClient)) {
  settings = ["ADMIN_NAME=root", "ADMIN_PASSWORD={password}"]
  test_db.run(main, steps, settings: settings.map(line => line[..]), inserts: inserts, () => {
    scene(as_user("admin").with_login(log_in(password)))
    expect broken_rules() == []
    expect faults_in_history() == []
  })
}

// Works out rules 1 and 2 from the saved rows alone, and returns a row for each that's broken.
fn broken_rules() -> List<List<Text?>> {
  test_db.rows("""
    with covered as (
      select product, person from person_grant
      union select product, person from group_grant join membership using (group_name)
    )
    select 'no seat', * from (table covered except select product, person from seat) missing
    union all
    select 'extra seat', * from (select product, person from seat except all table covered) extra
    union all
    select 'over the limit', name, null from product
    where (select count(*) from seat where product = name)
      > (select coalesce(sum(seats), 0) from purchase where product = name)
    """)
}

// Replays the saved history, and returns a row for each way in which it breaks rule 9.
fn faults_in_history() -> List<List<Text?>> {
  test_db.rows("""
    with step as (
      select
        first_id + position as id, last_id, purchased, assigned, history_entry.product,
        case when event in ('bought', 'retired') then 'total'
          when event in ('taken', 'freed') then 'seat'
          when person is null then 'group' else 'person' end as kind,
        coalesce(person, group_name, '') collate "default" as name,
        coalesce(seats, 1) * case when event in ('bought', 'granted', 'taken') then 1 else -1 end
          as added
      from history_entry left join history_batch on history_batch.id = batch
    ), replayed as (
      select
        *,
        sum(added) over (partition by product, kind, name order by id) as held,
        sum(added * (kind = 'total')::int) over (partition by product order by id) as total,
        sum(added * (kind = 'seat')::int) over (partition by product order by id) as taken
      from step
    ), undone as (
      select product, kind, name, -added as added from step
      union all select product, 'total', '', seats from purchase
      union all select product, 'seat', person, 1 from seat
      union all select product, 'person', person, 1 from person_grant
      union all select product, 'group', group_name, 1 from group_grant
    )
    select 'not as today', product, kind, name from undone group by 2, 3, 4 having sum(added) <> 0
    union all select 'unpublished', product, kind, name from step where id is null
    union all select 'over the limit', product, kind, name from replayed where taken > total
    union all select 'repeated', product, kind, name from replayed
    where kind <> 'total' and held not in (0, 1)
    union all select 'wrong totals', product, kind, name from replayed
    where id = last_id and (purchased, assigned) <> (total, taken)
    """)
}

// Every row that a change can write, including the counts in the licenses' locks.
pub fn stored_rows() -> List<List<Text?>> {
  test_db.rows("""
    select 'product', t::text from product t union all select 'purchase', t::text from purchase t
    union all select 'person', t::text from person t
    union all select 'group', t::text from staff_group t
    union all select 'membership', t::text from membership t
    union all select 'person_grant', t::text from person_grant t
    union all select 'group_grant', t::text from group_grant t
    union all select 'seat', t::text from seat t union all select 'lock', t::text from st_group t
    union all select 'batch', t::text from history_batch t
    union all select 'entry', t::text from history_entry t
    order by 1, 2
    """)
}

pub fn sync_time_limit() -> Duration {
  license_work.time_limit else panic("a sync has a time limit")
}
