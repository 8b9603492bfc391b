// The only module that writes people.
import error
import json { Json }
import sql { Row }
import server/db { Tx }
import server/tables
import ./names { Name }

type People {}
People is tables.Shared { name = "person" }

pub data Person is Json, Row { name: Text }

pub fn people() -> sql.Rows<Person> { "select name from {People.rows()}" }

pub fn check_person(edit tx: Tx, name: Str) {
  if tx.one<Text>("select name from {People.rows()} where name = {name}") is none {
    fail error.new(404, "No person has that name.", code: "unknown_person")
  }
}

pub fn add_person(edit tx: Tx, name: Name) {
  added = tx.execute_and_count(
    "insert into {People.rows()} (name) values ({name}) on conflict do nothing"
  )
  if added == 0 {
    fail error.conflict("A person has that name.", code: "name_taken")
  }
}

// The database refuses this while any of them has a grant or a seat.
pub fn remove_people(edit tx: Tx, names: [Text]) {
  tx.execute("delete from {People.rows()} where name = any({names})")
}
