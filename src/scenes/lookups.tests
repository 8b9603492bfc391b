// Looking things up in the history: a person's page, past holders and usage.
import json
import time
import server/scenarios { anonymous }
import ../main { with_server }
import ./helpers {
  add, add_key, add_people, buy, grant_cad_three_ways, holders_at, join, just_before, listed,
  old_school, pass_a_seat_along, script_with, time_of, usage, with_upgraded_server,
}

with scenarios

const far_future: Str = "2099-01-01T00:00:00Z"

test "a person's page has their groups and seats, each since it was last taken" {
  with_server(root => {
    grant_cad_three_ways(root)
    ann_took = time_of(root, "cad taken ann granted art")
    expect root.get("/people/ann").body
      == `{"name":"ann","source":"manual","groups":["art","it"],"seats":[`
        + `{"product":"cad","is_direct":true,"groups":["art","it"],"since":"`
        + ann_took
        + `"}]}`

    // Ann's seat outlasts the grant that it was taken for, and bo takes his a second time.
    for person in ["ann", "bo"] {
      expect root.delete("/groups/art/members/{person}").status() == 204
    }

    expect join(root, "art", "cy").status() == 204
    expect root.get("/people/ann").text_at("seats.0.since") == ann_took
    expect root.get("/people/bo").json_at("seats") == "[]"
    expect buy(root, "cad", 1).status() == 204 and join(root, "it", "bo").status() == 204
    expect root.get("/people/bo").text_at("seats.0.since")
      == time_of(root, "cad taken bo joined_group it")

    expect root.delete("/people/ann").status() == 204
    expect root.get("/people/ann").text_at("code") == "unknown_person"
    add_people(root, ["ann"])
    expect root.get("/people/ann").body == `{"name":"ann","source":"manual","groups":[],"seats":[]}`
    expect root.get("/people/nobody").status() == 404
  })
}

test "the holders at a moment include a change made exactly then" {
  with_server(root => {
    _ = pass_a_seat_along(root)
    ann_took = time_of(root, "cad taken ann granted art")
    cy_took = time_of(root, "cad taken cy joined_group art")
    ann = json.object().put("person", "ann").put("since", ann_took).finish()
    cy = json.object().put("person", "cy").put("since", cy_took).finish()
    expect holders_at(root, cy_took).json_at("items") == "[{ann},{cy}]"
    expect holders_at(root, just_before(cy_took)).json_at("items") == "[{ann}]"
    expect holders_at(root, just_before(ann_took)).json_at("items") == "[]"

    exact = time.Timestamp.parse(cy_took)
    for offset in ["+05:30", "-08:00"] {
      (_, zone) = time.Timestamp.parse_zoned("2027-01-01T00:00:00{offset}")
      expect holders_at(root, exact.format_with_offset(zone)).json_at("items") == "[{ann},{cy}]"
    }

    for later in [far_future, "9999-12-31T23:59:59Z", "9999-12-31T23:59:59-01:00"] {
      path = "/products/cad/holders?at={later}"
      expect listed(root, path, "person") == ["ann", "dee"]
      next = root.get("{path}&limit=1").text_at("next")
      expect listed(root, "{path}&limit=1&after={next}", "person") == ["dee"]
    }
  })
}

test "usage covers both ends of its span, and seats that were taken earlier" {
  with_server(root => {
    _ = pass_a_seat_along(root)
    first = time_of(root, "cad bought 3")
    bo_left = time_of(root, "cad freed bo left_group art")
    last = time_of(root, "cad taken dee joined_group art")
    expect usage(root, first, last).body == `{"purchased":2,"assigned":2,"peak":2,"people":4}`
    expect usage(root, bo_left, bo_left).body == `{"purchased":2,"assigned":1,"peak":1,"people":1}`
    expect usage(root, just_before(bo_left), bo_left).body
      == `{"purchased":2,"assigned":1,"peak":2,"people":2}`
    expect usage(root, last, far_future).body == `{"purchased":2,"assigned":2,"peak":2,"people":2}`
    expect usage(root, first, first).body == `{"purchased":3,"assigned":0,"peak":0,"people":0}`

    expect add(root, "/products", "mail").status() == 201
    expect usage(root, first, last, "mail").body
      == `{"purchased":0,"assigned":0,"peak":0,"people":0}`
  })
}

test "a lookup needs an administrator, a product, and times that the history covers" {
  with_upgraded_server(old_school, root => {
    opened = time_of(root, "cad bought 4")
    expect holders_at(root, opened).int_at("items.size") == 2
    expect usage(root, opened, opened).body == `{"purchased":4,"assigned":2,"peak":2,"people":2}`
    for early in [just_before(opened), "2020-01-01T00:00:00Z", "0000-01-01T00:00:00+01:00"] {
      for refused in [holders_at(root, early), usage(root, early, opened)] {
        expect refused.status() == 409 and refused.text_at("code") == "before_history"
        expect refused.text_at("error") == "The history begins at {opened}."
      }
    }

    day = "2099-01-01"
    for bad in ["yesterday", "", day, "{day}T00:00:00", "{day}T00:00:00+0100", "{day}T25:00:00Z"] {
      expect holders_at(root, bad).status() == 400
      expect usage(root, bad, far_future).status() == 400
      expect usage(root, opened, bad).status() == 400
    }

    for query in ["holders", "usage?from={opened}", "usage?to={opened}"] {
      expect root.get("/products/cad/{query}").status() == 400
    }

    expect usage(root, far_future, opened).status() == 400
    expect usage(root, "{day}T00:00:00.0000002Z", "{day}T00:00:00.0000001Z").status() == 400
    expect holders_at(root, opened, "paint").status() == 404
    expect usage(root, opened, opened, "paint").status() == 404

    for client in [script_with(add_key(root)), anonymous()] {
      expect client.get("/history").status() == 401 and client.get("/people/ann").status() == 401
      expect holders_at(client, opened).status() == 401
      expect usage(client, opened, opened).status() == 401
    }
  })
}
