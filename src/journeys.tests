import json
import keys
import server/scenarios { Reply, anonymous }
import ./scenes {
  carmo, castle, links_of, moderator, rossio, route_to_carmo, times_of, today, tomorrow,
  usual_limits, wait_until, with_server,
}

with scenarios
with keys.Keys, keys.KeyChecks = scenes.test_keys()

test "a route takes the elevator, and waits for it to open" {
  with_server(() => {
    noon = route_to_carmo("12:00")
    expect links_of(noon) == [1, 2] and noon.text_at("arrives_at") == today("12:07")
    expect noon.text_at("legs.1.link_name") == "Elevador de Santa Justa"

    // It's open when they set off, but would shut with them inside.
    expect route_to_carmo("22:53").int_at("wait_minutes") == 0
    late = route_to_carmo("22:54")
    expect late.text_at("legs.1.starts_at") == "2027-03-02T07:00:00.000Z"
    expect late.int_at("travel_minutes") == 7 and late.int_at("wait_minutes") == 482
    expect late.int_at("total_minutes") == 489
  })
}

test "each limit rules links out" {
  with_server(() => {
    steep = "max_slope_percent=14&max_curb_mm=40&min_width_mm=900"
    expect links_of(route_to_carmo("23:30", steep)) == [3]
    for (enough, short) in [("=14", "=13.9"), ("=40", "=39"), ("=900", "=901")] {
      expect links_of(route_to_carmo("23:30", steep.replace(enough, short))) == [1, 2]
    }

    too_wide = route_to_carmo("12:00", steep.replace("=900", "=1101"))
    expect too_wide.status() == 422 and too_wide.text_at("code") == "no_route"
  })
}

test "with no time given, a route leaves at the next whole minute" {
  with_server(() => {
    reply = anonymous().get("/route?from_place={rossio}&to_place={castle}&{usual_limits}")
    expect reply.text_at("departs_at") == today("09:01")
    expect links_of(reply) == [1, 4, 8, 10, 11, 12]
  })
}

test "a request needs real places, all three limits and a time to come" {
  with_server(() => {
    ends = "from_place=1&to_place=3"
    for (field, query) in [
      ("from_place", "from_place=99&to_place=3&{usual_limits}"),
      ("to_place", "from_place=1&to_place=99&{usual_limits}"),
      ("max_curb_mm", "{ends}&max_slope_percent=6&min_width_mm=800"),
      ("departs_at", "{ends}&{usual_limits}&departs_at={today("08:59")}"),
      ("departs_at", "{ends}&{usual_limits}&departs_at=9999-12-31T23:59:00Z"),
    ] {
      reply = anonymous().get("/route?{query}")
      expect reply.status() == 400 and reply.text_at("field") == field
    }

    expect anonymous().get("/route?{ends}&{usual_limits}&departs_at=2999-12-31T23:59:59Z").status()
      == 200
  })
}

test "a route follows a moderator's changes" {
  with_server(() => {
    id = moderator().post("/links", scenes.ramp_json(scenes.carmo, rossio)).int_at("id")
    expect links_of(route_to_carmo("12:00")) == [id]
  })
}

test "a departure that's misspelled or empty is refused, and isn't taken for now" {
  with_server(() => {
    path = "/route?from_place=1&to_place=3&{usual_limits}"
    for (field, value) in [("depart_at", "2030-01-07T06:50:00Z"), ("departs_at", "")] {
      reply = anonymous().get("{path}&{field}={value}")
      expect reply.status() == 400 and reply.text_at("field") == field
    }

    expect anonymous().get(path).text_at("departs_at") == today("09:01")
    early = anonymous().get("{path}&departs_at=2030-01-07T06:50:00Z")
    expect early.int_at("total_minutes") == 13 and early.int_at("wait_minutes") == 6
  })
}

test "a slip in any field's name, or an empty value, is refused just as it is for a trip" {
  with_server(() => {
    fields: List<(Text, Text)> = [
      ("from_place", "1"),
      ("to_place", "3"),
      ("departs_at", `"2030-01-07T06:50:00Z"`),
      ("arrives_by", `"2030-01-07T09:00:00Z"`),
      ("max_minutes", "60"),
      ("max_slope_percent", "6"),
      ("max_curb_mm", "20"),
      ("min_width_mm", "800"),
    ]

    for at, (name, value) in fields {
      slips = List.filled_by(name.size, i => (name[..i] + name[i + 1..], copy value))
        + [(name.upper_ascii(), value), (name + "s", value), (name, `""`)]
      for slip in slips {
        var sent = copy fields
        sent[at] = slip
        query = sent.map(((key, text)) => "{key}={text.trim_chars(`"`)}").join("&")
        members = sent.map(((key, text)) => "{json.quote(key)}: {text}").join(", ")
        for reply in [
          anonymous().get("/route?{query}"),
          moderator().post("/trips", "\{\"name\": \"Out\", {members}}"),
        ] {
          expect reply.status() == 400 and reply.text_at("field") == slip.0
        }
      }
    }
  })
}

// ## A deadline, or a limit on the time out

fn timed_route(to_place: Int, times: Str, from_place: Int = rossio) -> Reply {
  anonymous().get("/route?from_place={from_place}&to_place={to_place}&{times}&{usual_limits}")
}

test "with a deadline, the route leaves as late as it can" {
  with_server(() => {
    lunch = timed_route(carmo, "arrives_by=2027-03-01T14:00:30Z")
    expect times_of(lunch) == (today("13:53"), today("14:00")) and links_of(lunch) == [1, 2]
    expect lunch.int_at("total_minutes") == 7

    at_dawn = "arrives_by={tomorrow("06:30")}"
    expect times_of(timed_route(carmo, at_dawn)) == (today("22:53"), today("23:00"))
    too_soon = timed_route(carmo, "{at_dawn}&departs_at={tomorrow("05:00")}")
    expect too_soon.status() == 422 and too_soon.text_at("code") == "no_route"

    in_summer = timed_route(carmo, "arrives_by=2030-07-01T22:30:00Z")
    expect in_summer.text_at("departs_at") == "2030-07-01T21:53:00.000Z"

    staying = timed_route(carmo, "arrives_by={today("14:00")}", from_place: carmo)
    expect times_of(staying) == (today("14:00"), today("14:00")) and links_of(staying).is_empty()
  })
}

test "max_minutes keeps a traveler from a night below an elevator" {
  with_server(() => {
    evening = "departs_at={today("20:45")}"
    plain = timed_route(castle, evening)
    expect plain.int_at("wait_minutes") == 656 and plain.text_at("arrives_at") == tomorrow("08:03")

    for most in [60, 22] {
      morning = timed_route(castle, "{evening}&max_minutes={most}")
      expect times_of(morning) == (tomorrow("07:47"), tomorrow("08:09"))
      expect morning.int_at("wait_minutes") == 0
    }

    expect timed_route(castle, "{evening}&max_minutes=21").status() == 422

    early = "arrives_by={tomorrow("08:05")}"
    expect times_of(timed_route(castle, early)) == (today("20:38"), today("21:00"))
    expect times_of(timed_route(castle, "{early}&max_minutes=1440"))
      == (today("20:45"), tomorrow("08:03"))
  })
}

test "a route leaves ahead of a closure, and waits further on" {
  with_server(() => {
    closure = json.object().put("starts_at", tomorrow("06:45")).put("reason", "Repairs")
    expect moderator().post("/links/1/closures", closure.finish()).status() == 201

    early = "arrives_by={tomorrow("07:10")}"
    ahead = timed_route(carmo, early)
    expect times_of(ahead) == (tomorrow("06:41"), tomorrow("07:03"))
    expect ahead.int_at("legs.1.from_place") == 2 and ahead.int_at("legs.1.wait_minutes") == 15
    expect ahead.int_at("total_minutes") == 22
    expect timed_route(carmo, "{early}&departs_at={tomorrow("06:00")}&max_minutes=21").status()
      == 422
  })
}

test "with max_minutes, a traveler waits at home for a report to run out" {
  with_server(() => {
    wait_until(today("11:59"), offset: 30s)
    _ = scenes.report(moderator(), 12)
    later = timed_route(castle, "departs_at={today("12:00")}&max_minutes=30")
    expect times_of(later) == (today("13:41"), today("14:03")) and later.int_at("wait_minutes") == 0
  })
}

test "a deadline or max_minutes that makes no sense is refused by name" {
  with_server(() => {
    (noon, a_second_before) = (json.quote(today("12:00")), `"2027-03-01T11:59:59Z"`)
    cases: List<List<(Text, Text)>> = [
      [("max_minutes", "0")],
      [("max_minutes", "1441")],
      [("max_minutes", "7.5")],
      [("arrives_by", `""`)],
      [("arrives_by", `"14:00"`)],
      [("arrives_by", `"9999-12-31T23:59:00Z"`)],
      [("arrives_by", json.quote(today("08:59")))],
      [("arrives_by", `"2027-03-01T09:00:59Z"`)],  // It has passed once it's rounded down.
      [("arrives_by", a_second_before), ("departs_at", noon)],
    ]

    for fields in cases {
      query = fields.map(((key, text)) => "{key}={text.trim_chars(`"`)}").join("&")
      members = fields.map(((key, text)) => "{json.quote(key)}: {text}").join(", ")
      for reply in [
        timed_route(carmo, query),
        scenes.save_trip(moderator(), raw_members: members),
      ] {
        expect reply.status() == 400 and reply.text_at("field") == fields[0].0
      }
    }

    on_the_dot = "departs_at={today("12:00")}&arrives_by={today("12:00")}&max_minutes=1"
    expect timed_route(rossio, on_the_dot).status() == 200
    expect timed_route(carmo, "arrives_by=2999-12-31T23:59:59Z").status() == 200
  })
}
