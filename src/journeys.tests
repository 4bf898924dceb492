import json
import keys
import server/scenarios { anonymous }
import ./scenes {
  castle, links_of, moderator, rossio, route_to_carmo, today, usual_limits, with_server,
}

with scenarios
with keys.Keys, keys.KeyChecks = scenes.test_keys()

test "a route takes the elevator, and waits for it to open" {
  with_server(() => {
    noon = route_to_carmo("12:00")
    expect links_of(noon) == [1, 2] and noon.text_at("arrives_at") == today("12:07")
    expect noon.text_at("legs.1.link_name") == "Elevador de Santa Justa"

    // It's open when they set off, but would shut with them inside.
    expect route_to_carmo("22:53").int_at("wait_minutes") == 0
    late = route_to_carmo("22:54")
    expect late.text_at("legs.1.starts_at") == "2027-03-02T07:00:00.000Z"
    expect late.int_at("travel_minutes") == 7 and late.int_at("wait_minutes") == 482
    expect late.int_at("total_minutes") == 489
  })
}

test "each limit rules links out" {
  with_server(() => {
    steep = "max_slope_percent=14&max_curb_mm=40&min_width_mm=900"
    expect links_of(route_to_carmo("23:30", steep)) == [3]
    for (enough, short) in [("=14", "=13.9"), ("=40", "=39"), ("=900", "=901")] {
      expect links_of(route_to_carmo("23:30", steep.replace(enough, short))) == [1, 2]
    }

    too_wide = route_to_carmo("12:00", steep.replace("=900", "=1101"))
    expect too_wide.status() == 422 and too_wide.text_at("code") == "no_route"
  })
}

test "with no time given, a route leaves at the next whole minute" {
  with_server(() => {
    reply = anonymous().get("/route?from_place={rossio}&to_place={castle}&{usual_limits}")
    expect reply.text_at("departs_at") == today("09:01")
    expect links_of(reply) == [1, 4, 8, 10, 11, 12]
  })
}

test "a request needs real places, all three limits and a time to come" {
  with_server(() => {
    ends = "from_place=1&to_place=3"
    for (field, query) in [
      ("from_place", "from_place=99&to_place=3&{usual_limits}"),
      ("to_place", "from_place=1&to_place=99&{usual_limits}"),
      ("max_curb_mm", "{ends}&max_slope_percent=6&min_width_mm=800"),
      ("departs_at", "{ends}&{usual_limits}&departs_at={today("08:59")}"),
      ("departs_at", "{ends}&{usual_limits}&departs_at=9999-12-31T23:59:00Z"),
    ] {
      reply = anonymous().get("/route?{query}")
      expect reply.status() == 400 and reply.text_at("field") == field
    }

    expect anonymous().get("/route?{ends}&{usual_limits}&departs_at=2999-12-31T23:59:59Z").status()
      == 200
  })
}

test "a route follows a moderator's changes" {
  with_server(() => {
    id = moderator().post("/links", scenes.ramp_json(scenes.carmo, rossio)).int_at("id")
    expect links_of(route_to_carmo("12:00")) == [id]
  })
}

test "a departure that's misspelled or empty is refused, and isn't taken for now" {
  with_server(() => {
    path = "/route?from_place=1&to_place=3&{usual_limits}"
    for (field, value) in [("depart_at", "2030-01-07T06:50:00Z"), ("departs_at", "")] {
      reply = anonymous().get("{path}&{field}={value}")
      expect reply.status() == 400 and reply.text_at("field") == field
    }

    expect anonymous().get(path).text_at("departs_at") == today("09:01")
    early = anonymous().get("{path}&departs_at=2030-01-07T06:50:00Z")
    expect early.int_at("total_minutes") == 13 and early.int_at("wait_minutes") == 6
  })
}

test "a slip in any field's name, or an empty value, is refused just as it is for a trip" {
  with_server(() => {
    fields: List<(Text, Text)> = [
      ("from_place", "1"),
      ("to_place", "3"),
      ("departs_at", `"2030-01-07T06:50:00Z"`),
      ("max_slope_percent", "6"),
      ("max_curb_mm", "20"),
      ("min_width_mm", "800"),
    ]

    for at, (name, value) in fields {
      slips = List.filled_by(name.size, i => (name[..i] + name[i + 1..], copy value))
        + [(name.upper_ascii(), value), (name + "s", value), (name, `""`)]
      for slip in slips {
        var sent = copy fields
        sent[at] = slip
        query = sent.map(((key, text)) => "{key}={text.trim_chars(`"`)}").join("&")
        members = sent.map(((key, text)) => "{json.quote(key)}: {text}").join(", ")
        for reply in [
          anonymous().get("/route?{query}"),
          moderator().post("/trips", "\{\"name\": \"Out\", {members}}"),
        ] {
          expect reply.status() == 400 and reply.text_at("field") == slip.0
        }
      }
    }
  })
}
