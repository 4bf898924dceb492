// Takes drawn steps on the real server and on the plain model in model.tests, and compares them
// after each one.
import json
import time
import server/scenarios { Reply, TestClient, anonymous, wait }
import server/test_db
import ./model { City, Closure, Journey, Link, Measures, Place, Report, SavedTrip, Times }
import ./routing/route { Itinerary }
import ./scenes { add_account, add_place, moderator, with_server }

with scenarios
with keys.Keys, keys.KeyChecks = scenes.test_keys()

// ## What's drawn

type Two = Int where 0 <= it < 2
type Index = Int where 0 <= it < 5
type Soon = Int where 0 <= it <= 12
type Length = Int where 1 <= it <= 12
type Nudge = Int where -1 <= it <= 1  // microseconds

// As a link, each is just within the limits of the same name, and of `most`.
table Build | slope: Int | curb: Int | width: Int {
  least     | 4          | 10        | 1000
  steep     | 5          | 10        | 1000
  high_curb | 4          | 11        | 1000
  narrow    | 4          | 10        | 999
  most      | 5          | 11        | 999
}

fn Build.measures(self) -> Measures { Measures { slope: @slope, curb: @curb, width: @width } }

// Each time is in minutes from the start of the present one. A closure may have begun already.
data Dates { start: Soon, early: Nudge, length: Length?, late: Nudge }
data Plan { origin: Place, destination: Place, start: Soon, chair: Build, wish: Wish? = none }

// A deadline is in minutes after the plan's start.
type Wish = by(Soon) | within(Length) | by_and_within(Soon, Length)

type Step =
  | close(operator: Two, link: Index, dates: Dates)
  | amend(closure: Index, dates: Dates)
  | lift(closure: Index)
  | report(traveler: Two, link: Index)
  | confirm(report: Index)
  | all_clear(operator: Two, link: Index, after_report: Index, gap: Nudge)
  | rebuild(link: Index, build: Build, is_slower: Bool, hours: (Soon, Length)?)
  | save_trip(traveler: Two, plan: Plan)
  | save_return(trip: Index, start: Soon?, max_minutes: Length?)
  | replan(trip: Index)
  | replan_from(trip: Index, place: Place)
  | pause(Length)
  | pause_until_reports_run_out(Length)
  | pause_for_nearly_a_day(Length)

// Each step has two seconds of its own in the minute, so the model and the server agree on what has
// passed, although they read the clock at slightly different times.
type Steps = List<Step> where it.size <= 24

// ## Taking a step

data Run {
  city: City,
  travelers: List<TestClient>,
  operators: List<TestClient>,
  trips: List<SavedTrip> = [],
}

fn this_minute() -> Moment { Moment.from_seconds(Clock.now().seconds() / 60 * 60) }

fn exactly(moment: Moment) -> Text {
  "{time.format(moment).first_bytes(19)}.{(moment.micros() % 1_000_000).zero_pad(6)}Z"
}

fn Link.json(self) -> Text {
  clock = @hours.map(
    ((opens, closes)) => [opens, closes].map(
      at => "{(at / 60).zero_pad(2)}:{(at % 60).zero_pad(2)}"
    )
  )
  days = `["mon", "tue", "wed", "thu", "fri", "sat", "sun"]`
  hours = clock.map(at => "\{\"days\": {days}, \"opens\": \"{at[0]}\", \"closes\": \"{at[1]}\"}")
  """
    \{"name": "Ramp", "kind": "ramp", "from_place": {@ends.0}, "to_place": {@ends.1},
     "minutes": {@minutes}, "slope_percent": {@measures.slope}, "curb_mm": {@measures.curb},
     "width_mm": {@measures.width}, "hours": [{hours else ""}]}
    """
}

// Four places in a ring, with a shortcut across it.
fn Run.new() -> Run {
  places = List.filled_by(model.place_count, i => add_place("Place {i}"))
  var city = City { places }
  for (one, other, minutes, build) in [
    (0, 1, 2, Build.least),
    (1, 2, 3, :least),
    (2, 3, 2, :steep),
    (3, 0, 4, :high_curb),
    (0, 2, 1, :narrow),
  ] {
    link = Link { id: 0, ends: (places[one], places[other]), minutes, measures: build.measures() }
    city.links.push(Link { ..link, id: moderator().post("/links", link.json()).int_at("id") })
  }

  Run {
    city,
    travelers: ["ann", "bo"].map(name => add_account(name, :traveler)),
    operators: ["carris", "emel"].map(name => add_account(name, :operator)),
  }
}

fn Dates.closure(self, id: Int, link_id: Int) -> Closure {
  start = this_minute() + 1m * (@start - 1)
  Closure {
    id,
    link_id,
    starts_at: start - 1us * @early,
    ends_at: @length.map(minutes => max(start, this_minute()) + 1m * minutes + 1us * @late),
  }
}

fn Closure.json(self) -> Text {
  json.object()
    .put("starts_at", exactly(@starts_at))
    .put("ends_at", @ends_at.map(end => exactly(end)))
    .put("reason", "Repairs")
    .finish()
}

fn pick<T>(items: [T], index: Index) -> Int? {
  if items.is_empty() { none } else { index % items.size }
}

// The reply only has milliseconds, so the exact time comes from the database.
fn Run.note_sighting(edit self, id: Int, link_id: Int, sent_at: Moment) {
  rows =
    test_db.rows("select (extract(epoch from seen_at) * 1e6)::bigint from report where id = {id}")
  seen_at = Moment.epoch() + 1us * (rows[0][0]?.to_int() else panic("the report was saved"))
  expect sent_at <= seen_at <= Clock.now()
  @city.reports.retain(report => report.id != id)
  @city.reports.push(Report { id, link_id, seen_at })
}

// The itinerary at `path`, if the reply has one there.
fn itinerary_at(reply: Reply, path: Str) -> Itinerary? {
  if reply.status() == 422 { none } else { json.decode<Itinerary?>(reply.json_at(path)) }
}

// The server is left to fill in its default.
fn max_minutes_to_send(journey: Journey) -> Int? {
  if journey.times?.max_minutes == 180 { none } else { journey.times?.max_minutes }
}

fn Run.save_trip(edit self, traveler: Two, journey: Journey) {
  body = json.object()
    .put("name", "Out")
    .put("from_place", journey.origin)
    .put("to_place", journey.destination)
    .put("departs_at", journey.departs_at)
    .put("arrives_by", journey.times?.deadline)
    .put("max_minutes", max_minutes_to_send(journey))
    .put("max_slope_percent", journey.limits.slope)
    .put("max_curb_mm", journey.limits.curb)
    .put("min_width_mm", journey.limits.width)
  @note_saved(traveler, journey, @travelers[traveler].post("/trips", body.finish()))
}

fn Run.save_return(edit self, index: Int, start: Soon?, max_minutes: Length?) {
  first = @trips[index]
  departs_at = start.map(minutes => this_minute() + 1m * (1 + minutes))
  journey = first.journey_home(departs_at, max_minutes, Clock.now())
  body = json.object()
    .put("name", "Home")
    .put("departs_at", departs_at)
    .put("max_minutes", max_minutes)
    .finish()
  reply = @travelers[first.traveler].post("/trips/{first.id}/return", body)
  if journey is some(home) {
    @note_saved(first.traveler, home, reply)
  } else {
    expect reply.status() == 422
  }
}

fn Run.note_saved(edit self, traveler: Int, journey: Journey, reply: Reply) {
  planned = itinerary_at(reply, "route")
  @expect_best(planned, journey)
  if planned is some(way) {
    @trips.push(SavedTrip(reply.int_at("id"), traveler, journey, way))
  }
}

fn Run.replan(edit self, index: Int) {
  trip = @trips[index]
  reply = @travelers[trip.traveler].post("/trips/{trip.id}/replan", "")
  now = Clock.now()
  if @city.is_over(trip, now) {
    expect reply.status() == 409
    return
  }

  rest = @city.rest_of(trip, now)
  planned = itinerary_at(reply, "route") else return @expect_best(none, rest)
  onward = if @city.leg_to_keep(trip, now) is some(leg) {
    after_first_leg(planned, leg)
  } else {
    planned
  }

  @expect_best(onward, rest)
  @trips[index].switch_to(planned, trip.has_begun(now))
}

fn Run.replan_from(edit self, index: Int, place: Int) {
  trip = @trips[index]
  is_out = trip.is_out_at(place, Clock.now())
  body = json.object().put("from_place", place).finish()
  planned = itinerary_at(@travelers[trip.traveler].post("/trips/{trip.id}/replan", body), "route")
  @expect_best(planned, trip.journey_from(place, is_out, Clock.now()))
  @trips[index].switch_to(planned else return, is_out)
}

// Expects `way` to begin with `leg`, and returns the rest of it.
fn after_first_leg(way: Itinerary, leg: route.ItineraryLeg) -> Itinerary {
  expect (way.from_place, way.departs_at) == (leg.from_place, leg.starts_at)
  expect way.legs[0] == route.ItineraryLeg { ..leg, wait_minutes: 0 }
  Itinerary {
    ..way,
    from_place: leg.to_place,
    departs_at: leg.ends_at,
    total_minutes: way.total_minutes - leg.travel_minutes,
    travel_minutes: way.travel_minutes - leg.travel_minutes,
    legs: copy way.legs[1..],
  }
}

fn Run.take_step(edit self, step: Step) {
  now = Clock.now()
  match step {
    :close(operator, link, dates) => {
      closure = dates.closure(0, @city.links[link].id)
      reply = @operators[operator].post("/links/{closure.link_id}/closures", closure.json())
      @city.closures.push(Closure { ..closure, id: reply.int_at("id") })
    }
    :amend(index, dates) => {
      edit closure = @city.closures[pick(@city.closures, index) else return]
      amended = dates.closure(closure.id, closure.link_id)
      status = moderator().put("/closures/{closure.id}", amended.json()).status()
      expect status == if closure.can_be_amended(now) { 204 } else { 409 }
      if status == 204 { closure = amended }
    }
    :lift(index) => {
      lifted = @city.closures.remove(pick(@city.closures, index) else return)
      expect moderator().delete("/closures/{lifted.id}").status() == 204
    }
    :report(traveler, link) => {
      link_id = @city.links[link].id
      @note_sighting(scenes.report(@travelers[traveler], link_id).int_at("id"), link_id, now)
    }
    :confirm(index) => {
      report = @city.reports[pick(@city.reports, index) else return]
      expect @travelers[0].post("/reports/{report.id}/confirmations", "").status() == 200
      @note_sighting(report.id, report.link_id, now)
    }
    :all_clear(operator, link, index, gap) => {
      near = pick(@city.reports, index).map(at => @city.reports[at])

      // It's usually on the report's own link.
      link_id = if link > 0 and near is some(report) {
        report.link_id
      } else {
        @city.links[link].id
      }

      checked_at = (near?.seen_at else now - 1s) + 1us * gap
      body = json.object().put("checked_at", exactly(checked_at)).finish()
      expect @operators[operator].post("/links/{link_id}/all-clears", body).status() == 200
      @city.all_clears.push((link_id, checked_at))
    }
    :rebuild(index, build, is_slower, hours) => {
      // The model's openings end before midnight.
      clock = min(time.time_of_day(now).ms_since_midnight() / 60_000, 1400)
      edit link = @city.links[index]
      link.measures = build.measures()
      if is_slower { link.minutes += 1 }
      link.hours = hours.map(((opens, length)) => (clock + opens, clock + opens + length))
      expect moderator().put("/links/{link.id}", link.json()).status() == 204
    }
    :save_trip(traveler, plan) => @save_trip(traveler, @journey(plan))
    :save_return(index, start, most) => @save_return(pick(@trips, index) else return, start, most)
    :replan(index) => @replan(pick(@trips, index) else return)
    :replan_from(index, place) => @replan_from(pick(@trips, index) else return, @city.places[place])
    :pause(minutes) => wait(1m * minutes)
    :pause_until_reports_run_out(early) => wait(2h - 1m * early, jumps: 1)
    :pause_for_nearly_a_day(early) => wait(24h - 1m * early, jumps: 1)
  }
}

// ## Comparing

fn Run.journey(self, plan: Plan) -> Journey {
  departs_at = this_minute() + 1m * (1 + plan.start)
  Journey {
    origin: @city.places[plan.origin],
    destination: @city.places[plan.destination],
    departs_at,
    limits: plan.chair.measures(),
    times: plan.wish.map(wish => match wish {
      :by(due) => Times { deadline: departs_at + 1m * due, max_minutes: 180 }
      :within(most) => Times { deadline: none, max_minutes: most }
      :by_and_within(due, most) => Times { deadline: departs_at + 1m * due, max_minutes: most }
    }),
  }
}

// Expects a safe route at the best times, or none just when there's no way.
fn Run.expect_best(self, offered: Itinerary?, journey: Journey) {
  expect offered.map(way => (way.departs_at, way.arrives_at))
    == @city.best_times(journey, Clock.now())
  way = offered else return
  expect way.from_place == journey.origin
  if journey.only_by is some(link_ids) { expect way.legs.map(leg => leg.link_id) == link_ids }

  var place = journey.origin, clock = way.departs_at
  for leg in way.legs {
    expect leg.from_place == place and @city.allows_leg(leg, journey.limits, Clock.now())
    expect leg.wait_minutes >= 0 and leg.starts_at == clock + 1m * leg.wait_minutes
    (place, clock) = (leg.to_place, leg.starts_at + 1m * leg.travel_minutes)
  }

  expect (place, clock) == (journey.destination, way.arrives_at)
  expect way.arrives_at == way.departs_at + 1m * way.total_minutes
  expect way.travel_minutes + way.wait_minutes == way.total_minutes
}

fn Run.compare_route(self, journey: Journey) {
  Measures { slope, curb, width } = journey.limits
  places = "from_place={journey.origin}&to_place={journey.destination}"
  limits = "max_slope_percent={slope}&max_curb_mm={curb}&min_width_mm={width}"
  var times = "departs_at={journey.departs_at}"
  if journey.times?.deadline is some(due) { times.add("&arrives_by={due}") }
  if max_minutes_to_send(journey) is some(most) { times.add("&max_minutes={most}") }

  reply = anonymous().get("/route?{places}&{limits}&{times}")
  if reply.status() == 422 { return @expect_best(none, journey) }
  @expect_best(json.decode<Itinerary>(reply.body), journey)
}

fn Run.compare_reports(self) {
  for report in @city.reports {
    is_active = anonymous().get("/reports/{report.id}").text_at("status") == "active"
    expect is_active == @city.stands(report, Clock.now())
  }
}

// Returns the alternative that the trip's owner is offered.
fn Run.compare_trip(self, trip: SavedTrip) -> Itinerary? {
  reply = @travelers[trip.traveler].get("/trips/{trip.id}")
  expect itinerary_at(reply, "route") == trip.route

  now = Clock.now()
  unsafe = @city.broken_legs(trip, now)
  expect reply.text_at("status") == @city.status_of(trip, now)

  var link_ids = Set<Int>(), closure_ids = Set<Int>()
  for problem in json.parse(reply.body).at("problems").items() {
    link_ids.add(problem.at("link_id").int())
    cause = problem.at("cause")
    if cause.at("type").text() == "closure" { closure_ids.add(cause.at("id").int()) }
  }

  expect link_ids == Set.of(unsafe.map(leg => leg.link_id))
  expect closure_ids
    == Set.of(@city.closures.filter(each => trip.meets(each, now)).map(each => each.id))

  alternative = itinerary_at(reply, "alternative")
  if unsafe.is_empty() {
    expect alternative is none
  } else {
    @expect_best(alternative, @city.rest_of(trip, now))
  }

  expect json.decode<Int?>(reply.json_at("late_minutes")) == trip.lateness(trip.route)
  expect json.decode<Int?>(reply.json_at("alternative_late_minutes")) == trip.lateness(alternative)
  alternative
}

data Entry { trip_id: Int, route: Itinerary, alternative: Itinerary? }
data Page is json.Json { items: List<Entry>, next: Text? }

fn broken_by(closure: Closure) -> List<Entry> {
  var entries = List<Entry>(), after = ""
  loop {
    reply = moderator().get("/closures/{closure.id}/broken-trips?limit=2&after={after}")
    page = json.decode_strict<Page>(reply.body)
    entries.extend(page.items)
    after = page.next else return entries
  }
}

fn Run.compare_trips(self) {
  entries = @trips.map(trip => {
    (trip, Entry { trip_id: trip.id, route: trip.route, alternative: @compare_trip(trip) })
  })

  for closure in @city.closures {
    listed = broken_by(closure)
    met = entries.filter(((trip, _)) => trip.meets(closure, Clock.now()))
    expect listed == met.map(((_, entry)) => entry)
  }
}

fn play(steps: [Step], plan: Plan) {
  with_server(() => {
    var run = Run.new()
    var plans: List<Plan> = [Plan { ..plan, wish: none }]
    plans.push_unique(plan)
    for each in plans { run.save_trip(0, run.journey(each)) }
    for at, step in steps {
      slot = 4s + 2s * at
      wait(this_minute() + slot - Clock.now())
      run.take_step(step)
      for each in plans { run.compare_route(run.journey(each)) }
      run.compare_reports()
      run.compare_trips()
      expect Clock.now() - this_minute() < slot + 2s
    }
  })
}

test "the server agrees with a plain model" (steps: Steps, plan: Plan) {
  set_time_limit(120s)
  play(steps, plan)
}

// Drawn steps seldom get here.
test "a report reaches the planner until its last minute" {
  play([:report(0, 0), :pause_until_reports_run_out(3), :pause(1), :pause(1), :pause(1)], Plan {
    origin: 0,
    destination: 1,
    start: 0,
    chair: :least,
  })
}

test "a traveler replans on each of their links in turn" {
  play([:pause(1), :replan(0), :report(0, 1), :replan(0), :pause(2), :replan(0)], Plan {
    origin: 0,
    destination: 2,
    start: 0,
    chair: :least,
  })
}

test "a closure holds a traveler until its last minute, and a report doesn't" {
  until_further_notice = Dates { start: 0, early: 0, length: none, late: 0 }
  closing = [Step.report(0, 0), :close(0, 1, until_further_notice), :pause(7)]
  a_day_on = [Step.pause_for_nearly_a_day(3), :pause(1), :pause(1), :pause(1), :replan(0)]
  play(closing[..] + a_day_on, Plan { origin: 0, destination: 2, start: 0, chair: :least })
}

test "a closure that has ended holds a traveler again once it's extended" {
  brief = Dates { start: 0, early: 0, length: 7, late: 0 }
  overrun = [Step.close(0, 1, brief), :pause(8), :amend(0, brief)]
  days_on = [
    Step.pause_for_nearly_a_day(4),
    :amend(0, brief),
    :pause_for_nearly_a_day(1),
    :pause(8),
    :amend(0, brief),
  ]
  play(overrun[..] + days_on, Plan { origin: 0, destination: 2, start: 0, chair: :least })
}

test "a trip to an appointment is replanned before it begins, and after" {
  closing = [Step.report(0, 1), :replan(1), :replan_from(1, 1), :all_clear(0, 1, 0, 1), :replan(1)]
  under_way = [Step.pause(8), :replan_from(1, 0), :replan(1), :report(0, 0), :replan(1)]
  wish = each(Wish.by(7), Wish.within(5), Wish.by_and_within(7, 5))
  play(closing[..] + under_way, Plan { origin: 0, destination: 2, start: 0, chair: :least, wish })
}

test "a way back waits out a closure, is replanned, and has a way back of its own" {
  closing = Step.close(0, 0, Dates { start: 5, early: 0, length: 9, late: 0 })
  returns = [
    Step.save_return(0, 4, none),
    :save_return(1, 4, none),
    :replan(3),
    :pause(6),
    :save_return(3, none, none),
    :save_return(0, none, 6),
  ]
  wish = each(Wish.by(7), Wish.within(5))
  play([closing][..] + returns, Plan { origin: 0, destination: 2, start: 0, chair: :least, wish })
}

test "a way back leads home after replans from any two places" {
  set_time_limit(120s)
  back = Step.save_return(0, none, none)
  first = [Step.pause(3), :replan(0), :replan_from(0, each(0..model.place_count)), back]
  second = [Step.pause(1), :replan_from(0, each(0..model.place_count)), back]
  play(first[..] + second, Plan { origin: 0, destination: 2, start: 0, chair: :steep })
}
