fn at(text: Str) -> Minute {
  minutes.round_down(time.parse(text) else panic("that's a time"))
}

fn between(start: Str, end: Str) -> Span { Span { start: at(start), end: at(end) } }

fn opening(days: [Weekday], opens: Str, closes: Str) -> Opening {
  Opening {
    days: copy days,
    opens: TimeOfDay.parse(opens) else panic("that's a time"),
    closes: TimeOfDay.parse(closes) else panic("that's a time"),
  }
}

test "a link with no hours is always open" {
  expect closed_spans([], between("2027-03-01T00:00:00Z", "2027-03-09T00:00:00Z")).is_empty()
}

test "hours are an hour ahead of UTC in summer" {
  monday = between("2027-07-05T00:00:00Z", "2027-07-06T00:00:00Z")
  expect closed_spans([opening([:mon], "07:00", "21:00")], monday) == [
    between("2027-07-05T00:00:00Z", "2027-07-05T06:00:00Z"),
    between("2027-07-05T20:00:00Z", "2027-07-06T00:00:00Z"),
  ]
}

test "Sunday's opening runs past midnight, and joins Monday's" {
  hours = [opening([:mon], "02:00", "05:00"), opening([:sun], "22:00", "02:00")]
  expect closed_spans(hours, between("2027-03-01T01:00:00Z", "2027-03-01T09:00:00Z"))
    == [between("2027-03-01T05:00:00Z", "2027-03-01T09:00:00Z")]
}

test "a time that the clocks show twice, or skip, is read on the safe side" {
  // At 01:00 UTC the clocks go back from 02:00 to 01:00.
  autumn = between("2027-10-31T00:00:00Z", "2027-10-31T03:00:00Z")
  expect closed_spans([opening([:sat], "20:00", "01:30")], autumn)
    == [between("2027-10-31T00:30:00Z", "2027-10-31T03:00:00Z")]
  expect closed_spans([opening([:sun], "01:30", "09:00")], autumn)
    == [between("2027-10-31T00:00:00Z", "2027-10-31T01:30:00Z")]

  // At 01:00 UTC they go forward from 01:00 to 02:00.
  spring = between("2027-03-28T00:00:00Z", "2027-03-28T03:00:00Z")
  expect closed_spans([opening([:sun], "01:10", "01:50")], spring) == [spring]
}

test "a link that closes at a skipped time is open until the clocks go forward" {
  spring = between("2027-03-28T00:00:00Z", "2027-03-28T03:00:00Z")
  expect closed_spans([opening([:sat], "06:30", each("01:00", "01:30"))], spring)
    == [between("2027-03-28T01:00:00Z", "2027-03-28T03:00:00Z")]
}

test "an opening just after midnight in summer is found from the day before in UTC" {
  sunday_night = between("2027-07-04T22:00:00Z", "2027-07-04T23:30:00Z")
  expect closed_spans([opening([:mon], "00:00", "06:00")], sunday_night)
    == [between("2027-07-04T22:00:00Z", "2027-07-04T23:00:00Z")]
}

// `readings` panics otherwise, so this is what would notice a change in the law.
test "Lisbon's clocks stay near UTC in every year that a journey can be in" {
  var moment = minutes.moment(at("2000-01-01T00:00:00Z"))
  while moment < minutes.moment(at("3001-01-01T00:00:00Z")) {
    expect 0 <= lisbon.offset_at(moment).seconds <= max_minutes_ahead * 60
    moment = lisbon.next_change(moment) else break
  }
}

// What someone would say who read the sign on the door, and looked at a clock in Lisbon.
fn sign_says_open(hours: [Opening], minute: Minute) -> Bool {
  clock = lisbon.to_local(Moment.from_seconds(minute * 60))
  today = Weekday.all[clock.date.weekday() - 1]
  yesterday = Weekday.all[(clock.date.weekday() + 5) % 7]
  hours.is_empty() or hours.any(sign => {
    if sign.opens < sign.closes {
      sign.days.has(today) and sign.opens <= clock.time < sign.closes
    } else {
      (sign.days.has(today) and clock.time >= sign.opens)
        or (sign.days.has(yesterday) and clock.time < sign.closes)
    }
  })
}

// A link may be taken as closed in the hour after the clocks change, since its timer may be an hour
// out. So it may in the hour before they go back, whose times are about to come again.
fn expect_as_the_sign_says(hours: [Opening], window: Span) {
  change = lisbon.next_change(minutes.moment(window.start) - 2h) else panic("the clocks change")
  goes_back = lisbon.offset_at(change).seconds == 0
  unclear_from = minutes.round_down(change) - if goes_back { 60 } else { 0 }
  closed = closed_spans(hours, window)
  for minute in window.start..window.end {
    is_open = not closed.any(span => span.start <= minute < span.end)
    if unclear_from <= minute < minutes.round_down(change) + 60 {
      expect not is_open or sign_says_open(hours, minute)
    } else {
      expect is_open == sign_says_open(hours, minute)
    }
  }
}

type HalfHour = Int where 0 <= it < 48
type MinuteOfWeek = Int where 0 <= it < 7 * 24 * 60

fn half_hour(count: HalfHour) -> TimeOfDay { TimeOfDay.from_ms_since_midnight(count * 1_800_000) }

test "each minute is as the sign says, or closed when the clocks change" (
  signs: [(Days, HalfHour, HalfHour)],
  offset: MinuteOfWeek,
) {
  hours = signs.map(((days, opens, closes)) => {
    Opening { days, opens: half_hour(opens), closes: half_hour(closes) }
  })

  for week in ["2027-01-04", "2027-03-27", "2027-07-05", "2027-10-30"] {
    start = at("{week}T00:00:00Z") + offset
    expect_as_the_sign_says(hours, Span { start, end: start + 24 * 60 })
  }
}

test "so is each minute of the nights when they change, whatever the sign" {
  night = at(each("2027-03-28T01:00:00Z", "2027-10-31T01:00:00Z"))
  for opens in 0..48 {
    for closes in 0..48 {
      daily = Opening { days: copy Weekday.all, opens: half_hour(opens), closes: half_hour(closes) }
      expect_as_the_sign_says([daily], Span { start: night - 120, end: night + 120 })
    }
  }
}
