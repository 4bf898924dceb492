// Weekly opening hours, which follow Lisbon's clocks through summer and winter time.
import json { Json }
import time { Date, DayNumber, TimeOfDay }
import tzdata
import zone { LocalTime, Zone }
import ./minutes { Minute, Span }

const lisbon: Zone = tzdata.load("Europe/Lisbon") else panic("tzdata has Lisbon")

// `clocks_show` spells this out as 1440 on purpose, so that a slip here fails a proof.
const minutes_per_day = 24 * 60

// How far Lisbon's clocks may be ahead of UTC. That says which days' openings can reach a minute.
const max_minutes_ahead = 120

pub type Weekday = mon | tue | wed | thu | fri | sat | sun

pub type Days = List<Weekday> where 1 <= it.size <= 7
pub type ClockTime = TimeOfDay where it.second == 0 and it.ms == 0, "has to be a whole minute"

// If `closes` isn't after `opens`, it's on the next day. So 00:00 to 00:00 is a whole day.
pub data Opening is Json { days: Days, opens: ClockTime, closes: ClockTime }

// A link with no openings has no opening hours, and is always open.
pub type Hours = List<Opening> where it.size <= 14

// Whether an opening, of any date at all, takes in this minute.
pub spec fn is_open_in(hours: [Opening], minute: Int) -> Bool {
  hours.is_empty() or any day: DayNumber { day_covers(hours, day, minute) }
}

spec fn day_covers(hours: [Opening], day: DayNumber, minute: Int) -> Bool {
  any opening in hours {
    opening.days.has(weekday_of(day)) and opening.covers(day, minute)
  }
}

// The first day of 1970 was a Thursday.
spec fn weekday_of(day: Int) -> Weekday { Weekday.all[(day + 3).floor_mod(7)] }

spec fn Opening.covers(self, day: DayNumber, minute: Int) -> Bool {
  @span_on(day) returns _ and @span_on(day).start <= minute < @span_on(day).end
}

spec fn any_covers(spans: [Span], minute: Int) -> Bool {
  any span in spans { span.start <= minute < span.end }
}

// Returns the parts of `window` that are outside the opening hours, in order.
pub fn closed_spans(hours: [Opening], window: Span) -> List<Span> {
  claim every span in result { span.start < span.end }
  claim every minute in window.start..window.end {
    any_covers(result, minute) == not is_open_in(hours, minute)
  }

  if hours.is_empty() { return [] }
  gaps_between(open_spans(hours, window), window)
}

fn gaps_between(spans: [Span], window: Span) -> List<Span> {
  proved require every span in spans { span.start < span.end }
  claim every gap in result { gap.start < gap.end }
  claim every minute in window.start..window.end {
    any_covers(result, minute) == not any_covers(spans, minute)
  }

  in_order = spans.sorted_by(span => span.start)
  var gaps = List<Span>(), covered_to = window.start
  for at, span in in_order {
    invariant every done in in_order[..at] { done.end <= covered_to }
    invariant every gap in gaps { gap.start < gap.end <= covered_to }
    invariant every minute in window.start..covered_to {
      any_covers(gaps, minute) == not any_covers(in_order, minute)
    }

    if span.start > covered_to { gaps.push(Span { start: covered_to, end: span.start }) }
    covered_to = max(covered_to, span.end)
  }

  if covered_to < window.end { gaps.push(Span { start: covered_to, end: window.end }) }
  gaps
}

fn open_spans(hours: [Opening], window: Span) -> List<Span> {
  claim every span in result { span.start < span.end }
  claim every minute in window.start..window.end {
    any_covers(result, minute) == any day: DayNumber { day_covers(hours, day, minute) }
  }

  // An opening of the day before may run past midnight.
  first_day = window.start.floor_div(minutes_per_day) - 1
  last_day = (window.end + max_minutes_ahead).floor_div(minutes_per_day)

  var spans = List<Span>()
  for day in first_day..last_day + 1 {
    invariant every minute in window.start..window.end {
      any_covers(spans, minute)
        == any done: DayNumber { first_day <= done < day and day_covers(hours, done, minute) }
    }

    add_day(edit spans, hours, day, window)
  }

  // No other day's openings reach the window, since Lisbon's clocks stay near UTC.
  prove every minute in window.start..window.end {
    every day: DayNumber {
      if day_covers(hours, day, minute) { first_day <= day <= last_day }
    }
  }

  spans
}

// Adds the openings that begin on `day`, if they reach `window`.
fn add_day(edit spans: List<Span>, hours: [Opening], day: DayNumber, window: Span) {
  proved require every span in spans { span.start < span.end }
  claim every span in spans { span.start < span.end }
  claim every minute in window.start..window.end {
    any_covers(spans, minute) == (any_covers(old spans, minute) or day_covers(hours, day, minute))
  }

  weekday = Weekday.all[Date.from_day_number(day).weekday() - 1]
  for at, opening in hours {
    invariant every minute in window.start..window.end {
      any_covers(spans, minute)
        == (any_covers(old spans, minute) or day_covers(hours[..at], day, minute))
    }

    if not opening.days.has(weekday) { continue }
    span = opening.span_on(day)
    if span.start < span.end and span.overlaps(window) { spans.push(span) }
  }
}

// Whether Lisbon's clocks show this day and time at `moment`, in the years 1970 to 9998.
spec fn clocks_show(moment: Moment, day: Int, time_of_day: TimeOfDay) -> Bool {
  0 <= day < 2_932_532
    and moment.micros() + 1_000_000 * lisbon.offset_at(moment).seconds
      == minutes.micros(day * 1440) + 1_000 * time_of_day.ms_since_midnight()
}

// When the clocks change, a time can be read in two ways. Taking the later opening and the earlier
// closing means that nobody is sent to a locked door.
fn Opening.span_on(self, day: DayNumber) -> Span {
  // It runs from the last time that the clocks show `opens` to the first that they show `closes`.
  // A time that they skip is only tested.
  claim every moment: Moment {
    if clocks_show(moment, day, @opens) {
      any last: Moment {
        clocks_show(last, day, @opens) and moment <= last and result.start == minutes.round_up(last)
      }
    }
  }

  spec last_day = if @opens < @closes { day } else { day + 1 }
  claim every moment: Moment {
    if clocks_show(moment, last_day, @closes) {
      any first: Moment {
        clocks_show(first, last_day, @closes)
          and first <= moment
          and result.end == minutes.round_down(first)
      }
    }
  }

  claim result.start >= day * minutes_per_day - max_minutes_ahead
  claim result.end <= (day + 2) * minutes_per_day

  closing_day = if @closes > @opens { day } else { day + 1 }
  (_, start) = readings(day, @opens)
  (end, _) = readings(closing_day, @closes)
  Span { start: minutes.round_up(start), end: minutes.round_down(end) }
}

// The earliest and the latest moment that a local time could mean.
fn readings(day: DayNumber, time_of_day: TimeOfDay) -> (Moment, Moment) {
  date = Date.from_day_number(day)
  (earliest, latest) = match lisbon.to_moment(LocalTime { date, time: time_of_day }) {
    :unique(moment) => (moment, moment)
    :ambiguous(earlier, later) => (earlier, later)
    // The clocks don't pass a skipped time until they go forward.
    :skipped(earlier, later) => (lisbon.next_change(earlier) else panic("they skip a time"), later)
  }

  in_utc = date.at(time_of_day)
  if not (in_utc - 1m * max_minutes_ahead <= earliest <= latest <= in_utc) {
    panic("Lisbon's clocks are on UTC, or up to two hours ahead")
  }

  (earliest, latest)
}
