// Weekly opening hours, which follow Lisbon's clocks through summer and winter time.
import json { Json }
import time { Date, TimeOfDay }
import tzdata
import zone { LocalTime, Zone }
import ./minutes { Minute, Span }

const lisbon: Zone = tzdata.load("Europe/Lisbon") else panic("tzdata has Lisbon")

pub type Weekday = mon | tue | wed | thu | fri | sat | sun

pub type Days = List<Weekday> where 1 <= it.size <= 7
pub type ClockTime = TimeOfDay where it.second == 0 and it.ms == 0, "has to be a whole minute"

// If `closes` isn't after `opens`, it's on the next day. So 00:00 to 00:00 is a whole day.
pub data Opening is Json { days: Days, opens: ClockTime, closes: ClockTime }

// A link with no openings has no opening hours, and is always open.
pub type Hours = List<Opening> where it.size <= 14

// Returns the parts of `window` that are outside the opening hours, in order.
pub fn closed_spans(hours: [Opening], window: Span) -> List<Span> {
  if hours.is_empty() { return [] }

  var closed = List<Span>(), covered_to = window.start
  for open in open_spans(hours, window).sorted_by(span => span.start) {
    if open.start > covered_to { closed.push(Span { start: covered_to, end: open.start }) }
    covered_to = max(covered_to, open.end)
  }

  if covered_to < window.end { closed.push(Span { start: covered_to, end: window.end }) }
  closed
}

fn open_spans(hours: [Opening], window: Span) -> List<Span> {
  // An opening of the day before may run past midnight.
  first_day = days_later(local_date(window.start), -1)

  var spans = List<Span>()
  for date in first_day.through(local_date(window.end)) {
    weekday = Weekday.all[date.weekday() - 1]
    for opening in hours {
      if not opening.days.has(weekday) { continue }
      span = opening.span_on(date)
      if span.start < span.end and span.overlaps(window) { spans.push(span) }
    }
  }

  spans
}

// When the clocks change, a time can be read in two ways. Taking the later opening and the earlier
// closing means that nobody is sent to a locked door.
fn Opening.span_on(self, date: Date) -> Span {
  closing_date = if @closes > @opens { date } else { days_later(date, 1) }
  (_, start) = readings(date, @opens)
  (end, _) = readings(closing_date, @closes)
  Span { start: minutes.round_up(start), end: minutes.round_down(end) }
}

// The earliest and the latest moment that a local time could mean.
fn readings(date: Date, time_of_day: TimeOfDay) -> (Moment, Moment) {
  match lisbon.to_moment(LocalTime { date, time: time_of_day }) {
    :unique(moment) => (moment, moment)
    :ambiguous(earlier, later) | :skipped(earlier, later) => (earlier, later)
  }
}

fn local_date(minute: Minute) -> Date { lisbon.to_local(minutes.moment(minute)).date }

fn days_later(date: Date, days: Int) -> Date {
  date.plus_days(days) else panic("a journey is never at the very end of the calendar")
}
