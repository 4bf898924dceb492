// Routes are planned in whole minutes, so that their parts add up with no rounding.

// A minute on the clock, counted from the start of 1970 in UTC.
pub type Minute = Int

// A time that comes from outside. The range keeps sums clear of the ends of the calendar.
pub type Instant = Moment
  where 946_684_800 <= it.seconds() < 32_503_680_000, "has to be in the years 2000 to 2999"

const micros_per_minute = 60_000_000

// When a minute begins, in the unit of `Moment.micros`.
pub spec fn micros(minute: Int) -> Int { minute * 60 * 1_000_000 }

// What claims mean by the next whole minute. It spells out its numbers, and doesn't call
// `round_up`, because the code does that and one slip would then change both.
pub spec fn first_not_before(moment: Moment) -> Int {
  (moment.micros() + 59_999_999).floor_div(60_000_000)
}

pub fn round_down(moment: Moment) -> Minute {
  claim micros(result) <= moment.micros() < micros(result + 1)

  moment.micros().floor_div(micros_per_minute)
}

pub fn round_up(moment: Moment) -> Minute {
  claim micros(result - 1) < moment.micros() <= micros(result)

  moment.micros().ceil_div(micros_per_minute)
}

pub fn moment(minute: Minute) -> Moment {
  claim result.micros() == micros(minute)

  Moment.from_seconds(minute * 60)
}

// The minutes from `start` up to `end`, which isn't included.
pub data Span { start: Minute, end: Minute }

pub fn Span.overlaps(self, other: Span) -> Bool { @start < other.end and other.start < @end }
