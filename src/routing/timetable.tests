import ./hours { Weekday }
import ./small_networks {
  Place, Sketch, arrivals_by_departure, limits, nine, nine_on, open_daily, passages_of, ramp,
}

test "the latest departure stays put while a link on the way is shut" {
  passages = [open_daily(ramp(1, 1, 2, 2), 0, 3), open_daily(ramp(2, 2, 3, 3), 10, 60)]
  journey = Journey { origin: 1, destination: 3, departure: nine, limits }
  spans = latest_departures(passages, journey, nine + 15)
  expect spans.map(span => (span.start - nine, span.end - nine)) == [(1, 13), (1, 14), (1, 15)]
}

test "a window may be a single minute, or empty" {
  staying = Journey { origin: 1, destination: 1, departure: nine, limits }
  expect latest_departures([ramp(1, 1, 2, 2)], staying, nine) == [Span { start: nine, end: nine }]
  expect latest_departures([ramp(1, 1, 2, 2)], staying, nine - 1).is_empty()
}

type Length = Int where 0 <= it <= 150

test "each arrival has its latest departure" (
  sketches: List<Sketch>,
  today: Weekday,
  destination: Place,
  start: small_networks.Offset,
  length: Length,
) {
  window = Span { start, end: start + length }
  arrivals = arrivals_by_departure(sketches, today, destination, window)
  zero = nine_on(today)

  var expected = List<Span>()
  for minute in window.start..=window.end {
    last = arrivals.find_last_where(arrival => arrival is some(at) and at <= minute) else continue
    expected.push(Span { start: zero + start + last, end: zero + minute })
  }

  passages = passages_of(sketches, today)
  journey = Journey { origin: 0, destination, departure: zero + start, limits }
  expect latest_departures(passages, journey, zero + window.end) == expected
}
