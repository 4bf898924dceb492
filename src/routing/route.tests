fn leg(from_place: Int, to_place: Int, start: Minute, end: Minute) -> Leg {
  Leg { link_id: 1, link_name: "Ramp", from_place, to_place, start, end }
}

test "each wait is shown before the leg that it's for" {
  legs = [leg(1, 2, 10, 15), leg(2, 3, 40, 42), leg(3, 4, 42, 45)]
  shown = Route { origin: 1, departure: 8, legs }.itinerary()
  expect shown.legs.map(part => part.wait_minutes) == [2, 25, 0]
  expect (shown.travel_minutes, shown.wait_minutes, shown.total_minutes) == (10, 27, 37)
  expect (shown.from_place, shown.to_place) == (1, 4)
  expect "{shown.arrives_at}" == "1970-01-01T00:45:00.000Z"
}

test "staying in one place takes no time" {
  shown = Route { origin: 1, departure: 8, legs: [] }.itinerary()
  expect shown.total_minutes == 0 and shown.to_place == 1 and shown.arrives_at == shown.departs_at
}
