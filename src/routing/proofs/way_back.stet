// Why a route on the links of first visits takes each of them backward.
part of way_back

// Count from the end. No step first reaches home, so the last leg goes backward. If the leg before
// one that goes backward went forward, they'd be on the same link, and visit a place twice.
proof fn leads_back(way: Route, out: WayOut, first: Int) {
  require way.destination() == out.home and way.visits_no_place_twice()
  require every leg in way.legs {
    undoes_first_visit(leg, out) or out.first_came_by(Step {
      link_id: leg.link_id,
      from_place: leg.from_place,
      to_place: leg.to_place,
    })
  }

  require 0 <= first <= way.legs.size
  claim every i in first..way.legs.size { undoes_first_visit(way.legs[i], out) }

  if first < way.legs.size { leads_back(way, out, first + 1) }
}
