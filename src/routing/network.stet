// The links of the network, as moderators describe them.
import json { Json }
import sql { Row }
import ./hours { Hours }

pub type Name = Text where 1 <= it.char_count() <= 100
pub type SlopePercent = Decimal(1) where 0 <= it <= 100
pub type Millimeters = Int where 0 <= it <= 100_000
pub type TravelMinutes = Int where 1 <= it <= 240

pub type Kind = sidewalk | ramp | elevator
pub Kind is Json
pub Kind is Row

// A link can be used in either direction. Its slope, curb and width are those of its worst point.
pub data Link is Json, Row {
  name: Name,
  kind: Kind,
  from_place: Int,
  to_place: Int,
  minutes: TravelMinutes,
  slope_percent: SlopePercent,
  curb_mm: Millimeters,
  width_mm: Millimeters,
  hours: json.AsText<Hours>,  // It has no default, so that an edit can't drop it by accident.
}

// Returns none if the link doesn't touch `place`.
pub fn Link.other_end(self, place: Int) -> Int? {
  if place == @from_place { @to_place } else if place == @to_place { @from_place } else { none }
}

// What a traveler can manage. None has a default, since a guess could strand them.
pub data Limits is Json, Row {
  max_slope_percent: SlopePercent,
  max_curb_mm: Millimeters,
  min_width_mm: Millimeters,
}

pub fn Limits.allow(self, link: Link) -> Bool {
  link.slope_percent <= @max_slope_percent
    and link.curb_mm <= @max_curb_mm
    and link.width_mm >= @min_width_mm
}
