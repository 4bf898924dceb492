// What people have said about a link being out of use.
import sql { Row }
import ./minutes { Span }

// With no end, it lasts until further notice.
pub data Closure is Row { id: Int, starts_at: Moment, ends_at: Moment? }

// Whether any part of the closure falls between two minutes, to the microsecond.
pub spec fn Closure.is_in_force_during(self, start: Int, end: Int) -> Bool {
  @starts_at.micros() < minutes.micros(end)
    and if @ends_at is some(reopens) { minutes.micros(start) < reopens.micros() } else { true }
}

// A minute that's partly closed counts as closed.
pub fn Closure.span(self, window: Span) -> Span {
  Span {
    start: minutes.round_down(@starts_at),
    end: if @ends_at is some(reopens) { minutes.round_up(reopens) } else { window.end },
  }
}
