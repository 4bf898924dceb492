// What people have said about a link being out of use.
import json { Json }
import sql { Row }
import ./minutes { Instant, Span }

// With no end, it lasts until further notice.
pub data Closure is Row { id: Int, starts_at: Moment, ends_at: Moment? }

// Whether any part of the closure falls between two minutes, to the microsecond.
pub spec fn Closure.is_in_force_during(self, start: Int, end: Int) -> Bool {
  @starts_at.micros() < minutes.micros(end)
    and if @ends_at is some(reopens) { minutes.micros(start) < reopens.micros() } else { true }
}

// A minute that's partly closed counts as closed.
pub fn Closure.span(self, window: Span) -> Span {
  Span {
    start: minutes.round_down(@starts_at),
    end: if @ends_at is some(reopens) { minutes.round_up(reopens) } else { window.end },
  }
}

pub const report_lifetime = 2h

// `seen_at` is when the obstacle was last reported or confirmed.
pub data Report is Row { id: Int, seen_at: Instant }

pub spec fn Report.is_in_force_during(self, start: Int, end: Int) -> Bool {
  @seen_at.micros() < minutes.micros(end) and minutes.micros(start - 120) < @seen_at.micros()
}

pub fn Report.expires_at(self) -> Moment { @seen_at + report_lifetime }

pub fn Report.span(self) -> Span {
  Span { start: minutes.round_down(@seen_at), end: minutes.round_up(@expires_at()) }
}

pub type ReportStatus = active | expired
pub ReportStatus is Json

pub fn Report.status(self, now: Moment) -> ReportStatus {
  if now >= @expires_at() { :expired } else { :active }
}
