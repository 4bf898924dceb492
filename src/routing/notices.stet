// What people have said about a link being out of use.
import json { Json }
import sql { Row }
import ./minutes { Instant, Span }

// With no end, it lasts until further notice.
pub data Closure is Row { id: Int, starts_at: Moment, ends_at: Moment? }

// Whether any part of the closure falls between two minutes, to the microsecond.
pub spec fn Closure.is_in_force_during(self, start: Int, end: Int) -> Bool {
  @starts_at.micros() < minutes.micros(end)
    and if @ends_at is some(reopens) { minutes.micros(start) < reopens.micros() } else { true }
}

// A minute that's partly closed counts as closed.
pub fn Closure.span(self, window: Span) -> Span {
  Span {
    start: minutes.round_down(@starts_at),
    end: if @ends_at is some(reopens) { minutes.round_up(reopens) } else { window.end },
  }
}

// Claims spell this out as 120 minutes on purpose, so that a slip here fails a proof.
pub const report_lifetime = 2h

pub data Report is Row {
  id: Int,
  seen_at: Instant,       // When the obstacle was last reported or confirmed.
  all_clear_at: Moment?,  // When an operator last found the link clear.
}

pub spec fn Report.is_in_force_during(self, start: Int, end: Int) -> Bool {
  @seen_at.micros() < minutes.micros(end)
    and minutes.micros(start - 120) < @seen_at.micros()
    and if @all_clear_at is some(checked) { checked.micros() <= @seen_at.micros() } else { true }
}

// In a tie, the obstacle is taken to be there.
pub fn Report.is_cleared(self) -> Bool { @all_clear_at is some(checked) and checked > @seen_at }

pub fn Report.expires_at(self) -> Moment { @seen_at + report_lifetime }

pub fn Report.span(self) -> Span {
  Span { start: minutes.round_down(@seen_at), end: minutes.round_up(@expires_at()) }
}

pub type ReportStatus = active | cleared | expired
pub ReportStatus is Json

pub fn Report.status(self, now: Moment) -> ReportStatus {
  // Only a newer all-clear, or two hours with no confirmation, ends a report.
  claim (result == :active)
    == (now.micros() - @seen_at.micros() < minutes.micros(120)
      and if @all_clear_at is some(checked) { checked.micros() <= @seen_at.micros() } else { true })

  if @is_cleared() { :cleared } else if now >= @expires_at() { :expired } else { :active }
}
