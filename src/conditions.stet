// Reads what the planner needs to know of the network.
import sql { Row }
import server/db { Tx }
import server/row
import ./access
import ./links
import ./routing/notices { Closure, Report }
import ./routing/passage { Passage }

// Every copy of the server goes by the database's clock, so they agree on which event is newer.
pub fn now(edit tx: Tx) -> Moment { row.required(tx.one<Moment>("select now()")) }

pub fn has_not_ended() -> sql.Where<access.Closures> { "ends_at is null or ends_at > now()" }

pub data PostedReport is Row { link_id: Int, note: Text, report: Report }

pub fn reports() -> sql.Rows<PostedReport> {
  """
    select id, link_id, note, seen_at,
      (select max(checked_at) from {access.all_clears()} where all_clear.link_id = report.link_id)
        as all_clear_at
    from {access.reports()}
    """
}

pub fn unexpired_reports() -> sql.Rows<PostedReport> {
  reports().where("seen_at > now() - {notices.report_lifetime}::interval")
}

data OnLink<T> { link_id: Int, notice: T }
OnLink<T: Row> is Row

fn by_link<T>(take rows: List<OnLink<T>>) -> Map<Int, List<T>> {
  var groups = Map<Int, List<T>>()
  for each in take rows {
    groups.get_or_insert(each.link_id, []).push(take each.notice)
  }

  groups
}

// Returns every link, with what may block it from now on.
pub fn passages(edit tx: Tx) -> List<Passage> {
  var closures = by_link(tx.all<OnLink<Closure>>("""
    select link_id, id, starts_at, ends_at from {access.closures().where(has_not_ended())}
    order by id
    """))

  var sightings = by_link(
    tx.all<OnLink<Report>>(
      "select link_id, id, seen_at, all_clear_at from {unexpired_reports()} order by id"
    )
  )

  links.all(edit tx).map(stored => {
    Passage {
      link_id: stored.id,
      link: stored.link,
      closures: closures.swap_remove(stored.id) else [],
      reports: sightings.swap_remove(stored.id) else [],
    }
  })
}
