// Travelers report obstacles, and confirm that they're still there.
import error
import json { Json }
import server/db { Page, Tx }
import server/http { Anyone, Created, SignedIn }
import server/owned
import server/row
import server/verbs { Verbs }
import ./access { Bearer }
import ./conditions { PostedReport }
import ./links
import ./replies { Saved }
import ./routing/notices { ReportStatus }

pub fn add_routes(edit router: http.Router<Bearer>) {
  router.query("GET /reports", list_reports)
  router.query("GET /reports/:id", show_report)
  router.change_then("POST /links/:link_id/reports", post_report, show_posted)
  router.change_then("POST /reports/:id/confirmations", confirm, show_confirmed)
}

// Who made a report is never shown, since it tells where they were.
data ReportView is Json {
  id: Int,
  link_id: Int,
  note: Text,
  status: ReportStatus,
  seen_at: Moment,
  expires_at: Moment,
}

fn view(posted: PostedReport, now: Moment) -> ReportView {
  ReportView {
    id: posted.report.id,
    link_id: posted.link_id,
    note: posted.note,
    status: posted.report.status(now),
    seen_at: posted.report.seen_at,
    expires_at: posted.report.expires_at(),
  }
}

fn find(edit tx: Tx, id: Int) -> ReportView? {
  now = conditions.now(edit tx)
  view(try tx.find<PostedReport>(conditions.reports(), id), now)
}

data Filter is http.Query { link_id: Int? = none }

fn list_reports(
  _: Anyone,
  edit tx: Tx,
  filter: Filter,
  paging: owned.Wanted<100>,
) -> Page<ReportView> {
  now = conditions.now(edit tx)
  var rows = conditions.unexpired_reports()
  if filter.link_id is some(link_id) { rows = rows.where("link_id = {link_id}") }
  page = tx.page<PostedReport>(rows, "id", paging.page())
  Page { items: page.items.map(posted => view(posted, now)), next: page.next }
}

fn show_report(_: Anyone, edit tx: Tx, id: Int) -> ReportView { error.found(find(edit tx, id)) }

type Note = Text where 1 <= it.char_count() <= 500
data NewReport is Json { note: Note }

// Each person has one report for a link, which limits how many they can store. Another renews it.
fn post_report(traveler: SignedIn<Bearer>, edit tx: Tx, link_id: Int, new: NewReport) -> Saved {
  _ = links.find(edit tx, link_id)
  id = row.required(tx.execute_one<Int>("""
    insert into {access.reports_for(traveler)} (link_id, reporter_id, note, seen_at)
    values ({link_id}, {access.account_id(traveler)}, {new.note}, now())
    on conflict (link_id, reporter_id)
    do update set note = excluded.note, seen_at = greatest(report.seen_at, excluded.seen_at)
    returning id
    """))
  replies.saved(id)
}

fn show_posted(_: SignedIn<Bearer>, edit tx: Tx, id: Int) -> Created<ReportView>? {
  Created(try find(edit tx, id))
}

// Someone has just seen the obstacle, so this counts whatever became of the report before.
fn confirm(traveler: SignedIn<Bearer>, edit tx: Tx, id: Int) -> Saved {
  tx.must_change(
    "update {access.reports_for(traveler)} set seen_at = greatest(seen_at, now()) where id = {id}"
  )
  replies.saved(id)
}

fn show_confirmed(_: SignedIn<Bearer>, edit tx: Tx, id: Int) -> ReportView? { find(edit tx, id) }
