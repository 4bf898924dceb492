// Operators say that they've checked a link and found nothing in the way.
import json { Json }
import server/db { Tx }
import server/http
import server/verbs { Verbs }
import ./access { Bearer, Operator }
import ./conditions { PostedReport }
import ./links
import ./replies
import ./routing/minutes { Instant }

pub fn add_routes(edit router: http.Router<Bearer>) {
  router.change("POST /links/:link_id/all-clears", post_all_clear)
}

// The time has no default. If it were dated on arrival, an all-clear that was held up on its way
// here would override the reports that were made in the meantime.
data AllClear is Json { checked_at: Instant }

// The ids of the link's reports that are too new for any all-clear to have lifted them.
data Outcome is Json { standing_reports: List<Int> }

fn post_all_clear(operator: Operator, edit tx: Tx, link_id: Int, new: AllClear) -> Outcome {
  _ = links.find(edit tx, link_id)
  now = conditions.now(edit tx)
  if new.checked_at > now { fail replies.invalid("checked_at", "is in the future") }

  tx.execute("""
    insert into {access.all_clears_for(operator)} (link_id, operator_id, checked_at)
    values ({link_id}, {access.account_id(operator.caller)}, {new.checked_at})
    on conflict (link_id, operator_id)
    do update set checked_at = greatest(all_clear.checked_at, excluded.checked_at)
    """)

  on_link = conditions.unexpired_reports().where("link_id = {link_id}")
  reports = tx.all<PostedReport>("select * from {on_link} order by id").map(posted => posted.report)
  standing = reports.filter(report => report.status(now) == :active)
  Outcome { standing_reports: standing.map(report => report.id) }
}
