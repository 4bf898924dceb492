// Operators say when a link is closed.
import error
import json { Json }
import sql { Row }
import server/db { Page, Tx }
import server/http { Anyone, Created }
import server/owned
import server/row
import server/verbs { Verbs }
import ./access { Bearer, Operator }
import ./conditions
import ./links
import ./replies { Added }
import ./routing/minutes { Instant }

pub fn add_routes(edit router: http.Router<Bearer>) {
  router.read("GET /closures", list_closures)
  router.read("GET /closures/:id", show_closure)
  router.change("POST /links/:link_id/closures", post_closure)
  router.change("PUT /closures/:id", amend_closure)
  router.change("DELETE /closures/:id", lift_closure)
}

const max_pending_per_operator = 1_000

// How long after its end a closure can still be extended, as when a repair overruns.
const time_to_extend = 24h

type Reason = Text where 1 <= it.char_count() <= 500

data NewClosure is Json { starts_at: Instant, ends_at: Instant? = none, reason: Reason }

data PostedClosure is Row {
  id: Int,
  link_id: Int,
  starts_at: Moment,
  ends_at: Moment?,
  reason: Text,
}

PostedClosure is Json { writes_null = true }

data Filter is http.Query { link_id: Int? = none }

fn list_closures(_: Anyone, filter: Filter, paging: owned.Wanted<100>) -> Page<PostedClosure> {
  var rows = access.closures().where(conditions.has_not_ended())
  if filter.link_id is some(link_id) { rows = rows.where("link_id = {link_id}") }
  db.page<PostedClosure>(rows, "id", paging.page())
}

fn show_closure(_: Anyone, id: Int) -> PostedClosure {
  error.found(db.find<PostedClosure>(access.closures(), id))
}

// A closure that's already over is most likely a mistyped date, which would leave the link open.
fn NewClosure.check_dates(self, now: Moment) {
  ends_at = @ends_at else return
  if ends_at <= @starts_at { fail replies.invalid("ends_at", "has to be after starts_at") }
  if ends_at <= now { fail replies.invalid("ends_at", "has passed") }
}

fn check_quota(edit tx: Tx, operator_id: Int) {
  pending = access.closures().where("operator_id = {operator_id}").where(conditions.has_not_ended())
  if row.required(tx.one<Int>("select count(*) from {pending}")) >= max_pending_per_operator {
    fail replies.over_quota("you have too many closures that haven't ended")
  }
}

fn post_closure(operator: Operator, edit tx: Tx, link_id: Int, new: NewClosure) -> Created<Added> {
  _ = links.find(edit tx, link_id)
  new.check_dates(conditions.now(edit tx))
  check_quota(edit tx, access.account_id(operator.caller))

  Created(row.required(tx.execute_one<Added>("""
    insert into {access.own_closures(operator)} (link_id, operator_id, starts_at, ends_at, reason)
    values ({link_id}, {access.account_id(operator.caller)},
      {new.starts_at}, {new.ends_at}, {new.reason})
    returning id
    """)))
}

data StoredClosure is Row { id: Int, operator_id: Int, ends_at: Moment? }

fn amend_closure(operator: Operator, edit tx: Tx, id: Int, new: NewClosure) {
  closures = access.closures_run_by(operator)
  before = error.found(tx.find<StoredClosure>(closures, id))
  now = conditions.now(edit tx)
  if before.ends_at is some(ended) and ended + time_to_extend <= now {
    fail error.conflict("this closure ended over a day ago, so post a new one", code: "ended")
  }

  new.check_dates(now)

  // One that had ended counts again, and toward its own operator's quota even if a moderator asks.
  if before.ends_at is some(ended) and ended <= now { check_quota(edit tx, before.operator_id) }

  tx.must_change("""
    update {closures} set starts_at = {new.starts_at}, ends_at = {new.ends_at}, reason = {new.reason}
    where id = {id}
    """)
}

fn lift_closure(operator: Operator, edit tx: Tx, id: Int) {
  tx.must_change("delete from {access.closures_run_by(operator)} where id = {id}")
}
