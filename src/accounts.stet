// Moderators add accounts and hand out their tokens, and anyone may replace their own.
import error
import json { Json }
import server/auth
import server/db { Tx }
import server/http { Created, MaybeStaff }
import server/row
import server/verbs { Verbs }
import ./access { Bearer, Moderator, Role }
import ./replies { Added }
import ./routing/network { Name }

pub fn add_routes(edit router: http.Router<Bearer>) {
  router.change("POST /accounts", add_account)

  // A token is never stored, so a retry can't be sent the same one. It gets a new one.
  router.change("POST /accounts/:id/token", replace_token, key: :ignored)
}

data NewAccount is Json { name: Name, role: Role }

fn add_account(moderator: Moderator, edit tx: Tx, new: NewAccount) -> Created<Added> {
  Created(row.required(tx.execute_one<Added>("""
    insert into {access.accounts_for(moderator)} (name, role) values ({new.name}, {new.role})
    returning *
    """)))
}

// The account's last token stops working. `must_change` fails with 404 if no row matches.
fn replace_token(asker: MaybeStaff<Bearer>, edit tx: Tx, id: Int) -> http.Response {
  access.check_token(edit tx, asker.caller)
  is_own = id == access.account_id(asker.caller)
  if not is_own and asker.staff is none { fail error.forbidden() }
  if id == access.admin_id {
    fail error.conflict("change ADMIN_TOKEN to replace this account's token", code: "admin_token")
  }

  token = auth.new_token()
  if not is_own and asker.staff is some(moderator) {
    // The moderator sees this token, and could read the account's trips with it.
    access.delete_trips_of(edit tx, moderator, id)
    tx.must_change(
      "update {access.accounts_for(moderator)} set token_hash = {token.hash} where id = {id}"
    )
  } else {
    tx.must_change(
      "update {access.own_account(asker.caller)} set token_hash = {token.hash} where id = {id}"
    )
  }

  http.json_with_token(201, "token", token)
}
