// Who is calling, and which rows they may reach. A statement takes each table from one of these
// functions, and the library adds the owner's condition, so a handler can't forget it.

import error
import json { Json }
import keys
import sql { Row }
import server/auth
import server/db { Tx }
import server/http { SignedIn, Staff }
import server/tables
import server/verbs
import ./trip_rows { LegOfTrip, TripRow }

// ## Callers

// In order of rank, since the library knows a role by its number.
pub type Role = traveler | operator | moderator
pub Role is Json
pub Role is Row

// Who signed in, and with which token. The first moderator's isn't stored, so it has no hash.
pub type Bearer { account_id: Int, token_hash: [u8; 32]? }

// The library knows an account's rows and idempotency keys by this.
fn Bearer.account_name(self) -> Text { "{@account_id}" }

// Anyone with an account, whose token has passed `check_token`. Only they can read or save trips.
pub check Traveler { caller: SignedIn<Bearer> }

pub Traveler is verbs.Caller<Bearer> {
  checks = ["latest token"]
  fn admit(take by: SignedIn<Bearer>, _: (), edit tx: Tx) -> Traveler {
    check_token(edit tx, by)
    Traveler { caller: by }
  }
}

// An operator or a moderator.
pub type Operator = verbs.HasRole<Bearer, 1>

pub type Moderator = Staff<Bearer>

// The first migration adds this account, which is a moderator.
pub const admin_id = 1

data TokenOwner is Row { id: Int, role: Role }

// The admin's token is a setting. Every other is stored, as its hash.
pub fn sign_in(request: http.SignInRequest, admin_token: keys.Key) -> auth.SignIn<Bearer> {
  proof = auth.verify_key("ADMIN_TOKEN", request.bearer(), admin_token) catch e {
    return auth.key_unavailable(e)
  }

  if proof is not none {
    admin = Bearer { account_id: admin_id, token_hash: none }
    return auth.by_proof_lookup_with_id(
      proof,
      _ => :found(admin, Int(Role.moderator)),
      Bearer.account_name,
    )
  }

  auth.by_hash_with_id(request.bearer(), hash => {
    owner = Accounts.whole().find_by_token<TokenOwner>("token_hash", hash) else return :unknown
    :found(Bearer { account_id: owner.id, token_hash: hash }, Int(owner.role))
  }, Bearer.account_name)
}

// A request signs in before its body has arrived, so its token may have been replaced since. A
// change that has read this row also conflicts with one that's replacing the token meanwhile.
pub fn check_token(edit tx: Tx, caller: SignedIn<Bearer>) {
  holder = tx.one<Int>("""
    select id from {own_account(caller)} where token_hash is not distinct from {caller.id.token_hash}
    """)
  if holder is none { fail error.new(401) }
}

pub fn account_id(caller: SignedIn<Bearer>) -> Int { caller.id.account_id }

fn is_moderator(caller: SignedIn<Bearer>) -> Bool { caller.role >= Int(Role.moderator) }

// ## Accounts

pub type Accounts {}

Accounts is tables.OfMember {
  name = "account"
  member_column = "id"
}

pub fn accounts_for(moderator: Moderator) -> sql.Writable<Accounts, sql.Everyone> {
  Accounts.whole().for_staff(moderator)
}

pub fn own_account(caller: SignedIn<Bearer>) -> sql.Writable<Accounts> {
  Accounts.writable(caller.owner())
}

// ## The network, which anyone may read and only moderators may change

pub type Places {}
Places is tables.Shared { name = "place" }

pub fn places() -> sql.Rows<Places> { Places.rows().read_only() }

pub fn places_for(_: Moderator) -> sql.Writable<Places, sql.Everyone> { Places.rows() }

pub type Links {}
Links is tables.Shared { name = "link" }

pub fn links() -> sql.Rows<Links> { Links.rows().read_only() }

pub fn links_for(_: Moderator) -> sql.Writable<Links, sql.Everyone> { Links.rows() }

// ## Closures, which anyone may read

pub type Closures {}

Closures is tables.Shared {
  name = "closure"
  fixed = ["link_id", "operator_id"]
}

pub fn closures() -> sql.Rows<Closures> { Closures.rows().read_only() }

pub fn own_closures(operator: Operator) -> sql.Writable<Closures, sql.Everyone> {
  Closures.rows().restrict_to("operator_id = {account_id(operator.caller)}")
}

// A moderator may step in for any operator.
pub fn closures_run_by(operator: Operator) -> sql.Writable<Closures, sql.Everyone> {
  if is_moderator(operator.caller) { Closures.rows() } else { own_closures(operator) }
}

// ## Reports, which anyone may read, and anyone with an account may make or confirm

pub type Reports {}

Reports is tables.Shared {
  name = "report"
  fixed = ["link_id", "reporter_id"]
}

pub fn reports() -> sql.Rows<Reports> { Reports.rows().read_only() }

pub fn reports_for(_: SignedIn<Bearer>) -> sql.Writable<Reports, sql.Everyone> { Reports.rows() }

// ## All-clears, of which each operator's latest is kept for each link

pub type AllClears {}

AllClears is tables.Shared {
  name = "all_clear"
  fixed = ["link_id", "operator_id"]
}

pub fn all_clears() -> sql.Rows<AllClears> { AllClears.rows().read_only() }

pub fn all_clears_for(_: Operator) -> sql.Writable<AllClears, sql.Everyone> { AllClears.rows() }

// ## Saved trips, each of which is one traveler's

pub type Trips {}

Trips is tables.OfMember {
  name = "trip"
  member_column = "traveler_id"
  fixed = [
    "max_slope_percent", "max_curb_mm", "min_width_mm", "arrives_by", "max_minutes", "not_before",
  ]
}

pub type Legs {}

Legs is tables.OfParent {
  Parent = Trips
  name = "trip_leg"
  parent_column = "trip_id"
}

pub fn own_trips(traveler: Traveler) -> sql.Writable<Trips> {
  Trips.writable(traveler.caller.owner())
}

pub fn own_legs(traveler: Traveler) -> sql.Writable<Legs, sql.Children> {
  Legs.under(Trips.as_parents(traveler.caller.owner())).writable()
}

// A moderator may not read other people's trips, so this hands out no rows.
pub fn delete_trips_of(edit tx: Tx, moderator: Moderator, traveler_id: Int) {
  tx.execute("delete from {Trips.whole().for_staff(moderator)} where traveler_id = {traveler_id}")
}

// Some trips and their legs, without the columns that tell whose they are.
pub data TripRows { trips: sql.Rows<TripRow>, legs: sql.Rows<LegOfTrip> }

pub fn own_trip_rows(traveler: Traveler) -> TripRows {
  TripRows {
    trips: "select * from {own_trips(traveler)}",
    legs: "select * from {own_legs(traveler)}",
  }
}

// The trips among which the caller may look for those that a closure breaks: everyone's if they run
// the closure, and otherwise their own. package.stet lets only broken_trips.stet call this.
pub fn trip_rows_for_closure(asker: Traveler, closure_operator_id: Int) -> TripRows {
  if not is_moderator(asker.caller) and account_id(asker.caller) != closure_operator_id {
    return own_trip_rows(asker)
  }

  TripRows {
    trips: Trips.whole().any_owner_read("true"),
    legs: Legs.whole(Trips.whole()).any_owner_read("true"),
  }
}
