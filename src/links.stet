// The sidewalks, ramps and elevators that moderators maintain.
import error
import format { Flat }
import json { Json }
import sql { Row }
import server/db { Tx }
import server/http { Anyone, Created }
import server/row
import server/verbs { Verbs }
import ./access { Bearer, Moderator }
import ./places
import ./replies { Added, Items }
import ./routing/network { Link }

pub fn add_routes(edit router: http.Router<Bearer>) {
  router.query("GET /links", list_links)
  router.query("GET /links/:id", show_link)
  router.change("POST /links", add_link)
  router.change("PUT /links/:id", replace_link)
  router.change("DELETE /links/:id", remove_link)
}

// Each search for a route reads the whole network.
const max_links = 3_000

pub data StoredLink is Row { id: Int, link: Link }
data LinkView is Json { id: Int, link: Flat<Link> }

fn StoredLink.view(self) -> LinkView { LinkView { id: @id, link: Flat(copy @link) } }

pub fn all(edit tx: Tx) -> List<StoredLink> {
  tx.all<StoredLink>("select * from {access.links()} order by id")
}

// Fails with 404 if there's no such link.
pub fn find(edit tx: Tx, id: Int) -> StoredLink {
  error.found(tx.find<StoredLink>(access.links(), id))
}

fn list_links(_: Anyone, edit tx: Tx) -> Items<LinkView> {
  Items { items: all(edit tx).map(stored => stored.view()) }
}

fn show_link(_: Anyone, edit tx: Tx, id: Int) -> LinkView { find(edit tx, id).view() }

fn check_ends(edit tx: Tx, link: Link) {
  places.check_exists(edit tx, "from_place", link.from_place)
  places.check_exists(edit tx, "to_place", link.to_place)
  if link.from_place == link.to_place {
    fail replies.invalid("to_place", "has to differ from from_place")
  }
}

fn add_link(moderator: Moderator, edit tx: Tx, link: Link) -> Created<Added> {
  check_ends(edit tx, link)
  links = access.links_for(moderator)
  if row.required(tx.one<Int>("select count(*) from {links}")) >= max_links {
    fail replies.over_quota("the network has all the links that it can hold")
  }

  Created(row.required(tx.execute_one<Added>("""
    insert into {links}
      (name, kind, from_place, to_place, minutes, slope_percent, curb_mm, width_mm, hours)
    values ({link.name}, {link.kind}, {link.from_place}, {link.to_place}, {link.minutes},
      {link.slope_percent}, {link.curb_mm}, {link.width_mm}, {link.hours})
    returning id
    """)))
}

fn replace_link(moderator: Moderator, edit tx: Tx, id: Int, link: Link) {
  before = find(edit tx, id)
  check_ends(edit tx, link)
  tx.save(access.links_for(moderator), before, StoredLink { id, link })
}

fn remove_link(moderator: Moderator, edit tx: Tx, id: Int) {
  tx.must_change("delete from {access.links_for(moderator)} where id = {id}")
}
