// Reads what the planner needs to know of the network.
import server/db { Tx }
import server/row
import ./links
import ./routing/passage { Passage }

// Every copy of the server goes by the database's clock, so they agree on which event is newer.
pub fn now(edit tx: Tx) -> Moment { row.required(tx.one<Moment>("select now()")) }

pub fn passages(edit tx: Tx) -> List<Passage> {
  links.all(edit tx).map(stored => Passage { link_id: stored.id, link: stored.link })
}
