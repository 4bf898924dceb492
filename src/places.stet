// The places that links join, and that routes start and end at.
import json { Json }
import sql { Row }
import server/db
import server/http { Anyone }
import server/verbs { Verbs }
import ./access

pub fn add_routes(edit router: http.Router<Text>) { router.read("GET /places", list_places) }

data Place is Json, Row { id: Int, name: Text }
data PlaceList is Json { items: List<Place> }

fn list_places(_: Anyone) -> PlaceList {
  PlaceList { items: db.all<Place>("select * from {access.places()} order by id") }
}
