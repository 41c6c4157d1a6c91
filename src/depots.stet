// The depots, and which parts each carries. Their stock isn't counted.
import error
import json { Json }
import sql { Row }
import server/db { Page, Tx }
import server/http { Created }
import server/row
import server/verbs { Verbs }
import ./access
import ./callers { Employee, Manager }
import ./catalog
import ./fields { Added, Code, Name, Paging }
import ./pickups { Supply }
import ./places { Latitude, Longitude, Position }
import ./shelves { Shelf }
import ./stops { Source }

pub fn add_routes(edit router: callers.Router) {
  router.read("GET /depots", list_depots)
  router.query("GET /depots/:id", show_depot)

  // A depot may carry the whole catalog.
  router.with(http.Options { max_body: 1 << 20 }, group => {
    group.change("POST /depots", add_depot)
    group.change("PUT /depots/:id", replace_depot)
  })
}

data Summary is Json, Row { id: Int, name: Text, latitude: F64, longitude: F64 }
data Depot is Json, Row { id: Int, name: Text, latitude: F64, longitude: F64, parts: List<Text> }

fn list_depots(_: Employee, paging: Paging) -> Page<Summary> {
  db.page<Summary>(access.depots(), "id", paging.page())
}

fn show_depot(_: Employee, edit tx: Tx, id: Int) -> Depot {
  error.found(tx.find<Depot>(access.depots(), id))
}

pub fn check_exists(edit tx: Tx, id: Int) {
  found = tx.one<Int>("select id from {access.depots()} where id = {id}")
  _ = error.check_field("depot_id", found, "isn't a depot")
}

data Location is Row { id: Int, position: Position }
data Site is Row { id: Int, name: Text, position: Position, parts: List<Text> }

// The longest list that a depot can be given takes some 10 MB once it's read.
const lists_at_once = 10

// The depots within `reach` of `center`, oldest first, as places to pick up the `needed` parts.
pub fn sources(edit tx: Tx, center: Position, reach: Int, needed: [Text]) -> List<Source> {
  near = tx.all<Location>("select id, latitude, longitude from {access.depots()} order by id")
    .filter(depot => depot.position.meters_to(center) <= reach)
    .map(depot => depot.id)

  codes = Frozen.of(Set.of(needed))
  var found = List<Source>()
  for ids in near.chunks(lists_at_once) {
    for site in tx.all<Site>("select * from {access.depots()} where id = any({ids}) order by id") {
      supply = Supply.depot(Shelf(codes, site.parts))
      found.push(Source { id: site.id, name: site.name, position: site.position, supply })
    }
  }

  found
}

data Details is Json { name: Name, latitude: Latitude, longitude: Longitude, parts: List<Code> }

fn carried_parts(edit tx: Tx, details: Details) -> List<Text> {
  var parts: List<Text> = details.parts.map(part => Text(part))
  parts.sort()
  parts.dedup()
  catalog.check_parts(edit tx, parts)
  parts
}

fn add_depot(manager: Manager, edit tx: Tx, new: Details) -> Created<Added> {
  parts = carried_parts(edit tx, new)
  Created(row.required(tx.execute_one<Added>("""
    insert into {access.managed_depots(manager)} (name, latitude, longitude, parts)
    values ({new.name}, {new.latitude}, {new.longitude}, {parts}::text[])
    returning *
    """)))
}

fn replace_depot(manager: Manager, edit tx: Tx, id: Int, new: Details) {
  parts = carried_parts(edit tx, new)
  tx.must_change("""
    update {access.managed_depots(manager)}
    set name = {new.name}, latitude = {new.latitude}, longitude = {new.longitude},
      parts = {parts}::text[]
    where id = {id}
    """)
}
