// Technicians record the parts that go on and off their vans.
import error
import json { Json }
import server/db { Page, Tx }
import server/http { Created }
import server/verbs { Verbs }
import ./access
import ./callers { Employee }
import ./catalog
import ./depots
import ./fields { Paging, PartList, max_quantity }
import ./ledger { Movement, Transfer }
import ./stock { Kit, Level, Stock, TooFewOf }
import ./vans

pub fn add_routes(edit router: callers.Router) {
  router.query("GET /vans/:id/stock", show_stock)
  router.query("GET /vans/:id/movements", list_movements)
  router.change("POST /vans/:id/loads", load)
  router.change("POST /vans/:id/unloads", unload)
  router.change("POST /vans/:id/handoffs", hand_off)
  router.change("POST /vans/:id/counts", count_parts)
}

data LevelView is Json { on_hand: Int, held: Int, free: Int, short: Int }
data StockView is Json { parts: Map<Text, LevelView> }

fn view(level: Level) -> LevelView {
  LevelView { on_hand: level.on_hand, held: level.held, free: level.free(), short: level.short() }
}

fn show_stock(caller: Employee, edit tx: Tx, id: Int) -> StockView {
  vans.check_reach(edit tx, caller, id)
  levels = ledger.stock_of(edit tx, id).levels
  StockView { parts: Map.of_pairs(levels.map((part, level) => (part, view(level)))) }
}

fn list_movements(caller: Employee, edit tx: Tx, id: Int, paging: Paging) -> Page<Movement> {
  vans.check_reach(edit tx, caller, id)
  rows = access.movements().where_any(["from_van_id = {id}", "to_van_id = {id}"])
  tx.page<Movement>(rows, "id desc", paging.page())
}

pub data Recorded is Json { movements: List<Movement> }

pub fn not_free(too_few: TooFewOf) -> error.Error {
  refusal = error.conflict("the van can only spare {too_few.available}", code: "not_free")
  catalog.about_part(refusal, too_few.part)
}

// Saves the `stocks` that a transfer has changed, by van id, and records its `parts`.
fn save_transfer(
  edit tx: Tx,
  caller: Employee,
  transfer: Transfer,
  parts: Kit,
  stocks: [(Int, Stock)],
) -> Created<Recorded> {
  ledger.save_stock(edit tx, stocks, parts.keys())
  Created(Recorded { movements: ledger.record(edit tx, :employee(caller), transfer, parts) })
}

// It has no depot if the parts came from a supplier, or went back to one.
data Delivery is Json { depot_id: Int? = none, parts: PartList }

// Checks the van, the depot and the parts, in that order, and returns the van's stock.
fn begin_delivery(edit tx: Tx, caller: Employee, van_id: Int, delivery: Delivery) -> Stock {
  vans.check_reach(edit tx, caller, van_id)
  if delivery.depot_id is some(depot_id) { depots.check_exists(edit tx, depot_id) }
  catalog.check_parts(edit tx, delivery.parts.keys())
  ledger.stock_of(edit tx, van_id)
}

fn load(caller: Employee, edit tx: Tx, id: Int, delivery: Delivery) -> Created<Recorded> {
  var van_stock = begin_delivery(edit tx, caller, id, delivery)
  van_stock.receive(delivery.parts)

  transfer = Transfer { kind: :load, to_van_id: id, depot_id: delivery.depot_id }
  save_transfer(edit tx, caller, transfer, delivery.parts, [(id, van_stock)])
}

fn unload(caller: Employee, edit tx: Tx, id: Int, delivery: Delivery) -> Created<Recorded> {
  var van_stock = begin_delivery(edit tx, caller, id, delivery)
  van_stock.give(delivery.parts) catch too_few { fail not_free(too_few) }

  transfer = Transfer { kind: :unload, from_van_id: id, depot_id: delivery.depot_id }
  save_transfer(edit tx, caller, transfer, delivery.parts, [(id, van_stock)])
}

data Handoff is Json { to_van_id: Int, parts: PartList }

// The giver records it, so that nobody can take parts from another's van. Each part is one
// movement, which counts for both vans.
fn hand_off(caller: Employee, edit tx: Tx, id: Int, handoff: Handoff) -> Created<Recorded> {
  vans.check_reach(edit tx, caller, id)
  if handoff.to_van_id == id or not access.van_exists(edit tx, handoff.to_van_id) {
    fail error.with_field(error.bad_request("isn't another van"), "to_van_id")
  }

  catalog.check_parts(edit tx, handoff.parts.keys())

  var giver = ledger.stock_of(edit tx, id), taker = ledger.stock_of(edit tx, handoff.to_van_id)
  giver.hand_over(edit taker, handoff.parts) catch too_few { fail not_free(too_few) }

  transfer = Transfer { kind: :handoff, from_van_id: id, to_van_id: handoff.to_van_id }
  save_transfer(edit tx, caller, transfer, handoff.parts, [(id, giver), (handoff.to_van_id, taker)])
}

type Counted = Int where 0 <= it <= max_quantity
data StockCount is Json { parts: Map<Text, Counted> }

// Brings the records into line with what's really on the van, for the parts that were counted. It's
// the one movement that can take away a held part, so only the office records it.
fn count_parts(caller: Employee, edit tx: Tx, id: Int, count: StockCount) -> Created<Recorded> {
  if caller.staff is none { fail error.forbidden("only the office can record a count") }
  vans.check_reach(edit tx, caller, id)
  catalog.check_parts(edit tx, count.parts.keys())

  var van_stock = ledger.stock_of(edit tx, id), found: Kit = Map(), lost: Kit = Map()
  for part, counted in count.parts {
    edit level = van_stock.entry(part)
    if counted > level.on_hand { found[part] = counted - level.on_hand }
    if counted < level.on_hand { lost[part] = level.on_hand - counted }
    level.on_hand = counted
  }

  ledger.save_stock(edit tx, [(id, van_stock)], found.keys() + lost.keys())
  gains = ledger.record(edit tx, :employee(caller), Transfer { kind: :found, to_van_id: id }, found)
  losses =
    ledger.record(edit tx, :employee(caller), Transfer { kind: :lost, from_van_id: id }, lost)
  Created(Recorded { movements: gains + losses })
}
