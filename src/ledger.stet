// Saves and reads the movements of parts, and the stock that's derived from them. The stock table
// only spares reads from adding up years of movements. The database refuses any commit that leaves
// it different from their sum, so a change has to call both `save_stock` and `record`.
import json { Json }
import sql { Row }
import server/db { Tx }
import server/row_ids { Id }
import ./access { Movements }
import ./callers { Actor }
import ./stock { Count, Kit, Level, Stock }

// `found` and `lost` are the differences that a count turns up.
pub type Kind = load | unload | handoff | fit | removal | found | lost
pub Kind is Json
pub Kind is Row

// Where some parts came from, and where they went.
pub data Transfer {
  kind: Kind,
  from_van_id: Int? = none,
  to_van_id: Int? = none,
  depot_id: Int? = none,
  job_id: Int? = none,
}

// A handoff is the giver's act, and any other transfer has just one van.
pub spec fn Transfer.acting_van(self) -> Int? { @from_van_id else @to_van_id }

pub data Movement is Json, Row {
  id: Id<Movements>,
  kind: Kind,
  part: Text,
  quantity: Int,
  from_van_id: Int?,
  to_van_id: Int?,
  depot_id: Int?,
  job_id: Int?,
  recorded_by: Int,
  recorded_at: Moment,
}

// Adds a movement for each part in `parts`.
pub fn record(edit tx: Tx, actor: Actor, transfer: Transfer, parts: Kit) -> List<Movement> {
  tx.execute_all<Movement>("""
    insert into {access.new_movements()}
      (kind, part, quantity, from_van_id, to_van_id, depot_id, job_id, recorded_by)
    select {transfer.kind}, moved.part, moved.quantity, {transfer.from_van_id}::bigint,
      {transfer.to_van_id}::bigint, {transfer.depot_id}::bigint, {transfer.job_id}::bigint,
      {callers.account_id(actor)}
    from unnest({parts.keys()}::text[], {parts.values()}::bigint[]) as moved (part, quantity)
    returning *
    """)
}

data LevelRow is Row { van_id: Int, part: Text, on_hand: Count, held: Count }

// Reads just `parts`, if they're given. A van is left out if it has none of them on hand or held.
pub fn stocks_of(edit tx: Tx, van_ids: [Int], parts: List<Text>? = none) -> Map<Int, Stock> {
  is_wanted: sql.Fragment<LevelRow> = if parts is some(codes) {
    "part = any({codes})"
  } else {
    "true"
  }

  rows = tx.all<LevelRow>("""
    select van_id, part, sum(on_hand)::bigint as on_hand, sum(held)::bigint as held
    from (
      select van_id, part, on_hand, 0 as held from {access.stock()} where on_hand > 0
      union all
      select van_id, part, 0, held from {access.holds()} where held > 0) amounts
    where van_id = any({van_ids}) and {is_wanted}
    group by van_id, part order by van_id, part
    """)

  var stocks = Map<Int, Stock>()
  for row in rows {
    edit van_stock = stocks.get_or_insert(row.van_id, Stock {})
    van_stock.levels[row.part] = Level { on_hand: row.on_hand, held: row.held }
  }

  stocks
}

pub fn stock_of(edit tx: Tx, van_id: Int) -> Stock {
  stocks_of(edit tx, [van_id]).get(van_id) else Stock {}
}

data StockRow is Row { van_id: Int, part: Text, on_hand: Count }

// Saves how many of each of `parts` these vans have on hand. A change passes all of its vans in one
// call, which locks their rows in a fixed order, so that two changes can't wait for each other.
pub fn save_stock(edit tx: Tx, stocks: [(Int, Stock)], parts: [Text]) {
  var rows = stocks.flat_map(((van_id, stock)) => {
    parts.map(part => StockRow { van_id, part, on_hand: stock.level(part).on_hand })
  })

  rows.sort_by(row => (row.van_id, row.part[..]))
  _ = tx.insert_all(access.stock(), rows, "(van_id, part) do update set on_hand = excluded.on_hand")
}
