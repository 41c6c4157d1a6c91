// Saves and reads the movements of parts, and the stock that's derived from them. The stock table
// only spares reads from adding up years of movements. The database refuses any commit that leaves
// it different from their sum, so a change has to call both `save_stock` and `record`.
import json { Json }
import sql { Row }
import server/db { Tx }
import server/row_ids { Id }
import ./access { Employee, Movements }
import ./stock { Count, Kit, Level, Stock }

// `found` and `lost` are the differences that a count turns up.
pub type Kind = load | unload | handoff | fit | removal | found | lost
pub Kind is Json
pub Kind is Row

// Where some parts came from, and where they went.
pub data Transfer {
  kind: Kind,
  from_van_id: Int? = none,
  to_van_id: Int? = none,
  depot_id: Int? = none,
  job_id: Int? = none,
}

pub data Movement is Json, Row {
  id: Id<Movements>,
  kind: Kind,
  part: Text,
  quantity: Int,
  from_van_id: Int?,
  to_van_id: Int?,
  depot_id: Int?,
  job_id: Int?,
  recorded_by: Int,
  recorded_at: Moment,
}

// Adds a movement for each part in `parts`.
pub fn record(edit tx: Tx, caller: Employee, transfer: Transfer, parts: Kit) -> List<Movement> {
  tx.execute_all<Movement>("""
    insert into {access.movements()}
      (kind, part, quantity, from_van_id, to_van_id, depot_id, job_id, recorded_by)
    select {transfer.kind}, moved.part, moved.quantity, {transfer.from_van_id}::bigint,
      {transfer.to_van_id}::bigint, {transfer.depot_id}::bigint, {transfer.job_id}::bigint,
      {access.account_id(caller)}
    from unnest({parts.keys()}::text[], {parts.values()}::bigint[]) as moved (part, quantity)
    returning *
    """)
}

data LevelRow is Row { part: Text, on_hand: Count, held: Count }

pub fn stock_of(edit tx: Tx, van_id: Int) -> Stock {
  rows = tx.all<LevelRow>("""
    select part, sum(on_hand)::bigint as on_hand, sum(held)::bigint as held
    from (
      select part, on_hand, 0 as held from {access.stock()} where van_id = {van_id} and on_hand > 0
      union all
      select part, 0, held from {access.holds()} where van_id = {van_id} and held > 0) amounts
    group by part order by part
    """)
  Stock { levels: Map.of(rows, row => (row.part, Level { on_hand: row.on_hand, held: row.held })) }
}

data StockRow is Row { van_id: Int, part: Text, on_hand: Count }

// Saves how many of each of `parts` the van has on hand.
pub fn save_stock(edit tx: Tx, van_id: Int, stock: Stock, parts: [Text]) {
  rows = parts.map(part => StockRow { van_id, part, on_hand: stock.level(part).on_hand })
  _ = tx.insert_all(access.stock(), rows, "(van_id, part) do update set on_hand = excluded.on_hand")
}
