// One version of an order, as it's stored.
import error
import format { Flat }
import json { Json }
import sql { Row }
import server/db { Tx }
import server/row
import ./access { Scope }
import ./billing { Prices }
import ./production { Needs, WastePercent }
import ./tolerance { Copies, Need }

// It has its own copy of the product's terms, which outlasts the price list.
pub data Version is Row {
  id: Int,
  order_id: Int,
  name: Text,
  product: Text,
  prices: Prices,
  waste_percent: WastePercent,
}

// What one address needs of a version, and its share of the copies so far.
pub data Delivery is Json, Row { id: Int, address: Text, need: Flat<Need>, allotted: Copies }

// A waiting reprint is withdrawn when its version is settled and no address is short. That may
// follow a correction, a change of tolerance, a shipment that's replaced or removed, or taking back
// the reprint's own count.
pub type Stage = waiting | printed | bound | withdrawn
pub Stage is Json
pub Stage is Row

// One trip through the press and the bindery. `printed` and `bound` are the good copies after each.
pub data Batch is Json, Row {
  id: Int,
  version_id: Int,
  is_reprint: Bool,
  stage: Stage,
  planned: Copies,
  printed: Copies?,
  bound: Copies?,
}

pub fn Batch.is_open(self) -> Bool { @stage is :waiting | :printed }

// Changes write a version's deliveries in different orders, so each locks the version first, by a
// `lock_by_` function, or they could deadlock. That goes for binding a batch, correcting or taking
// back its count, recording, replacing or removing a shipment, changing the tolerance and canceling
// the version.
pub fn lock_by_batch(edit tx: Tx, scope: Scope, batch: Batch) -> Version {
  row.required(tx.find_for_update<Version>(scope.versions(), batch.version_id))
}

pub fn of_order(edit tx: Tx, scope: Scope, order_id: Int) -> List<Version> {
  tx.all<Version>("select * from {scope.versions()} where order_id = {order_id} order by id")
}

pub fn lock_by_order(edit tx: Tx, scope: Scope, order_id: Int) -> List<Version> {
  tx.all<Version>(
    "select * from {scope.versions()} where order_id = {order_id} order by id for no key update"
  )
}

// Returns the order's versions that have any of these deliveries.
pub fn lock_by_deliveries(edit tx: Tx, scope: Scope, order_id: Int, ids: [Int]) -> List<Version> {
  tx.all<Version>("""
    select * from {scope.versions()}
    where order_id = {order_id}
      and id in (select delivery.version_id from {scope.deliveries()} where delivery.id = any({ids}))
    order by id for no key update
    """)
}

// They're in the order that the customer listed them.
pub fn Version.deliveries(self, edit tx: Tx, scope: Scope) -> List<Delivery> {
  tx.all<Delivery>("select * from {scope.deliveries()} where version_id = {@id} order by position")
}

pub fn Version.batches(self, edit tx: Tx, scope: Scope) -> List<Batch> {
  tx.all<Batch>("select * from {scope.batches()} where version_id = {@id} order by id")
}

pub fn raise_batch(
  edit tx: Tx,
  scope: Scope,
  version_id: Int,
  planned: Copies,
  is_reprint: Bool,
) -> Batch {
  added = tx.execute_one<Batch>("""
    insert into {scope.batches().under_parent(version_id)} (planned, is_reprint)
    values ({planned}, {is_reprint})
    returning *
    """)
  row.required(added)
}

pub fn needs_of(deliveries: [Delivery]) -> Needs { deliveries.map(delivery => delivery.need.value) }

// Only bound copies count.
pub fn good_copies(batches: [Batch]) -> Copies {
  Copies.of(batches.sum(batch => batch.bound else 0))
    else fail error.conflict("A version can't have over a billion copies.", code: "too_many_copies")
}
