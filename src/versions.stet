// One version of an order, as it's stored.
import format { Flat }
import json { Json }
import sql { Row }
import server/db { Tx }
import ./access { Scope }
import ./billing { Prices }
import ./production { Needs, WastePercent }
import ./tolerance { Copies, Need }

// It has its own copy of the product's terms, which outlasts the price list.
pub data Version is Row {
  id: Int,
  order_id: Int,
  name: Text,
  product: Text,
  prices: Prices,
  waste_percent: WastePercent,
}

// What one address needs of a version, and its share of the copies so far.
pub data Delivery is Json, Row { id: Int, address: Text, need: Flat<Need>, allotted: Copies }

pub type Stage = waiting | printed | bound
pub Stage is Json
pub Stage is Row

// One trip through the press and the bindery. `printed` and `bound` are the good copies after each.
pub data Batch is Json, Row {
  id: Int,
  version_id: Int,
  is_reprint: Bool,
  stage: Stage,
  planned: Copies,
  printed: Copies?,
  bound: Copies?,
}

pub fn of_order(edit tx: Tx, scope: Scope, order_id: Int) -> List<Version> {
  tx.all<Version>("select * from {scope.versions()} where order_id = {order_id} order by id")
}

// They're in the order that the customer listed them.
pub fn Version.deliveries(self, edit tx: Tx, scope: Scope) -> List<Delivery> {
  tx.all<Delivery>("select * from {scope.deliveries()} where version_id = {@id} order by position")
}

pub fn Version.batches(self, edit tx: Tx, scope: Scope) -> List<Batch> {
  tx.all<Batch>("select * from {scope.batches()} where version_id = {@id} order by id")
}

pub fn raise_batch(edit tx: Tx, scope: Scope, version_id: Int, planned: Copies, is_reprint: Bool) {
  batches = scope.batches().under_parent(version_id)
  tx.execute("insert into {batches} (planned, is_reprint) values ({planned}, {is_reprint})")
}
