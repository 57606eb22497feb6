// One version of an order, as it's stored.
import format { Flat }
import json { Json }
import sql { Row }
import server/db { Tx }
import ./access { Scope }
import ./billing { Prices }
import ./production { Needs, WastePercent }
import ./tolerance { Copies, Need }

// It has its own copy of the product's terms, which outlasts the price list.
pub data Version is Row {
  id: Int,
  order_id: Int,
  name: Text,
  product: Text,
  prices: Prices,
  waste_percent: WastePercent,
}

// What one address needs of a version, and its share of the copies so far.
pub data Delivery is Json, Row { id: Int, address: Text, need: Flat<Need>, allotted: Copies }

pub fn of_order(edit tx: Tx, scope: Scope, order_id: Int) -> List<Version> {
  tx.all<Version>("select * from {scope.versions()} where order_id = {order_id} order by id")
}

// They're in the order that the customer listed them.
pub fn Version.deliveries(self, edit tx: Tx, scope: Scope) -> List<Delivery> {
  tx.all<Delivery>("select * from {scope.deliveries()} where version_id = {@id} order by position")
}
