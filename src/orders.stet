// An order, as it's stored.
import error
import format { Flat }
import json { Json }
import sql { Row }
import server/db { Tx }
import ./access { Scope }
import ./tolerance { Tolerance }

pub type Status = in_production | complete | invoiced
pub Status is Json
pub Status is Row

pub data Order is Json, Row {
  id: Int,
  customer_id: Int,
  title: Text,
  status: Status,
  tolerance: Flat<Tolerance>,
  placed_at: Moment,
}

// For a change that's refused once the order has been invoiced.
pub fn find_uninvoiced(edit tx: Tx, scope: Scope, id: Int) -> Order {
  order = error.found(tx.find<Order>(scope.orders(), id))
  if order.status == :invoiced {
    fail error.conflict("That order's invoice has been issued.", code: "already_invoiced")
  }

  order
}
