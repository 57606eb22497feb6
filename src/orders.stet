// An order, as it's stored.
import error
import format { Flat }
import json { Json }
import sql { Row }
import ./tolerance { Tolerance }

pub type Status = in_production | complete | invoiced
pub Status is Json
pub Status is Row

pub data Order is Json, Row {
  id: Int,
  customer_id: Int,
  title: Text,
  status: Status,
  tolerance: Flat<Tolerance>,
  placed_at: Moment,
}

pub fn already_invoiced() -> error.Error {
  error.conflict("That order's invoice has been issued.", code: "already_invoiced")
}
