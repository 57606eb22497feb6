// The packers' list of the copies that are allotted and haven't been shipped.
import json { Json }
import sql { Row }
import server/db { Page }
import server/http
import server/owned
import server/verbs { Verbs }
import ./access { Bearer, Operator }

pub fn add_routes(edit router: http.Router<Bearer>) { router.read("GET /packing", list_parcels) }

data Parcel is Json, Row {
  delivery_id: Int,
  order_id: Int,
  title: Text,
  version: Text,
  address: Text,
  is_exact: Bool,
  to_ship: Int,
}

data Filter is http.Query { order_id: Int? = none }

fn list_parcels(operator: Operator, filter: Filter, paging: owned.Wanted<100>) -> Page<Parcel> {
  scope = operator.scope()
  var rows: sql.Rows<Parcel> = """
    select delivery.id as delivery_id, version.order_id, print_order.title, version.name as version,
      delivery.address, delivery.is_exact, delivery.allotted - delivery.shipped as to_ship
    from {scope.deliveries()}
      join {scope.versions()} on version.id = delivery.version_id
      join {scope.orders()} on print_order.id = version.order_id
    where delivery.shipped < delivery.allotted
    """
  if filter.order_id is some(id) { rows = rows.where("order_id = {id}") }
  db.page<Parcel>(rows, "delivery_id", paging.page())
}
