// The office's list of the destinations that are still short.
import json { Json }
import sql { Row }
import server/db { Page }
import server/http
import server/owned
import server/verbs { Verbs }
import ./access { Bearer, Office }

pub fn add_routes(edit router: http.Router<Bearer>) {
  router.read("GET /shortages", list_shortages)
}

data Shortage is Json, Row {
  delivery_id: Int,
  order_id: Int,
  customer: Text,
  title: Text,
  version: Text,
  address: Text,
  is_exact: Bool,
  ordered: Int,
  allotted: Int,
  short: Int,     // How many more it needs before it's within the tolerance.
  batch_id: Int,  // The batch that's on its way.
  awaits_reprint: Bool,
}

data Filter is http.Query { order_id: Int? = none, awaits_reprint: Bool? = none }

// The database keeps one batch open for every version that's short, so the join loses nothing.
fn list_shortages(office: Office, filter: Filter, paging: owned.Wanted<100>) -> Page<Shortage> {
  scope = office.scope()
  var rows: sql.Rows<Shortage> = """
    select delivery.id as delivery_id, version.order_id, account.name as customer,
      print_order.title, version.name as version, delivery.address, delivery.is_exact,
      delivery.ordered, delivery.allotted, delivery.least - delivery.allotted as short,
      batch.id as batch_id, batch.is_reprint as awaits_reprint
    from {scope.deliveries()}
      join {scope.versions()} on version.id = delivery.version_id
      join {scope.batches()} on batch.version_id = version.id
      join {scope.orders()} on print_order.id = version.order_id
      join {office.accounts()} on account.id = print_order.customer_id
    where delivery.allotted < delivery.least and batch.stage in ('waiting', 'printed')
    """
  if filter.order_id is some(id) { rows = rows.where("order_id = {id}") }
  if filter.awaits_reprint is some(awaits) { rows = rows.where("awaits_reprint = {awaits}") }
  db.page<Shortage>(rows, "delivery_id", paging.page())
}
