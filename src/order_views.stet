// Customers and staff look at orders.
import error
import format { Flat }
import json { Json }
import server/db { Page, Tx }
import server/http { MaybeStaff }
import server/owned
import server/verbs { Verbs }
import ./access { Bearer, Scope }
import ./billing { Prices }
import ./orders { Order, Status }
import ./versions { Batch, Delivery, Version }

pub fn add_routes(edit router: http.Router<Bearer>) {
  router.read("GET /orders", list_orders)
  router.query("GET /orders/:id", show_order)
}

data Filter is http.Query { status: Status? = none }

fn list_orders(user: MaybeStaff<Bearer>, filter: Filter, paging: owned.Wanted<100>) -> Page<Order> {
  var rows = access.scope_of(user).orders()
  if filter.status is some(status) { rows = rows.where("status = {status}") }
  db.page<Order>(rows, "id", paging.page())
}

pub data OrderView is Json { order: Flat<Order>, versions: List<VersionView> }

pub data VersionView is Json {
  name: Text,
  product: Text,
  prices: Flat<Prices>,
  deliveries: List<Delivery>,
  batches: List<Batch>,
}

fn show_order(user: MaybeStaff<Bearer>, edit tx: Tx, id: Int) -> OrderView {
  error.found(find_view(edit tx, access.scope_of(user), id))
}

pub fn find_view(edit tx: Tx, scope: Scope, id: Int) -> OrderView? {
  order = try tx.find<Order>(scope.orders(), id)
  views = versions.of_order(edit tx, scope, id).map(version => view(edit tx, scope, version))
  OrderView { order: Flat(order), versions: views }
}

fn view(edit tx: Tx, scope: Scope, version: Version) -> VersionView {
  VersionView {
    name: version.name,
    product: version.product,
    prices: Flat(version.prices),
    deliveries: version.deliveries(edit tx, scope),
    batches: version.batches(edit tx, scope),
  }
}
