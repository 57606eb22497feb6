// Operators record what has left the shop. The database adds each line to its delivery's `shipped`.
import error
import format { Flat }
import json { Json }
import sql { Row }
import server/db { Page, Tx }
import server/http { Created, MaybeStaff }
import server/owned
import server/row
import server/verbs { Verbs }
import ./access { Bearer, Office, Operator, Scope }
import ./orders { Order }
import ./settlement
import ./shipping { Change }
import ./versions { Delivery }

pub fn add_routes(edit router: http.Router<Bearer>) {
  router.query("GET /orders/:id/shipments", list_shipments)
  router.change("POST /orders/:id/shipments", record)
  router.change("DELETE /shipments/:id", remove)
}

type LineCopies = Int where it >= 1
data Line is Json, Row { delivery_id: Int, copies: LineCopies }
data Heading is Json, Row { id: Int, order_id: Int, shipped_at: Moment }
data Shipment is Json { heading: Flat<Heading>, lines: List<Line> }

// `position` keeps a shipment's lines in the order that they were given.
data LineRow is Row { shipment_id: Int, position: Int, line: Line }

fn list_shipments(
  user: MaybeStaff<Bearer>,
  edit tx: Tx,
  id: Int,
  paging: owned.Wanted<100>,
) -> Page<Shipment> {
  scope = access.scope_of(user)
  _ = error.found(tx.find<Order>(scope.orders(), id))
  page = tx.page<Heading>(scope.shipments().where("order_id = {id}"), "id", paging.page())
  items = page.items.map(heading => Shipment {
    heading: Flat(heading),
    lines: lines_of(edit tx, scope, heading.id),
  })

  Page { items, next: page.next }
}

fn lines_of(edit tx: Tx, scope: Scope, id: Int) -> List<Line> {
  tx.all<Line>(
    "select delivery_id, copies from {scope.shipment_lines()} where shipment_id = {id} order by position"
  )
}

type NewLines = List<Line> where 1 <= it.size <= 500
data NewShipment is Json { lines: NewLines }

// Copies that are within the shares change none of them, so there's nothing to settle.
fn record(operator: Operator, edit tx: Tx, id: Int, new: NewShipment) -> Created<Shipment> {
  scope = operator.scope()
  _ = error.found(tx.find<Order>(scope.orders(), id))
  change: Change = Map.of(new.lines, line => (line.delivery_id, Int(line.copies)))
  if change.size < new.lines.size {
    fail error.bad_request("A delivery is listed twice.", code: "duplicate_delivery")
  }

  touched = versions.lock_by_deliveries(edit tx, scope, id, change.keys())
    .map(version => version.deliveries(edit tx, scope))
  if touched.sum(deliveries => deliveries.count(to => change.has(to.id))) < change.size {
    fail error.bad_request("A delivery isn't in that order.", code: "unknown_delivery")
  }

  check_change(touched, change)

  added = tx.execute_one<Heading>(
    "insert into {scope.shipments().under_parent(id)} (shipped_at) values (now()) returning *"
  )
  heading = row.required(added)
  rows = List.filled_by(new.lines.size, position => {
    LineRow { shipment_id: heading.id, position, line: new.lines[position] }
  })

  _ = tx.insert_all(scope.shipment_lines().under_parent(id), rows)
  Created(Shipment { heading: Flat(heading), lines: new.lines })
}

// This frees copies for the other addresses but keeps their total, so it's safe after invoicing.
fn remove(office: Office, edit tx: Tx, id: Int) {
  scope = office.scope()
  heading = error.found(tx.find<Heading>(scope.shipments(), id))
  change: Change = Map.of(lines_of(edit tx, scope, id), line => (line.delivery_id, -line.copies))
  touched = versions.lock_by_deliveries(edit tx, scope, heading.order_id, change.keys())
  check_change(touched.map(version => version.deliveries(edit tx, scope)), change)

  tx.execute("delete from {scope.shipment_lines()} where shipment_id = {id}")
  tx.execute("delete from {scope.shipments()} where id = {id}")
  for version in touched { _ = settlement.settle(edit tx, scope, version) }
}

fn check_change(touched: [List<Delivery>], change: Change) {
  match shipping.refusal(touched, change) {
    none => {}
    some(:not_allotted) =>
      fail error.conflict("That's more than an address is allotted.", code: "not_allotted")
    some(:exact_first) =>
      fail error.conflict("Exact addresses are shipped in full first.", code: "exact_first")
  }
}
