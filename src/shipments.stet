// Operators record what has left the shop. The database adds each line to its delivery's `shipped`.
import error
import format { Flat }
import json { Json }
import sql { Row }
import server/db { Page, Tx }
import server/http { Created, MaybeStaff }
import server/owned
import server/row
import server/verbs { Verbs }
import ./access { Bearer, Office, Operator, Scope }
import ./orders { Order }
import ./settlement
import ./shipment_checks { Change }
import ./versions { Version }

pub fn add_routes(edit router: http.Router<Bearer>) {
  router.query("GET /orders/:id/shipments", list_shipments)
  router.change("POST /orders/:id/shipments", record)
  router.change("PUT /shipments/:id", replace_shipment)
  router.change("DELETE /shipments/:id", remove)
}

type LineCopies = Int where it >= 1
data Line is Json, Row { delivery_id: Int, copies: LineCopies }
data Heading is Json, Row { id: Int, order_id: Int, shipped_at: Moment }
data Shipment is Json { heading: Flat<Heading>, lines: List<Line> }

// `position` keeps a shipment's lines in the order that they were given.
data LineRow is Row { shipment_id: Int, position: Int, line: Line }

fn list_shipments(
  user: MaybeStaff<Bearer>,
  edit tx: Tx,
  id: Int,
  paging: owned.Wanted<100>,
) -> Page<Shipment> {
  scope = access.scope_of(user)
  _ = error.found(tx.find<Order>(scope.orders(), id))
  page = tx.page<Heading>(scope.shipments().where("order_id = {id}"), "id", paging.page())
  items = page.items.map(heading => Shipment {
    heading: Flat(heading),
    lines: lines_of(edit tx, scope, heading.id),
  })

  Page { items, next: page.next }
}

fn lines_of(edit tx: Tx, scope: Scope, id: Int) -> List<Line> {
  tx.all<Line>(
    "select delivery_id, copies from {scope.shipment_lines()} where shipment_id = {id} order by position"
  )
}

type NewLines = List<Line> where 1 <= it.size <= 500
data NewShipment is Json { lines: NewLines }

// Copies that are within the shares change none of them, so there's nothing to settle.
fn record(operator: Operator, edit tx: Tx, id: Int, new: NewShipment) -> Created<Shipment> {
  scope = operator.scope()
  _ = error.found(tx.find<Order>(scope.orders(), id))
  _ = lock_and_check(edit tx, scope, id, adding(new.lines))

  added = tx.execute_one<Heading>(
    "insert into {scope.shipments().under_parent(id)} (shipped_at) values (now()) returning *"
  )
  Created(add_lines(edit tx, scope, row.required(added), new.lines))
}

fn replace_shipment(office: Office, edit tx: Tx, id: Int, new: NewShipment) -> Shipment {
  scope = office.scope()
  replaced = replace_lines(edit tx, scope, id, new.lines)

  // This changes nothing, but sets off `lock_caller`, which doesn't watch the lines.
  tx.execute("update {scope.shipments()} set shipped_at = shipped_at where id = {id}")
  replaced
}

fn remove(office: Office, edit tx: Tx, id: Int) {
  scope = office.scope()
  _ = replace_lines(edit tx, scope, id, [])
  tx.execute("delete from {scope.shipments()} where id = {id}")
}

// This may move copies between addresses but keeps their total, so it's safe after invoicing.
fn replace_lines(edit tx: Tx, scope: Scope, id: Int, lines: [Line]) -> Shipment {
  heading = error.found(tx.find<Heading>(scope.shipments(), id))
  var change = adding(lines)
  for line in lines_of(edit tx, scope, id) {
    change.get_or_insert(line.delivery_id, 0) -= line.copies
  }

  touched = lock_and_check(edit tx, scope, heading.order_id, change)
  tx.execute("delete from {scope.shipment_lines()} where shipment_id = {id}")
  replaced = add_lines(edit tx, scope, heading, lines)

  // Nothing is settled until the new lines are in, or the copies they keep could be given away.
  for version in touched { _ = settlement.settle(edit tx, scope, version) }
  replaced
}

fn adding(lines: [Line]) -> Change {
  change: Change = Map.of(lines, line => (line.delivery_id, Int(line.copies)))
  if change.size < lines.size {
    fail error.bad_request("A delivery is listed twice.", code: "duplicate_delivery")
  }

  change
}

// Returns the versions that the change is for, or fails if it's refused.
fn lock_and_check(edit tx: Tx, scope: Scope, order_id: Int, change: Change) -> List<Version> {
  locked = versions.lock_by_deliveries(edit tx, scope, order_id, change.keys())
  touched = locked.map(version => version.deliveries(edit tx, scope))
  if touched.sum(deliveries => deliveries.count(to => change.has(to.id))) < change.size {
    fail error.bad_request("A delivery isn't in that order.", code: "unknown_delivery")
  }

  match shipment_checks.refusal(touched, change) {
    none => locked
    some(:not_allotted) =>
      fail error.conflict("That's more than an address is allotted.", code: "not_allotted")
    some(:exact_first) =>
      fail error.conflict("Exact addresses are shipped in full first.", code: "exact_first")
  }
}

fn add_lines(edit tx: Tx, scope: Scope, heading: Heading, lines: [Line]) -> Shipment {
  rows = List.filled_by(lines.size, position => {
    LineRow { shipment_id: heading.id, position, line: lines[position] }
  })

  _ = tx.insert_all(scope.shipment_lines().under_parent(heading.order_id), rows)
  Shipment { heading: Flat(heading), lines }
}
