// The office changes an order's tolerance to what it has agreed with the customer.
import error
import format { Flat }
import server/db { NoNote, Tx }
import server/http { Noted }
import server/verbs { Verbs }
import ./access { Bearer, Office, Scope }
import ./order_views { OrderView }
import ./orders { Order }
import ./settlement
import ./tolerance { Need, Tolerance }
import ./versions { Version }

pub fn add_routes(edit router: http.Router<Bearer>) {
  router.change_then("PUT /orders/:id/tolerance", put_tolerance, show_changed)
}

// Only the order's number is kept for a retry, since the reply can run to megabytes.
fn put_tolerance(office: Office, edit tx: Tx, id: Int, terms: Tolerance) -> Noted<NoNote, Int> {
  change_tolerance(edit tx, office.scope(), id, terms)
  Noted { note: (), reply: id }
}

fn show_changed(office: Office, edit tx: Tx, id: Int) -> OrderView? {
  order_views.find_view(edit tx, office.scope(), id)
}

fn change_tolerance(edit tx: Tx, scope: Scope, id: Int, terms: Tolerance) {
  order = orders.find_uninvoiced(edit tx, scope, id)
  if order.tolerance.value == terms { return }

  locked = versions.lock_by_order(edit tx, scope, id)
  tx.save(scope.orders(), order, Order { ..order, tolerance: Flat(terms) })
  for version in locked {
    save_limits(edit tx, scope, version, revised_needs(edit tx, scope, version, terms))
    _ = settlement.settle(edit tx, scope, version)
  }
}

fn revised_needs(edit tx: Tx, scope: Scope, version: Version, terms: Tolerance) -> List<Need> {
  version.deliveries(edit tx, scope).map(delivery => {
    terms.revise(delivery.need.value) else fail error.conflict(
      "An address has been shipped more than it would accept.",
      code: "already_shipped",
    )
  })
}

// A share can't be above `most` even for a moment, so each goes back to what's been shipped until
// the version is settled.
fn save_limits(edit tx: Tx, scope: Scope, version: Version, needs: [Need]) {
  tx.execute("""
    update {scope.deliveries()} set
      least = ({needs.map(need => need.least)}::int[])[position + 1],
      most = ({needs.map(need => need.most)}::int[])[position + 1],
      allotted = shipped
    where version_id = {version.id}
    """)
}
