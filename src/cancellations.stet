// The office cancels an order, or one of its versions, unless some of it has been printed.
import error
import server/db { Tx }
import server/http
import server/verbs { Verbs }
import ./access { Bearer, Office, Scope }
import ./settlement
import ./versions { Version }

pub fn add_routes(edit router: http.Router<Bearer>) {
  router.change("DELETE /orders/:id", cancel)
  router.change("DELETE /versions/:id", cancel_version)
}

// The version's batches have been read, and none had a printed count above 0.
spec fn was_found_unprinted(version: Version) -> Bool {
  any Version.batches(made_for, _, _) returned made {
    made_for.id == version.id and every batch in made { (batch.printed else 0) == 0 }
  }
}

fn cancel(office: Office, edit tx: Tx, id: Int) {
  // No good copy is thrown away with an order.
  claim if succeeds {
    any versions.of_order(_, _, order_id) returned found {
      order_id == id and every version in found { was_found_unprinted(version) }
    }
  }

  scope = office.scope()
  canceled = versions.of_order(edit tx, scope, id)
  for at, version in canceled {
    invariant every done in canceled[..at] { was_found_unprinted(done) }

    if is_printed(edit tx, scope, version) {
      fail error.conflict("Some of that order has been printed.", code: "already_printed")
    }

    delete_version(edit tx, scope, version)
  }

  tx.must_change("delete from {scope.orders()} where id = {id}")
}

fn cancel_version(office: Office, edit tx: Tx, id: Int) {
  // No good copy is thrown away with a version.
  claim if succeeds { delete_version returned _ }
  claim before delete_version(_, _, deleted) { was_found_unprinted(deleted) }

  scope = office.scope()
  version = error.found(tx.find<Version>(scope.versions(), id))
  if is_printed(edit tx, scope, version) {
    fail error.conflict("Some of that version has been printed.", code: "already_printed")
  }

  if versions.lock_by_order(edit tx, scope, version.order_id).size == 1 {
    fail error.conflict("That's the order's only version.", code: "last_version")
  }

  delete_version(edit tx, scope, version)
  settlement.update_status(edit tx, scope, version.order_id)
}

fn is_printed(edit tx: Tx, scope: Scope, version: Version) -> Bool {
  version.batches(edit tx, scope).any(batch => batch.printed is some(good) and good > 0)
}

fn delete_version(edit tx: Tx, scope: Scope, version: Version) {
  tx.execute("delete from {scope.batches()} where version_id = {version.id}")
  tx.execute("delete from {scope.deliveries()} where version_id = {version.id}")
  tx.execute("delete from {scope.versions()} where id = {version.id}")
}
