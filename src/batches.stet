// Operators see what there is to print, and report the good copies.
import error
import format { Flat }
import json { Json }
import sql { Row }
import server/db { Page, Tx }
import server/http
import server/owned
import server/row
import server/verbs { Verbs }
import ./access { Bearer, Office, Operator, Scope }
import ./orders
import ./settlement { Standing }
import ./tolerance { Copies }
import ./versions { Batch }

pub fn add_routes(edit router: http.Router<Bearer>) {
  router.read("GET /batches", list_open)
  router.change("PUT /batches/:id/printed", report_printed)
  router.change("DELETE /batches/:id/printed", take_back_printed)
  router.change("PUT /batches/:id/bound", report_bound)
  router.change("PUT /batches/:id/correction", correct)
}

data Job is Json, Row {
  batch: Flat<Batch>,
  order_id: Int,
  title: Text,
  version: Text,
  product: Text,
}

fn list_open(operator: Operator, paging: owned.Wanted<100>) -> Page<Job> {
  scope = operator.scope()
  jobs: sql.Rows<Job> = """
    select batch.*, version.order_id, print_order.title, version.name as version, version.product
    from {scope.batches()}
      join {scope.versions()} on version.id = batch.version_id
      join {scope.orders()} on print_order.id = version.order_id
    where batch.stage in ('waiting', 'printed')
    """
  db.page<Job>(jobs, "id", paging.page())
}

data Report is Json { good: Copies }

// A press may run over, so the count can be more than was planned.
fn report_printed(operator: Operator, edit tx: Tx, id: Int, report: Report) -> Batch {
  scope = operator.scope()
  batch = find_batch(edit tx, scope, id)
  if batch.stage == :bound {
    if batch.printed == report.good { return batch }
    fail already_bound()
  }

  reported = Batch { ..batch, stage: :printed, printed: report.good }
  tx.save(scope.batches(), batch, reported)
  reported
}

// For a count that was sent for the wrong batch.
fn take_back_printed(operator: Operator, edit tx: Tx, id: Int) -> Batch {
  scope = operator.scope()
  batch = find_batch(edit tx, scope, id)
  if batch.stage == :waiting { return batch }
  if batch.stage == :bound {
    fail error.conflict("That batch has been bound.", code: "already_bound")
  }

  tx.save(scope.batches(), batch, Batch { ..batch, stage: :waiting, printed: none })

  // A correction leaves a printed batch alone, so this one may now be resized or withdrawn.
  _ = settlement.settle(edit tx, scope, versions.lock_by_batch(edit tx, scope, batch))
  row.required(tx.find<Batch>(scope.batches(), id))
}

// The same count can be sent again, so a retry is safe without an idempotency key.
fn report_bound(operator: Operator, edit tx: Tx, id: Int, report: Report) -> Standing {
  scope = operator.scope()
  batch = find_batch(edit tx, scope, id)
  printed =
    batch.printed else fail error.conflict("Report the printed copies first.", code: "not_printed")
  if batch.bound is some(bound) and bound != report.good { fail already_bound() }
  save_counts(edit tx, scope, batch, Counts { printed, bound: report.good })
  settlement.settle(edit tx, scope, versions.lock_by_batch(edit tx, scope, batch))
}

data Counts is Json { printed: Copies, bound: Copies }

// The office can mend a finished batch's counts until it has issued the invoice.
fn correct(office: Office, edit tx: Tx, id: Int, counts: Counts) -> Standing {
  scope = office.scope()
  batch = find_batch(edit tx, scope, id)
  if batch.stage != :bound {
    fail error.conflict("That batch isn't finished.", code: "not_bound")
  }

  version = versions.lock_by_batch(edit tx, scope, batch)
  _ = orders.find_uninvoiced(edit tx, scope, version.order_id)
  save_counts(edit tx, scope, batch, counts)
  settlement.settle(edit tx, scope, version)
}

fn find_batch(edit tx: Tx, scope: Scope, id: Int) -> Batch {
  batch = error.found(tx.find<Batch>(scope.batches(), id))
  if batch.stage == :withdrawn {
    fail error.conflict("That reprint is no longer needed.", code: "withdrawn")
  }

  batch
}

fn save_counts(edit tx: Tx, scope: Scope, batch: Batch, counts: Counts) {
  if counts.bound > counts.printed {
    fail error.conflict("That's more copies than were printed.", code: "more_than_printed")
  }

  finished = Batch { ..batch, stage: :bound, printed: counts.printed, bound: counts.bound }
  tx.save(scope.batches(), batch, finished)
}

fn already_bound() -> error.Error {
  error.conflict("That batch was finished with another count.", code: "already_bound")
}
