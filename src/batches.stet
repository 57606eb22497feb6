// Operators see what there is to print, and report the good copies.
import error
import format { Flat }
import json { Json }
import sql { Row }
import server/db { Page, Tx }
import server/http { Staff }
import server/owned
import server/verbs { Verbs }
import ./access
import ./settlement { Standing }
import ./tolerance { Copies }
import ./versions { Batch }

pub fn add_routes(edit router: http.Router<Text>) {
  router.read("GET /batches", list_open)
  router.change("PUT /batches/:id/printed", report_printed)
  router.change("PUT /batches/:id/bound", report_bound)
}

data Job is Json, Row {
  batch: Flat<Batch>,
  order_id: Int,
  title: Text,
  version: Text,
  product: Text,
}

fn list_open(staff: Staff<Text>, paging: owned.Wanted<100>) -> Page<Job> {
  scope = access.staff_scope(staff)
  jobs: sql.Rows<Job> = """
    select batch.*, version.order_id, print_order.title, version.name as version, version.product
    from {scope.batches()}
      join {scope.versions()} on version.id = batch.version_id
      join {scope.orders()} on print_order.id = version.order_id
    where batch.stage in ('waiting', 'printed')
    """
  db.page<Job>(jobs, "id", paging.page())
}

data Report is Json { good: Copies }

// A press may run over, so the count can be more than was planned.
fn report_printed(staff: Staff<Text>, edit tx: Tx, id: Int, report: Report) -> Batch {
  scope = access.staff_scope(staff)
  batch = error.found(tx.find<Batch>(scope.batches(), id))
  if batch.stage == :bound {
    if batch.printed == report.good { return batch }
    fail already_bound()
  }

  reported = Batch { ..batch, stage: :printed, printed: report.good }
  tx.save(scope.batches(), batch, reported)
  reported
}

// The same count can be sent again, so a retry is safe without an idempotency key.
fn report_bound(staff: Staff<Text>, edit tx: Tx, id: Int, report: Report) -> Standing {
  scope = access.staff_scope(staff)
  batch = error.found(tx.find<Batch>(scope.batches(), id))
  printed =
    batch.printed else fail error.conflict("Report the printed copies first.", code: "not_printed")
  if batch.bound is some(bound) and bound != report.good { fail already_bound() }
  if report.good > printed {
    fail error.conflict("That's more copies than were printed.", code: "more_than_printed")
  }

  tx.save(scope.batches(), batch, Batch { ..batch, stage: :bound, bound: report.good })
  settlement.settle(edit tx, scope, versions.of_batch(edit tx, scope, batch))
}

fn already_bound() -> error.Error {
  error.conflict("That batch was finished with another count.", code: "already_bound")
}
