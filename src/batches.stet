// Operators see what there is to print, and report the good copies.
import error
import format { Flat }
import json { Json }
import sql { Row }
import server/db { Page, Tx }
import server/http { Staff }
import server/owned
import server/verbs { Verbs }
import ./access
import ./tolerance { Copies }
import ./versions { Batch }

pub fn add_routes(edit router: http.Router<Text>) {
  router.read("GET /batches", list_open)
  router.change("PUT /batches/:id/printed", report_printed)
}

data Job is Json, Row {
  batch: Flat<Batch>,
  order_id: Int,
  title: Text,
  version: Text,
  product: Text,
}

fn list_open(staff: Staff<Text>, paging: owned.Wanted<100>) -> Page<Job> {
  scope = access.staff_scope(staff)
  jobs: sql.Rows<Job> = """
    select batch.*, version.order_id, print_order.title, version.name as version, version.product
    from {scope.batches()}
      join {scope.versions()} on version.id = batch.version_id
      join {scope.orders()} on print_order.id = version.order_id
    where batch.stage in ('waiting', 'printed')
    """
  db.page<Job>(jobs, "id", paging.page())
}

data Report is Json { good: Copies }

// A press may run over, so the count can be more than was planned.
fn report_printed(staff: Staff<Text>, edit tx: Tx, id: Int, report: Report) -> Batch {
  scope = access.staff_scope(staff)
  batch = error.found(tx.find<Batch>(scope.batches(), id))
  reported = Batch { ..batch, stage: :printed, printed: report.good }
  tx.save(scope.batches(), batch, reported)
  reported
}
