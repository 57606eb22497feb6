// An order's invoice is a draft that follows the counts, until the office issues it.
import error
import format { Flat }
import json { Json }
import sql { Row }
import server/db { Page, Tx }
import server/http { Created }
import server/owned
import server/row
import server/verbs { Verbs }
import ./access { Bearer, InvoiceReader, Office, Scope }
import ./billing { Charge, Money, Prices }
import ./orders { Order }
import ./versions { Version }

pub fn add_routes(edit router: http.Router<Bearer>) {
  router.read("GET /invoices", list_issued)
  router.query("GET /orders/:id/invoice", show_invoice)
  router.change("POST /orders/:id/invoice", issue)
}

data Summary is Json, Row {
  order_id: Int,
  customer_id: Int,
  issued_at: Moment?,  // A draft has none.
  quoted: Money,
  adjustment: Money,
  amount: Money,
}

data Line is Json, Row {
  version_id: Int,
  version: Text,
  prices: Flat<Prices>,
  free_reprints: Int,
  charge: Flat<Charge>,
}

data Invoice is Json { summary: Flat<Summary>, lines: List<Line> }

fn list_issued(reader: InvoiceReader, paging: owned.Wanted<100>) -> Page<Summary> {
  db.page<Summary>(reader.invoices(), "issued_at, order_id", paging.page())
}

fn show_invoice(reader: InvoiceReader, edit tx: Tx, id: Int) -> Invoice {
  order = error.found(tx.find<Order>(reader.scope.orders(), id))
  summary = tx.one<Summary>("select * from {reader.invoices()} where order_id = {id}")
    else return draft(edit tx, reader.scope, order)
  lines = tx.all<Line>("select * from {reader.lines()} where order_id = {id} order by version_id")
  Invoice { summary: Flat(summary), lines }
}

fn issue(office: Office, edit tx: Tx, id: Int) -> Created<Summary> {
  scope = office.scope()
  order = orders.find_uninvoiced(edit tx, scope, id)
  if order.status != :complete {
    fail error.conflict("That order isn't complete.", code: "not_complete")
  }

  // An invoice is final, and miscounts turn up during packing.
  if copies_to_ship(edit tx, scope, id) > 0 {
    fail error.conflict("That order has copies still to ship.", code: "not_shipped")
  }

  invoice = draft(edit tx, scope, order)
  summary = invoice.summary.value
  issued = tx.execute_one<Summary>("""
    insert into {office.invoices().under_parent(id)} (customer_id, quoted, adjustment, amount)
    values ({summary.customer_id}, {summary.quoted}, {summary.adjustment}, {summary.amount})
    returning *
    """)
  _ = tx.insert_all(office.lines().under_parent(id), invoice.lines)
  tx.save(scope.orders(), order, Order { ..order, status: :invoiced })
  Created(row.required(issued))
}

fn copies_to_ship(edit tx: Tx, scope: Scope, order_id: Int) -> Int {
  copies = tx.one<Int>("""
    select coalesce(sum((
      select sum(allotted - shipped) from {scope.deliveries()} where delivery.version_id = version.id
    )), 0)::bigint
    from {scope.versions()} where order_id = {order_id}
    """)
  row.required(copies)
}

fn draft(edit tx: Tx, scope: Scope, order: Order) -> Invoice {
  // The database's rules never see a draft, so these claims stand in for them. It has a line for
  // each of the order's versions, and nothing else is added to the total.
  claim if succeeds {
    any versions.of_order(_, _, order_id) returned found {
      order_id == order.id
        and result.lines.size == found.size
        and every i in 0..found.size { result.lines[i].is_priced_by(found[i]) }
    }
  }

  claim if succeeds {
    total = result.summary.value
    total.amount == result.lines.sum(each_line => each_line.charge.value.amount)
      and total.quoted == result.lines.sum(each_line => each_line.charge.value.quoted)
      and total.adjustment == result.lines.sum(each_line => each_line.charge.value.adjustment)
  }

  billed = versions.of_order(edit tx, scope, order.id)
  var lines = List<Line>()
  for at, version in billed {
    invariant lines.size == at and every i in 0..at { lines[i].is_priced_by(billed[i]) }

    lines.push(line(edit tx, scope, version))
  }

  charges = lines.map(each_line => each_line.charge.value)
  summary = Summary {
    order_id: order.id,
    customer_id: order.customer_id,
    issued_at: none,
    quoted: charges.sum(charge => charge.quoted),
    adjustment: charges.sum(charge => charge.adjustment),
    amount: charges.sum(charge => charge.amount),
  }

  Invoice { summary: Flat(summary), lines }
}

// The line charges for one setup and its delivered copies, at that version's own prices.
spec fn Line.is_priced_by(self, version: Version) -> Bool {
  Prices { setup_price, copy_price } = version.prices
  @version_id == version.id
    and @prices.value == version.prices
    and @charge.value.amount == setup_price + copy_price * @charge.value.delivered
}

fn line(edit tx: Tx, scope: Scope, version: Version) -> Line {
  claim if succeeds { result.is_priced_by(version) }

  // It bills this version's own bound copies, up to the most that its own addresses accept.
  claim if succeeds {
    any Version.batches(made_for, _, _) returned made {
      any Version.deliveries(sent_for, _, _) returned sent {
        made_for.id == version.id
          and sent_for.id == version.id
          and result.charge.value.delivered
            == min(made.sum(batch => batch.bound else 0), sent.sum(to => to.need.value.most))
      }
    }
  }

  needs = versions.needs_of(version.deliveries(edit tx, scope))
  batches = version.batches(edit tx, scope)
  Line {
    version_id: version.id,
    version: version.name,
    prices: Flat(version.prices),
    free_reprints: batches.count(batch => batch.is_reprint and batch.printed is not none),
    charge: Flat(billing.charge(version.prices, needs, versions.good_copies(batches))),
  }
}
