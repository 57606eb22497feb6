// A customer places an order.
import error
import json { Json }
import sql { Row }
import unicode
import server/db { Tx }
import server/http
import server/idempotency_sql
import server/row
import server/slots
import server/verbs { Verbs }
import ./access { Bearer, Customer, Product, Scope }
import ./billing { Money, Prices }
import ./names { Address, Name }
import ./production { Needs }
import ./tolerance { Need, OverPercent, Quantity, Tolerance, UnderPercent }
import ./versions

pub fn add_routes(edit router: http.Router<Bearer>) {
  router.with(http.Options { max_body: 4 << 20 }, large => large.write("POST /orders", place))
}

data NewDelivery is Json { address: Address, ordered: Quantity, is_exact: Bool }
type NewDeliveries = List<NewDelivery> where 1 <= it.size <= 500
data NewVersion is Json { name: Name, product_id: Int, deliveries: NewDeliveries }
type NewVersions = List<NewVersion> where 1 <= it.size <= 20

data NewOrder is Json {
  title: Name,
  over_percent: OverPercent,
  under_percent: UnderPercent,
  versions: NewVersions,
}

data Placed is Json { id: Int, quoted: Money }

// Any two new orders conflict, since both add to the end of each index and read it back. So they
// take turns, and wait outside the transaction, where they don't hold a connection.
fn place(customer: Customer, request: http.Request, new: NewOrder) -> http.Response {
  reply = slots.run_when_free("new orders", () => 1, 20s, () => {
    idempotency_sql.write(request, customer.caller, tx => {
      access.confirm_token(edit tx, customer.caller)
      http.json(201, json.encode(add_order(edit tx, customer, new))).any_repeat()
    })
  })

  reply else fail error.with_retry_after(error.unavailable(code: "busy"), 5s)
}

fn add_order(edit tx: Tx, customer: Customer, new: NewOrder) -> Placed {
  // An order that's accepted leaves its customer within the limit.
  claim if succeeds {
    any deliveries_in_production(_, counted_for) returned stored {
      identical(counted_for, customer.scope)
        and stored + new.versions.sum(version => version.deliveries.size) <= 20_000
    }
  }

  check_version_names(new)
  check_limits(edit tx, customer.scope, new)
  save_order(edit tx, customer, new)
}

// Operators tell an order's versions apart by name.
fn check_version_names(new: NewOrder) {
  if Set.of(new.versions.map(version => unicode.name_key(version.name))).size < new.versions.size {
    fail error.bad_request("Two versions have the same name.", code: "duplicate_version")
  }
}

// ## What a customer may have in production

const max_in_production = 500
const max_deliveries = 20_000

fn check_limits(edit tx: Tx, scope: Scope, new: NewOrder) {
  in_production =
    tx.one<Int>("select count(*) from {scope.orders()} where status = 'in_production'")
  if row.required(in_production) >= max_in_production {
    fail error.conflict("You have too many orders in production.", code: "too_many_orders")
  }

  adding = new.versions.sum(version => version.deliveries.size)
  if deliveries_in_production(edit tx, scope) + adding > max_deliveries {
    fail error.conflict(
      "You would have too many deliveries in production.",
      code: "too_many_deliveries",
    )
  }
}

// A version's positions run from 0, so the last one gives its size. Counting the rows would hold up
// everyone else's orders, and a customer may have millions from before there was a limit.
fn deliveries_in_production(edit tx: Tx, scope: Scope) -> Int {
  count = tx.one<Int>("""
    select coalesce(sum((
      select position + 1 from {scope.deliveries()} where delivery.version_id = version.id
      order by position desc limit 1)), 0)
    from {scope.versions()} join {scope.orders()} on print_order.id = version.order_id
    where print_order.status = 'in_production'
    """)
  row.required(count)
}

// ## Saving the order

fn save_order(edit tx: Tx, customer: Customer, new: NewOrder) -> Placed {
  (scope, customer_id) = (customer.scope, customer.caller.id.account)
  added = tx.execute_one<Int>("""
    insert into {scope.orders()} (customer_id, title, over_percent, under_percent)
    values ({customer_id}, {new.title}, {new.over_percent}, {new.under_percent})
    returning id
    """)
  id = row.required(added)

  terms = Tolerance { over_percent: new.over_percent, under_percent: new.under_percent }
  var quoted: Money = 0
  for version in new.versions { quoted += add_version(edit tx, scope, id, terms, version) }
  Placed { id, quoted }
}

data DeliveryRow is Row { position: Int, address: Text, need: Need }

// Returns its quoted price.
fn add_version(
  edit tx: Tx,
  scope: Scope,
  order_id: Int,
  terms: Tolerance,
  new: NewVersion,
) -> Money {
  // The first batch is the smallest that makes what was ordered, after its own product's waste.
  claim before versions.raise_batch(_, _, _, planned, is_reprint) {
    any find_product(_, product_id) returned found {
      ordered = new.deliveries.sum(delivery => delivery.ordered)
      product_id == new.product_id
        and not is_reprint
        and production.just_covers(planned, ordered, found.waste_percent)
    }
  }

  product = find_product(edit tx, new.product_id)
  added = tx.execute_one<Int>("""
    insert into {scope.versions().under_parent(order_id)}
      (name, product, setup_price, copy_price, waste_percent)
    values
      ({new.name}, {product.name}, {product.setup_price}, {product.copy_price}, {product.waste_percent})
    returning id
    """)
  id = row.required(added)

  needs: Needs = new.deliveries.map(delivery => terms.need(delivery.ordered, delivery.is_exact))
  rows = List.filled_by(needs.size, position => {
    DeliveryRow { position, address: new.deliveries[position].address, need: needs[position] }
  })

  _ = tx.insert_all(scope.deliveries().under_parent(id), rows)

  planned =
    production.next_batch(0, needs, product.waste_percent) else panic("every address needs a copy")
  _ = versions.raise_batch(edit tx, scope, id, planned, is_reprint: false)

  billing.quote(Prices { setup_price: product.setup_price, copy_price: product.copy_price }, needs)
}

fn find_product(edit tx: Tx, id: Int) -> Product {
  tx.find<Product>(access.products(), id)
    else fail error.bad_request("That product isn't on the price list.", code: "unknown_product")
}
