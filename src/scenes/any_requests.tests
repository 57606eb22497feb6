// A search through runs of requests to every route.
import sql
import server/access_test { Customer }
import server/db { Schema }
import server/request_search
import ../database
import ./helpers {
  TokenLoss, add_person, booklet, cancel_version, correct, finish, issue_invoice, lose_token,
  office, place, programs, replace_lines, report, set_tolerance, ship, take_back, with_database,
}

with helpers

// The database's rules turn a faulty route into a 500, which this looks for. Only `people` send its
// requests, so here they include the staff.
test "no run of requests breaks a rule" (seed: request_search.Seed) {
  set_time_limit(5m)
  request_search.run(with_numbers_apart, seed, set_up_everyone, requests: 250)
}

// The search follows an id by its value, so here no two tables use the same numbers.
fn with_numbers_apart(scene: fn()) {
  inserts: List<Sql> = [
    """
      select setval(name || '_id_seq', 1000 * place)
      from unnest(array['product', 'print_order', 'version', 'delivery', 'batch', 'shipment'])
        with ordinality tables (name, place)
      """,
  ]
  with_database(database.Migrations.steps, inserts, scene)
}

// The search runs this many times, and more often if it has no example of a route that writes. So
// it's short, and uses them all. It leaves an order that's invoiced, one that's ready to be, and
// one that's short.
fn set_up_everyone(name: Str) -> Customer {
  (customer, operator) = (add_person(name, "customer"), add_person("operator", "operator"))
  leaver = office().post("/accounts", `{"name":"leaver","role":"office"}`).int_at("id")
  for loss in TokenLoss.all { lose_token(loss, leaver) }
  products = List.filled_by(2, _ => office().post("/products", booklet).int_at("id"))
  expect office().delete("/products/{products[1]}").status() == 204
  order = programs.for_product(products[0])
  [invoiced, ready, short, canceled] =
    List.filled_by(4, _ => place(customer, order).int_at("id")) else panic("four were placed")
  expect office().delete("/orders/{canceled}").status() == 204

  for id in [invoiced, ready] {
    placed = customer.get("/orders/{id}")
    expect cancel_version(placed.int_at("versions.0.batches.0.version_id")).status() == 204
    _ = finish(operator, placed.int_at("versions.1.batches.0.id"), 200)
    chapel = placed.int_at("versions.1.deliveries.0.id")
    mistyped = ship(operator, [(chapel, 1)], order: id).int_at("id")
    expect replace_lines([(chapel, 55)], mistyped).status() == 200
  }

  expect issue_invoice(order: invoiced).status() == 201

  shown = customer.get("/orders/{short}")
  batch = shown.int_at("versions.0.batches.0.id")
  reprint = finish(operator, batch, 30).int_at("next_batch.id")
  expect report(operator, reprint, "printed", 90).status() == 200
  expect take_back(operator, reprint).status() == 200
    and correct(batch, printed: 45, bound: 40).status() == 200
  expect set_tolerance(over: 5, under: 5, order: short).status() == 200
  library = shown.int_at("versions.0.deliveries.1.id")
  sent = List.filled_by(2, _ => ship(operator, [(library, 1)], order: short).int_at("id"))
  expect office().delete("/shipments/{sent[1]}").status() == 204
  Customer { people: [office(), operator, customer] }
}
