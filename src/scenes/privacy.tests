// No customer can see or change what's another's, and no role can use another's routes.
import server/access_test { Customer }
import server/scenarios { Reply, TestClient, anonymous }
import server/two_worlds
import ./helpers {
  SentOrder, add_person, booklet, finish, issue_invoice, office, place, programs, replace_lines,
  ship, ship_the_rest, with_server,
}

with helpers

// Each customer has one order that's been invoiced, and one that's short. Both have a shipment.
fn set_up_customer(name: Str) -> Customer {
  (customer, operator) = (add_person(name, "customer"), add_person("operator", "operator"))
  product = office().post("/products", booklet).int_at("id")
  var order = SentOrder { ..programs.for_product(product), title: "{name}'s ceremony" }
  order.versions[1].deliveries[0].address = "{name}'s chapel"
  for good in [200, 30] {
    id = place(customer, order).int_at("id")
    placed = customer.get("/orders/{id}")
    for at in 0..2 {
      _ = finish(operator, placed.int_at("versions.{at}.batches.0.id"), good)
    }

    exact = placed.int_at("versions.0.deliveries.1.id")
    shipment = ship(operator, [(exact, 1)], order: id).int_at("id")
    flexible = placed.int_at("versions.0.deliveries.0.id")
    expect replace_lines([(exact, 20), (flexible, 1)], shipment).status() == 200
    if good == 200 { ship_the_rest(order: id) }
    _ = issue_invoice(order: id)
  }

  Customer {
    people: [customer],
    staff: [office(), operator],
    staff_only: [
      "/accounts/*",
      "/batches/*",
      "/shortages",
      "/packing",
      "/shipments/*",
      "/versions/*",
      "POST /products",
      "DELETE /products/:id",
      "DELETE /orders/:id",
      "PUT /orders/:id/tolerance",
      "POST /orders/:id/invoice",
      "POST /orders/:id/shipments",
    ],
    refused: [
      (
        operator,
        "GET /* except /products /orders /orders/:id /orders/:id/shipments /batches /packing /healthz",
      ),
      (
        operator,
        "POST PUT PATCH DELETE /* except /batches/:id/printed /batches/:id/bound /orders/:id/shipments",
      ),
    ],
  }
}

// This finds each route by itself, and fails if one customer can see or change another's data,
// or if an operator can use a route that isn't listed as theirs.
test "each route keeps customers apart" {
  set_time_limit(5m)
  access_test.run(with_server, set_up_customer, [
    :shared("GET /products"),
    :shared_input("POST /orders", "product_id"),
  ])
}

// Places an order, finishes its first batches, ships them, and issues its invoice if it's complete.
fn produce(customer: TestClient, order: SentOrder, good: Int) -> Reply {
  placed = place(customer, order)
  id = placed.int_at("id")
  shown = customer.get("/orders/{id}")
  for at in 0..shown.int_at("versions.size") {
    expect finish(office(), shown.int_at("versions.{at}.batches.0.id"), good).status() == 200
  }

  ship_the_rest(order: id)
  _ = issue_invoice(order: id)
  placed
}

// Placing an order is left to the next test, because the new order's number counts everyone's.
test "Bo can't tell that Ann has orders, from any list, page or refusal" {
  set_time_limit(5m)
  two_worlds.run(
    with_server,
    worlds => {
      (ann, bo) = (add_person("ann", "customer"), add_person("bo", "customer"))
      _ = office().post("/products", booklet)
      _ = produce(bo, programs, 200)
      _ = worlds.secretly(owner: ann, outsiders: [bo, anonymous()], () => {
        _ = produce(ann, programs, 200)
        produce(ann, programs, 30)
      })

      for id in [2, 3] {
        worlds.also_get(["/orders/{id}", "/orders/{id}/shipments", "/orders/{id}/invoice"])
      }

      worlds.also_get(["/orders?limit=1", "/orders?status=in_production", "/invoices?limit=1"])
    },
    except: ["POST /orders"],
  )
}

test "Bo can't tell what Ann ordered or how it went, even by ordering under her idempotency key" {
  set_time_limit(5m)
  two_worlds.run(with_server, worlds => {
    (ann, bo) = (add_person("ann", "customer"), add_person("bo", "customer"))
    _ = office().post("/products", booklet)
    keyed = ann.with_header("idempotency-key", "first order")
    var other = SentOrder { ..programs, title: "Memorial" }
    other.versions[1].deliveries[0].ordered = 70
    _ = worlds.secretly_either(
      owner: ann,
      outsiders: [bo],
      () => produce(keyed, programs, 200),
      () => place(keyed, other),
    )

    expect place(bo.with_header("idempotency-key", "first order"), programs).status() == 201
    for id in [1, 2] {
      worlds.also_get(["/orders/{id}", "/orders/{id}/shipments", "/orders/{id}/invoice"])
    }
  })
}
