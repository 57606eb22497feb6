// Placing an order, and looking at it.
import json
import server/test_db
import ./helpers {
  add_person, at_once, conflict, correct, english, finish, office, order_of_size, place, programs,
  with_order, with_shop, with_stored_orders,
}

with helpers

test "an order is quoted at a setup for each version, and the copies that it asks for" {
  with_shop((ann, _) => {
    expect place(ann, english).json_at("quoted") == "220.00"
    expect place(ann, programs).json_at("quoted") == "335.00"
  })
}

test "an order shows what each address accepts, and keeps its prices" {
  with_order(programs, (ann, _) => {
    expect office().delete("/products/1").status() == 204
    order = ann.get("/orders/1")
    expect order.text_at("title") == "Commencement"
    expect order.json_at("versions.1.copy_price") == "1.50"
    expect order.json_at("versions.0.deliveries")
      == `[{"id":1,"address":"Great Hall","is_exact":false,"least":90,"ordered":100,"most":110,"shipped":0,"allotted":0},`
        + `{"id":2,"address":"Library","is_exact":true,"least":20,"ordered":20,"most":20,"shipped":0,"allotted":0}]`
  })
}

test "staff see every order, and a customer only their own" {
  with_order(programs, (ann, otto) => {
    bo = add_person("bo", "customer")
    expect bo.get("/orders/1").status() == 404 and bo.get("/orders").int_at("items.size") == 0
    for person in [ann, otto, office()] {
      expect person.get("/orders").int_at("items.size") == 1
      expect person.get("/orders/1").status() == 200
    }

    expect place(otto, programs).status() == 403
  })
}

test "a bad order is refused whole" {
  with_order(programs, (ann, _) => {
    for (good, bad) in [
      (`"Spanish","product_id":1`, `"Spanish","product_id":2`),
      (`"Spanish"`, `"english"`),
      (`"ordered":50`, `"ordered":0`),
      (`"under_percent":10`, `"under_percent":100`),
      (`"over_percent":10`, `"over_percent":-1`),
      (`,"is_exact":true`, ""),
      (`{"address":"Chapel","ordered":50,"is_exact":false}`, ""),
      ("Chapel", " "),
      ("Chapel", `Cha\u0000pel`),
    ] {
      expect ann.post("/orders", json.encode(programs).replace(good, bad)).status() == 400
    }

    expect ann.get("/orders").int_at("items.size") == 1
  })
}

// ## A customer's limits

test "a customer can have 500 orders in production" {
  with_stored_orders(499, addresses: 1, ann => {
    expect place(ann, programs).status() == 201
    expect place(ann, programs).text_at("code") == "too_many_orders"
    expect place(add_person("bo", "customer"), programs).status() == 201

    for batch in [500, 501] { _ = finish(office(), batch, 200) }
    expect place(ann, programs).status() == 201
  })
}

test "a customer can have 20,000 deliveries in production, and only new orders are refused" {
  set_time_limit(5m)
  with_shop((ann, _) => {
    bo = add_person("bo", "customer")
    (small, large) = (order_of_size(1, 1), order_of_size(versions: 20, addresses: 500))
    expect place(ann, small).status() == 201
    _ = finish(office(), 1, 1)

    keyed = ann.with_header("idempotency-key", "the last that fits")
    expect place(ann, large).status() == 201
    first = place(keyed, large)
    expect first.status() == 201
    expect conflict(place(ann, small)) == "too_many_deliveries"
    expect ann.get("/orders").int_at("items.size") == 3
    expect place(bo, small).status() == 201

    retried = place(keyed, large)
    expect retried.status() == 201 and retried.body == first.body
    expect correct(1, printed: 5, bound: 0).status() == 200
    expect ann.get("/orders?status=in_production").int_at("items.size") == 3

    expect office().delete("/orders/2").status() == 204
    expect place(ann, small).status() == 201
  })
}

test "orders that arrive together can't get past the limit on deliveries" {
  set_time_limit(5m)
  with_stored_orders(40, addresses: 499, ann => {
    // There's room for 40 more.
    expect conflict(place(ann, order_of_size(versions: 2, addresses: 21))) == "too_many_deliveries"
    replies = at_once(2, _ => place(ann, order_of_size(1, 21)))
    winner = replies.find_where(reply => reply.status() == 201) else panic("one is accepted")
    expect conflict(replies[1 - winner]) == "too_many_deliveries"
    expect test_db.rows("select count(*) from delivery") == [["19981"]]
  })
}

test "a customer who's already above the limit keeps their orders, and the limit of 500 comes first" {
  with_stored_orders(500, addresses: 41, ann => {
    expect conflict(place(ann, programs)) == "too_many_orders"
    expect finish(office(), 1, 41).int_at("short") == 0
    expect conflict(place(ann, programs)) == "too_many_deliveries"
    expect ann.get("/orders/500").int_at("versions.0.deliveries.size") == 41
  })
}

// ## Races and retries

// Each try uses up a number, so a gap means that an order was written and then thrown away.
test "orders that arrive together are each written once, whoever they're from" {
  with_order(programs, (ann, _) => {
    customers = [ann, add_person("bo", "customer"), ann]
    replies = at_once(3, i => place(customers[i], programs))
    expect replies.map(reply => reply.int_at("id")).sorted() == [2, 3, 4]
  })
}

test "an order that's sent again under its key is placed once, even if a reply is lost" {
  with_order(programs, (ann, _) => {
    keyed = ann.with_header("idempotency-key", "second order")
    _ = simulate(only: [:lost_reply], () => place(keyed, programs))
    expect place(keyed, programs).status() == 201
    expect ann.get("/orders").int_at("items.size") == 2
  })
}

test "two copies of an order under one key get one reply, and another order can't use that key" {
  with_order(programs, (ann, _) => {
    keyed = ann.with_header("idempotency-key", "second order")
    replies = at_once(2, _ => place(keyed, programs))
    for reply in replies { expect reply.body == `{"id":2,"quoted":335.00}` }

    var other = programs
    other.versions[1].deliveries[0].address = "Gym"
    expect place(keyed, other).text_at("code") == "key_reused"
  })
}
