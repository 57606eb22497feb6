// What an invoice charges, and when it can be issued.
import server/scenarios { wait }
import ./helpers {
  add_person, amount_charged, booklet, conflict, correct, english, figures, finish, held_up,
  issue_invoice, office, place, programs, race, report, set_tolerance, ship, ship_the_rest,
  statuses, to_chapel, to_hall, to_library, to_pack, two_versions, with_bound_order, with_order,
  with_server,
}

with helpers

// ## Charges

test "an invoice credits unders, charges overs within the tolerance, and no reprint's setup" {
  with_order(programs, (ann, otto) => {
    _ = finish(otto, 1, 100)
    _ = finish(otto, 2, 500)
    _ = finish(otto, 3, 4)
    _ = finish(otto, 4, 8)
    draft = ann.get("/orders/1/invoice")
    expect draft.body
      == `{"order_id":1,"customer_id":2,"quoted":335.00,"adjustment":-4.50,"amount":330.50,"lines":[`
        + `{"version_id":1,"version":"English","setup_price":40.00,"copy_price":1.50,`
        + `"free_reprints":2,"ordered":120,"delivered":112,"spare":0,`
        + `"quoted":220.00,"adjustment":-12.00,"amount":208.00},`
        + `{"version_id":2,"version":"Spanish","setup_price":40.00,"copy_price":1.50,`
        + `"free_reprints":0,"ordered":50,"delivered":55,"spare":445,`
        + `"quoted":115.00,"adjustment":7.50,"amount":122.50}]}`

    ship_the_rest()
    expect issue_invoice().json_at("amount") == "330.50"
    issued = ann.get("/orders/1/invoice")
    expect issued.json_at("lines") == draft.json_at("lines")
    expect issued.text_at("issued_at").starts_with("2027-03-01")
    expect office().get("/invoices").json_at("items.0.adjustment") == "-4.50"
  })
}

test "each version is planned and charged by its own product" {
  with_server(() => {
    (ann, otto) = (add_person("ann", "customer"), add_person("otto", "operator"))
    hardback = `{"name":"Hardback","setup_price":75,"copy_price":12.25,"waste_percent":50}`
    for product in [hardback, booklet] { _ = office().post("/products", product) }

    // English is version 1 and product 2, so one number can't stand in for the other.
    var mixed = programs
    mixed.versions[0].product_id = 2
    expect place(ann, mixed).json_at("quoted") == "907.50"
    queue = otto.get("/batches")
    expect queue.text_at("items.0.product") == "Booklet" and queue.int_at("items.0.planned") == 150
    expect queue.text_at("items.1.product") == "Hardback" and queue.int_at("items.1.planned") == 100

    // Each comes out 20 under its order.
    expect finish(otto, 1, 100).int_at("next_batch.planned") == 25
    expect finish(otto, 2, 30).int_at("next_batch.planned") == 40
    _ = finish(otto, 3, 24)
    _ = finish(otto, 4, 18)
    ship_the_rest()

    expect issue_invoice().json_at("amount") == "889.00"
    invoice = ann.get("/orders/1/invoice")
    expect invoice.json_at("lines.0.amount") == "226.00"
    expect invoice.json_at("lines.1.amount") == "663.00"
  })
}

// ## Issuing

test "an invoice is issued once, when the order is complete" {
  with_order(programs, (ann, otto) => {
    _ = finish(otto, 1, 120)
    expect issue_invoice().text_at("code") == "not_complete"
    _ = finish(otto, 2, 50)
    ship_the_rest()
    for person in [ann, otto] { expect person.post("/orders/1/invoice", "").status() == 403 }
    expect issue_invoice().status() == 201

    // A late retry of a report doesn't reopen the order.
    expect finish(otto, 2, 50).status() == 200
    expect ann.get("/orders/1").text_at("status") == "invoiced"
    expect issue_invoice().text_at("code") == "already_invoiced"

    bo = add_person("bo", "customer")
    expect ann.get("/invoices").int_at("items.size") == 1
    expect bo.get("/invoices").int_at("items.size") == 0
    expect bo.get("/orders/1/invoice").status() == 404
    expect otto.get("/invoices").status() == 403 and otto.get("/orders/1/invoice").status() == 403
  })
}

test "an invoice waits for its last copy to be shipped, so the packers' count can still be corrected" {
  with_bound_order(bound: 250, (ann, otto) => {
    expect conflict(issue_invoice()) == "not_shipped"
    expect amount_charged() == "400.00" and ann.get("/invoices").int_at("items.size") == 0
    expect correct(1, printed: 250, bound: 190).int_at("next_batch.planned") == 38
    expect figures("allotted") == [90, 80, 20] and conflict(issue_invoice()) == "not_complete"

    expect report(otto, 2, "printed", 38).status() == 200
    expect report(otto, 2, "bound", 30).status() == 200
    expect ship(otto, [(to_hall, 100), (to_chapel, 99), (to_library, 20)]).status() == 201
    expect conflict(issue_invoice()) == "not_shipped"
    expect ship(otto, [(to_chapel, 1)]).status() == 201
    expect issue_invoice().json_at("amount") == "370.00"
  })
}

test "an invoice waits for the spares that a looser tolerance has shared out" {
  with_bound_order(bound: 250, (_, _) => {
    ship_the_rest()
    expect set_tolerance(over: 20, under: 10).status() == 200 and to_pack() == [(to_hall, 10)]
    expect conflict(issue_invoice()) == "not_shipped"
    expect set_tolerance(over: 10, under: 10).status() == 200
    expect issue_invoice().json_at("amount") == "400.00"
  })
}

test "an invoice waits for each version of its order, and for no other order" {
  first = each(0, 3)
  with_bound_order(two_versions, (ann, otto) => {
    expect place(ann, english).status() == 201
    _ = finish(otto, 3, 120)
    expect ship(otto, to_pack()[first..first + 3]).status() == 201
    expect conflict(issue_invoice()) == "not_shipped"
    ship_the_rest()
    expect issue_invoice().json_at("amount") == "770.00"
  })
}

// ## Races and failures

test "of an invoice and a correction that reopens the order, just one goes through" {
  with_order(programs, (ann, otto) => {
    _ = finish(otto, 1, 120)
    _ = finish(otto, 2, 50)
    replies = race(
      () => {
        _ = ship(otto, [(1, 100), (2, 20), (3, 50)])
        issue_invoice()
      },
      () => correct(2, printed: 45, bound: 40),
    )

    outcome = (
      statuses(replies),
      ann.get("/orders/1").text_at("status"),
      ann.get("/orders/1/invoice").json_at("amount"),
    )
    expect outcome == ([201, 409], "invoiced", "335.00")
      or outcome == ([409, 200], "in_production", "320.00")
  })
}

test "an invoice that's issued as the tolerance changes is for the tolerance that stands" {
  (shipped, over) = each((100, 0), (110, 20))
  with_bound_order(bound: 250, (ann, otto) => {
    expect ship(otto, [(to_hall, shipped), (to_chapel, shipped), (to_library, 20)]).status() == 201
    replies = race(() => issue_invoice(), () => set_tolerance(over, under: 10))
    outcome = (statuses(replies), ann.get("/orders/1").int_at("over_percent"), amount_charged())
    if over == 0 {
      expect outcome == ([409, 200], 0, "370.00") or outcome == ([201, 200], 0, "370.00")
    } else {
      expect outcome == ([201, 409], 10, "400.00") or outcome == ([409, 200], 20, "415.00")
    }
  })
}

test "an invoice waits if copies come to be unshipped in the middle of its transaction" {
  (method, path, body, status) = each([
    ("DELETE", "/shipments/1", "", 204),
    ("PUT", "/shipments/1", `{"lines":[{"delivery_id":3,"copies":20}]}`, 200),
    ("PUT", "/batches/1/correction", `{"printed":250,"bound":231}`, 200),
  ])
  with_bound_order((_, _) => {
    ship_the_rest()
    reply = held_up(
      ["lock table invoice in share mode"],
      () => issue_invoice(),
      () => { expect office().call(method, path, body).status() == status },
    )

    expect conflict(reply) == "not_shipped"
  })
}

test "whatever fails, an invoice is issued whole or not at all, and only once" {
  set_time_limit(5m)
  with_order(programs, (ann, otto) => {
    _ = finish(otto, 1, 120)
    _ = finish(otto, 2, 55)
    ship_the_rest()
    draft = ann.get("/orders/1/invoice")
    first = simulate(() => issue_invoice())
    wait(1m)  // A write goes on after its connection is lost, so this lets it end.
    is_issued = ann.get("/invoices").int_at("items.size") == 1
    if first.end is :status(201) { expect is_issued }

    expect issue_invoice().status() == if is_issued { 409 } else { 201 }
    expect ann.get("/orders/1/invoice").json_at("lines") == draft.json_at("lines")
    expect ann.get("/invoices").json_at("items.0.amount") == "342.50"
  })
}
