// These tests run the real server beside an empty database, on a simulated network and clock.
import json
import tasks
import server/scenarios { TestClient, wait }
import ./scenes/helpers {
  add_person, amount_charged, booklet, conflict, correct, correct_to, english, figures, finish,
  held_up, issue_invoice, lines_for, office, order_for_three, programs, replace_lines, report,
  set_tolerance, ship, ship_the_rest, shipment_of, short_of, spare_copies, take_back, to_chapel,
  to_hall, to_library, to_pack, with_bound_order, with_order, with_printed_batch, with_server,
}
import ./scenes/model

with helpers

// ## Invoices

test "an invoice credits unders, charges overs within the tolerance, and no reprint's setup" {
  with_order((ann, otto) => {
    _ = finish(otto, 1, 100)
    _ = finish(otto, 2, 500)
    _ = finish(otto, 3, 4)
    _ = finish(otto, 4, 8)
    draft = ann.get("/orders/1/invoice")
    expect draft.body
      == `{"order_id":1,"customer_id":2,"quoted":335.00,"adjustment":-4.50,"amount":330.50,"lines":[`
        + `{"version_id":1,"version":"English","setup_price":40.00,"copy_price":1.50,`
        + `"free_reprints":2,"ordered":120,"delivered":112,"spare":0,`
        + `"quoted":220.00,"adjustment":-12.00,"amount":208.00},`
        + `{"version_id":2,"version":"Spanish","setup_price":40.00,"copy_price":1.50,`
        + `"free_reprints":0,"ordered":50,"delivered":55,"spare":445,`
        + `"quoted":115.00,"adjustment":7.50,"amount":122.50}]}`

    ship_the_rest()
    expect office().post("/orders/1/invoice", "").json_at("amount") == "330.50"
    issued = ann.get("/orders/1/invoice")
    expect issued.json_at("lines") == draft.json_at("lines")
    expect issued.text_at("issued_at").starts_with("2027-03-01")
    expect office().get("/invoices").json_at("items.0.adjustment") == "-4.50"
  })
}

test "each version is planned and charged by its own product" {
  with_server(() => {
    (ann, otto) = (add_person("ann", "customer"), add_person("otto", "operator"))
    hardback = `{"name":"Hardback","setup_price":75,"copy_price":12.25,"waste_percent":50}`
    for product in [hardback, booklet] { _ = office().post("/products", product) }

    // English is version 1 and product 2, so one number can't stand in for the other.
    mixed = programs.replace(`"English","product_id":1`, `"English","product_id":2`)
    expect ann.post("/orders", mixed).json_at("quoted") == "907.50"
    queue = otto.get("/batches")
    expect queue.text_at("items.0.product") == "Booklet" and queue.int_at("items.0.planned") == 150
    expect queue.text_at("items.1.product") == "Hardback" and queue.int_at("items.1.planned") == 100

    // Each comes out 20 under its order.
    expect finish(otto, 1, 100).int_at("next_batch.planned") == 25
    expect finish(otto, 2, 30).int_at("next_batch.planned") == 40
    _ = finish(otto, 3, 24)
    _ = finish(otto, 4, 18)
    ship_the_rest()

    expect office().post("/orders/1/invoice", "").json_at("amount") == "889.00"
    invoice = ann.get("/orders/1/invoice")
    expect invoice.json_at("lines.0.amount") == "226.00"
    expect invoice.json_at("lines.1.amount") == "663.00"
  })
}

test "an invoice is issued once, when the order is complete" {
  with_order((ann, otto) => {
    _ = finish(otto, 1, 120)
    expect office().post("/orders/1/invoice", "").text_at("code") == "not_complete"
    _ = finish(otto, 2, 50)
    ship_the_rest()
    for person in [ann, otto] { expect person.post("/orders/1/invoice", "").status() == 403 }
    expect office().post("/orders/1/invoice", "").status() == 201

    // A late retry of a report doesn't reopen the order.
    expect finish(otto, 2, 50).status() == 200
    expect ann.get("/orders/1").text_at("status") == "invoiced"
    expect office().post("/orders/1/invoice", "").text_at("code") == "already_invoiced"

    bo = add_person("bo", "customer")
    expect ann.get("/invoices").int_at("items.size") == 1
    expect bo.get("/invoices").int_at("items.size") == 0
    expect bo.get("/orders/1/invoice").status() == 404
    expect otto.get("/invoices").status() == 403 and otto.get("/orders/1/invoice").status() == 403
  })
}

// ## Shipments

test "the packing list has what's allotted, even for a flexible address that has to wait" {
  with_bound_order((ann, otto) => {
    expect to_pack() == [(to_hall, 110), (to_chapel, 100), (to_library, 20)]
    expect ann.get("/packing").status() == 403

    expect ann.post("/orders", programs).status() == 201 and to_pack(order: 2) == []
    _ = finish(otto, 2, 15)
    expect otto.get("/packing").int_at("items.size") == 4
    expect otto.get("/packing?order_id=2").json_at("items")
      == `[{"delivery_id":5,"order_id":2,"title":"Commencement","version":"English",`
        + `"address":"Library","is_exact":true,"to_ship":15}]`
  })
}

test "a shipment stays within the shares, serves exact addresses first, and is recorded once" {
  with_bound_order((ann, otto) => {
    for copies in [111, Int.max_value()] {
      expect conflict(ship(otto, [(to_hall, copies)])) == "not_allotted"
    }

    expect conflict(ship(otto, [(to_hall, 110)])) == "exact_first"
    expect conflict(ship(otto, [(to_hall, 110), (to_library, 19)])) == "exact_first"

    (keyed, lines) =
      (otto.with_header("idempotency-key", "first van"), [(to_hall, 110), (to_library, 20)])
    first = ship(keyed, lines)
    expect first.status() == 201 and first.text_at("shipped_at").starts_with("2027-03-01")
    expect first.body
      == `{"id":1,"order_id":1,"shipped_at":`
        + first.json_at("shipped_at")
        + `,"lines":[{"delivery_id":1,"copies":110},{"delivery_id":3,"copies":20}]}`
    again = ship(keyed, lines)
    expect again.status() == 201 and again.body == first.body
    expect conflict(ship(otto, lines)) == "not_allotted"
    expect conflict(ship(otto, [(to_hall, Int.max_value())])) == "not_allotted"

    expect ann.get("/orders/1/shipments").json_at("items") == "[{first.body}]"
    expect figures("shipped") == [110, 0, 20] and figures("allotted") == [110, 100, 20]
    expect to_pack() == [(to_chapel, 100)] and amount_charged() == "385.00"
  })
}

test "a correction leaves shipped copies where they went, and an address that's now short gets a reprint" {
  with_bound_order((ann, otto) => {
    expect ship(otto, [(to_hall, 110), (to_library, 20)]).status() == 201
    expect conflict(correct_to(1, printed: 128, bound: 129)) == "more_than_printed"
    expect conflict(correct_to(1, printed: 250, bound: 129)) == "already_shipped"
    expect ann.get("/orders/1").int_at("versions.0.batches.0.bound") == 230

    corrected = correct_to(1, printed: 250, bound: 215)
    expect corrected.int_at("short") == 5 and corrected.int_at("next_batch.planned") == 19
    expect figures("allotted") == [110, 85, 20] and amount_charged() == "362.50"
    expect ann.get("/orders/1").text_at("status") == "in_production"
    short = office().get("/shortages")
    expect short.int_at("items.size") == 1 and short.text_at("items.0.address") == "Chapel"
    expect short.int_at("items.0.short") == 5

    expect report(otto, 2, "printed", 19).status() == 200
    expect take_back(otto, 2).body == corrected.json_at("next_batch")
    expect report(otto, 2, "printed", 19).status() == 200
    expect report(otto, 2, "bound", 18).status() == 200
    expect figures("allotted") == [110, 103, 20]
    expect ship(otto, [(to_chapel, 103)]).status() == 201 and to_pack() == []
    expect office().post("/orders/1/invoice", "").json_at("amount") == "389.50"
    expect ann.get("/orders/1/invoice").int_at("lines.0.free_reprints") == 1
    expect conflict(correct_to(1, printed: 250, bound: 0)) == "already_invoiced"
  })
}

test "an order can be shipped in part while it waits for its reprint" {
  with_bound_order(bound: 120, (_, otto) => {
    expect figures("allotted") == [90, 10, 20]
    expect ship(otto, [(to_hall, 90), (to_chapel, 10), (to_library, 20)]).status() == 201
    expect otto.get("/batches").int_at("items.0.planned") == 125
    short = office().get("/shortages")
    expect short.text_at("items.0.address") == "Chapel" and short.int_at("items.0.short") == 80

    for stage in ["printed", "bound"] { expect report(otto, 2, stage, 125).status() == 200 }
    expect figures("allotted") == [110, 110, 20] and amount_charged() == "400.00"
    expect office().get("/orders/1/invoice").int_at("lines.0.spare") == 5
    expect to_pack() == [(to_hall, 20), (to_chapel, 100)]
    expect conflict(ship(otto, [(to_hall, 21)])) == "not_allotted"
  })
}

test "each check covers all of a shipment's lines before the next, and a refusal saves none" {
  with_bound_order(version_names: ["English", "French"], (ann, otto) => {
    first = ship(otto, [(to_library, 20), (to_hall, 110)])
    expect first.status() == 201 and first.int_at("lines.0.delivery_id") == to_library
    expect conflict(ship(otto, [(to_chapel, 100), (to_chapel + 3, 100)])) == "exact_first"
    expect conflict(ship(otto, [(to_chapel + 3, 100), (to_chapel, 101)])) == "not_allotted"

    bo = add_person("bo", "customer")
    expect bo.post("/orders", english).status() == 201
    expect ship(otto, []).status() == 400 and ship(otto, [(to_chapel, 0)]).status() == 400
    too_long = ship(otto, List.filled_by(501, at => (at + 1, 1)))
    expect too_long.status() == 400 and too_long.body.contains("500")
    for (other, code) in [
      (to_chapel, "duplicate_delivery"),
      (7, "unknown_delivery"),
      (-1, "unknown_delivery"),
    ] {
      refused = ship(otto, [(to_chapel, 101), (other, 1)])
      expect refused.status() == 400 and refused.text_at("code") == code
    }

    expect ship(otto, [(to_chapel, 1)], order: 99).status() == 404
    expect ship(ann, [(to_chapel, 1)]).status() == 403
    expect figures("shipped") == [110, 0, 20]
    expect ann.get("/orders/1").int_at("versions.1.deliveries.1.shipped") == 0
    for person in [ann, otto, office()] {
      expect person.get("/orders/1/shipments").json_at("items") == "[{first.body}]"
    }

    expect bo.get("/orders/1/shipments").status() == 404
    expect bo.get("/orders/2/shipments").int_at("items.size") == 0
  })
}

test "removing a shipment shares its copies out again, and withdraws a reprint that isn't needed" {
  with_bound_order((ann, otto) => {
    (keyed, lines) =
      (otto.with_header("idempotency-key", "first van"), [(to_hall, 110), (to_library, 20)])
    first = ship(keyed, lines)
    expect correct_to(1, printed: 250, bound: 215).int_at("short") == 5
    for person in [ann, otto] { expect person.delete("/shipments/1").status() == 403 }
    expect office().delete("/shipments/1").status() == 204
    expect office().delete("/shipments/1").status() == 404

    // A late retry doesn't bring it back.
    expect ship(keyed, lines).body == first.body
    expect ann.get("/orders/1/shipments").int_at("items.size") == 0

    expect figures("allotted") == [100, 95, 20] and figures("shipped") == [0, 0, 0]
    order = ann.get("/orders/1")
    expect order.text_at("versions.0.batches.1.stage") == "withdrawn"
    expect order.text_at("status") == "complete" and amount_charged() == "362.50"
  })
}

test "an exact address's shipment is removed last, and the order can then be canceled" {
  with_bound_order((_, otto) => {
    expect ship(otto, [(to_library, 20)]).int_at("id") == 1
    expect ship(otto, [(to_chapel, 50)]).int_at("id") == 2
    expect conflict(office().delete("/shipments/1")) == "exact_first"
    expect correct_to(1, printed: 250, bound: 70).int_at("next_batch.planned") == 188
    expect figures("allotted") == [0, 50, 20]

    expect office().delete("/shipments/2").status() == 204
    expect figures("allotted") == [50, 0, 20]
    expect otto.get("/batches").int_at("items.0.planned") == 188
    expect conflict(correct_to(1, printed: 0, bound: 0)) == "already_shipped"

    expect office().delete("/shipments/1").status() == 204
    expect correct_to(1, printed: 0, bound: 0).status() == 200
    expect office().delete("/orders/1").status() == 204
  })
}

test "removing a shipment settles each of its versions, but leaves a printed reprint alone" {
  with_bound_order(version_names: ["English", "French"], (_, otto) => {
    lines = [(to_hall, 110), (to_library, 20), (to_hall + 3, 110), (to_library + 3, 20)]
    expect ship(otto, lines).status() == 201
    for batch in [1, 2] {
      expect correct_to(batch, printed: 250, bound: 180).int_at("next_batch.planned") == 63
    }

    expect report(otto, 3, "printed", 63).status() == 200
    expect office().delete("/shipments/1").status() == 204
    expect figures("allotted") == [90, 70, 20]
    expect [0, 1].map(at => otto.get("/batches").int_at("items.{at}.planned")) == [63, 50]
    expect take_back(otto, 3).int_at("planned") == 50
  })
}

test "removing a shipment after invoicing moves copies, and leaves the invoice as it was" {
  with_bound_order((ann, otto) => {
    expect ship(otto, [(to_hall, 110), (to_library, 20)]).status() == 201
    expect correct_to(1, printed: 250, bound: 220).body == `{"good":220,"short":0}`
    expect figures("allotted") == [110, 90, 20]
    ship_the_rest()
    expect office().post("/orders/1/invoice", "").status() == 201
    issued = ann.get("/orders/1/invoice")

    for id in [2, 1] { expect office().delete("/shipments/{id}").status() == 204 }
    expect figures("allotted") == [100, 100, 20]
    expect ann.get("/orders/1").text_at("status") == "invoiced"
    expect ann.get("/orders/1/invoice").body == issued.body
  })
}

// ## Changing a tolerance

test "a looser tolerance withdraws a reprint, and a tighter one raises another" {
  with_bound_order(bound: 190, (ann, otto) => {
    expect figures("allotted") == [90, 80, 20]
    expect otto.get("/batches").int_at("items.0.planned") == 38

    loosened = set_tolerance(over: 10, under: 15)
    expect loosened.status() == 200 and loosened.body == ann.get("/orders/1").body
    expect loosened.int_at("over_percent") == 10 and loosened.int_at("under_percent") == 15
    expect figures("least") == [85, 85, 20] and figures("allotted") == [85, 85, 20]
    expect loosened.text_at("versions.0.batches.1.stage") == "withdrawn" and short_of() == []
    expect loosened.text_at("status") == "complete" and amount_charged() == "325.00"
    again = set_tolerance(over: 10, under: 15)
    expect again.status() == 200 and again.body == loosened.body

    tightened = set_tolerance(over: 10, under: 5)
    expect figures("allotted") == [95, 75, 20] and short_of() == [(to_chapel, 20)]
    expect tightened.json_at("versions.0.batches.2")
      == `{"id":3,"version_id":1,"is_reprint":true,"stage":"waiting","planned":38}`
    expect tightened.text_at("status") == "in_production" and amount_charged() == "325.00"

    // The new reprint's setup is free, and the prices outlast the price list.
    expect office().delete("/products/1").status() == 204
    _ = finish(otto, 3, 30)
    ship_the_rest()
    expect office().post("/orders/1/invoice", "").json_at("amount") == "370.00"
  })
}

test "spares are shared out or taken back as the tolerance for overs changes" {
  with_bound_order(bound: 250, (_, _) => {
    expect figures("allotted") == [110, 110, 20]
    expect spare_copies() == 10 and amount_charged() == "400.00"

    expect set_tolerance(over: 20, under: 10).status() == 200
    expect figures("allotted") == [120, 110, 20]
    expect to_pack() == [(to_hall, 120), (to_chapel, 110), (to_library, 20)]
    expect spare_copies() == 0 and amount_charged() == "415.00"

    expect set_tolerance(over: 0, under: 10).status() == 200
    expect figures("allotted") == [100, 100, 20] and spare_copies() == 30
    ship_the_rest()
    issued = office().post("/orders/1/invoice", "")
    expect issued.json_at("amount") == "370.00" and issued.json_at("quoted") == "370.00"
  })
}

test "a reprint that's been printed stays open when a looser tolerance makes it needless" {
  with_bound_order(bound: 190, (ann, otto) => {
    expect report(otto, 2, "printed", 38).status() == 200
    expect set_tolerance(over: 10, under: 15).text_at("status") == "in_production"
    expect figures("allotted") == [85, 85, 20] and short_of() == []
    expect take_back(otto, 2).text_at("stage") == "withdrawn"
    expect ann.get("/orders/1").text_at("status") == "complete"
  })
}

test "a change of tolerance reaches every version of its order, and no other order" {
  with_server(() => {
    (ann, otto) = (add_person("ann", "customer"), add_person("otto", "operator"))
    _ = office().post("/products", booklet)
    for _ in 0..2 {
      expect ann.post("/orders", order_for_three(["English", "French"])).status() == 201
    }

    for batch in [1, 3] {
      expect report(otto, batch, "printed", 250).status() == 200
      expect report(otto, batch, "bound", 190).status() == 200
    }

    other = ann.get("/orders/2").body
    changed = set_tolerance(over: 5, under: 15)
    for version in json.decode<model.Order>(changed.body).versions {
      expect version.deliveries.map(to => to.least) == [85, 85, 20]
      expect version.deliveries.map(to => to.most) == [105, 105, 20]
    }

    expect changed.text_at("versions.0.batches.1.stage") == "withdrawn"
    expect changed.json_at("versions.1.batches")
      == `[{"id":2,"version_id":2,"is_reprint":false,"stage":"waiting","planned":275}]`
    expect short_of() == [(to_hall + 3, 85), (to_chapel + 3, 85), (to_library + 3, 20)]
    expect changed.text_at("status") == "in_production" and ann.get("/orders/2").body == other
  })
}

test "only the office changes a tolerance, to two valid percentages, and only until invoicing" {
  with_bound_order(bound: 250, (ann, otto) => {
    (path, before) = ("/orders/1/tolerance", ann.get("/orders/1").body)
    for person in [ann, otto] {
      expect person.put(path, `{"over_percent":20,"under_percent":20}`).status() == 403
    }

    for (over, under) in [(101, 10), (-1, 10), (10, 100), (10, -1)] {
      expect set_tolerance(over, under).status() == 400
    }

    for body in [
      `{"over_percent":20}`,
      `{"under_percent":20}`,
      `{"over_percent":20,"under_percent":null}`,
      `{"over_percent":20.5,"under_percent":20}`,
      `{"over_percent":20,"under_percent":20,"title":"Memorial"}`,
    ] {
      expect office().put(path, body).status() == 400
    }

    expect set_tolerance(over: 20, under: 20, order: 99).status() == 404
    expect ann.get("/orders/1").body == before

    ship_the_rest()
    expect office().post("/orders/1/invoice", "").status() == 201
    invoiced = ann.get("/orders/1").body
    for (over, under) in [(10, 10), (100, 99), (0, 0)] {
      expect conflict(set_tolerance(over, under)) == "already_invoiced"
    }

    expect ann.get("/orders/1").body == invoiced
  })
}

test "a tolerance can't go below what an address has been shipped, in any version" {
  with_bound_order(version_names: ["English", "French"], (ann, otto) => {
    expect ship(otto, [(to_hall + 3, 105), (to_library + 3, 20)]).status() == 201
    before = ann.get("/orders/1").body
    expect conflict(set_tolerance(over: 4, under: 15)) == "already_shipped"
    expect ann.get("/orders/1").body == before and amount_charged() == "770.00"

    expect set_tolerance(over: 5, under: 15).int_at("versions.1.deliveries.0.allotted") == 105
    expect office().delete("/shipments/1").status() == 204
    expect set_tolerance(over: 0, under: 15).status() == 200 and amount_charged() == "740.00"
  })
}

test "shipped copies stay where they went, even if a looser tolerance would spread them further" {
  with_bound_order(bound: 190, (_, otto) => {
    expect ship(otto, [(to_hall, 90), (to_library, 20)]).status() == 201
    expect set_tolerance(over: 10, under: 15).text_at("versions.0.batches.1.stage") == "waiting"
    expect figures("allotted") == [90, 80, 20] and short_of() == [(to_chapel, 5)]
    expect set_tolerance(over: 10, under: 20).text_at("status") == "complete"
    expect figures("shipped") == [90, 0, 20] and to_pack() == [(to_chapel, 80)]
  })
}

// ## Invoices wait for shipping

test "an invoice waits for its last copy to be shipped, so the packers' count can still be corrected" {
  with_bound_order(bound: 250, (ann, otto) => {
    expect conflict(issue_invoice()) == "not_shipped"
    expect amount_charged() == "400.00" and ann.get("/invoices").int_at("items.size") == 0
    expect correct_to(1, printed: 250, bound: 190).int_at("next_batch.planned") == 38
    expect figures("allotted") == [90, 80, 20] and conflict(issue_invoice()) == "not_complete"

    expect report(otto, 2, "printed", 38).status() == 200
    expect report(otto, 2, "bound", 30).status() == 200
    expect ship(otto, [(to_hall, 100), (to_chapel, 99), (to_library, 20)]).status() == 201
    expect conflict(issue_invoice()) == "not_shipped"
    expect ship(otto, [(to_chapel, 1)]).status() == 201
    expect issue_invoice().json_at("amount") == "370.00"
  })
}

test "an invoice waits for the spares that a looser tolerance has shared out" {
  with_bound_order(bound: 250, (_, _) => {
    ship_the_rest()
    expect set_tolerance(over: 20, under: 10).status() == 200 and to_pack() == [(to_hall, 10)]
    expect conflict(issue_invoice()) == "not_shipped"
    expect set_tolerance(over: 10, under: 10).status() == 200
    expect issue_invoice().json_at("amount") == "400.00"
  })
}

test "an invoice waits for each version of its order, and for no other order" {
  first = each(0, 3)
  with_bound_order(version_names: ["English", "French"], (ann, otto) => {
    expect ann.post("/orders", english).status() == 201
    _ = finish(otto, 3, 120)
    expect ship(otto, to_pack()[first..first + 3]).status() == 201
    expect conflict(issue_invoice()) == "not_shipped"
    ship_the_rest()
    expect issue_invoice().json_at("amount") == "770.00"
  })
}

// ## Mending a shipment

// Runs a scene in which shipment 1 has 50, 110 and 20, and the shares are 100, 110 and 20.
fn with_mistyped_shipment(scene: fn(TestClient, TestClient)) {
  with_bound_order(bound: 250, (customer, operator) => {
    expect ship(operator, lines_for(50, 110, 20)).status() == 201
    expect correct_to(1, printed: 250, bound: 230).status() == 200
    expect figures("allotted") == [100, 110, 20] and amount_charged() == "385.00"
    scene(customer, operator)
  })
}

test "a mistyped shipment is mended in one step, so its other lines keep their copies" {
  with_mistyped_shipment((ann, _) => {
    recorded = ann.get("/orders/1/shipments").json_at("items.0")
    for _ in 0..2 {
      mended = replace_lines(lines_for(5, 110, 20))
      expect mended.status() == 200
      expect mended.body == recorded.replace(`"copies":50`, `"copies":5`)
      expect ann.get("/orders/1/shipments").json_at("items") == "[{mended.body}]"
      expect figures("allotted") == [100, 110, 20] and amount_charged() == "385.00"
      expect to_pack() == [(to_hall, 95)]
    }
  })
}

test "only the office replaces a shipment's lines, which are checked as a new one's are" {
  with_mistyped_shipment((ann, otto) => {
    expect ann.post("/orders", english).status() == 201
    before = ann.get("/orders/1/shipments").body
    for hall in [101, Int.max_value()] {
      for library in [20, 19] {
        expect conflict(replace_lines(lines_for(hall, 110, library))) == "not_allotted"
      }
    }

    expect conflict(replace_lines(lines_for(5, 110, 19))) == "exact_first"
    expect conflict(replace_lines([(to_hall, 5)])) == "exact_first"

    // The copies that the Chapel gives up aren't the Great Hall's until afterward.
    expect conflict(replace_lines(lines_for(110, 100, 20))) == "not_allotted"

    expect replace_lines([]).status() == 400 and replace_lines([(to_library, 0)]).status() == 400
    too_long = replace_lines(List.filled_by(501, at => (at + 1, 1)))
    expect too_long.status() == 400 and too_long.body.contains("500")
    for (other, code) in [(to_hall, "duplicate_delivery"), (4, "unknown_delivery")] {
      refused = replace_lines([(to_hall, 101), (other, 1)])
      expect refused.status() == 400 and refused.text_at("code") == code
    }

    expect replace_lines([(to_library, 20)], shipment: 99).status() == 404
    for person in [ann, otto] {
      expect person.put("/shipments/1", shipment_of([(to_library, 20)])).status() == 403
    }

    expect ann.get("/orders/1/shipments").body == before and figures("shipped") == [50, 110, 20]

    expect replace_lines([(to_library, 20)]).status() == 200
    expect figures("allotted") == [110, 100, 20] and amount_charged() == "385.00"
  })
}

test "a shipment can be mended after invoicing, and what it frees can be shipped" {
  with_bound_order(bound: 250, (ann, otto) => {
    ship_the_rest()
    expect issue_invoice().json_at("amount") == "400.00"
    issued = ann.get("/orders/1/invoice").body

    expect replace_lines(lines_for(105, 110, 20)).status() == 200 and to_pack() == [(to_hall, 5)]
    expect ann.get("/orders/1/invoice").body == issued
    expect conflict(issue_invoice()) == "already_invoiced"
    expect ship(otto, [(to_hall, 5)]).status() == 201
  })
}

test "a shipment that's moved to another version settles the one that it leaves" {
  with_bound_order(version_names: ["English", "French"], (ann, otto) => {
    expect ship(otto, [(to_hall, 110), (to_library, 20)]).status() == 201
    expect correct_to(1, printed: 250, bound: 215).int_at("short") == 5

    expect replace_lines([(to_hall + 3, 110), (to_library + 3, 20)]).status() == 200
    expect figures("allotted") == [100, 95, 20] and figures("shipped") == [0, 0, 0]
    order = ann.get("/orders/1")
    expect order.int_at("versions.1.deliveries.0.shipped") == 110
    expect order.text_at("versions.0.batches.1.stage") == "withdrawn"
    expect order.text_at("status") == "complete"
  })
}

// ## Several people at once, and failures

test "of an invoice and a correction that reopens the order, just one goes through" {
  with_order((ann, otto) => {
    _ = finish(otto, 1, 120)
    _ = finish(otto, 2, 50)
    statuses = simulate(only: [], () => tasks.map_index(2, i => {
      if i == 1 { return correct(office(), 2, 40) }
      _ = ship(otto, [(1, 100), (2, 20), (3, 50)])
      office().post("/orders/1/invoice", "")
    })).map(reply => reply.status())

    outcome = (
      statuses,
      ann.get("/orders/1").text_at("status"),
      ann.get("/orders/1/invoice").json_at("amount"),
    )
    expect outcome == ([201, 409], "invoiced", "335.00")
      or outcome == ([409, 200], "in_production", "320.00")
  })
}

test "of ten shipments that each take most of a share, just one goes through" {
  set_time_limit(5m)
  with_bound_order((_, otto) => {
    expect ship(otto, [(to_library, 20)]).status() == 201
    replies = simulate(only: [], () => tasks.map_index(10, _ => ship(otto, [(to_hall, 60)])))
    refused = replies.filter(reply => reply.status() != 201)
    expect refused.size == 9 and refused.all(reply => conflict(reply) == "not_allotted")
    expect figures("shipped") == [60, 0, 20]
  })
}

test "of a shipment and a correction that takes some of its copies away, just one goes through" {
  with_bound_order((_, otto) => {
    (shipped, corrected) = simulate(
      only: [],
      () => tasks.all(
        () => ship(otto, [(to_hall, 110), (to_chapel, 100), (to_library, 20)]),
        () => correct_to(1, printed: 250, bound: 215),
      ),
    )

    if shipped.status() == 201 {
      expect conflict(corrected) == "already_shipped"
      expect figures("allotted") == [110, 100, 20] and figures("shipped") == [110, 100, 20]
    } else {
      expect corrected.status() == 200 and conflict(shipped) == "not_allotted"
      expect figures("allotted") == [100, 95, 20] and figures("shipped") == [0, 0, 0]
    }
  })
}

test "of a flexible address's shipment and the removal of the exact one's, just one goes through" {
  with_bound_order((_, otto) => {
    expect ship(otto, [(to_library, 20)]).status() == 201
    statuses = simulate(only: [], () => tasks.map_index(2, i => {
      if i == 0 { ship(otto, [(to_chapel, 50)]) } else { office().delete("/shipments/1") }
    })).map(reply => reply.status())

    outcome = (statuses, figures("shipped"))
    expect outcome == ([201, 409], [0, 50, 20]) or outcome == ([409, 204], [0, 0, 0])
  })
}

test "a shipment that's removed twice at once is taken off its totals once" {
  with_bound_order((_, otto) => {
    for _ in 0..2 { expect ship(otto, [(to_library, 10)]).status() == 201 }
    statuses =
      simulate(only: [], () => tasks.map_index(2, _ => office().delete("/shipments/1").status()))
    expect statuses.sorted() == [204, 404] and figures("shipped") == [0, 0, 10]
  })
}

test "when a shipment's lines are replaced twice at once, its totals are those of the lines that stand" {
  with_mistyped_shipment((ann, _) => {
    statuses = simulate(only: [], () => tasks.map_index(2, i => {
      replace_lines(lines_for(5 + i, 110, 20)).status()
    }))

    hall = ann.get("/orders/1/shipments").int_at("items.0.lines.0.copies")
    expect statuses == [200, 200] and [5, 6].has(hall) and figures("shipped") == [hall, 110, 20]
  })
}

test "a shipment that's removed just as its lines are replaced leaves nothing shipped" {
  with_mistyped_shipment((_, _) => {
    statuses = simulate(only: [], () => tasks.map_index(2, i => {
      if i == 0 { replace_lines(lines_for(5, 110, 20)) } else { office().delete("/shipments/1") }
    })).map(reply => reply.status())

    expect statuses == [200, 204] or statuses == [404, 204]
    expect figures("shipped") == [0, 0, 0]
  })
}

test "of a replacement and a new shipment that want the same copies, just one goes through" {
  with_mistyped_shipment((_, otto) => {
    statuses = simulate(only: [], () => tasks.map_index(2, i => {
      if i == 0 { replace_lines(lines_for(80, 110, 20)) } else { ship(otto, [(to_hall, 40)]) }
    })).map(reply => reply.status())

    outcome = (statuses, figures("shipped"))
    expect outcome == ([200, 409], [80, 110, 20]) or outcome == ([409, 201], [90, 110, 20])
  })
}

test "a late retry under its key doesn't bring back a shipment's earlier lines" {
  with_mistyped_shipment((_, _) => {
    keyed = office().with_header("idempotency-key", "first try")
    body = shipment_of(lines_for(6, 110, 20))
    first = keyed.put("/shipments/1", body)
    expect first.status() == 200 and replace_lines(lines_for(5, 110, 20)).status() == 200
    expect keyed.put("/shipments/1", body).body == first.body and figures("shipped") == [5, 110, 20]
  })
}

test "when two tolerances arrive at once, every version has the one that stands" {
  with_bound_order(bound: 190, version_names: ["English", "French"], (ann, _) => {
    statuses = simulate(only: [], () => tasks.map_index(2, i => {
      if i == 0 { set_tolerance(over: 20, under: 10) } else { set_tolerance(over: 10, under: 15) }
    })).map(reply => reply.status())

    expect statuses == [200, 200]
    order = json.decode<model.Order>(ann.get("/orders/1").body)
    for version in order.versions {
      hall = version.deliveries[0]
      outcome = (order.over_percent, order.under_percent, hall.least, hall.most, order.status)
      expect outcome == (20, 10, 90, 120, :in_production) or outcome == (10, 15, 85, 110, :complete)
    }
  })
}

test "of a shipment of overs and a tolerance that has no room for them, just one goes through" {
  with_bound_order((_, otto) => {
    (shipped, changed) = simulate(
      only: [],
      () => tasks.all(
        () => ship(otto, [(to_hall, 110), (to_library, 20)]),
        () => set_tolerance(over: 0, under: 10),
      ),
    )

    if shipped.status() == 201 {
      expect conflict(changed) == "already_shipped"
      expect figures("most") == [110, 110, 20] and figures("shipped") == [110, 0, 20]
    } else {
      expect changed.status() == 200 and conflict(shipped) == "not_allotted"
      expect figures("most") == [100, 100, 20] and figures("shipped") == [0, 0, 0]
    }
  })
}

test "an invoice that's issued as the tolerance changes is for the tolerance that stands" {
  (shipped, over) = each((100, 0), (110, 20))
  with_bound_order(bound: 250, (ann, otto) => {
    expect ship(otto, [(to_hall, shipped), (to_chapel, shipped), (to_library, 20)]).status() == 201
    statuses = simulate(only: [], () => tasks.map_index(2, i => {
      if i == 0 { office().post("/orders/1/invoice", "") } else { set_tolerance(over, under: 10) }
    })).map(reply => reply.status())

    outcome = (statuses, ann.get("/orders/1").int_at("over_percent"), amount_charged())
    if over == 0 {
      expect outcome == ([409, 200], 0, "370.00") or outcome == ([201, 200], 0, "370.00")
    } else {
      expect outcome == ([201, 409], 10, "400.00") or outcome == ([409, 200], 20, "415.00")
    }
  })
}

test "an invoice waits if copies come to be unshipped in the middle of its transaction" {
  (method, path, body, status) = each([
    ("DELETE", "/shipments/1", "", 204),
    ("PUT", "/shipments/1", `{"lines":[{"delivery_id":3,"copies":20}]}`, 200),
    ("PUT", "/batches/1/correction", `{"printed":250,"bound":231}`, 200),
  ])
  with_bound_order((_, _) => {
    ship_the_rest()
    reply = held_up(["lock table invoice in share mode"], issue_invoice, () => {
      expect office().call(method, path, body).status() == status
    })

    expect conflict(reply) == "not_shipped"
  })
}

test "a batch that's bound as the tolerance is loosened leaves no reprint waiting" {
  with_printed_batch((ann, otto) => {
    statuses = simulate(only: [], () => tasks.map_index(2, i => {
      if i == 0 { report(otto, 1, "bound", 105) } else { set_tolerance(over: 10, under: 15) }
    })).map(reply => reply.status())

    expect statuses == [200, 200] and figures("allotted") == [85, 20]
    expect ann.get("/orders/1").text_at("status") == "complete"
    expect otto.get("/batches").int_at("items.size") == 0
  })
}

test "whatever fails, a tolerance is changed in all versions or none, and raises its reprints once" {
  set_time_limit(5m)
  with_bound_order(bound: 200, version_names: ["English", "French"], (ann, otto) => {
    before = ann.get("/orders/1").body
    first = simulate(() => set_tolerance(over: 10, under: 5))
    wait(1m)  // A write goes on after its connection is lost, so this lets it end.
    between = ann.get("/orders/1").body

    after = set_tolerance(over: 10, under: 5)
    expect after.status() == 200 and otto.get("/batches").int_at("items.size") == 2
    expect between == after.body or (between == before and first.end is not :status(200))
  })
}

test "a late retry under its key doesn't bring back an earlier tolerance" {
  with_bound_order((_, _) => {
    keyed = office().with_header("idempotency-key", "first call")
    body = `{"over_percent":20,"under_percent":20}`
    expect keyed.put("/orders/1/tolerance", body).int_at("over_percent") == 20
    later = set_tolerance(over: 5, under: 5)
    retried = keyed.put("/orders/1/tolerance", body)
    expect retried.status() == 200 and retried.body == later.body

    expect correct_to(1, printed: 0, bound: 0).status() == 200
    expect office().delete("/orders/1").status() == 204
    expect conflict(keyed.put("/orders/1/tolerance", body)) == "already_done"
  })
}

test "a shipment that's sent again under its key is recorded once, even if a reply is lost" {
  with_bound_order((ann, otto) => {
    keyed = otto.with_header("idempotency-key", "first van")
    _ = simulate(only: [:lost_reply], () => ship(keyed, [(to_library, 5)]))
    expect ship(keyed, [(to_library, 5)]).status() == 201
    expect ann.get("/orders/1/shipments").int_at("items.size") == 1
    expect figures("shipped") == [0, 0, 5]
  })
}

test "whatever fails, an invoice is issued whole or not at all, and only once" {
  set_time_limit(5m)
  with_order((ann, otto) => {
    _ = finish(otto, 1, 120)
    _ = finish(otto, 2, 55)
    ship_the_rest()
    draft = ann.get("/orders/1/invoice")
    first = simulate(() => office().post("/orders/1/invoice", ""))
    wait(1m)  // A write goes on after its connection is lost, so this lets it end.
    is_issued = ann.get("/invoices").int_at("items.size") == 1
    if first.end is :status(201) { expect is_issued }

    expect office().post("/orders/1/invoice", "").status() == if is_issued { 409 } else { 201 }
    expect ann.get("/orders/1/invoice").json_at("lines") == draft.json_at("lines")
    expect ann.get("/invoices").json_at("items.0.amount") == "342.50"
  })
}
