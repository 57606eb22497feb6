// Packing and shipping, and mending what was recorded.
import server/scenarios { TestClient }
import ./helpers {
  add_person, amount_charged, at_once, conflict, correct, english, figures, finish, issue_invoice,
  office, place, programs, race, replace_lines, report, ship, ship_the_rest, shipment_of,
  spare_copies, statuses, take_back, to_chapel, to_hall, to_library, to_pack, two_versions,
  with_bound_order,
}

with helpers

// ## Recording a shipment

test "the packing list has what's allotted, even for a flexible address that has to wait" {
  with_bound_order((ann, otto) => {
    expect to_pack() == [(to_hall, 110), (to_chapel, 100), (to_library, 20)]
    expect ann.get("/packing").status() == 403

    expect place(ann, programs).status() == 201 and to_pack(order: 2) == []
    _ = finish(otto, 2, 15)
    expect otto.get("/packing").int_at("items.size") == 4
    expect otto.get("/packing?order_id=2").json_at("items")
      == `[{"delivery_id":5,"order_id":2,"title":"Commencement","version":"English",`
        + `"address":"Library","is_exact":true,"to_ship":15}]`
  })
}

test "a shipment stays within the shares, serves exact addresses first, and is recorded once" {
  with_bound_order((ann, otto) => {
    for copies in [111, Int.max_value()] {
      expect conflict(ship(otto, [(to_hall, copies)])) == "not_allotted"
    }

    expect conflict(ship(otto, [(to_hall, 110)])) == "exact_first"
    expect conflict(ship(otto, [(to_hall, 110), (to_library, 19)])) == "exact_first"

    (keyed, lines) =
      (otto.with_header("idempotency-key", "first van"), [(to_hall, 110), (to_library, 20)])
    first = ship(keyed, lines)
    expect first.status() == 201 and first.text_at("shipped_at").starts_with("2027-03-01")
    expect first.body
      == `{"id":1,"order_id":1,"shipped_at":`
        + first.json_at("shipped_at")
        + `,"lines":[{"delivery_id":1,"copies":110},{"delivery_id":3,"copies":20}]}`
    again = ship(keyed, lines)
    expect again.status() == 201 and again.body == first.body
    expect conflict(ship(otto, lines)) == "not_allotted"
    expect conflict(ship(otto, [(to_hall, Int.max_value())])) == "not_allotted"

    expect ann.get("/orders/1/shipments").json_at("items") == "[{first.body}]"
    expect figures("shipped") == [110, 0, 20] and figures("allotted") == [110, 100, 20]
    expect to_pack() == [(to_chapel, 100)] and amount_charged() == "385.00"
  })
}

test "a correction leaves shipped copies where they went, and an address that's now short gets a reprint" {
  with_bound_order((ann, otto) => {
    expect ship(otto, [(to_hall, 110), (to_library, 20)]).status() == 201
    expect conflict(correct(1, printed: 128, bound: 129)) == "more_than_printed"
    expect conflict(correct(1, printed: 250, bound: 129)) == "already_shipped"
    expect ann.get("/orders/1").int_at("versions.0.batches.0.bound") == 230

    corrected = correct(1, printed: 250, bound: 215)
    expect corrected.int_at("short") == 5 and corrected.int_at("next_batch.planned") == 19
    expect figures("allotted") == [110, 85, 20] and amount_charged() == "362.50"
    expect ann.get("/orders/1").text_at("status") == "in_production"
    short = office().get("/shortages")
    expect short.int_at("items.size") == 1 and short.text_at("items.0.address") == "Chapel"
    expect short.int_at("items.0.short") == 5

    expect report(otto, 2, "printed", 19).status() == 200
    expect take_back(otto, 2).body == corrected.json_at("next_batch")
    expect report(otto, 2, "printed", 19).status() == 200
    expect report(otto, 2, "bound", 18).status() == 200
    expect figures("allotted") == [110, 103, 20]
    expect ship(otto, [(to_chapel, 103)]).status() == 201 and to_pack() == []
    expect issue_invoice().json_at("amount") == "389.50"
    expect ann.get("/orders/1/invoice").int_at("lines.0.free_reprints") == 1
    expect conflict(correct(1, printed: 250, bound: 0)) == "already_invoiced"
  })
}

test "a correction can take away the spares, but no copy that's been shipped" {
  with_bound_order(bound: 250, (_, otto) => {
    expect ship(otto, [(to_hall, 110), (to_chapel, 110), (to_library, 20)]).status() == 201
    expect correct(1, printed: 250, bound: 240).status() == 200
    expect amount_charged() == "400.00" and spare_copies() == 0
    expect conflict(correct(1, printed: 250, bound: 239)) == "already_shipped"
    expect issue_invoice().json_at("amount") == "400.00"
  })
}

test "an order can be shipped in part while it waits for its reprint" {
  with_bound_order(bound: 120, (_, otto) => {
    expect figures("allotted") == [90, 10, 20]
    expect ship(otto, [(to_hall, 90), (to_chapel, 10), (to_library, 20)]).status() == 201
    expect otto.get("/batches").int_at("items.0.planned") == 125
    short = office().get("/shortages")
    expect short.text_at("items.0.address") == "Chapel" and short.int_at("items.0.short") == 80

    for stage in ["printed", "bound"] { expect report(otto, 2, stage, 125).status() == 200 }
    expect figures("allotted") == [110, 110, 20] and amount_charged() == "400.00"
    expect office().get("/orders/1/invoice").int_at("lines.0.spare") == 5
    expect to_pack() == [(to_hall, 20), (to_chapel, 100)]
    expect conflict(ship(otto, [(to_hall, 21)])) == "not_allotted"
  })
}

test "each check covers all of a shipment's lines before the next, and a refusal saves none" {
  with_bound_order(two_versions, (ann, otto) => {
    first = ship(otto, [(to_library, 20), (to_hall, 110)])
    expect first.status() == 201 and first.int_at("lines.0.delivery_id") == to_library
    expect conflict(ship(otto, [(to_chapel, 100), (to_chapel + 3, 100)])) == "exact_first"
    expect conflict(ship(otto, [(to_chapel + 3, 100), (to_chapel, 101)])) == "not_allotted"

    bo = add_person("bo", "customer")
    expect place(bo, english).status() == 201
    expect ship(otto, []).status() == 400 and ship(otto, [(to_chapel, 0)]).status() == 400
    too_long = ship(otto, List.filled_by(501, at => (at + 1, 1)))
    expect too_long.status() == 400 and too_long.body.contains("500")
    for (other, code) in [
      (to_chapel, "duplicate_delivery"),
      (7, "unknown_delivery"),
      (-1, "unknown_delivery"),
    ] {
      refused = ship(otto, [(to_chapel, 101), (other, 1)])
      expect refused.status() == 400 and refused.text_at("code") == code
    }

    expect ship(otto, [(to_chapel, 1)], order: 99).status() == 404
    expect ship(ann, [(to_chapel, 1)]).status() == 403
    expect figures("shipped", seen_by: ann) == [110, 0, 20, 0, 0, 0]
    for person in [ann, otto, office()] {
      expect person.get("/orders/1/shipments").json_at("items") == "[{first.body}]"
    }

    expect bo.get("/orders/1/shipments").status() == 404
    expect bo.get("/orders/2/shipments").int_at("items.size") == 0
  })
}

// ## Removing one

test "removing a shipment shares its copies out again, and withdraws a reprint that isn't needed" {
  with_bound_order((ann, otto) => {
    (keyed, lines) =
      (otto.with_header("idempotency-key", "first van"), [(to_hall, 110), (to_library, 20)])
    first = ship(keyed, lines)
    expect correct(1, printed: 250, bound: 215).int_at("short") == 5
    for person in [ann, otto] { expect person.delete("/shipments/1").status() == 403 }
    expect office().delete("/shipments/1").status() == 204
    expect office().delete("/shipments/1").status() == 404

    // A late retry doesn't bring it back.
    expect ship(keyed, lines).body == first.body
    expect ann.get("/orders/1/shipments").int_at("items.size") == 0

    expect figures("allotted") == [100, 95, 20] and figures("shipped") == [0, 0, 0]
    order = ann.get("/orders/1")
    expect order.text_at("versions.0.batches.1.stage") == "withdrawn"
    expect order.text_at("status") == "complete" and amount_charged() == "362.50"
  })
}

test "an exact address's shipment is removed last, and the order can then be canceled" {
  with_bound_order((_, otto) => {
    expect ship(otto, [(to_library, 20)]).int_at("id") == 1
    expect ship(otto, [(to_chapel, 50)]).int_at("id") == 2
    expect conflict(office().delete("/shipments/1")) == "exact_first"
    expect correct(1, printed: 250, bound: 70).int_at("next_batch.planned") == 188
    expect figures("allotted") == [0, 50, 20]

    expect office().delete("/shipments/2").status() == 204
    expect figures("allotted") == [50, 0, 20]
    expect otto.get("/batches").int_at("items.0.planned") == 188
    expect conflict(correct(1, printed: 0, bound: 0)) == "already_shipped"

    expect office().delete("/shipments/1").status() == 204
    expect correct(1, printed: 0, bound: 0).status() == 200
    expect office().delete("/orders/1").status() == 204
  })
}

test "removing a shipment settles each of its versions, but leaves a printed reprint alone" {
  with_bound_order(two_versions, (_, otto) => {
    lines = [(to_hall, 110), (to_library, 20), (to_hall + 3, 110), (to_library + 3, 20)]
    expect ship(otto, lines).status() == 201
    for batch in [1, 2] {
      expect correct(batch, printed: 250, bound: 180).int_at("next_batch.planned") == 63
    }

    expect report(otto, 3, "printed", 63).status() == 200
    expect office().delete("/shipments/1").status() == 204
    expect figures("allotted") == [90, 70, 20, 90, 70, 20]
    expect [0, 1].map(at => otto.get("/batches").int_at("items.{at}.planned")) == [63, 50]
    expect take_back(otto, 3).int_at("planned") == 50
  })
}

test "removing a shipment after invoicing moves copies, and leaves the invoice as it was" {
  with_bound_order((ann, otto) => {
    expect ship(otto, [(to_hall, 110), (to_library, 20)]).status() == 201
    expect correct(1, printed: 250, bound: 220).body == `{"good":220,"short":0}`
    expect figures("allotted") == [110, 90, 20]
    ship_the_rest()
    expect issue_invoice().status() == 201
    issued = ann.get("/orders/1/invoice")

    for id in [2, 1] { expect office().delete("/shipments/{id}").status() == 204 }
    expect figures("allotted") == [100, 100, 20]
    expect ann.get("/orders/1").text_at("status") == "invoiced"
    expect ann.get("/orders/1/invoice").body == issued.body
  })
}

// ## Replacing its lines

fn lines_for(hall: Int, chapel: Int, library: Int) -> List<(Int, Int)> {
  [(to_hall, hall), (to_chapel, chapel), (to_library, library)]
}

// Runs a scene in which shipment 1 has 50, 110 and 20, and the shares are 100, 110 and 20.
fn with_mistyped_shipment(scene: fn(TestClient, TestClient)) {
  with_bound_order(bound: 250, (customer, operator) => {
    expect ship(operator, lines_for(50, 110, 20)).status() == 201
    expect correct(1, printed: 250, bound: 230).status() == 200
    expect figures("allotted") == [100, 110, 20] and amount_charged() == "385.00"
    scene(customer, operator)
  })
}

test "a mistyped shipment is mended in one step, so its other lines keep their copies" {
  with_mistyped_shipment((ann, _) => {
    recorded = ann.get("/orders/1/shipments").json_at("items.0")
    for _ in 0..2 {
      mended = replace_lines(lines_for(5, 110, 20))
      expect mended.status() == 200
      expect mended.body == recorded.replace(`"copies":50`, `"copies":5`)
      expect ann.get("/orders/1/shipments").json_at("items") == "[{mended.body}]"
      expect figures("allotted") == [100, 110, 20] and amount_charged() == "385.00"
      expect to_pack() == [(to_hall, 95)]
    }
  })
}

test "only the office replaces a shipment's lines, which are checked as a new one's are" {
  with_mistyped_shipment((ann, otto) => {
    expect place(ann, english).status() == 201
    before = ann.get("/orders/1/shipments").body
    for hall in [101, Int.max_value()] {
      for library in [20, 19] {
        expect conflict(replace_lines(lines_for(hall, 110, library))) == "not_allotted"
      }
    }

    expect conflict(replace_lines(lines_for(5, 110, 19))) == "exact_first"
    expect conflict(replace_lines([(to_hall, 5)])) == "exact_first"

    // The copies that the Chapel gives up aren't the Great Hall's until afterward.
    expect conflict(replace_lines(lines_for(110, 100, 20))) == "not_allotted"

    expect replace_lines([]).status() == 400 and replace_lines([(to_library, 0)]).status() == 400
    too_long = replace_lines(List.filled_by(501, at => (at + 1, 1)))
    expect too_long.status() == 400 and too_long.body.contains("500")
    for (other, code) in [(to_hall, "duplicate_delivery"), (4, "unknown_delivery")] {
      refused = replace_lines([(to_hall, 101), (other, 1)])
      expect refused.status() == 400 and refused.text_at("code") == code
    }

    expect replace_lines([(to_library, 20)], shipment: 99).status() == 404
    for person in [ann, otto] {
      expect person.put("/shipments/1", shipment_of([(to_library, 20)])).status() == 403
    }

    expect ann.get("/orders/1/shipments").body == before and figures("shipped") == [50, 110, 20]

    expect replace_lines([(to_library, 20)]).status() == 200
    expect figures("allotted") == [110, 100, 20] and amount_charged() == "385.00"
  })
}

test "a shipment can be mended after invoicing, and what it frees can be shipped" {
  with_bound_order(bound: 250, (ann, otto) => {
    ship_the_rest()
    expect issue_invoice().json_at("amount") == "400.00"
    issued = ann.get("/orders/1/invoice").body

    expect replace_lines(lines_for(105, 110, 20)).status() == 200 and to_pack() == [(to_hall, 5)]
    expect ann.get("/orders/1/invoice").body == issued
    expect conflict(issue_invoice()) == "already_invoiced"
    expect ship(otto, [(to_hall, 5)]).status() == 201
  })
}

test "a shipment that's moved to another version settles the one that it leaves" {
  with_bound_order(two_versions, (ann, otto) => {
    expect ship(otto, [(to_hall, 110), (to_library, 20)]).status() == 201
    expect correct(1, printed: 250, bound: 215).int_at("short") == 5

    expect replace_lines([(to_hall + 3, 110), (to_library + 3, 20)]).status() == 200
    expect figures("allotted") == [100, 95, 20, 110, 100, 20]
    expect figures("shipped", seen_by: ann) == [0, 0, 0, 110, 0, 20]
    order = ann.get("/orders/1")
    expect order.text_at("versions.0.batches.1.stage") == "withdrawn"
    expect order.text_at("status") == "complete"
  })
}

test "a reprint that's been printed stays open when a shipment's new lines make it needless" {
  with_bound_order(bound: 250, (ann, otto) => {
    expect ship(otto, [(to_chapel, 110), (to_library, 20)]).status() == 201
    expect correct(1, printed: 250, bound: 215).int_at("next_batch.planned") == 19
    expect figures("allotted") == [85, 110, 20]
    expect report(otto, 2, "printed", 19).status() == 200

    expect replace_lines([(to_chapel, 100), (to_library, 20)]).status() == 200
    expect figures("allotted") == [95, 100, 20] and amount_charged() == "362.50"
    order = ann.get("/orders/1")
    expect order.text_at("versions.0.batches.1.stage") == "printed"
    expect order.text_at("status") == "in_production"

    expect take_back(otto, 2).text_at("stage") == "withdrawn"
    expect ann.get("/orders/1").text_at("status") == "complete"
  })
}

// ## Races and retries

test "of ten shipments that each take most of a share, just one goes through" {
  set_time_limit(5m)
  with_bound_order((_, otto) => {
    expect ship(otto, [(to_library, 20)]).status() == 201
    replies = at_once(10, _ => ship(otto, [(to_hall, 60)]))
    refused = replies.filter(reply => reply.status() != 201)
    expect refused.size == 9 and refused.all(reply => conflict(reply) == "not_allotted")
    expect figures("shipped") == [60, 0, 20]
  })
}

test "of a shipment and a correction that takes some of its copies away, just one goes through" {
  with_bound_order((_, otto) => {
    [shipped, corrected] = race(
      () => ship(otto, [(to_hall, 110), (to_chapel, 100), (to_library, 20)]),
      () => correct(1, printed: 250, bound: 215),
    )

    if shipped.status() == 201 {
      expect conflict(corrected) == "already_shipped"
      expect figures("allotted") == [110, 100, 20] and figures("shipped") == [110, 100, 20]
    } else {
      expect corrected.status() == 200 and conflict(shipped) == "not_allotted"
      expect figures("allotted") == [100, 95, 20] and figures("shipped") == [0, 0, 0]
    }
  })
}

test "of a flexible address's shipment and the removal of the exact one's, just one goes through" {
  with_bound_order((_, otto) => {
    expect ship(otto, [(to_library, 20)]).status() == 201
    replies = race(() => ship(otto, [(to_chapel, 50)]), () => office().delete("/shipments/1"))
    outcome = (statuses(replies), figures("shipped"))
    expect outcome == ([201, 409], [0, 50, 20]) or outcome == ([409, 204], [0, 0, 0])
  })
}

test "a shipment that's removed twice at once is taken off its totals once" {
  with_bound_order((_, otto) => {
    for _ in 0..2 { expect ship(otto, [(to_library, 10)]).status() == 201 }
    replies = at_once(2, _ => office().delete("/shipments/1"))
    expect statuses(replies).sorted() == [204, 404] and figures("shipped") == [0, 0, 10]
  })
}

test "when a shipment's lines are replaced twice at once, its totals are those of the lines that stand" {
  with_mistyped_shipment((ann, _) => {
    replies = at_once(2, i => replace_lines(lines_for(5 + i, 110, 20)))
    hall = ann.get("/orders/1/shipments").int_at("items.0.lines.0.copies")
    expect statuses(replies) == [200, 200]
      and [5, 6].has(hall)
      and figures("shipped") == [hall, 110, 20]
  })
}

test "a shipment that's removed just as its lines are replaced leaves nothing shipped" {
  with_mistyped_shipment((_, _) => {
    replies =
      race(() => replace_lines(lines_for(5, 110, 20)), () => office().delete("/shipments/1"))
    expect statuses(replies) == [200, 204] or statuses(replies) == [404, 204]
    expect figures("shipped") == [0, 0, 0]
  })
}

test "of a replacement and a new shipment that want the same copies, just one goes through" {
  with_mistyped_shipment((_, otto) => {
    replies = race(() => replace_lines(lines_for(80, 110, 20)), () => ship(otto, [(to_hall, 40)]))
    outcome = (statuses(replies), figures("shipped"))
    expect outcome == ([200, 409], [80, 110, 20]) or outcome == ([409, 201], [90, 110, 20])
  })
}

test "a shipment that's sent again under its key is recorded once, even if a reply is lost" {
  with_bound_order((ann, otto) => {
    keyed = otto.with_header("idempotency-key", "first van")
    _ = simulate(only: [:lost_reply], () => ship(keyed, [(to_library, 5)]))
    expect ship(keyed, [(to_library, 5)]).status() == 201
    expect ann.get("/orders/1/shipments").int_at("items.size") == 1
    expect figures("shipped") == [0, 0, 5]
  })
}

test "a late retry under its key doesn't bring back a shipment's earlier lines" {
  with_mistyped_shipment((_, _) => {
    keyed = office().with_header("idempotency-key", "first try")
    body = shipment_of(lines_for(6, 110, 20))
    first = keyed.put("/shipments/1", body)
    expect first.status() == 200 and replace_lines(lines_for(5, 110, 20)).status() == 200
    expect keyed.put("/shipments/1", body).body == first.body and figures("shipped") == [5, 110, 20]
  })
}
