// Canceling an order, or one of its versions.
import ./helpers {
  at_once, cancel_version, conflict, correct, english, figures, finish, issue_invoice, office,
  order_of_size, place, programs, race, replace_lines, report, ship, statuses, take_back, to_chapel,
  to_hall, to_library, two_versions, with_order, with_printed_batch, with_printed_reprint,
  with_shop, with_stored_orders,
}

with helpers

// ## An order

test "the office can cancel an order until some of it is printed" {
  with_order(programs, (ann, otto) => {
    expect ann.delete("/orders/1").status() == 403 and otto.delete("/orders/1").status() == 403
    expect office().delete("/orders/1").status() == 204
    expect office().delete("/orders/1").status() == 404
    expect otto.get("/batches").int_at("items.size") == 0

    expect place(ann, programs).int_at("id") == 2
    expect report(otto, 4, "printed", 60).status() == 200
    expect office().delete("/orders/2").text_at("code") == "already_printed"
    expect otto.get("/batches").int_at("items.size") == 2
  })
}

test "an order whose batch was bound by mistake can be canceled once that's corrected to nothing" {
  with_printed_batch((ann, otto) => {
    expect report(otto, 1, "bound", 100).status() == 200
    expect correct(1, printed: 1, bound: 0).status() == 200
    expect conflict(office().delete("/orders/1")) == "already_printed"
    expect correct(1, printed: 0, bound: 0).status() == 200
    expect office().delete("/orders/1").status() == 204

    expect ann.get("/orders/1").status() == 404
    for list in ["/batches", "/shortages"] { expect office().get(list).int_at("items.size") == 0 }
  })
}

test "a reprint's printed count stops a cancellation too, unless it's 0" {
  with_printed_reprint((_, otto) => {
    expect correct(1, printed: 0, bound: 0).status() == 200
    expect conflict(office().delete("/orders/1")) == "already_printed"
    expect report(otto, 2, "printed", 0).text_at("stage") == "printed"
    expect office().delete("/orders/1").status() == 204
  })
}

test "a withdrawn reprint doesn't stop a cancellation" {
  with_printed_reprint((_, otto) => {
    expect correct(1, printed: 140, bound: 115).status() == 200
    expect take_back(otto, 2).text_at("stage") == "withdrawn"
    expect correct(1, printed: 0, bound: 0).status() == 200
    expect office().delete("/orders/1").status() == 204
  })
}

// ## A version

test "a version that's been shipped can be billed once the one that was dropped is canceled" {
  with_order(two_versions, (ann, otto) => {
    expect report(otto, 1, "printed", 250).status() == 200
    expect report(otto, 1, "bound", 220).status() == 200
    expect ship(otto, [(to_hall, 100), (to_chapel, 100), (to_library, 20)]).status() == 201
    draft = ann.get("/orders/1/invoice")
    expect draft.json_at("amount") == "410.00" and draft.json_at("quoted") == "740.00"

    expect cancel_version(2).status() == 204
    expect cancel_version(2).status() == 404
    order = ann.get("/orders/1")
    expect order.int_at("versions.size") == 1 and order.text_at("versions.0.name") == "English"
    expect order.text_at("status") == "complete"
    for list in ["/batches", "/shortages"] { expect office().get(list).int_at("items.size") == 0 }
    expect report(otto, 2, "printed", 250).status() == 404

    issued = issue_invoice()
    expect issued.json_at("amount") == "370.00" and issued.json_at("quoted") == "370.00"
    expect ann.get("/orders/1/invoice").int_at("lines.size") == 1
    expect conflict(cancel_version(1)) == "already_printed"
  })
}

test "only the office cancels a version, and not one that's printed or is its order's last" {
  with_order(two_versions, (ann, otto) => {
    expect place(ann, english).status() == 201
    for person in [ann, otto] { expect person.delete("/versions/2").status() == 403 }
    expect report(otto, 2, "printed", 5).status() == 200
    expect conflict(cancel_version(2)) == "already_printed"

    expect take_back(otto, 2).status() == 200 and cancel_version(2).status() == 204
    order = ann.get("/orders/1")
    expect order.text_at("status") == "in_production"
    expect conflict(cancel_version(1)) == "last_version" and ann.get("/orders/1").body == order.body
  })
}

test "a printed count on any of a version's batches stops its cancellation, unless it's 0" {
  with_order(two_versions, (_, otto) => {
    expect finish(otto, 2, 0).int_at("next_batch.id") == 3
    expect conflict(cancel_version(2)) == "already_printed"
    expect report(otto, 3, "printed", 1).status() == 200
    expect correct(2, printed: 0, bound: 0).status() == 200
    expect conflict(cancel_version(2)) == "already_printed"
    expect report(otto, 3, "printed", 0).status() == 200 and cancel_version(2).status() == 204
  })
}

test "a canceled version's deliveries don't count toward its customer's limit" {
  with_stored_orders(40, addresses: 499, ann => {
    expect place(ann, order_of_size(versions: 2, addresses: 20)).status() == 201
    expect cancel_version(42).status() == 204
    expect conflict(place(ann, order_of_size(1, 21))) == "too_many_deliveries"
    expect place(ann, order_of_size(1, 20)).status() == 201
  })
}

test "nothing can be shipped to a canceled version's deliveries" {
  with_order(two_versions, (_, otto) => {
    expect report(otto, 1, "printed", 250).status() == 200
    expect report(otto, 1, "bound", 220).status() == 200
    expect ship(otto, [(to_hall, 100), (to_chapel, 100), (to_library, 20)]).status() == 201
    expect cancel_version(2).status() == 204

    lines = [(to_library + 3, 1)]
    for refused in [ship(otto, lines), replace_lines(lines)] {
      expect refused.status() == 400 and refused.text_at("code") == "unknown_delivery"
    }

    expect figures("shipped") == [100, 100, 20]
  })
}

// ## Races and retries

test "of a cancellation and a report of printing, just one goes through" {
  with_order(programs, (_, otto) => {
    replies = race(() => office().delete("/orders/1"), () => report(otto, 2, "printed", 60))
    outcome = (statuses(replies), otto.get("/batches").int_at("items.size"))
    expect outcome == ([204, 404], 0) or outcome == ([409, 200], 2)
  })
}

test "when both versions of an order are canceled at once, one of them stays" {
  with_order(two_versions, (ann, _) => {
    replies = at_once(2, i => cancel_version(i + 1))
    winner = replies.find_where(reply => reply.status() == 204) else panic("one is canceled")
    expect conflict(replies[1 - winner]) == "last_version"
    expect ann.get("/orders/1").int_at("versions.0.batches.0.version_id") == 2 - winner
  })
}

test "of a version's cancellation and a report of its printing, just one goes through" {
  with_order(two_versions, (ann, otto) => {
    replies = race(() => cancel_version(2), () => report(otto, 2, "printed", 60))
    outcome = (statuses(replies), ann.get("/orders/1").int_at("versions.size"))
    expect outcome == ([204, 404], 1) or outcome == ([409, 200], 2)
  })
}

test "an order is complete when one version is bound just as the other is canceled" {
  with_order(two_versions, (ann, otto) => {
    expect report(otto, 1, "printed", 250).status() == 200
    replies = race(() => cancel_version(2), () => report(otto, 1, "bound", 220))
    expect statuses(replies) == [204, 200] and ann.get("/orders/1").text_at("status") == "complete"
  })
}

test "a late retry of an order gets its first quote, and doesn't bring back a canceled version" {
  with_shop((ann, _) => {
    keyed = ann.with_header("idempotency-key", "first order")
    expect place(keyed, two_versions).body == `{"id":1,"quoted":740.00}`
    expect cancel_version(2).status() == 204

    retried = place(keyed, two_versions)
    expect retried.status() == 201 and retried.body == `{"id":1,"quoted":740.00}`
    expect ann.get("/orders").int_at("items.size") == 1
    expect ann.get("/orders/1").int_at("versions.size") == 1
    expect ann.get("/orders/1/invoice").json_at("quoted") == "370.00"
  })
}
