// Changing an order's tolerance.
import json
import server/scenarios { wait }
import ./helpers {
  amount_charged, conflict, correct, figures, finish, issue_invoice, office, place, race, report,
  set_tolerance, ship, ship_the_rest, short_of, spare_copies, statuses, take_back, to_chapel,
  to_hall, to_library, to_pack, two_versions, with_bound_order, with_order, with_printed_batch,
}
import ./model

with helpers

test "a looser tolerance withdraws a reprint, and a tighter one raises another" {
  with_bound_order(bound: 190, (ann, otto) => {
    expect figures("allotted") == [90, 80, 20]
    expect otto.get("/batches").int_at("items.0.planned") == 38

    loosened = set_tolerance(over: 10, under: 15)
    expect loosened.status() == 200 and loosened.body == ann.get("/orders/1").body
    expect loosened.int_at("over_percent") == 10 and loosened.int_at("under_percent") == 15
    expect figures("least") == [85, 85, 20] and figures("allotted") == [85, 85, 20]
    expect loosened.text_at("versions.0.batches.1.stage") == "withdrawn" and short_of() == []
    expect loosened.text_at("status") == "complete" and amount_charged() == "325.00"
    again = set_tolerance(over: 10, under: 15)
    expect again.status() == 200 and again.body == loosened.body

    tightened = set_tolerance(over: 10, under: 5)
    expect figures("allotted") == [95, 75, 20] and short_of() == [(to_chapel, 20)]
    expect tightened.json_at("versions.0.batches.2")
      == `{"id":3,"version_id":1,"is_reprint":true,"stage":"waiting","planned":38}`
    expect tightened.text_at("status") == "in_production" and amount_charged() == "325.00"

    // The new reprint's setup is free, and the prices outlast the price list.
    expect office().delete("/products/1").status() == 204
    _ = finish(otto, 3, 30)
    ship_the_rest()
    expect issue_invoice().json_at("amount") == "370.00"
  })
}

test "spares are shared out or taken back as the tolerance for overs changes" {
  with_bound_order(bound: 250, (_, _) => {
    expect figures("allotted") == [110, 110, 20]
    expect spare_copies() == 10 and amount_charged() == "400.00"

    expect set_tolerance(over: 20, under: 10).status() == 200
    expect figures("allotted") == [120, 110, 20]
    expect to_pack() == [(to_hall, 120), (to_chapel, 110), (to_library, 20)]
    expect spare_copies() == 0 and amount_charged() == "415.00"

    expect set_tolerance(over: 0, under: 10).status() == 200
    expect figures("allotted") == [100, 100, 20] and spare_copies() == 30
    ship_the_rest()
    issued = issue_invoice()
    expect issued.json_at("amount") == "370.00" and issued.json_at("quoted") == "370.00"
  })
}

test "a reprint that's been printed stays open when a looser tolerance makes it needless" {
  with_bound_order(bound: 190, (ann, otto) => {
    expect report(otto, 2, "printed", 38).status() == 200
    expect set_tolerance(over: 10, under: 15).text_at("status") == "in_production"
    expect figures("allotted") == [85, 85, 20] and short_of() == []
    expect take_back(otto, 2).text_at("stage") == "withdrawn"
    expect ann.get("/orders/1").text_at("status") == "complete"
  })
}

test "a change of tolerance reaches every version of its order, and no other order" {
  with_order(two_versions, (ann, otto) => {
    expect place(ann, two_versions).status() == 201
    for batch in [1, 3] {
      expect report(otto, batch, "printed", 250).status() == 200
      expect report(otto, batch, "bound", 190).status() == 200
    }

    other = ann.get("/orders/2").body
    changed = set_tolerance(over: 5, under: 15)
    for version in json.decode<model.Order>(changed.body).versions {
      expect version.deliveries.map(to => to.least) == [85, 85, 20]
      expect version.deliveries.map(to => to.most) == [105, 105, 20]
    }

    expect changed.text_at("versions.0.batches.1.stage") == "withdrawn"
    expect changed.json_at("versions.1.batches")
      == `[{"id":2,"version_id":2,"is_reprint":false,"stage":"waiting","planned":275}]`
    expect short_of() == [(to_hall + 3, 85), (to_chapel + 3, 85), (to_library + 3, 20)]
    expect changed.text_at("status") == "in_production" and ann.get("/orders/2").body == other
  })
}

test "only the office changes a tolerance, to two valid percentages, and only until invoicing" {
  with_bound_order(bound: 250, (ann, otto) => {
    (path, before) = ("/orders/1/tolerance", ann.get("/orders/1").body)
    for person in [ann, otto] {
      expect person.put(path, `{"over_percent":20,"under_percent":20}`).status() == 403
    }

    for (over, under) in [(101, 10), (-1, 10), (10, 100), (10, -1)] {
      expect set_tolerance(over, under).status() == 400
    }

    for body in [
      `{"over_percent":20}`,
      `{"under_percent":20}`,
      `{"over_percent":20,"under_percent":null}`,
      `{"over_percent":20.5,"under_percent":20}`,
      `{"over_percent":20,"under_percent":20,"title":"Memorial"}`,
    ] {
      expect office().put(path, body).status() == 400
    }

    expect set_tolerance(over: 20, under: 20, order: 99).status() == 404
    expect ann.get("/orders/1").body == before

    ship_the_rest()
    expect issue_invoice().status() == 201
    invoiced = ann.get("/orders/1").body
    for (over, under) in [(10, 10), (100, 99), (0, 0)] {
      expect conflict(set_tolerance(over, under)) == "already_invoiced"
    }

    expect ann.get("/orders/1").body == invoiced
  })
}

test "a tolerance can't go below what an address has been shipped, in any version" {
  with_bound_order(two_versions, (ann, otto) => {
    expect ship(otto, [(to_hall + 3, 105), (to_library + 3, 20)]).status() == 201
    before = ann.get("/orders/1").body
    expect conflict(set_tolerance(over: 4, under: 15)) == "already_shipped"
    expect ann.get("/orders/1").body == before and amount_charged() == "770.00"

    expect set_tolerance(over: 5, under: 15).int_at("versions.1.deliveries.0.allotted") == 105
    expect office().delete("/shipments/1").status() == 204
    expect set_tolerance(over: 0, under: 15).status() == 200 and amount_charged() == "740.00"
  })
}

test "shipped copies stay where they went, even if a looser tolerance would spread them further" {
  with_bound_order(bound: 190, (_, otto) => {
    expect ship(otto, [(to_hall, 90), (to_library, 20)]).status() == 201
    expect set_tolerance(over: 10, under: 15).text_at("versions.0.batches.1.stage") == "waiting"
    expect figures("allotted") == [90, 80, 20] and short_of() == [(to_chapel, 5)]
    expect set_tolerance(over: 10, under: 20).text_at("status") == "complete"
    expect figures("shipped") == [90, 0, 20] and to_pack() == [(to_chapel, 80)]
  })
}

// ## Races, failures and retries

test "when two tolerances arrive at once, every version has the one that stands" {
  with_bound_order(two_versions, bound: 190, (ann, _) => {
    replies =
      race(() => set_tolerance(over: 20, under: 10), () => set_tolerance(over: 10, under: 15))
    expect statuses(replies) == [200, 200]
    order = json.decode<model.Order>(ann.get("/orders/1").body)
    for version in order.versions {
      hall = version.deliveries[0]
      outcome = (order.over_percent, order.under_percent, hall.least, hall.most, order.status)
      expect outcome == (20, 10, 90, 120, :in_production) or outcome == (10, 15, 85, 110, :complete)
    }
  })
}

test "of a shipment of overs and a tolerance that has no room for them, just one goes through" {
  with_bound_order((_, otto) => {
    [shipped, changed] = race(
      () => ship(otto, [(to_hall, 110), (to_library, 20)]),
      () => set_tolerance(over: 0, under: 10),
    )

    if shipped.status() == 201 {
      expect conflict(changed) == "already_shipped"
      expect figures("most") == [110, 110, 20] and figures("shipped") == [110, 0, 20]
    } else {
      expect changed.status() == 200 and conflict(shipped) == "not_allotted"
      expect figures("most") == [100, 100, 20] and figures("shipped") == [0, 0, 0]
    }
  })
}

test "a batch that's bound as the tolerance is loosened leaves no reprint waiting" {
  with_printed_batch((ann, otto) => {
    replies = race(() => report(otto, 1, "bound", 105), () => set_tolerance(over: 10, under: 15))
    expect statuses(replies) == [200, 200] and figures("allotted") == [85, 20]
    expect ann.get("/orders/1").text_at("status") == "complete"
    expect otto.get("/batches").int_at("items.size") == 0
  })
}

test "whatever fails, a tolerance is changed in all versions or none, and raises its reprints once" {
  set_time_limit(5m)
  with_bound_order(two_versions, bound: 200, (ann, otto) => {
    before = ann.get("/orders/1").body
    first = simulate(() => set_tolerance(over: 10, under: 5))
    wait(1m)  // A write goes on after its connection is lost, so this lets it end.
    between = ann.get("/orders/1").body

    after = set_tolerance(over: 10, under: 5)
    expect after.status() == 200 and otto.get("/batches").int_at("items.size") == 2
    expect between == after.body or (between == before and first.end is not :status(200))
  })
}

test "a late retry under its key doesn't bring back an earlier tolerance" {
  with_bound_order((_, _) => {
    keyed = office().with_header("idempotency-key", "first call")
    body = `{"over_percent":20,"under_percent":20}`
    expect keyed.put("/orders/1/tolerance", body).int_at("over_percent") == 20
    later = set_tolerance(over: 5, under: 5)
    retried = keyed.put("/orders/1/tolerance", body)
    expect retried.status() == 200 and retried.body == later.body

    expect correct(1, printed: 0, bound: 0).status() == 200
    expect office().delete("/orders/1").status() == 204
    expect conflict(keyed.put("/orders/1/tolerance", body)) == "already_done"
  })
}
