// Reporting a batch's good copies, and the reprints and shortages that follow.
import json
import server/scenarios { TestClient }
import ./helpers {
  add_person, amount_charged, at_once, conflict, correct, english, figures, finish, issue_invoice,
  office, programs, race, report, ship_the_rest, short_of, statuses, take_back, to_chapel, to_hall,
  to_library, to_pack, with_bound_order, with_order, with_printed_batch, with_printed_reprint,
}
import ./model

with helpers

// ## Printing and binding

test "each version is queued with an allowance for waste" {
  with_order(programs, (ann, otto) => {
    queue = otto.get("/batches")
    expect queue.int_at("items.size") == 2 and queue.int_at("items.1.planned") == 63
    expect queue.json_at("items.0")
      == `{"id":1,"version_id":1,"is_reprint":false,"stage":"waiting","planned":150,`
        + `"order_id":1,"title":"Commencement","version":"English","product":"Booklet"}`
    expect ann.get("/batches").status() == 403
  })
}

test "printed copies can be counted again, and aren't promised to anyone" {
  with_order(programs, (ann, otto) => {
    expect report(otto, 1, "printed", 14).text_at("stage") == "printed"
    expect report(otto, 1, "printed", 140).status() == 200
    expect report(otto, 1, "printed", -1).status() == 400
    expect report(otto, 3, "printed", 1).status() == 404
    expect report(ann, 1, "printed", 1).status() == 403

    order = ann.get("/orders/1")
    expect order.int_at("versions.0.batches.0.printed") == 140
    expect order.int_at("versions.0.deliveries.1.allotted") == 0
  })
}

test "a short run within the tolerance is complete" {
  with_order(programs, (ann, otto) => {
    expect finish(otto, 1, 110).body == `{"good":110,"short":0}`
    expect ann.get("/orders/1").text_at("status") == "in_production"
    expect ann.get("/orders?status=complete").int_at("items.size") == 0

    expect finish(otto, 2, 45).status() == 200
    expect figures("allotted", seen_by: ann) == [90, 20, 45]
    expect ann.get("/orders?status=complete").int_at("items.size") == 1
    expect otto.get("/batches").int_at("items.size") == 0
  })
}

test "a shortage is reprinted, however many extras the other version has" {
  with_order(programs, (ann, otto) => {
    expect finish(otto, 2, 500).int_at("short") == 0
    expect finish(otto, 1, 109).body
      == `{"good":109,"short":1,"next_batch":`
        + `{"id":3,"version_id":1,"is_reprint":true,"stage":"waiting","planned":14}}`
    expect figures("allotted", seen_by: ann) == [89, 20, 55]
    expect ann.get("/orders/1").text_at("status") == "in_production"

    // A reprint can spoil too.
    expect finish(otto, 3, 0).int_at("next_batch.planned") == 14
    expect finish(otto, 4, 13).int_at("short") == 0
    expect figures("allotted", seen_by: ann) == [102, 20, 55]
    expect ann.get("/orders/1").text_at("status") == "complete"
  })
}

test "an address that's listed twice has two shares" {
  var listed_twice = english
  listed_twice.versions[0].deliveries[0].address = "Library"
  with_order(listed_twice, (_, otto) => {
    expect report(otto, 1, "printed", 150).int_at("planned") == 150
    expect report(otto, 1, "bound", 125).status() == 200
    expect figures("allotted") == [105, 20] and to_pack() == [(1, 105), (2, 20)]
    expect amount_charged() == "227.50"
  })
}

test "a batch is bound once, after it's printed" {
  with_order(programs, (ann, otto) => {
    expect report(otto, 1, "bound", 15).text_at("code") == "not_printed"
    expect report(otto, 1, "printed", 20).status() == 200
    expect report(otto, 1, "bound", 21).text_at("code") == "more_than_printed"
    expect report(ann, 1, "bound", 15).status() == 403

    first = report(otto, 1, "bound", 15)
    expect finish(otto, 1, 15).body == first.body
    expect report(otto, 1, "bound", 16).text_at("code") == "already_bound"
    expect report(otto, 1, "printed", 30).text_at("code") == "already_bound"
    expect figures("allotted", seen_by: ann) == [0, 15, 0]
    expect otto.get("/batches").int_at("items.size") == 2
  })
}

test "a count that takes a version past its limit is refused" {
  with_order(programs, (_, otto) => {
    expect finish(otto, 1, 10).status() == 200
    expect finish(otto, 3, 999_999_991).text_at("code") == "too_many_copies"
    expect finish(otto, 3, 999_999_990).int_at("good") == 1_000_000_000
  })
}

// ## Shortages

test "an address is on the office's list until it's within the tolerance" {
  with_order(programs, (ann, otto) => {
    expect office().get("/shortages").int_at("items.size") == 3
    expect office().get("/shortages?order_id=2").int_at("items.size") == 0
    expect office().get("/shortages?awaits_reprint=true").int_at("items.size") == 0

    _ = finish(otto, 1, 100)
    expect office().get("/shortages?order_id=1").int_at("items.size") == 2
    expect office().get("/shortages?awaits_reprint=true").json_at("items")
      == `[{"delivery_id":1,"order_id":1,"customer":"ann","title":"Commencement",`
        + `"version":"English","address":"Great Hall","is_exact":false,"ordered":100,`
        + `"allotted":80,"short":10,"batch_id":3,"awaits_reprint":true}]`

    next = office().get("/shortages?limit=1").text_at("next")
    expect office().get("/shortages?after={next}").text_at("items.0.address") == "Chapel"

    _ = finish(otto, 2, 45)
    _ = finish(otto, 3, 10)
    expect office().get("/shortages").int_at("items.size") == 0
    expect ann.get("/shortages").status() == 403 and otto.get("/shortages").status() == 403
  })
}

// ## Corrections

test "a corrected count resizes or withdraws a reprint that's still waiting" {
  with_order(programs, (ann, otto) => {
    expect finish(otto, 1, 12).int_at("next_batch.planned") == 135
    expect otto.put("/batches/1/correction", `{"printed":125,"bound":120}`).status() == 403
    expect correct(3, printed: 125, bound: 120).text_at("code") == "not_bound"
    expect office().put("/batches/1/correction", `{"printed":1,"bound":2}`).text_at("code")
      == "more_than_printed"

    resized = correct(1, printed: 105, bound: 100)
    expect resized.int_at("next_batch.id") == 3 and resized.int_at("next_batch.planned") == 25

    expect correct(1, printed: 125, bound: 120).body == `{"good":120,"short":0}`
    expect report(otto, 3, "printed", 25).text_at("code") == "withdrawn"
    expect figures("allotted", seen_by: ann) == [100, 20, 0]
    expect ann.get("/orders/1/invoice").int_at("lines.0.free_reprints") == 0
  })
}

test "a reprint that's been printed is finished, even if a correction shows that it wasn't needed" {
  with_order(programs, (ann, otto) => {
    _ = finish(otto, 2, 50)
    _ = finish(otto, 1, 12)
    expect report(otto, 3, "printed", 135).status() == 200
    expect correct(1, printed: 125, bound: 120).text_at("next_batch.stage") == "printed"
    expect ann.get("/orders/1").text_at("status") == "in_production"

    expect report(otto, 3, "bound", 130).int_at("good") == 250
    expect figures("allotted", seen_by: ann) == [110, 20, 50]
    expect ann.get("/orders/1").text_at("status") == "complete"
  })
}

test "a lower count reopens a complete order, but not an invoiced one" {
  with_order(programs, (ann, otto) => {
    _ = finish(otto, 1, 120)
    _ = finish(otto, 2, 500)
    expect correct(2, printed: 45, bound: 40).int_at("next_batch.planned") == 13
    expect ann.get("/orders/1").text_at("status") == "in_production"
    expect office().get("/shortages").text_at("items.0.address") == "Chapel"

    _ = finish(otto, 3, 10)
    ship_the_rest()
    expect issue_invoice().json_at("amount") == "335.00"
    for good in [0, 10, 500] {
      expect correct(3, printed: good + 5, bound: good).text_at("code") == "already_invoiced"
    }
  })
}

test "once a batch that was bound by mistake is corrected to nothing, the real run is a free reprint" {
  with_bound_order(bound: 250, (ann, otto) => {
    corrected = correct(1, printed: 0, bound: 0)
    expect corrected.int_at("short") == 200
    expect corrected.json_at("next_batch")
      == `{"id":2,"version_id":1,"is_reprint":true,"stage":"waiting","planned":275}`
    expect short_of() == [(to_hall, 90), (to_chapel, 90), (to_library, 20)]
    expect office().get("/shortages?awaits_reprint=true").int_at("items.size") == 3
    expect amount_charged() == "40.00"

    expect report(otto, 2, "printed", 250).status() == 200
    expect report(otto, 2, "bound", 220).status() == 200
    expect amount_charged() == "370.00"
    expect ann.get("/orders/1/invoice").int_at("lines.0.free_reprints") == 1
  })
}

// ## Taking back a printed count

test "a batch whose count is taken back is waiting again, so its order can be canceled" {
  with_printed_batch((ann, otto) => {
    expect conflict(office().delete("/orders/1")) == "already_printed"
    expect take_back(ann, 1).status() == 403 and take_back(otto, 99).status() == 404
    for person in [otto, otto, office()] {
      reply = take_back(person, 1)
      expect reply.status() == 200
      expect reply.body
        == `{"id":1,"version_id":1,"is_reprint":false,"stage":"waiting","planned":150}`
    }

    expect conflict(report(otto, 1, "bound", 100)) == "not_printed"
    expect office().delete("/orders/1").status() == 204
  })
}

fn expect_hall_30_short(customer: TestClient) {
  expect figures("allotted", seen_by: customer) == [60, 20]
  expect customer.get("/orders/1").text_at("status") == "in_production"
  expect customer.get("/orders/1/invoice").json_at("amount") == "160.00"

  short = office().get("/shortages")
  expect short.int_at("items.size") == 1 and short.text_at("items.0.address") == "Great Hall"
  expect short.int_at("items.0.short") == 30 and short.int_at("items.0.batch_id") == 2
}

test "a reprint that's taken back after a correction is resized, and no share or charge changes" {
  with_printed_reprint((ann, otto) => {
    expect correct(1, printed: 140, bound: 80).int_at("next_batch.planned") == 25
    expect_hall_30_short(ann)
    expect take_back(otto, 2).body
      == `{"id":2,"version_id":1,"is_reprint":true,"stage":"waiting","planned":50}`
    expect_hall_30_short(ann)
  })
}

test "a reprint that's taken back is withdrawn if a correction has made it needless" {
  with_printed_reprint((ann, otto) => {
    expect correct(1, printed: 140, bound: 115).status() == 200
    reply = take_back(otto, 2)
    expect reply.status() == 200
    expect reply.body
      == `{"id":2,"version_id":1,"is_reprint":true,"stage":"withdrawn","planned":25}`
    expect ann.get("/orders/1").text_at("status") == "complete"
    expect conflict(take_back(otto, 2)) == "withdrawn"
    expect conflict(take_back(otto, 1)) == "already_bound"

    ship_the_rest()
    expect issue_invoice().json_at("amount") == "212.50"
    expect ann.get("/orders/1/invoice").int_at("lines.0.free_reprints") == 0
  })
}

// ## Races and failures

test "when two operators report one batch at once, one count stands and one reprint is raised" {
  with_order(programs, (ann, otto) => {
    operators = [otto, add_person("opal", "operator")]
    _ = report(otto, 1, "printed", 100)
    replies = at_once(2, i => report(operators[i], 1, "bound", 60 + i))
    winner = replies.find_where(reply => reply.status() == 200) else panic("one is accepted")
    expect replies[1 - winner].text_at("code") == "already_bound"

    order = json.decode<model.Order>(ann.get("/orders/1").body)
    expect order.deliveries().map(to => to.allotted) == [40 + winner, 20, 0]
    expect order.versions[0].batches.size == 2
  })
}

test "an order is complete when its last two batches finish at once" {
  with_order(programs, (ann, otto) => {
    for batch in [1, 2] { _ = report(otto, batch, "printed", 150) }
    replies = at_once(2, i => report(otto, i + 1, "bound", 150))
    expect statuses(replies) == [200, 200]
    expect ann.get("/orders/1").text_at("status") == "complete"
  })
}

test "a reprint that's printed just as a correction makes it needless is either kept or refused" {
  with_order(programs, (ann, otto) => {
    _ = finish(otto, 2, 50)
    _ = finish(otto, 1, 12)
    replies =
      race(() => correct(1, printed: 125, bound: 120), () => report(otto, 3, "printed", 135))
    order = ann.get("/orders/1")
    outcome =
      (statuses(replies), order.text_at("versions.0.batches.1.stage"), order.text_at("status"))
    expect outcome == ([200, 409], "withdrawn", "complete")
      or outcome == ([200, 200], "printed", "in_production")
  })
}

test "of binding a batch and taking back its count, just one goes through" {
  with_printed_batch((ann, otto) => {
    replies = race(() => take_back(office(), 1), () => report(otto, 1, "bound", 120))
    order = ann.get("/orders/1")
    outcome =
      (statuses(replies), order.text_at("versions.0.batches.0.stage"), order.text_at("status"))
    expect outcome == ([200, 409], "waiting", "in_production")
      or outcome == ([409, 200], "bound", "complete")
  })
}

test "a reprint that's taken back just as a correction makes it needless is withdrawn" {
  with_printed_reprint((ann, otto) => {
    replies = race(() => take_back(otto, 2), () => correct(1, printed: 120, bound: 115))
    order = ann.get("/orders/1")
    expect statuses(replies) == [200, 200] and order.text_at("status") == "complete"
    expect order.text_at("versions.0.batches.1.stage") == "withdrawn"
  })
}

test "whatever fails, a report that's sent again is counted once" {
  set_time_limit(5m)
  with_order(programs, (ann, otto) => {
    _ = report(otto, 1, "printed", 100)
    first = simulate(() => report(otto, 1, "bound", 60))
    if first.end is :status(200) { expect figures("allotted", seen_by: ann) == [40, 20, 0] }

    expect report(otto, 1, "bound", 60).int_at("next_batch.planned") == 75
    order = json.decode<model.Order>(ann.get("/orders/1").body)
    expect order.deliveries().map(to => to.allotted) == [40, 20, 0]
    expect order.versions[0].batches.size == 2
  })
}
