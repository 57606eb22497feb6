// Following `next` through each list.
import json
import server/scenarios { TestClient }
import ./helpers {
  add_person, booklet, english, finish, office, place, ship, ship_the_rest, with_server,
}

with helpers

data Paged is json.Json { next: Text? }

// Follows `next` to the end, two entries at a time, and returns each one's `key`.
fn follow(client: TestClient, path: Str, key: Str = "id", filter: Str = "") -> List<Int> {
  var seen = List<Int>(), after = ""
  loop {
    page = client.get("{path}?limit=2{filter}{after}")
    size = page.int_at("items.size")
    expect 1 <= size <= 2
    for at in 0..size {
      entry = page.int_at("items.{at}.{key}")
      expect not seen.has(entry)
      seen.push(entry)
    }

    next = json.decode<Paged>(page.body).next else return seen
    after = "&after={next}"
  }
}

// Runs a scene with three products and five accounts. Ann and Bo have taken turns to place twelve
// orders, and the first six are invoiced, though not in the order of their numbers. Their six
// shipments have been removed since, so their copies are on the packing list.
fn with_long_lists(scene: fn(TestClient, TestClient)) {
  with_server(() => {
    (ann, bo) = (add_person("ann", "customer"), add_person("bo", "customer"))
    (otto, olga) = (add_person("otto", "operator"), add_person("olga", "office"))
    for _ in 0..3 { _ = olga.post("/products", booklet) }
    for _ in 0..6 {
      for customer in [ann, bo] { expect place(customer, english).status() == 201 }
    }

    for id in [5, 2, 6, 1, 4, 3] {
      _ = finish(otto, id, 120)
      ship_the_rest(order: id)
      expect olga.post("/orders/{id}/invoice", "").status() == 201
    }

    for id in 1..=6 { expect olga.delete("/shipments/{id}").status() == 204 }
    scene(ann, bo)
  })
}

test "following `next` shows each product once" {
  with_long_lists((_, _) => { expect follow(office(), "/products") == [1, 2, 3] })
}

test "following `next` shows each account once" {
  with_long_lists((_, _) => { expect follow(office(), "/accounts") == [1, 2, 3, 4, 5] })
}

test "following `next` shows each order that the caller may see once" {
  with_long_lists((ann, bo) => {
    expect follow(office(), "/orders") == [1, 2, 3, 4, 5, 6, 7, 8, 9, 10, 11, 12]
    expect follow(office(), "/orders", filter: "&status=in_production") == [7, 8, 9, 10, 11, 12]
    expect follow(ann, "/orders") == [1, 3, 5, 7, 9, 11]
    expect follow(bo, "/orders") == [2, 4, 6, 8, 10, 12]
  })
}

test "following `next` shows each open batch once" {
  with_long_lists((_, _) => { expect follow(office(), "/batches") == [7, 8, 9, 10, 11, 12] })
}

test "following `next` shows each shortage once" {
  with_long_lists((_, _) => {
    expect follow(office(), "/shortages", key: "delivery_id") == List.filled_by(12, at => 13 + at)
  })
}

test "following `next` shows each delivery to pack once" {
  with_long_lists((_, _) => {
    expect follow(office(), "/packing", key: "delivery_id") == List.filled_by(12, at => 1 + at)
  })
}

test "following `next` shows each of an order's shipments once" {
  with_long_lists((ann, _) => {
    for _ in 0..5 {
      for order in [1, 3] {
        expect ship(office(), [(2 * order, 1)], order).status() == 201
      }
    }

    expect follow(ann, "/orders/1/shipments") == [7, 9, 11, 13, 15]
    expect follow(office(), "/orders/3/shipments") == [8, 10, 12, 14, 16]
  })
}

test "following `next` shows each invoice that the caller may see once" {
  with_long_lists((ann, bo) => {
    expect follow(office(), "/invoices", key: "order_id") == [5, 2, 6, 1, 4, 3]
    expect follow(ann, "/invoices", key: "order_id") == [5, 1, 3]
    expect follow(bo, "/invoices", key: "order_id") == [2, 6, 4]
  })
}
