// The price list.
import ./helpers { add_person, booklet, office, with_server }

with helpers

test "the office keeps a price list that customers read" {
  with_server(() => {
    ann = add_person("ann", "customer")
    expect ann.post("/products", booklet).status() == 403
    expect office().post("/products", booklet).int_at("id") == 1
    expect ann.get("/products").json_at("items.0")
      == `{"id":1,"name":"Booklet","setup_price":40.00,"copy_price":1.50,"waste_percent":20}`
    expect ann.delete("/products/1").status() == 403
    expect office().delete("/products/1").status() == 204
    expect ann.get("/products").int_at("items.size") == 0
  })
}

test "a price is whole cents and not negative, and some of a batch has to survive" {
  with_server(() => {
    for (good, bad) in [("1.50", "-1"), ("1.50", "1.505"), ("40", "10000.01"), ("20", "100")] {
      expect office().post("/products", booklet.replace(good, bad)).status() == 400
    }
  })
}
