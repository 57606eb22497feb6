// The price list. A product is never changed, only replaced, so a customer who orders one gets the
// prices that they saw.
import json { Json }
import server/db { Page, Tx }
import server/http { Created, SignedIn }
import server/owned
import server/row
import server/verbs { Verbs }
import ./access { Bearer, Office, Product }
import ./billing { Price }
import ./names { Name }
import ./production { WastePercent }

pub fn add_routes(edit router: http.Router<Bearer>) {
  router.read("GET /products", list_products)
  router.change("POST /products", add_product)
  router.change("DELETE /products/:id", remove_product)
}

fn list_products(_: SignedIn<Bearer>, paging: owned.Wanted<100>) -> Page<Product> {
  db.page<Product>(access.products(), "id", paging.page())
}

data NewProduct is Json {
  name: Name,
  setup_price: Price,
  copy_price: Price,
  waste_percent: WastePercent,
}

fn add_product(office: Office, edit tx: Tx, new: NewProduct) -> Created<Product> {
  added = tx.execute_one<Product>("""
    insert into {office.products()} (name, setup_price, copy_price, waste_percent)
    values ({new.name}, {new.setup_price}, {new.copy_price}, {new.waste_percent})
    returning *
    """)
  Created(row.required(added))
}

fn remove_product(office: Office, edit tx: Tx, id: Int) {
  tx.must_change("delete from {office.products()} where id = {id}")
}
