// These tests run the real server beside an empty database, on a simulated network and clock.
import json
import keys { FakeKeys }
import server/db { Schema }
import server/scenarios { TestClient, anonymous, as_user }
import server/test_db

with scenarios

const admin_token: Str = "the admin's token for tests"

// The test database accepts any client, so its password is empty.
with Keys, KeyChecks =
  FakeKeys.with_keys([("DATABASE_URL", "".bytes), ("ADMIN_TOKEN", admin_token.bytes)])

fn with_server(scene: fn()) { test_db.run(main, database.Migrations.steps, scene) }

fn with_token(name: Str, token: Str) -> TestClient {
  as_user(name).with_header("authorization", "Bearer {token}")
}

fn office() -> TestClient { with_token("office", admin_token) }

fn add_person(name: Str, role: Str) -> TestClient {
  body = json.object().put("name", name).put("role", role).finish()
  id = office().post("/accounts", body).int_at("id")
  with_token(name, office().post("/accounts/{id}/token", "").text_at("token"))
}

// ## Accounts

test "the office adds an account, which needs a name and a known role" {
  with_server(() => {
    expect anonymous().post("/accounts", `{"name":"ann","role":"customer"}`).status() == 401
    expect office().post("/accounts", `{"name":" ","role":"customer"}`).status() == 400
    expect office().post("/accounts", `{"name":"ann","role":"dean"}`).status() == 400
    expect office().post("/accounts", `{"name":"ann","role":"customer"}`).int_at("id") == 2
  })
}

test "only the office hands out tokens, and a new token ends the last one" {
  with_server(() => {
    (ann, otto) = (add_person("ann", "customer"), add_person("otto", "operator"))
    for person in [ann, otto] {
      expect person.post("/accounts", `{"name":"x","role":"office"}`).status() == 403
      expect person.post("/accounts/1/token", "").status() == 403
    }

    expect add_person("olga", "office").post("/accounts/2/token", "").status() == 201
    expect ann.post("/accounts/1/token", "").status() == 401
    expect office().post("/accounts/99/token", "").status() == 404
  })
}

// ## The price list

const booklet: Str = `{"name":"Booklet","setup_price":40,"copy_price":1.50,"waste_percent":20}`

test "the office keeps a price list that customers read" {
  with_server(() => {
    ann = add_person("ann", "customer")
    expect ann.post("/products", booklet).status() == 403
    expect office().post("/products", booklet).int_at("id") == 1
    expect ann.get("/products").json_at("items.0")
      == `{"id":1,"name":"Booklet","setup_price":40.00,"copy_price":1.50,"waste_percent":20}`
    expect ann.delete("/products/1").status() == 403
    expect office().delete("/products/1").status() == 204
    expect ann.get("/products").int_at("items.size") == 0
  })
}

test "a price is whole cents and not negative, and some of a batch has to survive" {
  with_server(() => {
    for (good, bad) in [("1.50", "-1"), ("1.50", "1.505"), ("40", "10000.01"), ("20", "100")] {
      expect office().post("/products", booklet.replace(good, bad)).status() == 400
    }
  })
}
