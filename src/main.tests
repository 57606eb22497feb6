// These tests run the real server beside an empty database, on a simulated network and clock.
import keys { FakeKeys }
import server/db { Schema }
import server/scenarios { TestClient, anonymous, as_user }
import server/test_db

with scenarios

const admin_token: Str = "the admin's token for tests"

// The test database accepts any client, so its password is empty.
with Keys, KeyChecks =
  FakeKeys.with_keys([("DATABASE_URL", "".bytes), ("ADMIN_TOKEN", admin_token.bytes)])

fn with_server(scene: fn()) { test_db.run(main, database.Migrations.steps, scene) }

fn with_token(name: Str, token: Str) -> TestClient {
  as_user(name).with_header("authorization", "Bearer {token}")
}

fn office() -> TestClient { with_token("office", admin_token) }

// ## Accounts

test "the office adds an account, which needs a name and a known role" {
  with_server(() => {
    expect anonymous().post("/accounts", `{"name":"ann","role":"customer"}`).status() == 401
    expect office().post("/accounts", `{"name":" ","role":"customer"}`).status() == 400
    expect office().post("/accounts", `{"name":"ann","role":"dean"}`).status() == 400
    expect office().post("/accounts", `{"name":"ann","role":"customer"}`).int_at("id") == 2
  })
}
