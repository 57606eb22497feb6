// What the tests in this folder share. Each is a scene, which runs the real server beside a new
// database, on a simulated network and clock.
import json
import sql
import tasks
import server/db { Schema }
import server/scenarios { Reply, TestClient, as_user }
import server/test_db
import ../database
import ../main
import ./model

// ## The server

// The database has run `migrations` and then `inserts`. The server runs any later migrations as it
// starts.
pub fn with_database(migrations: [db.Step], inserts: [Sql], scene: fn()) {
  test_db.run(main.main, migrations, inserts: inserts, scene)
}

pub fn with_server(scene: fn()) { with_database(database.Migrations.steps, [], scene) }

// Writes straight to the scene's database, and fails if that refuses.
pub fn store(statement: sql.Statement) {
  with db.Pool = db.new_pool(), db.Db = test_db.of_scene() {
    db.transaction(tx => tx.execute(statement))
  }
}

// The whole name of the rule or constraint that refuses the write, or none if it's saved.
pub fn rule_broken_by(statement: sql.Statement) -> Text? {
  store(statement) catch e {
    // This ends in "it broke the rule NAME" or "(violates NAME)".
    detail = "{e.detail()}"
    (_, name) = detail.trim_suffix(")").cut_last(' ')
    return name
  }

  none
}

// ## People and their tokens

pub fn with_token(name: Str, token: Str) -> TestClient {
  as_user(name).with_header("authorization", "Bearer {token}")
}

pub fn office() -> TestClient { with_token("office", admin_token) }

pub fn add_person(name: Str, role: Str) -> TestClient {
  body = json.object().put("name", name).put("role", role).finish()
  id = office().post("/accounts", body).int_at("id")
  with_token(name, office().post("/accounts/{id}/token", "").text_at("token"))
}

pub fn give_token(giver: TestClient, account: Int) -> TestClient {
  with_token("account {account}", giver.post("/accounts/{account}/token", "").text_at("token"))
}

pub fn new_token(account: Int) -> TestClient { give_token(office(), account) }

pub type TokenLoss = replaced | ended

pub fn lose_token(loss: TokenLoss, account: Int) {
  match loss {
    :replaced => expect office().post("/accounts/{account}/token", "").status() == 201
    :ended => expect office().delete("/accounts/{account}/token").status() == 204
  }
}

pub data ListedAccount is json.Json {
  id: Int,
  token_issued_by: Int?,
  token_came_through: List<Int>?,
}

pub fn listed_accounts() -> List<ListedAccount> {
  json.decode<List<ListedAccount>>(office().get("/accounts").json_at("items"))
}

pub fn came_through(account: Int) -> List<Int>? {
  listed_accounts()[account - 1].token_came_through
}

// ## Products and orders to send

pub const booklet: Str = `{"name":"Booklet","setup_price":40,"copy_price":1.50,"waste_percent":20}`

pub data SentDelivery is json.Json { address: Text, ordered: Int, is_exact: Bool }
pub data SentVersion is json.Json { name: Text, product_id: Int, deliveries: List<SentDelivery> }

pub data SentOrder is json.Json {
  title: Text = "Commencement",
  over_percent: Int = 10,
  under_percent: Int = 10,
  versions: List<SentVersion>,
}

pub fn SentOrder.for_product(take self, id: Int) -> SentOrder {
  for edit version in @versions { version.product_id = id }
  self
}

const great_hall = SentDelivery { address: "Great Hall", ordered: 100, is_exact: false }
const chapel = SentDelivery { address: "Chapel", ordered: 100, is_exact: false }
const library = SentDelivery { address: "Library", ordered: 20, is_exact: true }

fn version_for(name: Str, deliveries: [SentDelivery]) -> SentVersion {
  SentVersion { name, product_id: 1, deliveries }
}

// README.md's order, whose first batch is planned at 150.
pub const english = SentOrder { versions: [version_for("English", [great_hall, library])] }

// English needs 110 to 130 copies, and Spanish 45 to 55.
pub const programs = SentOrder {
  versions: [
    version_for("English", [great_hall, library]),
    version_for("Spanish", [SentDelivery { ..chapel, ordered: 50 }]),
  ],
}

// Each version's first batch is planned at 275.
fn order_for_three(version_names: [Str]) -> SentOrder {
  SentOrder {
    versions: version_names.map(name => version_for(name, [great_hall, chapel, library])),
  }
}

pub const one_version = order_for_three(["English"])
pub const two_versions = order_for_three(["English", "French"])

// The numbers of the English deliveries in those two orders. The French ones are 3 higher.
pub const to_hall = 1
pub const to_chapel = 2
pub const to_library = 3

pub fn order_of_size(versions: Int, addresses: Int) -> SentOrder {
  deliveries = List.filled(addresses, SentDelivery { address: "Hall", ordered: 1, is_exact: true })
  sent = List.filled_by(versions, at => version_for("{at}", deliveries))
  SentOrder { title: "Mailing", over_percent: 0, under_percent: 0, versions: sent }
}

// ## Reading the answers

// The code of a reply that has to be a 409.
pub fn conflict(reply: Reply) -> Text {
  expect reply.status() == 409
  reply.text_at("code")
}

pub fn statuses(replies: [Reply]) -> List<Int> { replies.map(reply => Int(reply.status())) }

// One field of each of an order's deliveries, in the order that they were listed.
pub fn figures(field: Str, order: Int = 1, seen_by: TestClient = office()) -> List<Int> {
  shown = seen_by.get("/orders/{order}")
  var found = List<Int>()
  for version in 0..shown.int_at("versions.size") {
    for at in 0..shown.int_at("versions.{version}.deliveries.size") {
      found.push(shown.int_at("versions.{version}.deliveries.{at}.{field}"))
    }
  }

  found
}

pub fn amount_charged() -> Text { office().get("/orders/1/invoice").json_at("amount") }

pub fn spare_copies() -> Int { office().get("/orders/1/invoice").int_at("lines.0.spare") }

// How many copies each delivery on an order's list of shortages lacks, with its number.
pub fn short_of(order: Int = 1) -> List<(Int, Int)> {
  listed = office().get("/shortages?order_id={order}")
  List.filled_by(listed.int_at("items.size"), at => {
    (listed.int_at("items.{at}.delivery_id"), listed.int_at("items.{at}.short"))
  })
}

// The number and `to_ship` of each delivery on an order's packing list.
pub fn to_pack(order: Int = 1) -> List<(Int, Int)> {
  listed = office().get("/packing?order_id={order}").json_at("items")
  json.decode<List<model.Parcel>>(listed).map(parcel => (parcel.delivery_id, parcel.to_ship))
}

// ## Requests

pub fn place(customer: TestClient, order: SentOrder) -> Reply {
  customer.post("/orders", json.encode(order))
}

pub fn report(operator: TestClient, batch: Int, stage: Str, good: Int) -> Reply {
  operator.put("/batches/{batch}/{stage}", json.object().put("good", good).finish())
}

// Reports a batch that lost five copies in the bindery.
pub fn finish(operator: TestClient, batch: Int, good: Int) -> Reply {
  expect report(operator, batch, "printed", good + 5).status() == 200
  report(operator, batch, "bound", good)
}

pub fn take_back(client: TestClient, batch: Int) -> Reply {
  client.delete("/batches/{batch}/printed")
}

pub fn correct(batch: Int, printed: Int, bound: Int) -> Reply {
  counts = json.object().put("printed", printed).put("bound", bound).finish()
  office().put("/batches/{batch}/correction", counts)
}

pub fn set_tolerance(over: Int, under: Int, order: Int = 1) -> Reply {
  body = json.object().put("over_percent", over).put("under_percent", under).finish()
  office().put("/orders/{order}/tolerance", body)
}

pub fn cancel_version(id: Int) -> Reply { office().delete("/versions/{id}") }

// Each line is a delivery's number and its copies.
pub fn shipment_of(lines: [(Int, Int)]) -> Text {
  sent = lines.map(((delivery_id, copies)) => model.ShipmentLine { delivery_id, copies })
  json.object().put("lines", sent).finish()
}

pub fn ship(client: TestClient, lines: [(Int, Int)], order: Int = 1) -> Reply {
  client.post("/orders/{order}/shipments", shipment_of(lines))
}

pub fn ship_the_rest(order: Int = 1) {
  expect ship(office(), to_pack(order), order).status() == 201
}

pub fn replace_lines(lines: [(Int, Int)], shipment: Int = 1) -> Reply {
  office().put("/shipments/{shipment}", shipment_of(lines))
}

pub fn issue_invoice(order: Int = 1) -> Reply { office().post("/orders/{order}/invoice", "") }

// ## Set-ups

// Runs a scene with a customer (Ann, account 2) and an operator (Otto, 3), which it's given in that
// order. The booklet is product 1.
pub fn with_shop(scene: fn(TestClient, TestClient)) {
  with_server(() => {
    (customer, operator) = (add_person("ann", "customer"), add_person("otto", "operator"))
    expect office().post("/products", booklet).status() == 201
    scene(customer, operator)
  })
}

// The same, once Ann has placed order 1.
pub fn with_order(order: SentOrder, scene: fn(TestClient, TestClient)) {
  with_shop((customer, operator) => {
    expect place(customer, order).status() == 201
    scene(customer, operator)
  })
}

// Runs a scene in which `english` is order 1, and its batch has been printed at 140.
pub fn with_printed_batch(scene: fn(TestClient, TestClient)) {
  with_order(english, (customer, operator) => {
    expect report(operator, 1, "printed", 140).status() == 200
    scene(customer, operator)
  })
}

// The same, once that's been bound at 100 and its reprint, batch 2, has been printed at 25.
pub fn with_printed_reprint(scene: fn(TestClient, TestClient)) {
  with_printed_batch((customer, operator) => {
    expect report(operator, 1, "bound", 100).int_at("next_batch.planned") == 25
    expect report(operator, 2, "printed", 25).status() == 200
    scene(customer, operator)
  })
}

// Runs a scene in which each version of order 1 has been printed at 250 and bound. With 230 copies,
// its shares are 110, 100 and 20.
pub fn with_bound_order(
  order: SentOrder = one_version,
  bound: Int = 230,
  scene: fn(TestClient, TestClient),
) {
  with_order(order, (customer, operator) => {
    for batch in 1..=order.versions.size {
      expect report(operator, batch, "printed", 250).status() == 200
      expect report(operator, batch, "bound", bound).status() == 200
    }

    scene(customer, operator)
  })
}

// Runs a scene in which the customer already has this many orders in production, with one version
// each.
pub fn with_stored_orders(count: Int, addresses: Int, scene: fn(TestClient)) {
  with_shop((customer, _) => {
    store("""
      with orders as (
        insert into print_order (customer_id, title, over_percent, under_percent)
        select 2, 'Thesis', 0, 0 from generate_series(1, {count}) returning id
      ), versions as (
        insert into version (order_id, name, product, setup_price, copy_price, waste_percent)
        select id, 'Final', 'Thesis', 0, 0, 0 from orders returning id
      ), deliveries as (
        insert into delivery (version_id, position, address, is_exact, least, ordered, most)
        select id, generate_series(0, {addresses - 1}), 'Library', true, 1, 1, 1 from versions
      )
      insert into batch (version_id, is_reprint, planned) select id, false, {addresses} from versions
      """)
    scene(customer)
  })
}

// ## Requests that overlap

// Sends `count` requests together, and tries the test with the server's tasks in many orders.
pub fn at_once(count: Int, request: concurrent fn(Int) -> Reply) -> List<Reply> {
  simulate(only: [], () => tasks.map_index(count, request))
}

// The same, for two different requests.
pub fn race(first: concurrent fn() -> Reply, second: concurrent fn() -> Reply) -> [Reply; 2] {
  replies = at_once(2, i => if i == 0 { first() } else { second() })
  [replies[0], replies[1]]
}

// Has `request` wait for `locks` in the middle of its transaction, until after `meanwhile` has run.
pub fn held_up(
  locks: [sql.Statement],
  request: concurrent fn() -> Reply,
  meanwhile: concurrent fn(),
) -> Reply {
  (_, reply, _) = tasks.all(
    () => hold(locks, 1500ms),
    () => {
      _ = tasks.sleep(500ms)
      request()
    },
    () => {
      _ = tasks.sleep(1s)
      meanwhile()
    },
  )

  reply
}

fn hold(locks: [sql.Statement], time: Duration) {
  with db.Pool = db.new_pool(), db.Db = test_db.of_scene() {
    db.transaction_no_retry(tx => {
      for lock in locks { tx.execute(lock) }
      _ = tx.one<Int>("select 1")  // The statements before it aren't sent until there's a read.
      _ = tasks.sleep(time)
    })
  }
}
