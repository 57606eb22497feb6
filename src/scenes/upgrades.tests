// The server starts on a database that an earlier release left.
import sql
import server/db { Schema }
import ../database
import ./helpers {
  came_through, conflict, figures, finish, give_token, issue_invoice, office, rule_broken_by,
  set_tolerance, ship, ship_the_rest, to_chapel, to_hall, to_library, to_pack, with_database,
  with_token,
}

with helpers

// How many of the migrations each had. The last two are the same release.
table Release               | migrations: Size {
  first                     | 15
  before_one_token_each     | 25
  before_token_issuers      | 26
  before_shipments          | 32
  before_invoices_waited    | 45
  before_tokens_were_traced | 45
}

// `inserts` are the rows that the release saved.
fn upgrading_from(release: Release, inserts: [Sql], scene: fn()) {
  with_database(database.Migrations.steps[..release.migrations], inserts, scene)
}

// ## Tokens

test "a token that an earlier release stored for the first account stops working" {
  inserts: List<Sql> = [
    "insert into account (name, role) values ('olga', 'office')",
    "update account set token_hash = sha256(convert_to('the stored token of ' || name, 'utf8'))",
  ]
  upgrading_from(:before_one_token_each, inserts, () => {
    expect with_token("admin", "the stored token of admin").get("/orders").status() == 401
    expect with_token("olga", "the stored token of olga").get("/orders").status() == 200
    expect rule_broken_by("update account set token_hash = 'x' where id = 1") == "one_token_each"
  })
}

test "a token from before issuers were recorded still works, and is listed without one" {
  inserts: List<Sql> = [
    "insert into account (name, role, token_hash) values ('olga', 'office', sha256('her old stored token'))",
  ]
  upgrading_from(:before_token_issuers, inserts, () => {
    expect with_token("olga", "her old stored token").get("/accounts").json_at("items.1")
      == `{"id":2,"name":"olga","role":"office","has_token":true}`
  })
}

test "a token from an earlier release came through just its issuer, if it has one" {
  inserts: List<Sql> = [
    """
      insert into account (name, role, token_hash, token_issued_by) values
        ('olga', 'office', sha256('her old stored token'), null),
        ('omar', 'office', sha256('his old stored token'), 2),
        ('opal', 'office', sha256('another stored token'), 3)
      """,
  ]
  upgrading_from(:before_tokens_were_traced, inserts, () => {
    expect came_through(2) is none and came_through(3) == [2] and came_through(4) == [3]
    _ = give_token(with_token("omar", "his old stored token"), 4)
    expect came_through(4) == [2, 3]
    _ = give_token(with_token("olga", "her old stored token"), 4)
    expect came_through(4) == [2]
  })
}

// ## Orders

// Gives order 1 a version whose first batch is waiting.
const three_exact_theses: Sql = """
  with added as (
    insert into version (order_id, name, product, setup_price, copy_price, waste_percent)
    values (1, 'Final', 'Thesis', 30, 10, 0)
  ), queued as (
    insert into batch (version_id, is_reprint, planned) values (1, false, 3)
  )
  insert into delivery (version_id, position, address, is_exact, least, ordered, most)
  values (1, 0, 'Library', true, 3, 3, 3)
  """

test "an order from the first release can be finished under the later rules" {
  inserts: List<Sql> = [
    "insert into print_order (customer_id, title, over_percent, under_percent) values (1, 'Thesis', 0, 0)",
    three_exact_theses,
  ]
  upgrading_from(:first, inserts, () => {
    expect finish(office(), 1, 2).int_at("next_batch.planned") == 1
    _ = finish(office(), 2, 1)
    ship_the_rest()
    expect issue_invoice().json_at("amount") == "60.00"
  })
}

test "an order from the first release can be read with the widest tolerance that it allowed" {
  inserts: List<Sql> = [
    "insert into print_order (customer_id, title, over_percent, under_percent) values (1, 'Thesis', 100, 99)",
    three_exact_theses,
  ]
  upgrading_from(:first, inserts, () => {
    order = office().get("/orders/1")
    expect order.int_at("over_percent") == 100 and order.int_at("under_percent") == 99
  })
}

// Runs a scene on a database from before shipments, whose two orders have shares of 110, 100
// and 20. Order 1 is invoiced, and order 2 is complete.
fn with_older_orders(scene: fn()) {
  inserts: List<Sql> = [
    """
      with orders as (
        insert into print_order (customer_id, title, over_percent, under_percent, status)
        values (1, 'Commencement', 10, 10, 'invoiced'), (1, 'Commencement', 10, 10, 'complete')
      ), versions as (
        insert into version (order_id, name, product, setup_price, copy_price, waste_percent)
        select generate_series(1, 2), 'English', 'Booklet', 40, 1.50, 20 returning id
      ), batches as (
        insert into batch (version_id, is_reprint, stage, planned, printed, bound)
        select id, false, 'bound', 275, 250, 230 from versions
      ), deliveries as (
        insert into delivery (version_id, position, address, is_exact, least, ordered, most, allotted)
        select id, sent.* from versions, (values
          (0, 'Great Hall', false, 90, 100, 110, 110),
          (1, 'Chapel', false, 90, 100, 110, 100),
          (2, 'Library', true, 20, 20, 20, 20)) sent
        order by 1, 2
      ), lines as (
        insert into invoice_line (order_id, version_id, version, setup_price, copy_price,
          free_reprints, ordered, delivered, spare, quoted, adjustment, amount)
        values (1, 1, 'English', 40, 1.50, 0, 220, 230, 0, 370, 15, 385)
      )
      insert into invoice (order_id, customer_id, quoted, adjustment, amount) values (1, 1, 370, 15, 385)
      """,
  ]
  upgrading_from(:before_shipments, inserts, scene)
}

test "an order that was invoiced before shipments were recorded has gone out, and no other has" {
  with_older_orders(() => {
    expect figures("shipped", order: 1) == [110, 100, 20] and to_pack(order: 1) == []
    expect office().get("/orders/1/shipments").int_at("items.size") == 0
    expect conflict(ship(office(), [(to_chapel, 1)])) == "not_allotted"

    unshipped: List<(Int, Int)> = [(4, 110), (5, 100), (6, 20)]
    expect figures("shipped", order: 2) == [0, 0, 0] and to_pack(order: 2) == unshipped
    ship_the_rest(order: 2)
    expect issue_invoice(order: 2).json_at("amount") == "385.00"
    expect office().delete("/shipments/1").status() == 204
    expect figures("shipped", order: 2) == [0, 0, 0] and to_pack(order: 2) == unshipped
  })
}

test "an order from an earlier release can have its tolerance changed, unless it's invoiced" {
  with_older_orders(() => {
    expect conflict(set_tolerance(over: 5, under: 0, order: 1)) == "already_invoiced"
    expect set_tolerance(over: 5, under: 0, order: 2).status() == 200
    expect figures("least", order: 2) == [100, 100, 20]
    expect figures("allotted", order: 2) == [105, 105, 20]
  })
}

test "an order that an earlier release invoiced before shipping keeps its invoice, and can be shipped" {
  inserts: List<Sql> = [
    """
      insert into print_order (customer_id, title, over_percent, under_percent, status)
      values (1, 'Commencement', 10, 10, 'complete')
      """,
    """
      with versions as (
        insert into version (order_id, name, product, setup_price, copy_price, waste_percent)
        values (1, 'English', 'Booklet', 40, 1.50, 20) returning id
      ), batches as (
        insert into batch (version_id, is_reprint, stage, planned, printed, bound)
        select id, false, 'bound', 275, 250, 250 from versions
      ), deliveries as (
        insert into delivery (version_id, position, address, is_exact, least, ordered, most, allotted)
        values
          (1, 0, 'Great Hall', false, 90, 100, 110, 110),
          (1, 1, 'Chapel', false, 90, 100, 110, 110),
          (1, 2, 'Library', true, 20, 20, 20, 20)
      ), lines as (
        insert into invoice_line (order_id, version_id, version, setup_price, copy_price,
          free_reprints, ordered, delivered, spare, quoted, adjustment, amount)
        values (1, 1, 'English', 40, 1.50, 0, 220, 240, 10, 370, 30, 400)
      ), issued as (
        insert into invoice (order_id, customer_id, quoted, adjustment, amount) values (1, 1, 370, 30, 400)
      )
      update print_order set status = 'invoiced'
      """,
  ]
  upgrading_from(:before_invoices_waited, inserts, () => {
    issued = office().get("/orders/1/invoice")
    expect issued.json_at("amount") == "400.00" and conflict(issue_invoice()) == "already_invoiced"
    expect to_pack() == [(to_hall, 110), (to_chapel, 110), (to_library, 20)]
    ship_the_rest()
    expect to_pack() == [] and office().get("/orders/1/invoice").body == issued.body
  })
}
