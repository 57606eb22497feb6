// The database refuses what a faulty route might write.
import sql
import ./helpers {
  SentOrder, correct, english, figures, finish, issue_invoice, office, place, programs, report,
  rule_broken_by, ship, ship_the_rest, store, to_chapel, to_hall, to_library, two_versions,
  with_bound_order, with_order,
}

with helpers

test "the database refuses a write that breaks a rule" {
  with_order(programs, (ann, otto) => {
    _ = finish(otto, 1, 115)
    _ = finish(otto, 2, 500)
    expect rule_broken_by("update delivery set allotted = 56 where id = 3") == "within_tolerance"
    expect rule_broken_by("update delivery set allotted = 96 where id = 1")
      == "version_is_settled_as_shipped"
    expect rule_broken_by("update delivery set allotted = 19 where id = 2")
      == "version_is_settled_as_shipped"
    expect rule_broken_by(
      "insert into batch (version_id, is_reprint, planned) values (1, true, 5), (1, true, 5)"
    ) == "one_open_batch"

    ship_the_rest()
    expect issue_invoice().status() == 201

    // With nothing shipped, only the invoice's own rules keep its copies from being taken away.
    expect office().delete("/shipments/1").status() == 204
    expect rule_broken_by("update invoice_line set amount = amount + setup_price") == "one_setup"
    expect rule_broken_by("""
      with recounted as (update batch set bound = 50 where id = 2)
      update delivery set allotted = 50 where id = 3
      """)
      == "billed_as_delivered"
    expect rule_broken_by("delete from invoice_line where version_id = 1") == "invoice_adds_up"
    expect rule_broken_by("update invoice set quoted = 0") == "invoice_is_final"
    expect rule_broken_by("update invoice_line set spare = 1") == "invoice_line_is_final"
  })
}

fn set_english_shares(hall: Int, library: Int) -> sql.Statement {
  "update delivery set allotted = ({[hall, library][..]}::int[])[id] where version_id = 1"
}

// Each of these writes breaks just one part of the rule.
test "the database keeps a version's shares and reprint in line with its counts" {
  with_order(programs, (_, otto) => {
    rule = "version_is_settled_as_shipped"
    _ = finish(otto, 1, 20)
    store(set_english_shares(hall: 0, library: 20))
    expect rule_broken_by(set_english_shares(hall: 1, library: 20)) == rule  // A copy is made up.
    expect rule_broken_by(set_english_shares(hall: 0, library: 19)) == rule  // A copy is held back.

    // The flexible address is first.
    expect rule_broken_by(set_english_shares(hall: 1, library: 19)) == rule
    expect rule_broken_by("update batch set stage = 'withdrawn' where id = 3") == rule

    _ = finish(otto, 2, 45)
    expect rule_broken_by("insert into batch (version_id, is_reprint, planned) values (2, true, 7)")
      == rule
  })
}

test "the database refuses a shortage that comes from giving another address more than its least" {
  var all_flexible = programs
  all_flexible.versions[0].deliveries[1].is_exact = false
  with_order(all_flexible, (_, _) => {
    _ = finish(office(), 1, 100)
    store(set_english_shares(hall: 90, library: 10))
    expect rule_broken_by(set_english_shares(hall: 91, library: 9))
      == "version_is_settled_as_shipped"
  })
}

// Adds a line to shipment 1, as a faulty route might.
fn add_line(delivery_id: Int, copies: Int) -> sql.Statement {
  """
    insert into shipment_line (order_id, shipment_id, position, delivery_id, copies)
    values (1, 1, {delivery_id}, {delivery_id}, {copies})
    """
}

test "the database keeps shipments within their order and its shares, with exact addresses first" {
  with_bound_order((ann, otto) => {
    expect place(ann, english).status() == 201
    _ = finish(otto, 2, 120)
    expect ship(otto, [(to_library, 19)]).status() == 201
    expect rule_broken_by(add_line(delivery_id: 5, copies: 1)) == "delivery_is_in_order"
    expect rule_broken_by(add_line(to_hall, 1)) == "version_is_settled_as_shipped"

    store("update shipment_line set copies = 20")
    expect rule_broken_by(add_line(to_chapel, 101)) == "shipped_copies_stay"
    store(add_line(to_hall, 110))
    expect figures("shipped") == [110, 0, 20]
    expect rule_broken_by("update delivery set allotted = 105 where id in (1, 2)")
      == "shipped_copies_stay"
    expect rule_broken_by("delete from shipment_line where delivery_id = 3")
      == "version_is_settled_as_shipped"

    // The Great Hall may only keep its overs from the Chapel for as long as they're shipped.
    expect correct(1, printed: 250, bound: 215).int_at("short") == 5
    expect rule_broken_by("delete from shipment_line") == "version_is_settled_as_shipped"
  })
}

// Adds a version to order 1, with one address that orders 50.
fn add_version_with(is_exact: Bool, least: Int, most: Int) -> sql.Statement {
  """
    with added as (
      insert into version (order_id, name, product, setup_price, copy_price, waste_percent)
      values (1, 'French', 'Booklet', 0, 0, 0) returning id
    ), queued as (
      insert into batch (version_id, is_reprint, planned) select id, false, 50 from added
    )
    insert into delivery (version_id, position, address, is_exact, least, ordered, most)
    select id, 0, 'Chapel', {is_exact}, {least}, 50, {most} from added
    """
}

test "the database refuses an address whose limits aren't the order's tolerance" {
  with_order(SentOrder { ..programs, under_percent: 5 }, (_, _) => {
    store(add_version_with(is_exact: false, least: 48, most: 55))
    store(add_version_with(is_exact: true, least: 50, most: 50))
    for (is_exact, least, most) in [
      (false, 47, 55),
      (false, 48, 56),
      (true, 48, 50),
      (true, 50, 55),
    ] {
      expect rule_broken_by(add_version_with(is_exact, least, most)) == "limits_follow_tolerance"
    }
  })
}

// Lets order 1 go 20% over, as a faulty route might, and raises just these deliveries' `most`.
fn widen_by_hand(deliveries: [Int]) -> sql.Statement {
  """
    with widened as (update print_order set over_percent = 20)
    update delivery set most = ordered * 120 / 100 where id = any({deliveries})
    """
}

test "the database has an order's percentages and all of its flexible addresses change together" {
  with_order(programs, (_, _) => {
    rule = "limits_follow_tolerance"
    expect rule_broken_by("update print_order set over_percent = 20") == rule
    expect rule_broken_by("update print_order set under_percent = 20") == rule
    expect rule_broken_by("update delivery set most = 120 where id = 1") == rule
    expect rule_broken_by("update delivery set least = 80 where id = 1") == rule
    expect rule_broken_by(widen_by_hand([1])) == rule        // The second version is left out.
    expect rule_broken_by(widen_by_hand([1, 2, 3])) == rule  // The Library is exact.
    expect rule_broken_by("""
      with widened as (update version set order_over_percent = 20 where id = 2)
      update delivery set most = 60 where id = 3
      """)
      == "one_tolerance"
    store(widen_by_hand([1, 3]))
  })
}

test "the database keeps an order in production for just as long as it has an open batch" {
  with_order(programs, (_, otto) => {
    rule = "status_follows_batches"
    _ = finish(otto, 1, 120)
    expect rule_broken_by("update print_order set status = 'complete'") == rule
    _ = report(otto, 2, "printed", 50)
    expect rule_broken_by("update print_order set status = 'complete'") == rule
    expect rule_broken_by("""
      with finished as (update batch set stage = 'bound', bound = 50 where id = 2)
      update delivery set allotted = 50 where id = 3
      """)
      == rule

    _ = report(otto, 2, "bound", 50)
    expect rule_broken_by("update print_order set status = 'in_production'") == rule
    expect rule_broken_by("""
      insert into batch (version_id, is_reprint, planned, stage, printed)
      values (2, true, 7, 'printed', 7)
      """)
      == rule
  })
}

// Deletes a version as a faulty route might.
fn cancel_by_hand(id: Int) -> sql.Statement {
  """
    with batches as (delete from batch where version_id = {id}),
      deliveries as (delete from delivery where version_id = {id})
    delete from version where id = {id}
    """
}

test "the database keeps a version that's been printed, and an order's last one" {
  with_order(two_versions, (_, otto) => {
    _ = report(otto, 2, "printed", 1)
    expect rule_broken_by(cancel_by_hand(2)) == "printed_batch_is_kept"
    _ = report(otto, 2, "printed", 0)
    store(cancel_by_hand(2))
    expect rule_broken_by("""
      with batches as (delete from batch), deliveries as (delete from delivery),
        versions as (delete from version)
      update print_order set status = 'complete'
      """)
      == "order_has_a_version"
  })
}

// Invoices order 1 as a faulty route might, with lines that add up and bill what was delivered.
fn issue_by_hand(
  versions: [Int] = [1, 2],
  setups: Int = 1,
  markup: Int = 0,
  status: Str = "invoiced",
) -> sql.Statement {
  """
    with terms as (
      select id, name, setup_price * {setups} as setup, copy_price + {markup} as price,
        (select sum(allotted) from delivery where version_id = version.id) as copies
      from version where id = any({versions})
    ), lines as (
      insert into invoice_line (order_id, version_id, version, setup_price, copy_price,
        free_reprints, ordered, delivered, spare, quoted, adjustment, amount)
      select 1, id, name, setup, price,
        0, copies, copies, 0, setup + price * copies, 0, setup + price * copies
      from terms returning amount
    ), issued as (
      insert into invoice (order_id, customer_id, quoted, adjustment, amount)
      select 1, 2, sum(amount), 0, sum(amount) from lines
    )
    update print_order set status = {status}
    """
}

test "the database has an invoice bill every version at its own prices, and keeps it" {
  with_order(programs, (ann, otto) => {
    _ = finish(otto, 1, 120)
    _ = finish(otto, 2, 50)
    ship_the_rest()
    expect rule_broken_by(issue_by_hand(versions: [1])) == "each_version_billed_at_its_prices"
    expect rule_broken_by(issue_by_hand(setups: 2)) == "each_version_billed_at_its_prices"
    expect rule_broken_by(issue_by_hand(markup: 1)) == "each_version_billed_at_its_prices"
    expect rule_broken_by(issue_by_hand(status: "complete")) == "status_follows_invoice"
    expect rule_broken_by("update print_order set status = 'invoiced'") == "status_follows_invoice"

    store(issue_by_hand())
    expect ann.get("/orders/1/invoice").json_at("amount") == "335.00"
    expect rule_broken_by("update version set copy_price = 1")
      == "each_version_billed_at_its_prices"
    expect rule_broken_by("""
      with removed as (delete from invoice) update print_order set status = 'complete'
      """)
      == "invoice_is_kept"
    expect rule_broken_by("""
      with removed as (delete from invoice_line returning *)
      insert into invoice_line select * from removed
      """)
      == "invoice_line_is_kept"
  })
}

test "the database refuses a new invoice that bills a copy which hasn't been shipped" {
  with_order(programs, (_, otto) => {
    _ = finish(otto, 1, 120)
    _ = finish(otto, 2, 50)
    for line in [(2, 20), (1, 100), (3, 49), (3, 1)] {
      expect rule_broken_by(issue_by_hand()) == "billed_once_shipped"
      expect ship(otto, [line]).status() == 201
    }

    store(issue_by_hand())
  })
}
