// Generated and scripted runs of the whole service, beside the model.
import ./helpers
import ./model_driver {
  Actions, DrawnDeliveries, DrawnDelivery, DrawnOrder, DrawnVersion, DrawnVersions, Few, ProductId,
  compare_with_model,
}

with helpers

test "orders, batches, shortages and invoices agree with a model" (
  first: DrawnOrder,
  actions: Actions,
) {
  set_time_limit(5m)
  compare_with_model(first, actions)
}

// ## Scripted runs
// Generated runs seldom go through all of this.

fn exact(ordered: Few) -> DrawnDelivery { DrawnDelivery { ordered, is_exact: true } }
fn flexible(ordered: Few) -> DrawnDelivery { DrawnDelivery { ordered, is_exact: false } }

// It has a version for each product, and allows 40% over and 15% under.
fn anns_order(products: [ProductId], deliveries: DrawnDeliveries) -> DrawnOrder {
  versions: DrawnVersions = products.map(product_id => DrawnVersion { product_id, deliveries })
  DrawnOrder { is_anns: true, over: 40, under: 15, versions }
}

test "a run that corrects first batches and reprints at every stage agrees with the model" {
  first = anns_order(products: [2, 1], deliveries: [flexible(30), exact(7), flexible(19), exact(4)])
  compare_with_model(first, [
    :place(DrawnOrder { ..first, is_anns: false, over: 0, under: 60 }),
    :finish_open(:near(:exact, -1)),
    :finish_open(:near(:least, -1)),
    :correct(4, :near(:exact, 2)),  // Correcting a reprint resizes the next one,
    :correct(4, :near(:least, 0)),  // then withdraws it,
    :correct(0, :just(1)),          // and correcting the first batch raises another.
    :print_open(:just(40)),
    :correct(5, :just(1)),            // Once a reprint is printed, it's too late to resize it
    :correct(5, :near(:ordered, 2)),  // or to withdraw it.
    :issue(0),
    :finish_open(:near(:most, -2)),
    :correct(6, :just(1)),  // This reopens Bo's order.
    :ship_and_issue(0),
    :correct(4, :just(1)),
    :finish_open(:near(:most, 2)),
    :ship_and_issue(1),
    :place(DrawnOrder { ..first, over: 5 }),  // Ann's two invoices mustn't be mixed up.
    :finish_open(:near(:most, 1)),
    :ship_and_issue(2),
  ])
}

test "a run that takes back counts at every stage agrees with the model" {
  first = anns_order(products: [2, 1], deliveries: [flexible(30), exact(7)])
  compare_with_model(first, [
    :take_back(0),
    :print_open(:just(40)),
    :take_back(1),
    :finish_open(:near(:least, -1)),
    :take_back(0),
    :print_open(:just(9)),
    :correct(0, :near(:least, 0)),
    :correct(1, :just(1)),
    :take_back(2),  // This is withdrawn, but the other version keeps the order in production.
    :take_back(2),
    :take_back(3),  // This is resized.
    :print_open(:just(40)),
    :correct(1, :near(:most, 0)),
    :correct(1, :just(20)),
    :take_back(3),  // Only the last correction counts.
    :print_open(:just(40)),
    :correct(1, :near(:most, 0)),
    :take_back(3),
    :ship_and_issue(0),
    :take_back(1),
  ])
}

test "a run that ships and removes shipments at every stage agrees with the model" {
  first = anns_order(products: [2, 1], deliveries: [flexible(30), flexible(19), exact(7), exact(4)])
  compare_with_model(first, [
    :finish_open(:near(:most, 2)),
    :ship(0, exact: :half, flexible: [:all]),
    :ship(0, exact: :half, flexible: [:half, :one_too_many]),
    :ship(0, exact: :half, flexible: [:nothing]),
    :ship_unevenly(0),
    :remove_shipment(0),              // A flexible address's copies have gone, so this has to stay.
    :correct(0, :near(:exact, 2)),    // This is fewer than were shipped.
    :correct(0, :near(:ordered, 0)),  // The total looks enough, but the first address is short.
    :correct(1, :near(:least, -2)),
    :print(3, :just(40)),
    :remove_shipment(1),  // This withdraws one reprint, and the other has been printed.
    :take_back(3),
    :ship(0, exact: :all, flexible: [:half]),
    :finish_open(:near(:most, 0)),
    :ship_unevenly(0),
    :correct(3, :near(:most, -2)),
    :issue(0),
    :ship_and_issue(0),
    :remove_shipment(2),
    :ship(0, exact: :all, flexible: [:all]),
    :cancel(0),
  ])
}

test "a run that changes the tolerance at every stage agrees with the model" {
  first =
    anns_order(products: [2, 1], deliveries: [flexible(30), flexible(19), exact(7), flexible(1)])
  compare_with_model(first, [
    :place(DrawnOrder { ..first, is_anns: false }),
    :set_tolerance(0, 100, 99),  // The first batches keep their sizes.
    :print_open(:just(40)),
    :set_tolerance(0, 40, 20),
    :finish_open(:near(:least, 0)),
    :set_tolerance(0, 40, 0),  // This reopens both versions.
    :print(4, :just(40)),
    :set_tolerance(0, 40, 50),  // This withdraws one reprint, and the other has been printed.
    :finish_open(:near(:most, 2)),
    :correct(1, :near(:most, 2)),
    :ship_unevenly(0),
    :set_tolerance(0, 36, 50),  // The second address has been shipped 26, and this allows 25.
    :set_tolerance(0, 37, 0),
    :correct(1, :near(:ordered, 0)),  // Its overs leave the first address short,
    :set_tolerance(0, 37, 99),        // until that accepts less.
    :remove_shipment(0),
    :set_tolerance(0, 0, 0),
    :ship_and_issue(0),
    :set_tolerance(0, 0, 0),
    :set_tolerance(1, 0, 0),
  ])
}

test "a run that cancels versions at every stage agrees with the model" {
  first = anns_order(products: [2, 1, 3], deliveries: [flexible(30), exact(7)])
  compare_with_model(first, [
    :place(DrawnOrder { ..first, is_anns: false }),
    :cancel_version(order: 1, version: 1),
    :cancel_version(order: 1, version: 0),
    :cancel_version(order: 1, version: 0),  // This is Bo's last.
    :finish_open(:near(:most, 0)),
    :cancel_version(order: 0, version: 0),
    :correct(0, :just(1)),
    // Its reprint is waiting, but its first batch is printed.
    :cancel_version(order: 0, version: 0),
    :place(first),
    :print(5, :just(40)),
    :bind(5, :just(40)),
    :ship_and_issue(2),
    :cancel_version(order: 2, version: 2),
    :set_tolerance(2, 20, 0),
    :cancel_version(order: 2, version: 1),  // This completes the order.
    :issue(2),
    :cancel_version(order: 2, version: 0),
  ])
}

test "a run that mends shipments at every stage agrees with the model" {
  first =
    anns_order(products: [2, 1], deliveries: [flexible(30), flexible(19), exact(7), flexible(4)])
  compare_with_model(first, [
    :finish_open(:near(:most, 2)),
    :ship_unevenly(0),
    :correct(0, :near(:least, 0)),  // The overs that were shipped leave the first address short.
    :correct(1, :near(:least, -2)),
    :lower_a_line(0),
    :replace_lines(0, exact: :half, flexible: [:all]),
    :replace_lines(0, exact: :half, flexible: [:one_too_many]),
    // One reprint is withdrawn, and one resized.
    :replace_lines(0, exact: :all, flexible: [:half]),
    :ship_unevenly(0),
    // The second shipment depends on this one.
    :replace_lines(0, exact: :half, flexible: [:nothing]),
    :print_open(:just(40)),
    :lower_a_line(1),
    :finish_open(:near(:most, -2)),
    :ship_and_issue(0),
    :lower_a_line(2),
    :replace_lines(2, exact: :nothing, flexible: [:half, :nothing]),
    :replace_lines(0, exact: :all, flexible: [:all]),
  ])
}
