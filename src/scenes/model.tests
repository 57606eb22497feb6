// A plain model of the shop, written from README.md and NOTES.md. It calls none of the service's
// code. Its records have the fields of the service's replies, for model_driver.tests to compare.
import json { Json }

pub type Money = Decimal(2)

pub data Product is Json { name: Text, setup_price: Money, copy_price: Money, waste_percent: Int }

pub const products: List<Product> = [
  Product { name: "Booklet", setup_price: 40, copy_price: 1.50, waste_percent: 20 },
  Product { name: "Hardback", setup_price: 75.10, copy_price: 12.25, waste_percent: 57 },
  Product { name: "Flyer", setup_price: 0, copy_price: 0.07, waste_percent: 0 },
]

// ## A version

pub data Delivery is Json {
  id: Int = 0,  // It gets one when it's placed.
  address: Text,
  is_exact: Bool,
  least: Int,
  ordered: Int,
  most: Int,
  allotted: Int,
  shipped: Int,
}

pub fn Delivery.new(address: Str, ordered: Int, is_exact: Bool, over: Int, under: Int) -> Delivery {
  var least = ordered, most = ordered
  if not is_exact {
    while (least - 1) * 100 >= ordered * (100 - under) { least -= 1 }
    while (most + 1) * 100 <= ordered * (100 + over) { most += 1 }
  }

  Delivery { address, is_exact, least, ordered, most, allotted: 0, shipped: 0 }
}

pub type Stage = waiting | printed | bound | withdrawn

pub data Batch is Json {
  id: Int,
  is_reprint: Bool,
  stage: Stage,
  planned: Int,
  printed: Int? = none,
  bound: Int? = none,
}

pub fn Batch.is_open(self) -> Bool { @stage is :waiting | :printed }

pub data Version is Json {
  name: Text,
  product: Text,
  deliveries: List<Delivery>,
  batches: List<Batch>,
}

fn Version.terms(self) -> Product {
  products.first_where(product => product.name == @product) else panic("it's on the price list")
}

pub fn Version.good(self) -> Int { @batches.sum(batch => batch.bound else 0) }
fn Version.ordered(self) -> Int { @deliveries.sum(to => to.ordered) }

fn Version.shipped(self) -> Int { @deliveries.sum(to => to.shipped) }

fn Version.has_passed_over_exact(self) -> Bool {
  @deliveries.any(flexible => {
    not flexible.is_exact
      and flexible.shipped > 0
      and @deliveries.any(to => to.is_exact and to.shipped != to.ordered)
  })
}

// Hands out the copies that are still in the shop one at a time, to whoever needs one most.
fn Version.share_out(edit self) {
  for edit to in @deliveries { to.allotted = to.shipped }
  for _ in @shipped()..@good() {
    neediest = @deliveries.find_where(to => to.is_exact and to.allotted < to.ordered)
      else @deliveries.find_where(to => to.allotted < to.least)
      else @deliveries.find_where(to => to.allotted < to.ordered)
      else @deliveries.find_where(to => to.allotted < to.most)
    if neediest is some(at) { @deliveries[at].allotted += 1 }
  }
}

fn Version.plan(edit self, edit last_batch: Int) {
  is_short = @deliveries.any(to => to.allotted < to.least)
  missing = @deliveries.sum(to => max(to.ordered - to.allotted, 0))
  waste = @terms().waste_percent
  var planned = 0
  while planned * (100 - waste) / 100 < missing { planned += 1 }

  if edit @batches.first_where(batch => batch.stage == :waiting) is some(waiting) {
    if is_short { waiting.planned = planned } else { waiting.stage = :withdrawn }
  } else if is_short and not @batches.any(batch => batch.is_open()) {
    last_batch += 1
    is_reprint = not @batches.is_empty()
    @batches.push(Batch { id: last_batch, is_reprint, stage: :waiting, planned })
  }
}

// ## An order and its invoice

pub type Status = in_production | complete | invoiced

pub data Order is Json {
  id: Int,
  customer_id: Int,
  status: Status,
  over_percent: Int,
  under_percent: Int,
  versions: List<Version>,
}

pub data Line is Json {
  version: Text,
  setup_price: Money,
  copy_price: Money,
  free_reprints: Int,
  ordered: Int,
  delivered: Int,
  spare: Int,
  quoted: Money,
  adjustment: Money,
  amount: Money,
}

fn Version.line(self) -> Line {
  Product { setup_price, copy_price, .. } = @terms()
  delivered = @deliveries.sum(to => to.allotted)
  Line {
    version: @name,
    setup_price,
    copy_price,
    free_reprints: @batches[1..].count(batch => batch.stage is :printed | :bound),
    ordered: @ordered(),
    delivered,
    spare: @good() - delivered,
    quoted: setup_price + copy_price * @ordered(),
    adjustment: copy_price * (delivered - @ordered()),
    amount: setup_price + copy_price * delivered,
  }
}

pub data Invoice is Json {
  customer_id: Int,
  quoted: Money,
  adjustment: Money,
  amount: Money,
  lines: List<Line>,
}

pub fn Order.invoice(self) -> Invoice {
  lines = @versions.map(version => version.line())
  (quoted, amount) = (lines.sum(line => line.quoted), lines.sum(line => line.amount))
  Invoice { customer_id: @customer_id, quoted, adjustment: amount - quoted, amount, lines }
}

pub fn Order.batches(self) -> List<Batch> { @versions.flat_map(version => version.batches) }

pub fn Order.deliveries(self) -> List<Delivery> {
  @versions.flat_map(version => version.deliveries)
}

pub data ShipmentLine is Json { delivery_id: Int, copies: Int }
pub data Shipment is Json { id: Int, order_id: Int, lines: List<ShipmentLine> }

// ## The shop
// A change that may be refused returns whether it was accepted, or else any Refusal.

pub type Refusal =
  | already_invoiced
  | already_shipped
  | not_allotted
  | exact_first
  | not_complete
  | not_shipped
  | already_printed
  | last_version

pub data Shop {
  orders: List<Order> = [],
  shipments: List<Shipment> = [],
  last_order: Int = 0,
  last_delivery: Int = 0,
  last_batch: Int = 0,
  last_shipment: Int = 0,
}

fn Shop.versions(self) -> List<Version> { @orders.flat_map(order => order.versions) }

fn Shop.settle(edit self) {
  for edit order in @orders {
    for edit version in order.versions {
      version.share_out()
      version.plan(edit @last_batch)
    }

    if order.status != :invoiced {
      is_busy = order.batches().any(batch => batch.is_open())
      order.status = if is_busy { :in_production } else { :complete }
    }
  }
}

pub fn Shop.place(
  edit self,
  customer_id: Int,
  over_percent: Int,
  under_percent: Int,
  take versions: List<Version>,
) -> Order {
  for edit version in versions {
    for edit to in version.deliveries {
      @last_delivery += 1
      to.id = @last_delivery
    }
  }

  @last_order += 1
  @orders.push(Order {
    id: @last_order,
    customer_id,
    status: :in_production,
    over_percent,
    under_percent,
    versions,
  })

  @settle()
  @orders[@orders.size - 1]
}

pub fn Shop.cancel(edit self, id: Int) -> Bool {
  at = @orders.find_where(order => order.id == id) else return false
  if @orders[at].batches().sum(batch => batch.printed else 0) > 0 { return false }
  _ = @orders.remove(at)
  true
}

pub fn Shop.cancel_version(edit self, order_id: Int, at: Int) -> Refusal? {
  edit order = @orders.first_where(placed => placed.id == order_id) else panic("it's been placed")
  if order.versions[at].batches.sum(batch => batch.printed else 0) > 0 { return :already_printed }
  if order.versions.size == 1 { return :last_version }
  _ = order.versions.remove(at)
  @settle()
  none
}

pub fn Shop.issue(edit self, id: Int) -> Refusal? {
  edit order = @orders.first_where(placed => placed.id == id) else panic("it's been placed")
  if order.status == :in_production { return :not_complete }
  if order.status == :invoiced { return :already_invoiced }
  if order.versions.any(version => version.line().delivered != version.shipped()) {
    return :not_shipped
  }

  order.status = :invoiced
  none
}

pub type Report = printed(Int) | bound(Int) | correction(printed: Int, bound: Int) | taken_back

fn Batch.after(self, report: Report, status: Status) -> Batch? {
  match (report, @stage) {
    (:printed(good), :waiting | :printed) => Batch { ..self, stage: :printed, printed: good }
    (:bound(good), :printed) if good <= (@printed else 0) => Batch {
      ..self,
      stage: :bound,
      bound: good,
    }
    (:printed(good), :bound) if @printed == good => self
    (:bound(good), :bound) if @bound == good => self
    (:correction(printed, bound), :bound) if bound <= printed and status != :invoiced => {
      Batch { ..self, printed, bound }
    }
    (:taken_back, :waiting | :printed) => Batch { ..self, stage: :waiting, printed: none }
    else => none
  }
}

pub fn Shop.report(edit self, id: Int, report: Report) -> Bool {
  var tried = self
  for edit order in tried.orders {
    for edit version in order.versions {
      for edit batch in version.batches {
        if batch.id == id { batch = batch.after(report, order.status) else return false }
      }
    }
  }

  if tried.versions().any(version => version.good() < version.shipped()) { return false }
  self = tried
  @settle()
  true
}

pub fn Shop.set_tolerance(edit self, id: Int, over: Int, under: Int) -> Refusal? {
  var tried = self
  edit order = tried.orders.first_where(placed => placed.id == id) else panic("it's been placed")
  if order.status == :invoiced { return :already_invoiced }
  order.over_percent = over
  order.under_percent = under
  for edit version in order.versions {
    for edit to in version.deliveries {
      to = Delivery {
        ..Delivery(to.address, to.ordered, to.is_exact, over, under),
        id: to.id,
        shipped: to.shipped,
      }

      if to.shipped > to.most { return :already_shipped }
    }
  }

  self = tried
  @settle()
  none
}

fn Shop.set_shipments(edit self, take shipments: List<Shipment>) -> Refusal? {
  lines = shipments.flat_map(shipment => shipment.lines)
  var tried = Shop { ..self, shipments }
  for edit order in tried.orders {
    for edit version in order.versions {
      for edit to in version.deliveries {
        to.shipped = lines.filter(line => line.delivery_id == to.id).sum(line => line.copies)
        if to.shipped > to.allotted { return :not_allotted }
      }
    }
  }

  if tried.versions().any(version => version.has_passed_over_exact()) { return :exact_first }
  self = tried
  @settle()
  none
}

pub fn Shop.ship(edit self, order_id: Int, take lines: List<ShipmentLine>) -> Refusal? {
  refusal = @set_shipments(@shipments + [Shipment { id: @last_shipment + 1, order_id, lines }])
  if refusal is none { @last_shipment += 1 }
  refusal
}

pub fn Shop.remove_shipment(edit self, id: Int) -> Refusal? {
  @set_shipments(@shipments.filter(shipment => shipment.id != id))
}

pub fn Shop.replace_lines(edit self, id: Int, lines: [ShipmentLine]) -> Refusal? {
  @set_shipments(@shipments.map(shipment => {
    if shipment.id == id { Shipment { ..shipment, lines } } else { shipment }
  }))
}

pub fn Shop.batches(self) -> List<Batch> {
  @orders.flat_map(order => order.batches()).sorted_by(batch => batch.id)
}

pub data Shortage is Json {
  order_id: Int,
  version: Text,
  address: Text,
  allotted: Int,
  short: Int,
  batch_id: Int,
  awaits_reprint: Bool,
}

pub fn Shop.shortages(self) -> List<Shortage> {
  var found = List<Shortage>()
  for order in @orders {
    for version in order.versions {
      for to in version.deliveries.filter(to => to.allotted < to.least) {
        found.push(Shortage {
          order_id: order.id,
          version: version.name,
          address: to.address,
          allotted: to.allotted,
          short: to.least - to.allotted,
          batch_id: version.batches[version.batches.size - 1].id,
          awaits_reprint: version.batches.size > 1,
        })
      }
    }
  }

  found
}

pub data Parcel is Json {
  delivery_id: Int,
  order_id: Int,
  version: Text,
  address: Text,
  is_exact: Bool,
  to_ship: Int,
}

pub fn Shop.parcels(self) -> List<Parcel> {
  var found = List<Parcel>()
  for order in @orders {
    for version in order.versions {
      for to in version.deliveries.filter(to => to.allotted > to.shipped) {
        found.push(Parcel {
          delivery_id: to.id,
          order_id: order.id,
          version: version.name,
          address: to.address,
          is_exact: to.is_exact,
          to_ship: to.allotted - to.shipped,
        })
      }
    }
  }

  found
}
