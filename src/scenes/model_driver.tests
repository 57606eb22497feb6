// Does each action to both the service and the model in model.tests, and compares their answers.
import json
import server/scenarios { Reply, TestClient }
import ./helpers {
  SentDelivery, SentOrder, SentVersion, add_person, cancel_version, conflict, correct,
  issue_invoice, office, place, replace_lines, report, set_tolerance, ship, take_back, with_server,
}
import ./model { Shop }

pub type Few = Int where 1 <= it <= 40
pub type Over = Int where 0 <= it <= 100
pub type Under = Int where 0 <= it <= 99
pub type ProductId = Int where 1 <= it <= 3
pub data DrawnDelivery { ordered: Few, is_exact: Bool }
pub type DrawnDeliveries = List<DrawnDelivery> where 1 <= it.size <= 4
pub data DrawnVersion { product_id: ProductId, deliveries: DrawnDeliveries }
pub type DrawnVersions = List<DrawnVersion> where 1 <= it.size <= 3
pub data DrawnOrder { is_anns: Bool, over: Over, under: Under, versions: DrawnVersions }

// Chooses one of the orders or batches that there are.
pub type Pick = Int where 0 <= it <= 11

fn pick_from(ids: [Int], pick: Pick) -> Int? { ids.get(pick % max(ids.size, 1)) }

// A count that's `near` brings its version's total close to a point where the outcome changes.
pub type Mark = exact | least | ordered | most
pub type Offset = Int where -2 <= it <= 2
pub type Count = just(Few) | near(Mark, Offset)

// How much of what's left for an address goes in a shipment.
pub type Portion = nothing | half | all | one_too_many

// The flexible addresses take their portions from this list in turn.
pub type Portions = List<Portion> where 1 <= it.size <= 3

pub type Action =
  | place(DrawnOrder)
  | print(Pick, Count)  // This and the next two go to any batch, so many are refused.
  | bind(Pick, Count)
  | take_back(Pick)
  | print_open(Count)  // This and the next go to every open batch, so that runs get somewhere.
  | finish_open(Count)
  | correct(Pick, Count)
  | issue(Pick)
  | ship_and_issue(Pick)
  | cancel(Pick)
  | cancel_version(order: Pick, version: Pick)
  | ship(Pick, exact: Portion, flexible: Portions)
  // It has all for the exact addresses and for every second one, so it's never refused.
  | ship_unevenly(Pick)
  | remove_shipment(Pick)
  | replace_lines(Pick, exact: Portion, flexible: Portions)
  | lower_a_line(Pick)
  | set_tolerance(Pick, Over, Under)

pub type Actions = List<Action> where 22 <= it.size <= 32

// Does everything to both the service and the model. The customers are keyed by their accounts.
data Trial { customers: Map<Int, TestClient>, operator: TestClient, shop: Shop = Shop {} }

fn Trial.place(edit self, drawn: DrawnOrder) {
  // The names run backward, so that sorting by them isn't the order listed.
  sent = List.filled_by(drawn.versions.size, v => {
    DrawnVersion { product_id, deliveries } = drawn.versions[v]
    addressed = List.filled_by(deliveries.size, d => {
      DrawnDelivery { ordered, is_exact } = deliveries[d]
      SentDelivery { address: "Room {9 - d}", ordered, is_exact }
    })

    SentVersion { name: "Version {9 - v}", product_id, deliveries: addressed }
  })

  customer_id = if drawn.is_anns { 2 } else { 3 }
  order = @shop.place(customer_id, drawn.over, drawn.under, sent.map(version => model.Version {
    name: version.name,
    product: model.products[version.product_id - 1].name,
    deliveries: version.deliveries.map(
      to => model.Delivery(to.address, to.ordered, to.is_exact, drawn.over, drawn.under)
    ),
    batches: [],
  }))

  body = SentOrder {
    title: "Drawn",
    over_percent: drawn.over,
    under_percent: drawn.under,
    versions: sent,
  }

  placed = place(@customers[customer_id], body)
  expect placed.int_at("id") == order.id and placed.json_at("quoted") == "{order.invoice().quoted}"
}

fn Trial.copies(self, id: Int, count: Count) -> Int {
  version = @shop.orders
      .flat_map(order => order.versions)
      .first_where(each_version => each_version.batches.any(batch => batch.id == id))
    else panic("the batch is one of the model's")
  others = version.batches.filter(batch => batch.id != id).sum(batch => batch.bound else 0)
  match count {
    :just(copies) => copies
    :near(mark, offset) => {
      total = version.deliveries.sum(to => match mark {
        :exact => if to.is_exact { to.ordered } else { 0 }
        :least => to.least
        :ordered => to.ordered
        :most => to.most
      })

      max(total + offset - others, 0)
    }
  }
}

fn Trial.send(edit self, id: Int, sent: model.Report) {
  reply = match sent {
    :printed(good) => report(@operator, id, "printed", good)
    :bound(good) => report(@operator, id, "bound", good)
    :correction(printed, bound) => correct(id, printed, bound)
    :taken_back => take_back(@operator, id)
  }

  is_accepted = @shop.report(id, sent)
  expect reply.status() == if is_accepted { 200 } else { 409 }
}

// This asks the service, so that the rule is tested even if the model has the same mistake.
fn Trial.shares_and_charges(self) -> List<(List<Int>, Text)> {
  @shop.orders.map(order => {
    shown = json.decode<model.Order>(office().get("/orders/{order.id}").body)
    amount = office().get("/orders/{order.id}/invoice").json_at("amount")
    (shown.deliveries().map(to => to.allotted), amount)
  })
}

fn expect_outcome(reply: Reply, refusal: model.Refusal?, accepted: Int) {
  match refusal {
    some(why) => expect conflict(reply) == why.name
    none => expect reply.status() == accepted
  }
}

// `portion_for` is given each delivery of the order, with its place among them.
fn draw_lines(
  order: model.Order,
  replaced: [model.ShipmentLine],
  portion_for: fn(Int, model.Delivery) -> Portion,
) -> List<model.ShipmentLine> {
  var lines = List<model.ShipmentLine>()

  // They run backward, so that the order given isn't that of their numbers.
  for at, to in reverse order.deliveries() {
    freed = replaced.filter(line => line.delivery_id == to.id).sum(line => line.copies)
    left = to.allotted - to.shipped + freed
    copies = match portion_for(at, to) {
      :nothing => 0
      :half => left / 2
      :all => left
      :one_too_many => left + 1
    }

    if copies > 0 {
      lines.push(model.ShipmentLine { delivery_id: to.id, copies })
    }
  }

  lines
}

fn Trial.send_shipment(edit self, pick: Pick, portion_for: fn(Int, model.Delivery) -> Portion) {
  order = copy (@shop.orders.get(pick % max(@shop.orders.size, 1)) else return)
  lines = draw_lines(order, replaced: [], portion_for)
  if lines.is_empty() { return }
  before = @shares_and_charges()
  reply = ship(@operator, lines.map(line => (line.delivery_id, line.copies)), order.id)
  expect_outcome(reply, @shop.ship(order.id, lines), accepted: 201)
  expect @shares_and_charges() == before
}

fn Trial.remove_shipment(edit self, id: Int) {
  before = @shares_and_charges().map(((_, amount)) => amount)
  expect_outcome(office().delete("/shipments/{id}"), @shop.remove_shipment(id), accepted: 204)
  expect @shares_and_charges().map(((_, amount)) => amount) == before
}

fn Trial.pick_shipment(self, pick: Pick) -> (model.Shipment, model.Order)? {
  shipment = try @shop.shipments.get(pick % max(@shop.shipments.size, 1))
  order = @shop.orders.first_where(placed => placed.id == shipment.order_id)
    else panic("an order with a shipment can't be canceled")
  (shipment, order)
}

fn Trial.replace_lines(edit self, id: Int, lines: [model.ShipmentLine]) -> Reply {
  before = @shares_and_charges().map(((_, amount)) => amount)
  reply = replace_lines(lines.map(line => (line.delivery_id, line.copies)), shipment: id)
  expect_outcome(reply, @shop.replace_lines(id, lines), accepted: 200)
  expect @shares_and_charges().map(((_, amount)) => amount) == before
  reply
}

// Whatever has happened since, a flexible address's figure that was typed too high can be mended.
fn Trial.lower_a_line(edit self, pick: Pick) {
  (shipment, order) = @pick_shipment(pick) else return
  flexible = order.deliveries().filter(to => not to.is_exact).map(to => to.id)
  var lines = copy shipment.lines
  if edit lines.first_where(line => flexible.has(line.delivery_id)) is some(mistyped) {
    mistyped.copies = 1
  }

  expect @replace_lines(shipment.id, lines).status() == 200
}

fn Trial.cancel_version(edit self, order_id: Int, pick: Pick) {
  shown = office().get("/orders/{order_id}")
  at = pick % shown.int_at("versions.size")
  reply = cancel_version(shown.int_at("versions.{at}.batches.0.version_id"))
  expect_outcome(reply, @shop.cancel_version(order_id, at), accepted: 204)
}

fn Trial.act(edit self, action: Action) {
  order_ids = @shop.orders.map(order => order.id)
  batch_ids = @shop.batches().map(batch => batch.id)
  open = @shop.batches().filter(batch => batch.is_open()).map(batch => batch.id)
  closed = batch_ids.filter(id => not open.has(id))
  match action {
    :place(drawn) => @place(drawn)
    :print(pick, count) => if pick_from(batch_ids, pick) is some(id) {
      @send(id, :printed(@copies(id, count)))
    }
    :bind(pick, count) => if pick_from(batch_ids, pick) is some(id) {
      @send(id, :bound(@copies(id, count)))
    }
    :take_back(pick) => if pick_from(batch_ids, pick) is some(id) {
      before = @shares_and_charges()
      @send(id, :taken_back)
      expect @shares_and_charges() == before
    }
    :print_open(count) => for id in open { @send(id, :printed(@copies(id, count))) }
    :finish_open(count) => for id in open {
      @send(id, :printed(@copies(id, count) + 3))
      @send(id, :bound(@copies(id, count)))
    }
    :correct(pick, count) => if pick_from(closed, pick) is some(id) {
      @send(id, :correction(printed: @copies(id, count) + 1, bound: @copies(id, count)))
    }
    :issue(pick) => if pick_from(order_ids, pick) is some(id) {
      expect_outcome(issue_invoice(order: id), @shop.issue(id), accepted: 201)
    }
    :ship_and_issue(pick) => {
      @send_shipment(pick, (_, _) => :all)
      @act(:issue(pick))
    }
    :cancel(pick) => if pick_from(order_ids, pick) is some(id) {
      status = if @shop.cancel(id) { 204 } else { 409 }
      expect office().delete("/orders/{id}").status() == status
    }
    :cancel_version(order, version) => if pick_from(order_ids, order) is some(id) {
      @cancel_version(id, version)
    }
    :ship(pick, exact, flexible) => @send_shipment(pick, (at, to) => if to.is_exact {
      exact
    } else {
      flexible[at % flexible.size]
    })
    :ship_unevenly(pick) =>
      @send_shipment(pick, (at, to) => if to.is_exact or at % 2 == 1 { :all } else { :nothing })
    :remove_shipment(pick) => if pick_from(@shop.shipments.map(shipment => shipment.id), pick)
        is some(id) {
      @remove_shipment(id)
    }
    :replace_lines(pick, exact, flexible) => if @pick_shipment(pick) is some((shipment, order)) {
      lines = draw_lines(order, replaced: shipment.lines, (at, to) => {
        if to.is_exact { exact } else { flexible[at % flexible.size] }
      })

      if not lines.is_empty() { _ = @replace_lines(shipment.id, lines) }
    }
    :lower_a_line(pick) => @lower_a_line(pick)
    :set_tolerance(pick, over, under) => if pick_from(order_ids, pick) is some(id) {
      reply = set_tolerance(over, under, order: id)
      expect_outcome(reply, @shop.set_tolerance(id, over, under), accepted: 200)
    }
  }
}

data ListedOrder is json.Json { id: Int }
data ListedInvoice is json.Json { order_id: Int, amount: model.Money }

fn Trial.compare(self) {
  for customer_id, customer in @customers {
    own = @shop.orders.filter(order => order.customer_id == customer_id)
    for order in own {
      expect json.decode<model.Order>(customer.get("/orders/{order.id}").body) == order
      expect json.decode<model.Invoice>(customer.get("/orders/{order.id}/invoice").body)
        == order.invoice()
      shipments = customer.get("/orders/{order.id}/shipments").json_at("items")
      expect json.decode<List<model.Shipment>>(shipments)
        == @shop.shipments.filter(shipment => shipment.order_id == order.id)
    }

    expect json.decode<List<ListedOrder>>(customer.get("/orders").json_at("items"))
      == own.map(order => ListedOrder { id: order.id })
    issued = json.decode<List<ListedInvoice>>(customer.get("/invoices").json_at("items"))
    expect issued.sorted_by(invoice => invoice.order_id)
      == own
        .filter(order => order.status == :invoiced)
        .map(order => ListedInvoice { order_id: order.id, amount: order.invoice().amount })
  }

  expect json.decode<List<model.Batch>>(@operator.get("/batches?limit=100").json_at("items"))
    == @shop.batches().filter(batch => batch.is_open())
  expect json.decode<List<model.Shortage>>(office().get("/shortages?limit=100").json_at("items"))
    == @shop.shortages().first_items(100)
  expect json.decode<List<model.Parcel>>(@operator.get("/packing?limit=100").json_at("items"))
    == @shop.parcels().first_items(100)
}

pub fn compare_with_model(first: DrawnOrder, actions: [Action]) {
  with_server(() => {
    customers =
      Map.of_pairs([(2, add_person("ann", "customer")), (3, add_person("bo", "customer"))])
    for product in model.products { _ = office().post("/products", json.encode(product)) }
    var trial = Trial { customers, operator: add_person("otto", "operator") }
    trial.place(first)
    for action in actions {
      trial.act(action)
      trial.compare()
    }
  })
}
