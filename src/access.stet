// Who is calling, and which rows they may reach. A statement takes each table from one of these
// functions, so a handler can't forget whose rows they are.

import error
import json { Json }
import keys
import sql { Row }
import server/auth
import server/db { Tx }
import server/http { MaybeStaff, SignedIn, Staff }
import server/row_ids { Id }
import server/tables
import server/verbs
import ./billing { Price }
import ./production { WastePercent }

// ## Callers

// In order of rank, since the library knows a role by its number. Operators and the office are the
// library's Staff.
pub type Role = customer | operator | office
pub Role is Json
pub Role is Row

// The first migration adds this account, which is in the office.
pub const admin_id = 1

// Who sent a request, and which stored token they sent. The admin's isn't stored.
pub type Bearer { pub readonly account: Int, token_hash: [u8; 32]? }

fn account_of(bearer: Bearer) -> Text { "{bearer.account}" }

data TokenOwner is Row { id: Int, role: Role }

// The admin's token is a setting. Every other is stored, as its hash.
pub fn sign_in(request: http.SignInRequest, admin_token: keys.Key) -> auth.SignIn<Bearer> {
  proof = auth.verify_key("ADMIN_TOKEN", request.bearer(), admin_token) catch e {
    return auth.key_unavailable(e)
  }

  if proof is not none {
    admin = Bearer { account: admin_id, token_hash: none }
    return auth.by_proof_lookup_with_id(proof, _ => :found(admin, Int(Role.office)), account_of)
  }

  auth.by_hash_with_id(request.bearer(), hash => {
    owner = Accounts.whole().find_by_token<TokenOwner>("token_hash", hash) else return :unknown
    :found(Bearer { account: owner.id, token_hash: hash }, Int(owner.role))
  }, account_of)
}

// A token may be replaced or ended after `sign_in`, while its request is still arriving or waiting.
// So every change calls this in its own transaction.
pub fn confirm_token(edit tx: Tx, caller: SignedIn<Bearer>) {
  hash = caller.id.token_hash else return
  own = Accounts.readable(caller.owner())

  // This also names the account for `lock_caller` in migrations.stet, which runs at the commit.
  confirmed = tx.one<Text>(
    "select set_config('shop.caller', id::text, true) from {own} where token_hash = {hash}"
  )
  if confirmed is none {
    fail error.new(401, "That token has been replaced.", code: "token_replaced")
  }
}

pub check Office { staff: Staff<Bearer> }

pub Office is verbs.Caller<Bearer> {
  checks = ["office"]
  role = Int(Role.office)
  fn admit(take by: Staff<Bearer>, _given: (), edit tx: Tx) -> Office {
    confirm_token(edit tx, http.caller_of_staff(by))
    Office { staff: by }
  }
}

pub fn Office.own_id(self) -> Int { http.caller_of_staff(@staff).id.account }

// The office may do all that an operator can.
pub check Operator { staff: Staff<Bearer> }

pub Operator is verbs.Caller<Bearer> {
  checks = ["operator or office"]
  fn admit(take by: Staff<Bearer>, _given: (), edit tx: Tx) -> Operator {
    confirm_token(edit tx, http.caller_of_staff(by))
    Operator { staff: by }
  }
}

// An order waits for its turn after this is admitted, so its route confirms the token itself.
pub check Customer { pub readonly caller: SignedIn<Bearer>, pub readonly scope: Scope }

pub Customer is verbs.Caller<Bearer> {
  checks = ["customer"]
  fn admit(take by: SignedIn<Bearer>, _given: (), edit _tx: verbs.NoDatabase) -> Customer {
    if by.role != Int(Role.customer) { fail error.forbidden("Only a customer can do that.") }
    Customer { caller: by, scope: Scope { whose: :customer(by.id.account) } }
  }
}

// ## Accounts

pub type Accounts {}

Accounts is tables.OfMember {
  name = "account"
  member_column = "id"
}

pub fn Office.accounts(self) -> sql.Writable<Accounts, sql.Everyone> {
  Accounts.whole().for_staff(@staff)
}

// ## The price list

pub type Products {}

Products is tables.Unowned {
  name = "product"
  Public = Product
}

pub Products is row_ids.Table {
  Key = Int
  fn column() -> row_ids.Column { Products.whole().ids_in("id") }
}

pub data Product is Json, Row {
  id: Id<Products>,
  name: Text,
  setup_price: Price,
  copy_price: Price,
  waste_percent: WastePercent,
}

pub fn products() -> sql.Rows<Product> { Products.readable() }

pub fn Office.products(self) -> sql.Writable<Products, sql.Everyone> {
  Products.whole().for_staff(@staff)
}

// ## Orders
// An order is seen by its customer and by all staff, and the other tables' rows go with it.

pub type Orders {}

Orders is tables.Shared {
  name = "print_order"
  fixed = ["customer_id"]
}

pub type Versions {}

Versions is tables.OfParent {
  Parent = Orders
  name = "version"
  parent_column = "order_id"
  fixed = ["order_id", "setup_price", "copy_price", "waste_percent"]
}

pub type Deliveries {}

Deliveries is tables.OfParent {
  Parent = Versions
  name = "delivery"
  parent_column = "version_id"
  fixed = ["version_id", "position", "is_exact", "ordered", "shipped"]
}

pub type Batches {}

Batches is tables.OfParent {
  Parent = Versions
  name = "batch"
  parent_column = "version_id"
  fixed = ["version_id", "is_reprint"]
}

pub type Shipments {}

Shipments is tables.OfParent {
  Parent = Orders
  name = "shipment"
  parent_column = "order_id"
}

pub type ShipmentLines {}

ShipmentLines is tables.OfParent {
  Parent = Orders
  name = "shipment_line"
  parent_column = "order_id"
  mentions = ["shipment_id"]
}

// The orders that a caller reaches. Only this module can make one.
pub type Scope { whose: Whose }
type Whose = everyone | customer(Int)

// The scope reaches this one account's orders, and no others.
pub spec fn Scope.is_only(self, account: Int) -> Bool { @whose is :customer(id) and id == account }

pub fn Office.scope(self) -> Scope { staff_scope(@staff) }

pub fn Operator.scope(self) -> Scope { staff_scope(@staff) }

fn staff_scope(_: Staff<Bearer>) -> Scope { Scope { whose: :everyone } }

pub fn scope_of(user: MaybeStaff<Bearer>) -> Scope {
  Scope { whose: if user.staff is none { :customer(user.caller.id.account) } else { :everyone } }
}

pub fn Scope.orders(self) -> sql.Writable<Orders, sql.Everyone> {
  // A customer's scope gives just the rows that `placed_by` picks for that customer.
  claim if @whose is :customer(id) {
    any sql.Writable<Orders, sql.Everyone>.restrict_to(_, condition, _) returned rows {
      identical(rows, result)
        and any placed_by(customer) returned own { customer == id and identical(own, condition) }
    }
  }

  match @whose {
    :everyone => Orders.rows()
    :customer(id) => Orders.rows().restrict_to(placed_by(id))
  }
}

fn placed_by(customer: Int) -> sql.Where<Orders> { "customer_id = {customer}" }

pub fn Scope.versions(self) -> sql.Writable<Versions, sql.Children> {
  Versions.under(@orders().as_parents()).writable()
}

pub fn Scope.deliveries(self) -> sql.Writable<Deliveries, sql.Children> {
  Deliveries.under(@versions().as_parents()).writable()
}

pub fn Scope.batches(self) -> sql.Writable<Batches, sql.Children> {
  Batches.under(@versions().as_parents()).writable()
}

pub fn Scope.shipments(self) -> sql.Writable<Shipments, sql.Children> {
  Shipments.under(@orders().as_parents()).writable()
}

pub fn Scope.shipment_lines(self) -> sql.Writable<ShipmentLines, sql.Children> {
  ShipmentLines.under(@orders().as_parents()).writable()
}

// ## Invoices
// An invoice is seen by its customer and by the office, but not by operators.

pub type Invoices {}

Invoices is tables.OfParent {
  Parent = Orders
  name = "invoice"
  parent_column = "order_id"
}

pub type Lines {}

Lines is tables.OfParent {
  Parent = Orders
  name = "invoice_line"
  parent_column = "order_id"
  mentions = ["version_id"]
}

pub check InvoiceReader { pub readonly scope: Scope }

pub InvoiceReader is verbs.Caller<Bearer> {
  checks = ["customer or office"]
  fn admit(take by: MaybeStaff<Bearer>, _given: (), edit _tx: verbs.NoDatabase) -> InvoiceReader {
    claim fails == (by.caller.role == Int(Role.operator))

    if by.caller.role == Int(Role.operator) {
      fail error.forbidden("Operators can't see invoices.")
    }

    InvoiceReader { scope: scope_of(by) }
  }
}

pub fn InvoiceReader.invoices(self) -> sql.Rows<Invoices> {
  Invoices.under(@scope.orders().as_parents()).readable()
}

pub fn InvoiceReader.lines(self) -> sql.Rows<Lines> {
  Lines.under(@scope.orders().as_parents()).readable()
}

pub fn Office.invoices(self) -> sql.Writable<Invoices, sql.Children> {
  Invoices.under(@scope().orders().as_parents()).writable()
}

pub fn Office.lines(self) -> sql.Writable<Lines, sql.Children> {
  Lines.under(@scope().orders().as_parents()).writable()
}
