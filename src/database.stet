// The rules that the database keeps today, whichever route writes to it. Each constant is a step
// in migrations.stet, which also creates the tables, and the constraints and triggers named here.
//
// These steps have run, so never edit one. To change a rule, add its successor here under a new
// name, drop it in a later step, and move it to the end of migrations.stet.
part migrations

import server/db
import server/db_rules
import server/idempotency_sql

// ## Tokens
// - `one_token_each`: the first account's token is a setting, so it has no stored one.
// - `issuer_needs_a_token`: an account with no token has no `token_issued_by`.
// - `trace_token` works out a new token's `token_came_through`.
// - `lock_caller` stops a commit if its caller's token has gone since the transaction began. It
//   watches accounts, products, orders, batches and shipments.

// ## Orders
// - `set_batch_order` copies an order's number to its batches.
// - `set_version_tolerance` copies its percentages to its versions, and `one_tolerance` keeps those
//   copies up to date.

const order_has_a_version = db_rules.always(
  "order_has_a_version",
  "print_order",
  "exists (select 1 from version where order_id = print_order.id)",
)

// An order is in production exactly while one of its batches is open.
const status_follows_batches = db_rules.always(
  "status_follows_batches",
  "print_order",
  """
    (status = 'in_production') = exists (
      select 1 from batch where print_order_id = print_order.id and stage in ('waiting', 'printed'))
    """,
)

const status_follows_invoice = db_rules.always(
  "status_follows_invoice",
  "print_order",
  "(status = 'invoiced') = exists (select 1 from invoice where order_id = print_order.id)",
)

// Each delivery's `least` and `most`, which the other rules trust, are just what its order's
// percentages give.
const limits_follow_tolerance = db_rules.always(
  "limits_follow_tolerance",
  "version",
  """
    not exists (
      select 1 from delivery where version_id = version.id and (
        ordered - delivery.least
          <> case when is_exact then 0 else ordered * version.order_under_percent / 100 end
        or most - ordered
          <> case when is_exact then 0 else ordered * version.order_over_percent / 100 end))
    """,
)

// ## Batches, shares and shipments
// - A batch has just the counts that its stage calls for, and no more bound than printed.
// - `one_open_batch`: a version has at most one batch that's waiting or printed.
// - `within_tolerance`: no share is above its address's `most`.
// - `shipped_copies_stay`: no share is below what its address has been shipped.
// - `count_shipped` keeps each delivery's `shipped` in step with its shipments' lines. It refuses a
//   line for another order's delivery, as `delivery_is_in_order`.

// In order, this says that:
// - a version's own bound copies are all shared out, up to the most that its addresses accept
// - no flexible address has a copy while an exact one is short
// - no flexible address has been shipped a copy until each exact one has been shipped in full
// - while an address is short, a batch is open, and no other has more than its least, unless all of
//   its share has been shipped
// - otherwise no batch is waiting, though one that was printed while it was needed may be open
// It's all one rule, because each rule slows every report.
const version_is_settled_as_shipped = db_rules.always(
  "version_is_settled_as_shipped",
  "version",
  """
    (select
      sum(allotted) = least(
        sum(most), (select coalesce(sum(bound), 0) from batch where version_id = version.id))
      and not (bool_or(is_exact and allotted < ordered) and bool_or(not is_exact and allotted > 0))
      and not (bool_or(is_exact and shipped < ordered) and bool_or(not is_exact and shipped > 0))
      and case when bool_or(allotted < delivery.least)
        then bool_and(allotted <= delivery.least or allotted = shipped) and exists (
          select 1 from batch where version_id = version.id and stage in ('waiting', 'printed'))
        else not exists (select 1 from batch where version_id = version.id and stage = 'waiting')
      end
    from delivery where version_id = version.id)
    """,
)

// So an order or a version that has good copies can't be canceled.
const printed_batch_is_kept =
  db_rules.on_delete("printed_batch_is_kept", "batch", "coalesce(old.printed, 0) = 0")

// ## Invoices
// - `one_setup`: a line's amount is one setup, plus its copy price for each copy delivered.
// - `billed_once_shipped`: a new line bills just the copies that its version has shipped.

// A line bills just the copies that are allotted to its version's addresses.
const billed_as_delivered = db_rules.always(
  "billed_as_delivered",
  "invoice_line",
  "delivered = (select sum(allotted) from delivery where version_id = invoice_line.version_id)",
)

// An invoice has a line for each of its order's versions, at that version's prices.
const each_version_billed_at_its_prices = db_rules.always(
  "each_version_billed_at_its_prices",
  "invoice",
  """
    not exists (
      select 1 from version where version.order_id = invoice.order_id and not exists (
        select 1 from invoice_line
        where invoice_line.order_id = invoice.order_id
          and invoice_line.version_id = version.id
          and invoice_line.setup_price = version.setup_price
          and invoice_line.copy_price = version.copy_price))
    """,
)

const invoice_adds_up = db_rules.always(
  "invoice_adds_up",
  "invoice",
  "amount = (select sum(amount) from invoice_line where order_id = invoice.order_id)",
)

// An invoice and its lines can't be edited or deleted.
const invoice_is_final = db_rules.on_update("invoice_is_final", "invoice", "false")
const invoice_line_is_final = db_rules.on_update("invoice_line_is_final", "invoice_line", "false")
const invoice_is_kept = db_rules.on_delete("invoice_is_kept", "invoice", "false")
const invoice_line_is_kept = db_rules.on_delete("invoice_line_is_kept", "invoice_line", "false")
