// A print shop's service, which shares finished batches among an order's addresses, raises reprints
// and adjusts invoices. Any number of copies can share the database. NOTES.md has the rules that
// must always hold, database.stet has those that the database keeps, migrations.stet has the
// tables, and access.stet says who may do what.

import cores
import keys
import settings
import system
import server/config
import server/db { Db }
import server/http
import server/tables
import ./access { Bearer, Role }
import ./accounts
import ./batches
import ./cancellations
import ./database
import ./invoices
import ./new_orders
import ./order_views
import ./packing
import ./products
import ./shipments
import ./shortages
import ./tolerance_changes

// Orders are only reached through a scope. So are their versions, deliveries, batches, shipments
// and invoices, whose rows can only be had from their orders'.
claim never uses tables.Shared.rows except [access.Scope.orders]
claim never uses tables.Shared.whole

// In every request, that scope is the caller's own, unless they're staff.
claim before access.Scope.orders(scope) inside http.run_route {
  http.Call<http.Staff<Bearer>>.verified returned _
    or any http.Call<http.SignedIn<Bearer>>.verified(_) returned caller {
      scope.is_only(caller.id.account)
    }
    or any http.Call<http.MaybeStaff<Bearer>>.verified(_) returned user {
      user.staff is not none or scope.is_only(user.caller.id.account)
    }
}

// Each way that a route writes comes after its caller's token was confirmed, in the same
// transaction.
claim before db.Tx.execute inside db.change { access.confirm_token returned _ }
claim before db.Tx.execute_one inside db.change { access.confirm_token returned _ }
claim before db.Tx.insert_all inside db.change { access.confirm_token returned _ }
claim before db.Tx.must_change inside db.change { access.confirm_token returned _ }
claim before db.Tx.save inside db.change { access.confirm_token returned _ }

fn add_routes(edit router: http.Router<Bearer>) {
  accounts.add_routes(edit router)
  products.add_routes(edit router)
  new_orders.add_routes(edit router)
  cancellations.add_routes(edit router)
  order_views.add_routes(edit router)
  tolerance_changes.add_routes(edit router)
  batches.add_routes(edit router)
  shortages.add_routes(edit router)
  packing.add_routes(edit router)
  shipments.add_routes(edit router)
  invoices.add_routes(edit router)
  router.health("/healthz", () => true)
}

// HOSTS lists the names that the server answers to, and DATABASE_URL names the database.
fn main() {
  system.private_file_modes()  // so that this machine's other users can't read what it saves
  host = settings.host("HOST") else "127.0.0.1"
  port = settings.port("PORT") else 8080
  admin_token = Keys.get("ADMIN_TOKEN") else fail config.invalid("ADMIN_TOKEN", "it isn't set")
  if not keys.has_min_size(admin_token, 16) {
    fail config.invalid("ADMIN_TOKEN", "it's under 16 bytes, so it could be guessed")
  }

  http_config = http.Config { max_body: 65_536, staff_role: Int(Role.operator) }

  // Check the settings first, since a migration can't be undone.
  http_config.validate(host)

  // Transactions behave as if they ran one at a time, across all copies of the server. So what a
  // handler has checked is still true when it commits.
  var opened = db.open_from_settings(db.all_serializable())
  opened.migrate<database.Migrations>()

  // Under heavy load, issuing an invoice can lose to other writes more often than the default
  // allows.
  opened.max_attempts = 40

  // Up to four cores serve requests. They share what's created above, and the database's
  // connections. Each has its own copy of anything that's created inside this call
  // (`stet doc SERVICE.cores`).
  cores.each(config.core_count(port), _ => {
    with Db = opened {
      http.serve(
        host,
        port,
        http_config,
        request => access.sign_in(request, admin_token),
        http.json_errors,
        add_routes,
      )
    }
  })
}
