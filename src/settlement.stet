// Brings a version's shares, its reprint and its order's status into line with its bound copies
// and what's been shipped.
import error
import json { Json }
import server/db { Tx }
import ./access { Scope }
import ./distribution
import ./orders
import ./production
import ./tolerance { Copies }
import ./versions { Batch, Version }

// Where a version stands. `short` is how many copies its addresses lack of the least they accept.
pub data Standing is Json { good: Copies, short: Int, next_batch: Batch? }

// The version's own batches and deliveries have been read, and any reprint that's `wanted` just
// covers what they show to be missing.
spec fn is_sized_for(version: Version, wanted: Copies?) -> Bool {
  any Version.batches(made_for, _, _) returned made {
    any Version.deliveries(sent_for, _, _) returned sent {
      missing = sent.sum(to => max(to.need.value.ordered, to.need.value.shipped))
        - made.sum(batch => batch.bound else 0)
      made_for.id == version.id
        and sent_for.id == version.id
        and if wanted is some(planned) {
          production.just_covers(planned, missing, version.waste_percent)
        }
    }
  }
}

// It works everything out afresh, so calling it again changes nothing.
pub fn settle(edit tx: Tx, scope: Scope, version: Version) -> Standing {
  // The database checks whether a reprint is due, but not its size.
  claim before versions.raise_batch(_, _, version_id, planned, is_reprint) {
    version_id == version.id and is_reprint and is_sized_for(version, planned)
  }

  // A reprint that's resized gets the size that a new one would.
  claim before replan(_, _, _, wanted) { is_sized_for(version, wanted) }

  needs = versions.needs_of(version.deliveries(edit tx, scope))
  batches = version.batches(edit tx, scope)
  good = versions.good_copies(batches)
  if good < needs.sum(need => need.shipped) {
    fail error.conflict("More copies than that have been shipped.", code: "already_shipped")
  }

  shares = distribution.distribute(good, needs)
  tx.execute("""
    update {scope.deliveries()} set allotted = ({shares}::int[])[position + 1]
    where version_id = {version.id}
    """)

  wanted = production.next_batch(good, needs, version.waste_percent)
  next_batch = match batches.first_where(batch => batch.is_open()) {
    some(open) => replan(edit tx, scope, open, wanted)
    none => wanted.map(
      planned => versions.raise_batch(edit tx, scope, version.id, planned, is_reprint: true)
    )
  }

  update_status(edit tx, scope, version.order_id)
  Standing { good, short: production.shortfall(good, needs), next_batch }
}

// Resizes or withdraws a batch that hasn't been printed yet. Returns it if it's still open.
fn replan(edit tx: Tx, scope: Scope, open: Batch, wanted: Copies?) -> Batch? {
  claim if result is some(kept) and kept.stage == :waiting { wanted == kept.planned }

  if open.stage != :waiting { return open }
  replanned = match wanted {
    some(planned) => Batch { ..open, planned }
    none => Batch { ..open, stage: :withdrawn }
  }

  tx.save(scope.batches(), open, replanned)
  if replanned.is_open() { replanned } else { none }
}

// A version that's short always has an open batch, so an order with none is complete.
pub fn update_status(edit tx: Tx, scope: Scope, order_id: Int) {
  open = tx.one<Int>("""
    select batch.id from {scope.batches()} join {scope.versions()} on version.id = batch.version_id
    where version.order_id = {order_id} and batch.stage in ('waiting', 'printed')
    limit 1
    """)
  status: orders.Status = if open is none { :complete } else { :in_production }
  tx.execute("""
    update {scope.orders()} set status = {status}
    where id = {order_id} and status <> {status} and status <> 'invoiced'
    """)
}
