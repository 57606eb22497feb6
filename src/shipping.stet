// Decides whether a shipment may be recorded or removed.
import ./versions { Delivery }

// The copies to add to each delivery's total, by its number. They're negative for a removal.
pub type Change = Map<Int, Int>

pub type Refusal = not_allotted | exact_first

// `touched` has all the deliveries of each version that the change is for.
pub fn refusal(touched: [List<Delivery>], change: Change) -> Refusal? {
  if not touched.all(deliveries => is_allotted(deliveries, change)) { return :not_allotted }
  if not touched.all(deliveries => is_exact_first(deliveries, change)) { return :exact_first }
  none
}

// This subtracts, because a request's copies may be too many to add to.
fn is_allotted(deliveries: [Delivery], change: Change) -> Bool {
  deliveries.all(to => (change.get(to.id) else 0) <= to.allotted - to.need.value.shipped)
}

// Miscounts turn up during packing, so flexible addresses wait until the exact ones have theirs.
fn is_exact_first(deliveries: [Delivery], change: Change) -> Bool {
  is_exact_waiting = deliveries.any(
    to => to.need.value.is_exact and shipped_after(to, change) < to.need.value.ordered
  )
  has_flexible_gone =
    deliveries.any(to => not to.need.value.is_exact and shipped_after(to, change) > 0)
  not (is_exact_waiting and has_flexible_gone)
}

fn shipped_after(to: Delivery, change: Change) -> Int {
  to.need.value.shipped + (change.get(to.id) else 0)
}
