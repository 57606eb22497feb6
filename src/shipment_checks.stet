// Decides whether a shipment may be recorded, replaced or removed.
import ./versions { Delivery }

// The copies to add to each delivery's total, by its number. They're negative where fewer are to
// count as shipped.
pub type Change = Map<Int, Int>

pub type Refusal = not_allotted | exact_first

// What the address has been shipped in all, once the change is made.
spec fn total(to: Delivery, change: Change) -> Int {
  if change.get(to.id) is some(copies) {
    to.need.value.shipped + copies
  } else {
    to.need.value.shipped
  }
}

// `touched` has all the deliveries of each version that the change is for.
pub fn refusal(touched: [List<Delivery>], change: Change) -> Refusal? {
  // Nobody is shipped more than they're allotted, and that refusal comes first.
  claim (result == :not_allotted) == any deliveries in touched {
    any to in deliveries { total(to, change) > to.allotted }
  }

  // Otherwise it's refused just if a flexible address would go ahead of an exact one of its
  // version.
  claim if result != :not_allotted {
    (result == :exact_first) == any deliveries in touched {
      any exact in deliveries, flexible in deliveries {
        exact.need.value.is_exact
          and total(exact, change) < exact.need.value.ordered
          and not flexible.need.value.is_exact
          and total(flexible, change) > 0
      }
    }
  }

  if not touched.all(deliveries => is_allotted(deliveries, change)) { return :not_allotted }
  if not touched.all(deliveries => is_exact_first(deliveries, change)) { return :exact_first }
  none
}

// This subtracts, because a request's copies may be too many to add to.
fn is_allotted(deliveries: [Delivery], change: Change) -> Bool {
  deliveries.all(to => (change.get(to.id) else 0) <= to.allotted - to.need.value.shipped)
}

// Miscounts turn up during packing, so flexible addresses wait until the exact ones have theirs.
fn is_exact_first(deliveries: [Delivery], change: Change) -> Bool {
  is_exact_waiting = deliveries.any(
    to => to.need.value.is_exact and shipped_after(to, change) < to.need.value.ordered
  )
  has_flexible_gone =
    deliveries.any(to => not to.need.value.is_exact and shipped_after(to, change) > 0)
  not (is_exact_waiting and has_flexible_gone)
}

fn shipped_after(to: Delivery, change: Change) -> Int {
  to.need.value.shipped + (change.get(to.id) else 0)
}
