// How many copies an address will accept.
import json { Json }
import sql { Row }

pub type Quantity = Int where 1 <= it <= 100_000
pub type Copies = Int where 0 <= it <= 1_000_000_000

pub type OverPercent = Int where 0 <= it <= 100

// At 100, an address that got nothing would count as filled.
pub type UnderPercent = Int where 0 <= it <= 99

pub data Tolerance is Json, Row { over_percent: OverPercent, under_percent: UnderPercent }

// What one address needs of one version. It's short with fewer than `least` copies, and won't take
// more than `most`. It keeps the copies that it's been `shipped`, whatever the others need.
pub data Need is Json, Row {
  is_exact: Bool,
  least: Copies,
  ordered: Quantity,
  most: Copies,
  shipped: Copies = 0,
}
  where 1 <= least <= ordered <= most <= 2 * ordered
    and (not is_exact or least == most)
    and shipped <= most

pub fn Tolerance.need(self, ordered: Quantity, is_exact: Bool) -> Need {
  claim result.ordered == ordered and result.is_exact == is_exact and result.shipped == 0
  claim if is_exact { result.least == ordered and result.most == ordered }

  // A flexible address accepts just the counts that are within the percentages.
  claim every count: Int {
    if not is_exact {
      (result.least <= count <= result.most)
        == (ordered * (100 - @under_percent) <= count * 100 <= ordered * (100 + @over_percent))
    }
  }

  if is_exact {
    return Need { is_exact, least: ordered, ordered, most: ordered }
  }

  Need {
    is_exact,
    least: ordered - ordered * @under_percent / 100,
    ordered,
    most: ordered + ordered * @over_percent / 100,
  }
}

// What an address needs once its order has this tolerance. It's none if the address has been
// shipped more than it would accept, since those copies can't be taken back.
pub fn Tolerance.revise(self, earlier: Need) -> Need? {
  // It's refused just if a flexible address has been shipped more overs than the percentage allows.
  claim (result is none)
    == (not earlier.is_exact and earlier.shipped * 100 > earlier.ordered * (100 + @over_percent))

  // The limits are those of a new order, and nothing else changes.
  claim if result is some(later) {
    Need { ..later, shipped: 0 } == @need(earlier.ordered, earlier.is_exact)
      and later.shipped == earlier.shipped
  }

  claim if earlier.is_exact { result == earlier }

  fresh = @need(earlier.ordered, earlier.is_exact)
  if earlier.shipped > fresh.most { return none }
  Need { ..fresh, shipped: earlier.shipped }
}

// A customer who agrees to a looser tolerance is never refused, and still accepts every count that
// they did.
pub proof fn a_looser_tolerance_accepts_as_much(
  first: Tolerance,
  looser: Tolerance,
  earlier: Need,
) {
  require Need { ..earlier, shipped: 0 } == first.need(earlier.ordered, earlier.is_exact)
  require looser.over_percent >= first.over_percent and looser.under_percent >= first.under_percent
  claim looser.revise(earlier) is some(later)
    and later.least <= earlier.least
    and later.most >= earlier.most
}
