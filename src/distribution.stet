// Shares the good copies of one version among its addresses.
import ./tolerance { Copies, Need }

// Copies are handed out in these rounds, and in each to the addresses in the order listed. A round
// only begins when the one before has been met in full.
type Round = exact | least | ordered | overs

// How many copies the address has when the round has been met.
table target(round: Round, need: Need) -> Copies {
  :exact   | _ => if need.is_exact { need.ordered } else { need.shipped }
  :least   | _ => max(need.least, need.shipped)
  :ordered | _ => max(need.ordered, need.shipped)
  :overs   | _ => need.most
}

// Beyond what it's been shipped, the later address gets nothing toward its least, its order or its
// overs until the earlier one has all of its own. The one exception is that an exact address goes
// ahead of a flexible one.
spec fn is_served_first(earlier: Need, earlier_share: Int, later: Need, later_share: Int) -> Bool {
  goes_ahead = later.is_exact and not earlier.is_exact
  later_share == later.shipped
    or ((earlier_share >= earlier.least or goes_ahead)
      and (earlier_share >= earlier.ordered or later_share <= later.least)
      and (earlier_share >= earlier.most or later_share <= later.ordered))
}

// Returns each address's share, which starts at what it's been shipped. Copies that nobody accepts
// are left over.
pub fn distribute(good: Copies, needs: [Need]) -> List<Copies> {
  require good >= needs.sum(need => need.shipped)
  claim result.size == needs.size

  // Shipped copies stay where they went.
  claim every i in 0..needs.size { result[i] >= needs[i].shipped }

  // Nobody gets more than they accept. No copy is made up, or held back while someone would take
  // it.
  claim every i in 0..needs.size { result[i] <= needs[i].most }
  claim result.sum() == min(good, needs.sum(need => need.most))

  // While an exact address is short, no flexible one gets a copy that's still in the shop.
  claim every i in 0..needs.size, j in 0..needs.size {
    if needs[i].is_exact and result[i] < needs[i].ordered and not needs[j].is_exact {
      result[j] == needs[j].shipped
    }
  }

  // While an address is short, none is topped up past its least.
  claim every i in 0..needs.size, j in 0..needs.size {
    if result[i] < needs[i].least { result[j] <= max(needs[j].least, needs[j].shipped) }
  }

  // While an address has less than it ordered, none is topped up with overs.
  claim every i in 0..needs.size, j in 0..needs.size {
    if result[i] < needs[i].ordered { result[j] <= max(needs[j].ordered, needs[j].shipped) }
  }

  // Where two addresses are equally in need, the one that's listed first is served first.
  claim every later in 0..needs.size, earlier in 0..later {
    is_served_first(needs[earlier], result[earlier], needs[later], result[later])
  }

  // This puts those rules in the form that the lemmas below need.
  claim is_in_turn(needs, result)

  // Flexible addresses never cost an exact one a copy that's still in the shop, however many there
  // are.
  claim if good >= needs.sum(need => if need.is_exact { need.ordered } else { need.shipped }) {
    every i in 0..needs.size {
      if needs[i].is_exact { result[i] == needs[i].ordered }
    }
  }

  // An address is only short if no way of sharing the copies in the shop could have avoided it.
  claim (every i in 0..needs.size { result[i] >= needs[i].least })
    == (good >= needs.sum(need => max(need.least, need.shipped)))

  var shares = needs.map(need => need.shipped)
  var left: Copies = good - needs.sum(need => need.shipped)
  left = top_up(edit shares, needs, :exact, left)
  left = top_up(edit shares, needs, :least, left)
  left = top_up(edit shares, needs, :ordered, left)
  _ = top_up(edit shares, needs, :overs, left)
  prove if every i in 0..needs.size { shares[i] >= needs[i].least } {
    every i in 0..needs.size { shares[i] >= max(needs[i].least, needs[i].shipped) }
  }

  prove if every i in 0..needs.size { shares[i] >= max(needs[i].least, needs[i].shipped) } {
    shares.sum() >= needs.sum(need => max(need.least, need.shipped))
  }

  shares
}

// A later batch never takes a copy back from an address.
pub proof fn more_copies_never_lower_a_share(fewer: Copies, more: Copies, needs: [Need]) {
  require needs.sum(need => need.shipped) <= fewer <= more
  claim every i in 0..needs.size { distribute(fewer, needs)[i] <= distribute(more, needs)[i] }

  if distribute(fewer, needs) returns smaller and distribute(more, needs) returns larger {
    shares_follow_their_total(needs, smaller, larger)
  }
}

// Since exact addresses are shipped first, no flexible one has any copy while an exact one is
// short.
pub proof fn exact_addresses_are_filled_first(good: Copies, needs: [Need]) {
  require good >= needs.sum(need => need.shipped)
  require every exact in needs, flexible in needs {
    if exact.is_exact and not flexible.is_exact and flexible.shipped > 0 {
      exact.shipped == exact.ordered
    }
  }

  claim every i in 0..needs.size, j in 0..needs.size {
    if needs[i].is_exact
        and distribute(good, needs)[i] < needs[i].ordered
        and not needs[j].is_exact {
      distribute(good, needs)[j] == 0
    }
  }
}

// Shipping copies that are within the shares leaves the shares as they were.
pub proof fn a_shipment_changes_no_share(good: Copies, earlier: [Need], later: [Need]) {
  require good >= earlier.sum(need => need.shipped) and good >= later.sum(need => need.shipped)
  require later.size == earlier.size
  require every i in 0..later.size {
    Need { ..later[i], shipped: 0 } == Need { ..earlier[i], shipped: 0 }
      and earlier[i].shipped <= later[i].shipped
  }

  claim if distribute(good, earlier) returns shares and distribute(good, later) returns again {
    if every i in 0..later.size { later[i].shipped <= shares[i] } { again == shares }
  }

  if distribute(good, earlier) returns shares and distribute(good, later) returns again {
    if every i in 0..later.size { later[i].shipped <= shares[i] } {
      shares_follow_their_total(later, shares, again)
      shares_follow_their_total(later, again, shares)
    }
  }
}

// The round in which an address gets its nth copy.
spec fn round_of(need: Need, nth: Int) -> Int {
  if need.is_exact {
    0
  } else if nth <= need.least {
    1
  } else if nth <= need.ordered {
    2
  } else {
    3
  }
}

// Each address's last copy, unless it's been shipped, was due before any other's next one.
spec fn is_in_turn(needs: [Need], shares: [Copies]) -> Bool {
  shares.size == needs.size
    and (every i in 0..needs.size { needs[i].shipped <= shares[i] <= needs[i].most })
    and every served in 0..needs.size, waiting in 0..needs.size {
      if shares[served] > needs[served].shipped and shares[waiting] < needs[waiting].most {
        last = round_of(needs[served], shares[served])
        next = round_of(needs[waiting], shares[waiting] + 1)
        last < next or (last == next and served <= waiting)
      }
    }
}

// Copies are due in a single order, so one address can't gain while another loses.
proof fn shares_follow_their_total(needs: [Need], fewer: [Copies], more: [Copies]) {
  require is_in_turn(needs, fewer) and is_in_turn(needs, more) and fewer.sum() <= more.sum()
  claim every i in 0..needs.size { fewer[i] <= more[i] }
}

// Raises each share to its target while the copies last, and returns how many are left.
fn top_up(edit shares: List<Copies>, needs: [Need], round: Round, available: Copies) -> Copies {
  require shares.size == needs.size
  proved require every i in 0..needs.size { shares[i] <= target(round, needs[i]) }
  claim shares.size == needs.size
  claim shares.sum() + result == (old shares).sum() + available
  claim every i in 0..needs.size { (old shares)[i] <= shares[i] <= target(round, needs[i]) }
  claim if result > 0 {
    every i in 0..needs.size { shares[i] == target(round, needs[i]) }
  }

  claim every later in 0..needs.size, earlier in 0..later {
    if shares[earlier] < target(round, needs[earlier]) { shares[later] == (old shares)[later] }
  }

  claim if available == 0 { result == 0 and shares == old shares }

  var left = available
  for i, need in needs {
    given = min(left, target(round, need) - shares[i])
    shares[i] += given
    left -= given
  }

  left
}
