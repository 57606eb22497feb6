// Shares the good copies of one version among its addresses.
import ./tolerance { Copies, Need }

// Copies are handed out in these rounds, and in each to the addresses in the order listed. A round
// only begins when the one before has been met in full.
type Round = exact | least | ordered | overs

// How many copies the address has when the round has been met.
table target(round: Round, need: Need) -> Copies {
  :exact   | _ => if need.is_exact { need.ordered } else { 0 }
  :least   | _ => need.least
  :ordered | _ => need.ordered
  :overs   | _ => need.most
}

// Returns each address's share. Copies that nobody accepts are left over.
pub fn distribute(good: Copies, needs: [Need]) -> List<Copies> {
  claim result.size == needs.size

  // Nobody gets more than they accept. No copy is made up, or held back while someone would take
  // it.
  claim every i in 0..needs.size { result[i] <= needs[i].most }
  claim result.sum() == min(good, needs.sum(need => need.most))

  // While an exact address is short, no flexible one gets a copy.
  claim every i in 0..needs.size, j in 0..needs.size {
    if needs[i].is_exact and result[i] < needs[i].ordered and not needs[j].is_exact {
      result[j] == 0
    }
  }

  // While an address is short, none gets more than its least.
  claim every i in 0..needs.size, j in 0..needs.size {
    if result[i] < needs[i].least { result[j] <= needs[j].least }
  }

  // While an address has less than it ordered, none gets overs.
  claim every i in 0..needs.size, j in 0..needs.size {
    if result[i] < needs[i].ordered { result[j] <= needs[j].ordered }
  }

  // An address is only short if no way of sharing the copies could have avoided it.
  claim (every i in 0..needs.size { result[i] >= needs[i].least })
    == (good >= needs.sum(need => need.least))

  var shares = List.filled(needs.size, Copies(0)), left = good
  left = top_up(edit shares, needs, :exact, left)
  left = top_up(edit shares, needs, :least, left)
  left = top_up(edit shares, needs, :ordered, left)
  _ = top_up(edit shares, needs, :overs, left)
  shares
}

// Raises each share to its target while the copies last, and returns how many are left.
fn top_up(edit shares: List<Copies>, needs: [Need], round: Round, available: Copies) -> Copies {
  require shares.size == needs.size
  proved require every i in 0..needs.size { shares[i] <= target(round, needs[i]) }
  claim shares.size == needs.size
  claim shares.sum() + result == (old shares).sum() + available
  claim every i in 0..needs.size { (old shares)[i] <= shares[i] <= target(round, needs[i]) }
  claim if result > 0 {
    every i in 0..needs.size { shares[i] == target(round, needs[i]) }
  }

  claim if available == 0 { result == 0 and shares == old shares }

  var left = available
  for i, need in needs {
    given = min(left, target(round, need) - shares[i])
    shares[i] += given
    left -= given
  }

  left
}
