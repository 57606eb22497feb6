// Decides whether a version is complete, and how many copies to print if it isn't.
import ./distribution
import ./tolerance { Copies, Need }

// The part of a batch that's expected to spoil.
pub type WastePercent = Int where 0 <= it <= 90

pub type Needs = List<Need> where 1 <= it.size <= 500

// After the expected waste, `planned` copies make up the `missing` ones, and one fewer wouldn't.
pub spec fn just_covers(planned: Int, missing: Int, waste: WastePercent) -> Bool {
  (planned - 1) * (100 - waste) < missing * 100 <= planned * (100 - waste)
}

// How many copies the addresses lack of the least that they accept. One that's been shipped more
// than its least keeps them, so they're no help to the others.
pub fn shortfall(good: Copies, needs: Needs) -> Int {
  max(needs.sum(need => max(need.least, need.shipped)) - good, 0)
}

// Returns the size of the next batch, or none if `good` copies are enough for every address. Once
// the press has to be set up, it aims for what was ordered, and not just for the least that would
// do.
pub fn next_batch(good: Copies, needs: Needs, waste: WastePercent) -> Copies? {
  claim never panics
  claim (result is none) == (good >= needs.sum(need => max(need.least, need.shipped)))

  // It's the smallest batch that makes up the order after the expected waste.
  claim if result is some(planned) {
    missing = needs.sum(need => max(need.ordered, need.shipped)) - good
    planned >= 1 and just_covers(planned, missing, waste)
  }

  if shortfall(good, needs) == 0 { return none }

  // Overs that have been shipped to one address don't count toward another's order.
  missing = needs.sum(need => max(need.ordered, need.shipped)) - good
  (missing * 100).ceil_div(100 - waste)
}

// A version is reprinted exactly when one of its addresses is short.
pub proof fn reprints_only_for_a_shortage(good: Copies, needs: Needs, waste: WastePercent) {
  require good >= needs.sum(need => need.shipped)
  claim if distribution.distribute(good, needs) returns shares {
    (next_batch(good, needs, waste) is not none)
      == any i in 0..needs.size { shares[i] < needs[i].least }
  }
}

// A reprint makes up what each share lacks of its own order. Another's overs don't count.
pub proof fn reprints_what_each_share_lacks(good: Copies, needs: Needs, waste: WastePercent) {
  require good >= needs.sum(need => need.shipped)
  claim if distribution.distribute(good, needs) returns shares
      and next_batch(good, needs, waste) is some(planned) {
    lacking = range_list(0, needs.size).sum(i => max(needs[i].ordered - shares[i], 0))
    just_covers(planned, lacking, waste)
  }
}

// Replacing a shipment's lines never calls for a reprint, since the new totals have to be within
// the shares. So it can't reopen an invoiced order. Nor can a removal, which only lowers them.
pub proof fn a_replacement_leaves_nobody_short(
  good: Copies,
  earlier: Needs,
  later: Needs,
  waste: WastePercent,
) {
  require good >= earlier.sum(need => need.shipped) and later.size == earlier.size
  require every i in 0..later.size { later[i].least == earlier[i].least }
  claim if distribution.distribute(good, earlier) returns shares
      and every i in 0..later.size { later[i].shipped <= shares[i] } {
    if next_batch(good, earlier, waste) is none { next_batch(good, later, waste) is none }
  }
}
