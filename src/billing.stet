// What a customer pays for one version.
import json { Json }
import sql { Row }
import ./distribution
import ./production { Needs }
import ./tolerance { Copies }

pub type Money = Decimal(2)
pub type Price = Money where 0 <= it <= 10_000

pub data Prices is Json, Row { setup_price: Price, copy_price: Price }

pub data Charge is Json, Row {
  ordered: Int,
  delivered: Int,
  spare: Int,  // Good copies beyond the tolerance, which aren't delivered or charged for.
  quoted: Money,
  adjustment: Money,
  amount: Money,
}

// What the version costs if the count comes out exactly.
pub fn quote(prices: Prices, needs: Needs) -> Money {
  prices.setup_price + prices.copy_price * needs.sum(need => need.ordered)
}

// `good` is the bound copies from all of the version's batches. How many batches it took isn't an
// input, so a reprint can't add to the price.
pub fn charge(prices: Prices, needs: Needs, good: Copies) -> Charge {
  // The customer pays for one setup, and for the copies that their addresses get.
  claim result.delivered == distribution.distribute(good, needs).sum()
  claim result.amount == prices.setup_price + prices.copy_price * result.delivered

  // What's been shipped may change who gets them, but not how many there are.
  claim result.delivered == min(good, needs.sum(need => need.most))

  // However many were made, they pay for none beyond the tolerance, and none that don't exist.
  claim result.amount <= prices.setup_price + prices.copy_price * needs.sum(need => need.most)
  claim result.amount <= prices.setup_price + prices.copy_price * good

  // The figures add up.
  claim result.ordered == needs.sum(need => need.ordered)
  claim result.delivered + result.spare == good
  claim result.adjustment == prices.copy_price * (result.delivered - result.ordered)
  claim result.quoted + result.adjustment == result.amount

  ordered = needs.sum(need => need.ordered)
  delivered = distribution.distribute(good, needs).sum()
  quoted = quote(prices, needs)
  amount = prices.setup_price + prices.copy_price * delivered
  Charge {
    ordered,
    delivered,
    spare: good - delivered,
    quoted,
    adjustment: amount - quoted,
    amount,
  }
}
