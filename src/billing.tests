import ./tolerance { Tolerance }

const ten_percent = Tolerance { over_percent: 10, under_percent: 10 }

// A flexible 100 and an exact 20, at 40.00 to set up and 1.50 a copy.
fn charge_for(good: Copies) -> Charge {
  needs: Needs = [ten_percent.need(100, false), ten_percent.need(20, true)]
  charge(Prices { setup_price: 40, copy_price: 1.50 }, needs, good)
}

expect charge_for(120).amount == 220 and charge_for(120).adjustment == 0
expect charge_for(110).amount == 205 and charge_for(110).adjustment == -15

test "overs are charged up to the tolerance, which an exact address doesn't add to" {
  expect charge_for(150)
    == Charge { ordered: 120, delivered: 130, spare: 20, quoted: 220, adjustment: 15, amount: 235 }
}

test "the largest version can be charged at the highest prices" {
  need = Tolerance { over_percent: 100, under_percent: 0 }.need(100_000, false)
  prices = Prices { setup_price: 10_000, copy_price: 10_000 }
  expect charge(prices, List.filled(500, need), 1_000_000_000).amount == 1_000_000_010_000
}
