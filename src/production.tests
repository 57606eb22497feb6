import ./tolerance { Tolerance }

const ten_percent = Tolerance { over_percent: 10, under_percent: 10 }

// A flexible 100 and an exact 20, so 110 copies are enough.
fn after(good: Copies, waste: WastePercent) -> Copies? {
  next_batch(good, [ten_percent.need(100, false), ten_percent.need(20, true)], waste)
}

expect after(0, waste: 0) == 120
expect after(0, waste: 20) == 150
expect after(110, waste: 20) is none
expect after(500, waste: 20) is none

// 108 is within 10% of the 120 ordered, but the exact address takes none of that shortfall.
expect after(108, waste: 20) == 15
expect after(109, waste: 20) == 14

test "overs that have been shipped to one address don't cover another" {
  flexible = ten_percent.need(100, false)
  needs: Needs = [Need { ..flexible, shipped: 110 }, flexible]
  expect shortfall(195, needs) == 5 and next_batch(195, needs, 20) == 19
  expect shortfall(200, needs) == 0 and next_batch(200, needs, 20) is none
}

test "one missing thesis is reprinted with a whole spare" {
  expect next_batch(2, [ten_percent.need(3, true)], 1) == 2
}

test "the largest version can be planned, with the most waste" {
  needs = List.filled(500, ten_percent.need(100_000, false))
  expect next_batch(0, needs, 90) == 500_000_000
}
