fn accepted(ordered: Quantity, over: OverPercent, under: UnderPercent) -> (Int, Int) {
  need = Tolerance { over_percent: over, under_percent: under }.need(ordered, false)
  (need.least, need.most)
}

expect accepted(200, over: 10, under: 5) == (190, 220)
expect accepted(200, over: 0, under: 0) == (200, 200)

// Part of a copy is never rounded against the customer.
expect accepted(19, over: 10, under: 10) == (18, 20)
expect accepted(9, over: 10, under: 10) == (9, 9)

// No tolerance lets an address go without.
expect accepted(1, over: 100, under: 99) == (1, 2)
expect accepted(100_000, over: 100, under: 99) == (1000, 200_000)

test "an exact address ignores the tolerance" (tolerance: Tolerance, ordered: Quantity) {
  need = tolerance.need(ordered, true)
  expect need.least == ordered and need.most == ordered
}
