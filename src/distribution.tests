import ./tolerance { Tolerance }

const ten_percent = Tolerance { over_percent: 10, under_percent: 10 }

// A flexible 100, an exact 20 and a flexible 50.
fn shares_of(good: Copies) -> List<Copies> {
  distribute(good, [
    ten_percent.need(100, false),
    ten_percent.need(20, true),
    ten_percent.need(50, false),
  ])
}

expect shares_of(0) == [0, 0, 0]
expect shares_of(15) == [0, 15, 0]
expect shares_of(120) == [90, 20, 10]
expect shares_of(154) == [90, 20, 44]
expect shares_of(155) == [90, 20, 45]
expect shares_of(167) == [100, 20, 47]
expect shares_of(170) == [100, 20, 50]
expect shares_of(182) == [110, 20, 52]
expect shares_of(1_000_000_000) == [110, 20, 55]
expect distribute(5, []) == []

test "of two exact addresses, the first listed is filled first" {
  expect distribute(7, [ten_percent.need(5, true), ten_percent.need(5, true)]) == [5, 2]
}

// The same addresses, once they've been shipped these.
fn shares_after(shipped: [Copies], good: Copies) -> List<Copies> {
  distribute(good, [
    Need { ..ten_percent.need(100, false), shipped: shipped[0] },
    Need { ..ten_percent.need(20, true), shipped: shipped[1] },
    Need { ..ten_percent.need(50, false), shipped: shipped[2] },
  ])
}

expect shares_after([0, 20, 55], good: 75) == [0, 20, 55]
expect shares_after([0, 20, 55], good: 170) == [95, 20, 55]
expect shares_after([0, 20, 30], good: 145) == [90, 20, 35]
expect shares_after([110, 20, 0], good: 170) == [110, 20, 40]

type Few = Int where 1 <= it <= 30

// A plain version, which hands out one copy at a time to whoever needs it most.
fn give_one_more(edit shares: List<Copies>, needs: [Need]) {
  places = List.filled_by(needs.size, i => i)
  neediest = places.first_where(i => needs[i].is_exact and shares[i] < needs[i].ordered)
    else places.first_where(i => shares[i] < needs[i].least)
    else places.first_where(i => shares[i] < needs[i].ordered)
    else places.first_where(i => shares[i] < needs[i].most)
  if neediest is some(i) { shares[i] += 1 }
}

// This also shows that a later batch never takes a copy back from an address.
test "agrees with handing out one copy at a time" (terms: Tolerance, wanted: List<(Few, Bool)>) {
  needs = wanted.first_items(8).map(((ordered, is_exact)) => terms.need(ordered, is_exact))
  var shares = List.filled(needs.size, Copies(0))
  for good in 0..=needs.sum(need => need.most) + 1 {
    expect distribute(good, needs) == shares
    give_one_more(edit shares, needs)
  }
}

type Percent = Int where 0 <= it <= 100

test "agrees with handing out one copy at a time, on top of what's been shipped" (
  terms: Tolerance,
  wanted: List<(Few, Bool, Percent)>,
) {
  needs = wanted.first_items(8).map(((ordered, is_exact, gone)) => {
    need = terms.need(ordered, is_exact)
    Need { ..need, shipped: need.most * gone / 100 }
  })

  var shares = needs.map(need => need.shipped)
  for good in needs.sum(need => need.shipped)..=needs.sum(need => need.most) + 1 {
    expect distribute(good, needs) == shares
    give_one_more(edit shares, needs)
  }
}
