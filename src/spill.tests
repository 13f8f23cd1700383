import ./fixtures { lossless }
import ./policy { Policy }
import ./water { Entitlements, Percentages, max_volume }

fn holding_at_risk(volume: Int) -> Holding {
  entitlements = Entitlements { high: volume / 2, low: volume - volume / 2 }
  var holding = Holding(entitlements).topped_up(Percentages { high: 100, low: 100 })
  _ = holding.close_season(Policy { ..lossless, at_risk_percent: 100 })
  holding
}

fn losses(at_risk: [Int], volume: Int) -> List<Int> {
  var holdings = at_risk.map(holding_at_risk)
  _ = forfeit(edit holdings, volume)
  holdings.map(holding => Int(holding.spilled))
}

test "a spill is shared in proportion to what's at risk" {
  expect losses([600, 0, 300, 100], 500) == [300, 0, 150, 50]
}

test "the units that are left go to the largest remainders, and then to the oldest account" {
  expect losses([1, 2, 4], 3) == [0, 1, 2]
  expect losses([0, 5, 5, 5], 4) == [0, 2, 1, 1]
}

test "a spill takes no more than is at risk" {
  expect losses([7, 3], 1000) == [7, 3]
  expect losses([0, 0], 1000) == [0, 0]
  expect losses([], 1000).is_empty()
}

test "the largest spill is shared among the largest basin" {
  expect losses(List.filled(10_000, 2 * max_volume), max_volume).all(loss => loss == 100_000)
}
