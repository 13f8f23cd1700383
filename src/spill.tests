import server/scenarios { TestClient, kill, start }
import ./farms { Farm, open_farm, water_in }
import ./fixtures { lossless }
import ./policy { Policy }
import ./scene { announce, close, log_in, report_spill, set_rules, sign_up, with_server }
import ./water { Entitlements, Percentages, max_volume }

fn holding_at_risk(volume: Int) -> Holding {
  entitlements = Entitlements { high: volume / 2, low: volume - volume / 2 }
  var holding = Holding(entitlements).topped_up(Percentages { high: 100, low: 100 })
  _ = holding.close_season(Policy { ..lossless, at_risk_percent: 100 })
  holding
}

fn losses(at_risk: [Int], volume: Int) -> List<Int> {
  var holdings = at_risk.map(holding_at_risk)
  _ = forfeit(edit holdings, volume)
  holdings.map(holding => Int(holding.spilled))
}

test "a spill is shared in proportion to what's at risk" {
  expect losses([600, 0, 300, 100], 500) == [300, 0, 150, 50]
}

test "each megalitre comes from the smallest (spilled + 1) / stake, and then the oldest account" {
  expect losses([1, 2, 4], 3) == [0, 1, 2]
  expect losses([0, 5, 5, 5], 4) == [0, 2, 1, 1]
}

test "an account that has lost its exact share is passed over" {
  expect losses([1, 1, 1, 1, 6], 5) == [1, 1, 0, 0, 3]
}

test "the closest fractions that stakes can make don't tie" {
  var holdings = [2 * max_volume, 2 * max_volume - 1].map(holding_at_risk)
  for edit holding in holdings { holding.forfeit(holding.at_risk - 2) }
  _ = forfeit(edit holdings, 1)
  expect holdings.map(holding => Int(holding.at_risk)) == [2, 1]
}

test "uneven shares stand, and the other accounts catch up" {
  var holdings = [600, 400].map(holding_at_risk)
  holdings[0].forfeit(100)
  for (volume, expected) in [(50, [100, 50]), (100, [150, 100])] {
    _ = forfeit(edit holdings, volume)
    expect holdings.map(holding => Int(holding.spilled)) == expected
  }
}

test "each of 2,000 accounts is within 1 ML of its exact share after each of 60 spills" {
  set_time_limit(120s)
  stakes = List.filled_by(2_000, at => 1 + at * 37 % 200)
  (total, volume) = (stakes.sum(), 1_407)
  var holdings = stakes.map(holding_at_risk)
  for count in 1..=60 {
    expect forfeit(edit holdings, volume) == volume
    for at, stake in stakes {
      expect (holdings[at].spilled * total - stake * count * volume).abs() < total
    }
  }
}

test "a spill takes no more than is at risk" {
  expect losses([7, 3], 1000) == [7, 3]
  expect losses([0, 0], 1000) == [0, 0]
  expect losses([], 1000).is_empty()
}

test "the largest spill is shared among the largest basin" {
  expect losses(List.filled(10_000, 2 * max_volume), max_volume).all(loss => loss == 100_000)
}

// Runs a scene with the authority and an account for each stake, in a season that starts with all
// of their water at risk.
fn with_stakes(stakes: [Int], play: fn(TestClient, [Farm])) {
  with_server(() => {
    (authority, ann) = (log_in("authority"), sign_up("ann"))
    farms = stakes.map(stake => open_farm(authority, ann, stake))
    set_rules(authority, Policy { ..lossless, at_risk_percent: 100 })
    expect announce(authority, stakes.sum()).status() == 201
    expect close(authority, 1).status() == 201
    play(authority, farms)
  })
}

fn spilled_after(authority: TestClient, farms: [Farm], volume: Int) -> List<Int> {
  expect report_spill(authority, volume).int_at("event.forfeited") == volume
  water_in(farms, "spilled")
}

test "small spills even out over a season, and over a restart" with scenarios {
  with_stakes([600, 400], (authority, farms) => {
    expect List.filled_by(5, _ => spilled_after(authority, farms, 1))
      == [[1, 0], [1, 1], [2, 1], [3, 1], [3, 2]]

    kill()
    start([])
    for _ in 0..95 { _ = spilled_after(authority, farms, 1) }
    expect water_in(farms, "spilled") == [60, 40]
    expect water_in(farms, "at_risk") == [540, 360]
  })
}

test "a tie goes against the older account, and a spill stops at the stakes" with scenarios {
  with_stakes([6, 6, 2], (authority, farms) => {
    expect spilled_after(authority, farms, 10) == [5, 4, 1]
    expect spilled_after(authority, farms, 1) == [5, 5, 1]
    expect report_spill(authority, 10).int_at("event.forfeited") == 3
    expect water_in(farms, "spilled") == [6, 6, 2]
  })
}
