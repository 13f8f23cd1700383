import ./fixtures { half_at_risk, lossless }

// Returns what's over the limit, what evaporates and what's carried.
fn split(unused: Int, high: Int, low: Int, carryover_limit_percent: Int) -> (Int, Int, Int) {
  policy = Policy { ..lossless, carryover_limit_percent, evaporation_percent: 5 }
  entitlements = Entitlements { high, low }
  carryover = carry(unused, entitlements, entitlements, policy)
  (carryover.over_limit, carryover.evaporated, carryover.carried)
}

test "unused water carries over, less evaporation, which is rounded up" {
  expect split(400, 1000, 0, 100) == (0, 20, 380)
  expect split(21, 1000, 0, 100) == (0, 2, 19)
  expect split(0, 1000, 0, 100) == (0, 0, 0)
}

test "the limit counts both classes, and applies before evaporation" {
  expect split(1000, 1000, 200, 50) == (400, 30, 570)
  expect split(300, 0, 0, 100) == (300, 0, 0)
}

test "an entitlement that's changing class counts toward the limit only once" {
  (in_force, next) = (Entitlements { high: 100, low: 0 }, Entitlements { high: 0, low: 100 })
  expect carry(500, in_force, next, lossless).carried == 100
}

test "what's at risk is a share of what's left after evaporation, rounded down" {
  policy = Policy { ..half_at_risk, evaporation_percent: 5 }
  entitlements = Entitlements { high: 100, low: 0 }
  expect carry(100, entitlements, entitlements, policy).at_risk == 47
}
