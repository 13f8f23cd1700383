import ./fixtures { lossless }

const policy = Policy { ..lossless, reserve: 200, loss_percent: 10 }

test "the supply is storage and inflows, less the reserve and then losses, rounded down" {
  expect policy.supply(Reading { storage: 900, inflows: 300 }) == 900
  expect policy.supply(Reading { storage: 215, inflows: 0 }) == 13
  expect policy.supply(Reading { storage: 100, inflows: 50 }) == 0
}
