import ./water { Entitlements }

// Announces each supply in turn, and returns the two percentages and each holding's balance.
fn outcome(volumes: [(Int, Int)], supplies: [Int]) -> (Int, Int, List<Int>) {
  var holdings = volumes.map(((high, low)) => Holding(Entitlements { high, low }))
  var announced = Percentages {}
  for supply in supplies { announced = allocate(edit holdings, announced, supply) }
  (announced.high, announced.low, holdings.map(holding => holding.balance()))
}

test "low reliability gets only what's left once high reliability is full" {
  volumes = [(1000, 0), (0, 500)]
  expect outcome(volumes, [400]) == (40, 0, [400, 0])
  expect outcome(volumes, [999]) == (99, 0, [990, 0])
  expect outcome(volumes, [1000]) == (100, 0, [1000, 0])
  expect outcome(volumes, [1100]) == (100, 20, [1000, 100])
  expect outcome(volumes, [9000]) == (100, 100, [1000, 500])
}

test "a later announcement tops up, and a smaller supply takes nothing back" {
  expect outcome([(1000, 500)], [400, 400]) == (40, 0, [400])
  expect outcome([(1000, 500)], [400, 700]) == (70, 0, [700])
  expect outcome([(1000, 500)], [1100, -50]) == (100, 20, [1100])
}

test "an empty dam announces nothing, even where rounding would make a percentage free" {
  expect outcome([(3, 0), (3, 0)], [0]) == (0, 0, [0, 0])
  expect outcome([(0, 10)], [0]) == (0, 0, [0])
  expect outcome([(3, 0), (3, 0)], [3]) == (50, 0, [1, 1])
}

test "low reliability is served if nobody holds high" {
  expect outcome([(0, 200)], [50]) == (100, 25, [50])
}
