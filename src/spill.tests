import server/scenarios { TestClient, kill, start }
import ./fixtures { lossless }
import ./policy { Policy }
import ./scene { announce, log_in, open_account, report_spill, set_rules, sign_up, with_server }
import ./water { Entitlements, Percentages, max_volume }

fn holding_at_risk(volume: Int) -> Holding {
  entitlements = Entitlements { high: volume / 2, low: volume - volume / 2 }
  var holding = Holding(entitlements).topped_up(Percentages { high: 100, low: 100 })
  _ = holding.close_season(Policy { ..lossless, at_risk_percent: 100 })
  holding
}

fn losses(at_risk: [Int], volume: Int) -> List<Int> {
  var holdings = at_risk.map(holding_at_risk)
  _ = forfeit(edit holdings, volume)
  holdings.map(holding => Int(holding.spilled))
}

test "a spill is shared in proportion to what's at risk" {
  expect losses([600, 0, 300, 100], 500) == [300, 0, 150, 50]
}

test "the units that are left go to the largest remainders, and then to the oldest account" {
  expect losses([1, 2, 4], 3) == [0, 1, 2]
  expect losses([0, 5, 5, 5], 4) == [0, 2, 1, 1]
}

test "a spill takes no more than is at risk" {
  expect losses([7, 3], 1000) == [7, 3]
  expect losses([0, 0], 1000) == [0, 0]
  expect losses([], 1000).is_empty()
}

test "the largest spill is shared among the largest basin" {
  expect losses(List.filled(10_000, 2 * max_volume), max_volume).all(loss => loss == 100_000)
}

// Opens an account for each stake, starts a season with all of it at risk, and returns the
// authority.
fn basin_with_stakes(stakes: [Int]) -> TestClient {
  (authority, _) = (log_in("authority"), sign_up("ann"))
  for stake in stakes { _ = open_account(authority, "ann", stake) }
  set_rules(authority, Policy { ..lossless, at_risk_percent: 100 })
  expect announce(authority, stakes.sum()).status() == 201
  expect authority.post("/seasons/1/close", "").status() == 201
  authority
}

fn of_each_account(authority: TestClient, figure: Str) -> List<Int> {
  listed = authority.get("/accounts")
  List.filled_by(
    listed.int_at("accounts.size"),
    at => listed.int_at("accounts.{at}.water.{figure}"),
  )
}

fn spilled_after(authority: TestClient, volume: Int) -> List<Int> {
  expect report_spill(authority, volume).int_at("event.forfeited") == volume
  of_each_account(authority, "spilled")
}

test "small spills even out over a season, and over a restart" with scenarios {
  with_server(() => {
    authority = basin_with_stakes([600, 400])
    expect List.filled_by(5, _ => spilled_after(authority, 1))
      == [[1, 0], [1, 1], [2, 1], [3, 1], [3, 2]]

    kill()
    start([])
    for _ in 0..95 { _ = spilled_after(authority, 1) }
    expect of_each_account(authority, "spilled") == [60, 40]
    expect of_each_account(authority, "at_risk") == [540, 360]
  })
}

test "a tie goes against the older account, and a spill stops at the stakes" with scenarios {
  with_server(() => {
    authority = basin_with_stakes([6, 6, 2])
    expect spilled_after(authority, 10) == [5, 4, 1]
    expect spilled_after(authority, 1) == [5, 5, 1]
    expect report_spill(authority, 10).int_at("event.forfeited") == 3
    expect of_each_account(authority, "spilled") == [6, 6, 2]
  })
}
