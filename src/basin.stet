// What the authority does to all of the accounts at once. Each function returns the event to
// publish.
import error
import ./allocation
import ./holding { Holding }
import ./policy { Policy, Reading }
import ./spill
import ./state {
  Account, Announcement, Closing, Event, LowSpillRisk, Spill, State, describes_change,
  is_carried_over,
}
import ./water { Megalitres, Percentages }

fn required_policy(state: State) -> Policy {
  state.policy else fail error.conflict("Set the basin's rules first.", code: "no_rules")
}

fn load_holdings(state: State) -> List<Holding> {
  claim result == state.holdings()

  state.accounts.all().values().map(account => account.holding)
}

// Saves the holdings that have changed since `load_holdings` returned them.
fn save_holdings(edit state: State, holdings: [Holding]) {
  spec was = old state
  spec rows = was.accounts.entries()
  proved require holdings.size == state.accounts.entries().size
  claim identical(state, State { ..was, accounts: state.accounts })
  claim every i in 0..rows.size {
    state.accounts.row(rows[i].0) == Account { ..rows[i].1, holding: holdings[i] }
  }

  claim every id: Text {
    (state.accounts.row(id) is none) == (was.accounts.row(id) is none)
  }

  claim totals_follow(was, state, was.holdings(), holdings)
  claim state.holdings() == holdings

  for position, (id, account) in state.accounts.all().to_list() {
    invariant every i in 0..position {
      state.accounts.row(rows[i].0) == Account { ..rows[i].1, holding: holdings[i] }
    }

    invariant every i in position..rows.size { state.accounts.row(rows[i].0) == rows[i].1 }
    invariant every key: Text {
      (state.accounts.row(key) is none) == (was.accounts.row(key) is none)
    }

    invariant totals_follow(was, state, was.holdings()[..position], holdings[..position])
    invariant state.accounts.entries().size == rows.size
    invariant every i in 0..rows.size { state.accounts.entries()[i].0 == rows[i].0 }

    holding = holdings[position]
    if holding != account.holding { state.accounts.put(id, Account { ..account, holding }) }
  }
}

// The saved accounts' totals have moved by as much as those of `earlier` differ from `later`'s.
spec fn totals_follow(before: State, after: State, earlier: [Holding], later: [Holding]) -> Bool {
  after.accounts.sum_change(before.accounts, Account.allocated)
      == later.sum(holding => holding.allocated) - earlier.sum(holding => holding.allocated)
    and after.accounts.sum_change(before.accounts, Account.spilled)
      == later.sum(holding => holding.spilled) - earlier.sum(holding => holding.spilled)
    and after.accounts.sum_change(before.accounts, Account.at_risk)
      == later.sum(holding => holding.at_risk) - earlier.sum(holding => holding.at_risk)
}

pub fn announce(edit state: State, reading: Reading) -> Event {
  spec was = old state
  claim succeeds
    == (was.policy is not none and any holding in was.holdings() {
      holding.entitlements.high > 0 or holding.entitlements.low > 0
    })

  claim if succeeds { result is :announcement(made) and made.reading == reading }
  claim if succeeds { describes_change(result, was, state) }

  supply = required_policy(state).supply(reading)
  var holdings = load_holdings(state)

  // Any water at all would cover an empty register in full, and fix that for the season.
  if holdings.all(holding => holding.entitlements.total() == 0) {
    fail error.conflict("No account has an entitlement yet.", code: "no_entitlements")
  }

  allocated_before = holdings.sum(holding => holding.allocated)

  // allow(slow-guard): an announcement visits every holding anyway.
  state.announced = allocation.allocate(edit holdings, state.announced, supply)
  save_holdings(edit state, holdings)

  :announcement(Announcement {
    reading,
    supply,
    announced: state.announced,
    credited: holdings.sum(holding => holding.allocated) - allocated_before,
    unallocated: supply - holdings.sum(holding => holding.balance()),
  })
}

pub fn record_spill(edit state: State, volume: Megalitres) -> Event {
  claim result is :spill(recorded) and recorded.volume == volume

  var holdings = load_holdings(state)
  forfeited = spill.forfeit(edit holdings, volume)
  save_holdings(edit state, holdings)
  :spill(Spill { volume, forfeited })
}

pub fn declare_low_spill_risk(edit state: State) -> Event {
  holdings = load_holdings(state)
  save_holdings(edit state, holdings.map(holding => holding.released()))
  :low_spill_risk(LowSpillRisk { released: holdings.sum(holding => holding.at_risk) })
}

// The caller names the season, so that a request that's sent twice can't close two.
pub fn close_season(edit state: State, season: Int) -> Event {
  spec was = old state
  spec rows = was.accounts.entries()
  spec dispatched = was.orders.rows_with(it => it.dispatched, season)
  claim succeeds == (season == was.season and was.policy is not none and dispatched.size() == 0)
  claim if succeeds { state.season == season + 1 and result is :closing(_) }
  claim if succeeds {
    every id: Text {
      if was.accounts.row(id) is none {
        state.accounts.row(id) is none
      } else {
        is_closed(was, state, id)
      }
    }
  }

  claim if succeeds { only_adds_statements(was, state) }
  claim if succeeds { describes_change(result, was, state) }

  if season != state.season {
    fail error.conflict("The current season is {state.season}.", code: "wrong_season")
  }

  policy = required_policy(state)
  if state.orders.count_by(it => it.dispatched, season) > 0 {
    fail error.conflict(
      "Record the delivery of every dispatched order first.",
      code: "deliveries_outstanding",
    )
  }

  var totals = Closing { over_limit: 0, evaporated: 0, carried: 0, at_risk: 0 }
  for position, (id, account) in state.accounts.all().to_list() {
    invariant every i in 0..position { is_closed(was, state, rows[i].0) }
    invariant every i in position..rows.size { state.accounts.row(rows[i].0) == rows[i].1 }
    invariant every key: Text {
      (state.accounts.row(key) is none) == (was.accounts.row(key) is none)
    }

    invariant only_adds_statements(was, state)
    invariant totals.adds_up(was, state)

    var holding = account.holding
    statement = holding.close_season(policy)
    state.accounts.put(id, Account { ..account, holding })
    state.statements.insert((id, season), statement)

    totals.over_limit += statement.carryover.over_limit
    totals.evaporated += statement.carryover.evaporated
    totals.carried += statement.carryover.carried
    totals.at_risk += statement.carryover.at_risk
  }

  state.season += 1
  state.announced = Percentages {}
  :closing(totals)
}

spec fn is_closed(before: State, after: State, id: Str) -> Bool {
  before.accounts.row(id) is some(earlier)
    and after.accounts.row(id) is some(later)
    and later == Account { ..earlier, holding: later.holding }
    and later.holding.allocated == 0
    and is_carried_over(before, after, id)
}

spec fn only_adds_statements(before: State, after: State) -> Bool {
  every key: (Text, Int) {
    after.statements.row(key) == before.statements.row(key)
      or (before.statements.row(key) is none
        and key.1 == before.season
        and before.accounts.row(key.0) is not none)
  }
}
