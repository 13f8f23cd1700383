// Rules that would have to read every row, so they're proved for every change and never run.
part of state

// Each of these is true of a new basin, and `State.rules` proves that every change keeps it true.
pub proof fn new_basin_passes_the_audit() {
  claim State {}.allocations_match_percentages()
  claim State {}.orders_add_up() and State {}.dispatches_are_current()
  claim State {}.on_offer_adds_up() and State {}.sold_adds_up() and State {}.bought_adds_up()
}

// Every account's allocation is what its entitlements yield at the announced percentages.
spec fn State.allocations_match_percentages(self) -> Bool {
  every id: Text {
    if @accounts.row(id) is some(account) { account.holding.is_allocated(@announced) }
  }
}

// No water that's been sent is left behind in a closed season, where it couldn't be charged.
spec fn State.dispatches_are_current(self) -> Bool {
  every key: (Text, Text) {
    if @orders.row(key) is some(order) and order.outcome is :dispatched { order.season == @season }
  }
}

// Each account's `on_order` is the total of its open and dispatched orders, and its `delivered` is
// the total of this season's deliveries. Closing a season keeps that true because no order is for a
// later one.
spec fn State.orders_add_up(self) -> Bool {
  (every key: (Text, Text) {
    if @orders.row(key) is some(order) { order.season <= @season }
  })
    and every id: Text {
      on_order = @accounts.row(id)?.holding.on_order else 0
      delivered = @accounts.row(id)?.holding.delivered else 0
      on_order == total_on_order(@orders.entries(), id, @season)
        and delivered == total_delivered(@orders.entries(), id, @season)
    }
}

spec fn total_on_order(orders: [((Text, Text), Order)], id: Text, season: Int) -> Int {
  orders.sum(
    ((key, order)) => if key.0 == id
        and order.season == season
        and order.outcome is :pending | :dispatched {
      order.volume
    } else {
      0
    }
  )
}

spec fn total_delivered(orders: [((Text, Text), Order)], id: Text, season: Int) -> Int {
  orders.sum(
    ((key, order)) => if key.0 == id
        and order.season == season
        and order.outcome is :delivered(volume) {
      volume
    } else {
      0
    }
  )
}

// Closing a season keeps the three totals below true because no sale is for a later one.
spec fn State.has_no_future_sales(self) -> Bool {
  every id: Text {
    if @sales.row(id) is some(sale) { sale.season <= @season }
  }
}

// Each account's `on_offer` is the total of its offered and accepted sales.
spec fn State.on_offer_adds_up(self) -> Bool {
  @has_no_future_sales() and every id: Text {
    (@accounts.row(id)?.holding.on_offer else 0) == total_on_offer(@sales.entries(), id, @season)
  }
}

// Each account's `sold` is the total of this season's approved sales from it.
spec fn State.sold_adds_up(self) -> Bool {
  @has_no_future_sales() and every id: Text {
    (@accounts.row(id)?.holding.sold else 0) == total_sold(@sales.entries(), id, @season)
  }
}

// Each account's `bought` is the total of this season's approved sales to it.
spec fn State.bought_adds_up(self) -> Bool {
  @has_no_future_sales() and every id: Text {
    (@accounts.row(id)?.holding.bought else 0) == total_bought(@sales.entries(), id, @season)
  }
}

spec fn total_on_offer(sales: [(Text, Sale)], id: Text, season: Int) -> Int {
  sales.sum(((_, sale)) => if sale.seller == id { offered_in(sale, season) } else { 0 })
}

spec fn total_sold(sales: [(Text, Sale)], id: Text, season: Int) -> Int {
  sales.sum(((_, sale)) => if sale.seller == id { approved_in(sale, season) } else { 0 })
}

spec fn total_bought(sales: [(Text, Sale)], id: Text, season: Int) -> Int {
  sales.sum(((_, sale)) => if sale.buyer == id { approved_in(sale, season) } else { 0 })
}

spec fn offered_in(sale: Sale, season: Int) -> Int {
  if sale.season == season and sale.stage is :offered | :accepted { sale.volume } else { 0 }
}

spec fn approved_in(sale: Sale, season: Int) -> Int {
  if sale.season == season and sale.stage is :approved(_) { sale.volume } else { 0 }
}

// A change to a sale leaves the accounts with as much water as they had, and leaves alone all else
// that an announcement or a spill goes by.
spec fn sales_only_move_water(before: State, after: State) -> Bool {
  (every id: Text { after.sales.row(id) == before.sales.row(id) })
    or (after.accounts.sum_change(before.accounts, balance_of) == 0 and every id: Text {
      if before.accounts.row(id) is some(was) and after.accounts.row(id) is some(now) {
        now.holding.only_trades(was.holding)
      }
    })
}

spec fn balance_of(account: Account) -> Int { account.holding.balance() }

// Each notice that a change publishes says what that change did to the accounts.
spec fn notices_describe_change(before: State, after: State) -> Bool {
  every id: Text {
    if before.notices.row(id) is none and after.notices.row(id) is some(notice) {
      notice.season == before.season and describes_change(notice.event, before, after)
    }
  }
}

// Whether the event's figures are those of the change from `before` to `after`.
pub spec fn describes_change(event: Event, before: State, after: State) -> Bool {
  match event {
    :rules(policy) => after.policy == policy
    :announcement(announcement) => announcement.is_covered(before, after)
    :spill(spill) => spill.is_shared_fairly(before, after)
    :low_spill_risk(declared) =>
      declared.released == before.holdings().sum(holding => holding.at_risk)
    :closing(closing) => closing.adds_up(before, after)
  }
}

spec fn Announcement.is_covered(self, before: State, after: State) -> Bool {
  policy = before.policy else return false
  holdings = before.holdings()
  held = holdings.sum(holding => holding.balance())
  has_true_figures = @supply == policy.supply(@reading)
    and @announced == after.announced
    and after.accounts.sum_change(before.accounts, Account.allocated) == @credited
    and @unallocated == @supply - held - @credited

  // No whole percent is held back that the season's water would cover.
  water = @supply - held + holdings.sum(holding => holding.allocated)
  high = holdings.sum(holding => holding.entitlements.high)
  low = holdings.sum(holding => holding.entitlements.low)
  holds_none_back = (water <= 0
      or @announced.high == 100
      or high * (@announced.high + 1) > water * 100)
    and (water <= high
      or @announced.low == 100
      or low * (@announced.low + 1) > (water - high) * 100)

  has_true_figures and (@credited <= 0 or held + @credited <= @supply) and holds_none_back
}

// The accounts lose all that they can of the spill, a megalitre at a time. If their losses this
// season were even, they still are.
spec fn Spill.is_shared_fairly(self, before: State, after: State) -> Bool {
  (was, now) = (before.holdings(), after.holdings())
  @forfeited == min(@volume, was.sum(holding => holding.at_risk))
    and fair_shares.is_taken_in_turn(was, now)
    and (not fair_shares.is_even(was) or fair_shares.is_even(now))
}

pub spec fn Closing.adds_up(self, before: State, after: State) -> Bool {
  after.statements.sum_change(before.statements, over_limit_of) == @over_limit
    and after.statements.sum_change(before.statements, evaporated_of) == @evaporated
    and after.statements.sum_change(before.statements, carried_of) == @carried
    and after.statements.sum_change(before.statements, at_risk_of) == @at_risk
}

spec fn over_limit_of(statement: Statement) -> Int { statement.carryover.over_limit }
spec fn evaporated_of(statement: Statement) -> Int { statement.carryover.evaporated }
spec fn carried_of(statement: Statement) -> Int { statement.carryover.carried }
spec fn at_risk_of(statement: Statement) -> Int { statement.carryover.at_risk }
