// The rules that every change to the stored data has to pass. Each is tested as a change is saved,
// and its `proved require` proves it for every route, including any added later.
part of state

pub State is saved_state.Stored {
  keeps_members = true

  fn rules(before: State, after: State, edit tx: Tx) {
    // A new table won't compile until it's listed here.
    State {
      policy: _,
      season: _,
      announced: _,
      notices: _,
      accounts: _,
      orders: _,
      sales: _,
      statements: _,
    } = after

    by_authority = tx.role >= authority_role

    kept_owners = tx.keeps_rule(
      "the authority opens an account, and it stays with its owner",
      owners_stay(before, after, by_authority),
    )
    proved require kept_owners

    kept_brokers = tx.keeps_rule(
      "only an account's owner chooses its brokers",
      owners_appoint(before, after, tx.user_id),
    )
    proved require kept_brokers

    kept_orders = tx.keeps_rule(
      "the owner places and cancels orders, and the authority dispatches and delivers",
      owners_order(before, after, tx.user_id, by_authority),
    )
    proved require kept_orders

    kept_sales = tx.keeps_rule(
      "the owners agree a sale, and the authority decides it",
      owners_sell(before, after, tx.user_id, by_authority),
    )
    proved require kept_sales

    kept_basin = tx.keeps_rule(
      "only the authority runs the basin",
      by_authority or basin_is_untouched(before, after),
    )
    proved require kept_basin

    kept_entitlements = tx.keeps_rule(
      "only the authority sets entitlements, which wait once water is announced",
      entitlements_wait(before, after, by_authority),
    )
    proved require kept_entitlements

    kept_history = tx.keeps_rule("history is never rewritten", history_is_fixed(before, after))
    proved require kept_history

    kept_deliveries =
      tx.keeps_rule("delivered water is never taken back", deliveries_are_final(before, after))
    proved require kept_deliveries

    kept_as_ordered = tx.keeps_rule(
      "an order starts open and keeps its terms, and no more is delivered",
      orders_keep_their_terms(before, after),
    )
    proved require kept_as_ordered

    kept_dispatches = tx.keeps_rule(
      "only its delivery ends a dispatched order",
      dispatches_end_in_delivery(before, after),
    )
    proved require kept_dispatches

    kept_as_offered = tx.keeps_rule(
      "a sale starts as an offer, keeps its terms and skips no step",
      sales_keep_their_terms(before, after),
    )
    proved require kept_as_offered

    kept_transfers = tx.keeps_rule(
      "a change to a sale moves just the water that it approves or reverses",
      not changes_a_sale(before, after) or transfers_follow_approvals(before, after),
    )
    proved require kept_transfers

    kept_usable = tx.keeps_rule(
      "within a season, usable water leaves only by delivery, or in a change to a sale",
      usable_water_is_safe(before, after),
    )
    proved require kept_usable

    kept_at_risk = tx.keeps_rule(
      "within a season, at-risk water leaves only as a spill's or a release's notice says",
      at_risk_water_is_accounted_for(before, after),
    )
    proved require kept_at_risk

    kept_carryover = tx.keeps_rule(
      "a season starts with what the last one's statements carry over",
      carryover_follows_statements(before, after),
    )
    proved require kept_carryover

    // `keeps_rule` would need this proved from any rows at all. It only holds if the accounts
    // already matched the percentages, so it's guarded here, and proved on that condition below.
    is_as_announced = yields_as_announced(before, after)
    tx.guard_rule("every entitlement yields what's announced", is_as_announced)

    kept_credits = tx.keeps_rule(
      "within a season, allocations only rise, and as an announcement's notice says",
      allocations_are_announced(before, after),
    )
    proved require kept_credits

    // These proofs need to know about the rows that a change doesn't read.
    if not tx.skips_proof {
      proved require if before.allocations_match_percentages() {
        is_as_announced and after.allocations_match_percentages()
      }

      proved require if before.orders_add_up() { after.orders_add_up() }
      proved require if before.dispatches_are_current() { after.dispatches_are_current() }
      proved require if before.on_offer_adds_up() { after.on_offer_adds_up() }
      proved require if before.sold_adds_up() { after.sold_adds_up() }
      proved require if before.bought_adds_up() { after.bought_adds_up() }
      proved require sales_only_move_water(before, after)
      proved require notices_describe_change(before, after)
    }
  }
}

// ## Who may do what

fn owners_stay(before: State, after: State, by_authority: Bool) -> Bool {
  after.accounts.all_changes(before.accounts, (_, was, now) => match (was, now) {
    (none, _) => by_authority
    (some(_), none) => false
    (some(earlier), some(later)) => later.owner == earlier.owner
  })
}

fn owners_appoint(before: State, after: State, user_id: Str) -> Bool {
  after.accounts.all_changes(before.accounts, (_, was, now) => {
    later = now else return true
    later.owner.id == user_id or later.brokers == (was?.brokers else [])
  })
}

fn owners_order(before: State, after: State, user_id: Str, by_authority: Bool) -> Bool {
  after.orders.all_changes(before.orders, ((id, _), _, now) => {
    if now?.outcome is some(:dispatched | :delivered(_)) { return by_authority }
    after.accounts.get(id) is some(account) and account.owner.id == user_id
  })
}

fn owners_sell(before: State, after: State, user_id: Str, by_authority: Bool) -> Bool {
  after.sales.all_changes(before.sales, (_, _, now) => {
    sale = now else return true
    is_seller = after.accounts.get(sale.seller) is some(seller) and seller.owner.id == user_id
    is_buyer = after.accounts.get(sale.buyer) is some(buyer) and buyer.owner.id == user_id
    match sale.stage {
      :offered => is_seller
      :accepted => is_buyer
      :canceled => is_seller or is_buyer
      :approved(_) | :refused | :reversed => by_authority
    }
  })
}

fn basin_is_untouched(before: State, after: State) -> Bool {
  after.policy == before.policy
    and after.season == before.season
    and after.announced == before.announced
    and after.notices.all_changes(before.notices, (_, _, _) => false)
    and after.statements.all_changes(before.statements, (_, _, _) => false)
}

fn entitlements_wait(before: State, after: State, by_authority: Bool) -> Bool {
  may_take_effect = before.announced == Percentages {} or after.season != before.season
  after.accounts.all_changes(before.accounts, (_, was, now) => {
    later = now?.holding else return true
    earlier = was?.holding else Holding(Entitlements { high: 0, low: 0 })
    (later.next_entitlements == earlier.next_entitlements or by_authority)
      and (later.entitlements == earlier.entitlements or (by_authority and may_take_effect))
  })
}

// ## What may happen to water

fn history_is_fixed(before: State, after: State) -> Bool {
  after.notices.all_old_rows(before.notices, _ => false)
    and after.statements.all_old_rows(before.statements, _ => false)
}

fn deliveries_are_final(before: State, after: State) -> Bool {
  after.orders.all_old_rows(before.orders, order => order.awaits_delivery(before.season))
    and after.accounts.all_changes(before.accounts, (id, was, now) => {
      (some(earlier), some(later)) = (was, now) else return true
      if after.season == before.season {
        return later.holding.delivered >= earlier.holding.delivered
      }

      after.statements.get((id, before.season))?.delivered == earlier.holding.delivered
    })
}

// Otherwise the authority could take anyone's water, by recording a delivery that they never
// ordered.
fn orders_keep_their_terms(before: State, after: State) -> Bool {
  after.orders.all_changes(before.orders, (_, was, now) => {
    later = now else return false
    earlier = was else return later.is_open(after.season)
    later == Order { ..earlier, outcome: later.outcome } and later.delivered() <= earlier.volume
  })
}

// Its water has left the dam, so if it were canceled or lapsed, that could never be charged.
fn dispatches_end_in_delivery(before: State, after: State) -> Bool {
  none_lapse =
    after.season == before.season or after.orders.count_by(it => it.dispatched, before.season) == 0
  none_lapse and after.orders.all_changes(before.orders, (_, was, now) => {
    was?.outcome is not some(:dispatched) or now?.outcome is some(:dispatched | :delivered(_))
  })
}

fn sales_keep_their_terms(before: State, after: State) -> Bool {
  after.sales.all_changes(before.sales, (_, was, now) => {
    later = now else return false
    if later.season != before.season or later.season != after.season { return false }

    earlier = was else return later.stage is :offered
    later == Sale { ..earlier, stage: later.stage } and match later.stage {
      :offered => false
      :accepted | :canceled => earlier.stage is :offered
      :approved(_) => earlier.stage is :accepted
      :refused => earlier.stage is :offered | :accepted
      :reversed => earlier.stage is :approved(_)
    }
  })
}

fn changes_a_sale(before: State, after: State) -> Bool {
  not after.sales.all_changes(before.sales, (_, _, _) => false)
}

// This takes two passes over the changed accounts, which would make an announcement a fifth slower.
// So it's only for a change to a sale, and `usable_water_is_safe` lets no other change trade water.
fn transfers_follow_approvals(before: State, after: State) -> Bool {
  sellers_give = after.sales.totals_match(
    before.sales,
    key: sale => sale.seller,
    amount: sale => sale.transferred(),
    totals: after.accounts,
    totals_before: before.accounts,
    total: account => account.holding.sold,
  )
  sellers_give
    and after.sales.totals_match(
      before.sales,
      key: sale => sale.buyer,
      amount: sale => sale.transferred(),
      totals: after.accounts,
      totals_before: before.accounts,
      total: account => account.holding.bought,
    )
}

fn usable_water_is_safe(before: State, after: State) -> Bool {
  if after.season != before.season { return true }

  may_trade = changes_a_sale(before, after)
  after.accounts.all_changes(before.accounts, (_, was, now) => {
    later = now?.holding else return true
    earlier = was?.holding else return later.sold == 0 and later.bought == 0
    (sold, bought) = (later.sold - earlier.sold, later.bought - earlier.bought)
    (may_trade or (sold == 0 and bought == 0))
      and later.usable() + later.delivered + sold >= earlier.usable() + earlier.delivered + bought
  })
}

// If nothing is released, the totals can only agree when each account's at-risk water falls by just
// what it forfeits.
fn at_risk_water_is_accounted_for(before: State, after: State) -> Bool {
  if after.season != before.season { return true }

  only_at_risk_spills = after.accounts.all_changes(before.accounts, (_, was, now) => {
    later = now?.holding else return true
    earlier = was?.holding else return later.carried_in == 0
    later.carried_in == earlier.carried_in
      and 0 <= later.spilled - earlier.spilled <= earlier.at_risk - later.at_risk
  })

  forfeited = after.notices.total_change(before.notices, Notice.forfeited)
  released = after.notices.total_change(before.notices, Notice.released)
  spilled = after.accounts.total_change(before.accounts, Account.spilled)
  at_risk = after.accounts.total_change(before.accounts, Account.at_risk)
  only_at_risk_spills and spilled == forfeited and at_risk + forfeited + released == 0
}

fn allocations_are_announced(before: State, after: State) -> Bool {
  if after.season != before.season { return true }

  credited = after.notices.total_change(before.notices, Notice.credited)
  after.accounts.total_change(before.accounts, Account.allocated) == credited
    and after.announced.high >= before.announced.high
    and after.announced.low >= before.announced.low
}

fn Notice.credited(self) -> Int {
  if @event is :announcement(announcement) { announcement.credited } else { 0 }
}

fn Notice.forfeited(self) -> Int {
  if @event is :spill(spill) { spill.forfeited } else { 0 }
}

fn Notice.released(self) -> Int {
  if @event is :low_spill_risk(declared) { declared.released } else { 0 }
}

fn carryover_follows_statements(before: State, after: State) -> Bool {
  is_closing = after.season != before.season
  only_of_this_close = after.statements.all_changes(before.statements, ((id, season), _, _) => {
    is_closing and season == before.season and before.accounts.has(id)
  })

  if not is_closing { return only_of_this_close }

  only_of_this_close
    and after.season == before.season + 1
    and after.announced == Percentages {}
    and all_are_carried_over(before, after)
}

// This visits every account, since one that a close leaves unchanged may have been missed.
fn all_are_carried_over(before: State, after: State) -> Bool {
  claim if every id: Text {
    after.accounts.row(id) is none or is_carried_over(before, after, id)
  } {
    result
  }

  after.accounts.all().keys().all(id => is_carried_over(before, after, id))
}

pub fn is_carried_over(before: State, after: State, id: Str) -> Bool {
  policy = before.policy else return false
  earlier = before.accounts.get(id)?.holding else return false
  later = after.accounts.get(id)?.holding else return false
  statement = after.statements.get((id, before.season)) else return false
  Carryover { over_limit, evaporated, carried, at_risk } = statement.carryover

  is_true_record = statement.carried_in == earlier.carried_in
    and statement.allocated == earlier.allocated
    and statement.bought == earlier.bought
    and statement.sold == earlier.sold
    and statement.delivered == earlier.delivered
    and statement.spilled == earlier.spilled
    and over_limit + evaporated + carried == earlier.balance()
    and statement.carryover
      == carryover.carry(earlier.balance(), earlier.entitlements, earlier.next_entitlements, policy)

  is_true_record
    and later.carried_in == carried
    and later.balance() == carried
    and later.at_risk == at_risk
    and later.on_order == 0
    and later.on_offer == 0
    and later.bought == 0
    and later.sold == 0
    and later.entitlements == earlier.next_entitlements
}

fn yields_as_announced(before: State, after: State) -> Bool {
  after.accounts.all_new_values(
    before.accounts,
    account => account.holding,
    holding => holding.is_allocated(after.announced),
  ) and (after.announced == before.announced or after.all_are_allocated())
}

fn State.all_are_allocated(self) -> Bool {
  claim if @allocations_match_percentages() { result }

  @accounts.all().values().all(account => account.holding.is_allocated(@announced))
}
