// These tests break each rule in `State.rules` on purpose. The routes never do, so nothing else
// would notice if a rule were weakened or removed.

import ./basin
import ./fixtures { lossless }
import ./water { Entitlements }

// ## Setting up

const half = Percentages { high: 50 }

fn person(name: Str) -> Person { Person { id: name, name } }

fn new_account(owner: Str) -> Account {
  Account {
    name: "Farm",
    owner: person(owner),
    holding: Holding(Entitlements { high: 100, low: 0 }).topped_up(half),
  }
}

// A basin in which Ann has an account, with one open order and one that has been delivered.
fn first_season() -> State {
  var state = State { policy: lossless, announced: half }
  state.notices.insert("first", Notice { season: 1, at: Moment.epoch(), event: :rules(lossless) })

  state.accounts.insert("farm", new_account("ann"))
  state.edit_farm(farm => {
    expect farm.holding.order(20)
    farm.holding.settle_order(10, 10)
  })

  state.put_statement(0)
  state.put_order("open", :pending)
  state.put_order("done", :delivered(10))
  state
}

// Ann's and Bo's accounts have each carried in 50 ML, of which 20 ML is at risk.
fn second_season() -> State {
  var state = State { policy: Policy { ..lossless, at_risk_percent: 40 }, announced: half }
  state.accounts.insert("farm", new_account("ann"))
  state.accounts.insert("paddock", new_account("bo"))
  _ = state.close()
  state
}

fn State.edit_farm(edit self, change: fn(edit Account)) { expect @accounts.update("farm", change) }

fn State.put_order(edit self, id: Str, outcome: Outcome) {
  @orders.put(("farm", id), Order { season: 1, placed_at: Moment.epoch(), volume: 10, outcome })
}

fn State.put_statement(edit self, season: Int) {
  var holding = new_account("ann").holding
  @statements.put(("farm", season), holding.close_season(lossless))
}

fn State.publish(edit self, event: Event) {
  @notices.insert("new", Notice { season: @season, at: Moment.epoch(), event })
}

fn State.announce(edit self, storage: Int) {
  event = basin.announce(edit self, Reading { storage, inflows: 0 }) catch e { panic("{e}") }
  @publish(event)
}

fn State.close(edit self) -> Event {
  basin.close_season(edit self, @season) catch e { panic("{e}") }
}

fn State.forfeit(edit self, volume: Int) { @edit_farm(farm => farm.holding.forfeit(volume)) }

// A holding that has carried in `volume`, with `at_risk_percent` of it at risk.
fn carrying(volume: Int, at_risk_percent: Int) -> Holding {
  var holding = new_account("ann").holding.topped_up(Percentages { high: 100 })
  expect holding.order(100 - volume)
  holding.settle_order(100 - volume, 100 - volume)
  _ = holding.close_season(Policy { ..lossless, at_risk_percent })
  holding
}

// Returns the name of the first rule that `user` would break by making this edit.
fn broken_rule(before: State, user: Str, make_edit: fn(edit State)) -> Text? {
  role = if user == "authority" { authority_role } else { 0 }
  var after = copy before, tx = saved_state.fake_tx(user, Moment.epoch(), role)
  make_edit(edit after)
  saved_state.run_rules(before, after, edit tx)
  tx.broken_rule.map(refusal => "{refusal}")
}

// Returns whether the rules let `user` make this edit in the first season. If they don't, it has to
// be `rule` that refuses it, so that one rule can't cover for another.
fn is_allowed(rule: Str, user: Str, make_edit: fn(edit State)) -> Bool {
  is_allowed_in(first_season(), rule, user, make_edit)
}

fn is_allowed_in(before: State, rule: Str, user: Str, make_edit: fn(edit State)) -> Bool {
  broken = broken_rule(before, user, make_edit) else return true
  expect broken.contains(rule)
  false
}

// ## Accounts and the basin

test "the authority opens an account, and it stays with its owner" {
  rule = "the authority opens an account, and it stays with its owner"
  unallocated = Account { ..new_account("bo"), holding: Holding(Entitlements { high: 0, low: 0 }) }
  expect is_allowed(rule, "authority", state => state.accounts.insert("new", unallocated))
  expect not is_allowed(rule, "bo", state => state.accounts.insert("new", unallocated))
  expect not is_allowed(rule, "authority", state => state.accounts.remove("farm"))
  expect not is_allowed(
    rule,
    "authority",
    state => state.edit_farm(farm => farm.owner = person("bo")),
  )
}

test "only an account's owner chooses its brokers" {
  rule = "only an account's owner chooses its brokers"
  for user in ["ann", "bo", "authority"] {
    allowed =
      is_allowed(rule, user, state => state.edit_farm(farm => farm.brokers.push(person("bo"))))
    expect allowed == (user == "ann")
  }
}

test "only the authority runs the basin" {
  rule = "only the authority runs the basin"
  expect not is_allowed(rule, "ann", state => state.put_statement(1))
  expect is_allowed(rule, "authority", state => state.announce(80))
  expect not is_allowed(rule, "ann", state => state.announce(80))
  expect not is_allowed(rule, "ann", state => state.policy = none)
}

test "only the authority sets entitlements, which wait once water is announced" {
  rule = "only the authority sets entitlements"
  more = Entitlements { high: 100, low: 7 }
  user = each("ann", "authority")
  for before in [first_season(), second_season()] {
    allowed = is_allowed_in(before, rule, user, state => {
      state.edit_farm(farm => farm.holding.set_entitlements(more, before.announced))
    })

    expect allowed == (user == "authority")
  }

  expect not is_allowed(rule, "authority", state => state.accounts.insert("new", new_account("bo")))
}

test "history is never rewritten" {
  rule = "history is never rewritten"
  expect not is_allowed(rule, "authority", state => state.notices.remove("first"))
  expect not is_allowed(rule, "authority", state => state.statements.remove(("farm", 0)))
}

// ## Orders

test "the owner places and cancels orders, and the authority dispatches and delivers" {
  rule = "the owner places and cancels orders, and the authority dispatches and delivers"
  for user in ["ann", "bo", "authority"] {
    expect is_allowed(rule, user, state => state.put_order("new", :pending)) == (user == "ann")
    expect is_allowed(rule, user, state => state.put_order("open", :canceled)) == (user == "ann")
    expect is_allowed(rule, user, state => state.put_order("open", :dispatched))
      == (user == "authority")
    expect is_allowed(rule, user, state => state.put_order("open", :delivered(0)))
      == (user == "authority")
  }
}

test "delivered water is never taken back" {
  rule = "delivered water is never taken back"
  expect not is_allowed(rule, "ann", state => state.put_order("done", :canceled))
  expect not is_allowed(rule, "ann", state => state.orders.remove(("farm", "done")))
  expect not is_allowed(rule, "authority", state => state.put_order("done", :delivered(9)))

  undelivered = new_account("ann").holding
  expect not is_allowed(
    rule,
    "authority",
    state => state.edit_farm(farm => farm.holding = undelivered),
  )
}

test "a closed season's deliveries stay on its statement" {
  rule = "delivered water is never taken back"
  keeps_statement = each(true, false)
  allowed = is_allowed(rule, "authority", state => {
    _ = basin.close_season(edit state, 1) catch e { panic("{e}") }
    if not keeps_statement { state.put_statement(1) }
  })

  expect allowed == keeps_statement
}

test "nothing is delivered that the owner didn't order" {
  rule = "an order starts open and keeps its terms"
  expect is_allowed(rule, "authority", state => state.put_order("open", :delivered(10)))
  expect not is_allowed(rule, "authority", state => state.put_order("open", :delivered(11)))
  expect not is_allowed(rule, "authority", state => state.put_order("new", :delivered(10)))

  larger = Order { season: 1, placed_at: Moment.epoch(), volume: 11, outcome: :delivered(10) }
  expect not is_allowed(rule, "authority", state => state.orders.put(("farm", "open"), larger))
}

test "an order is placed in the current season, and is never removed" {
  rule = "an order starts open and keeps its terms"
  order = Order { season: each(0, 1, 2), placed_at: Moment.epoch(), volume: 10 }
  allowed = is_allowed(rule, "ann", state => state.orders.put(("farm", "new"), order))
  expect allowed == (order.season == 1)
  expect not is_allowed(rule, "ann", state => state.orders.remove(("farm", "open")))
}

test "only its delivery ends a dispatched order" {
  rule = "only its delivery ends a dispatched order"
  var before = first_season()
  before.put_order("open", :dispatched)
  expect is_allowed_in(before, rule, "authority", state => state.put_order("open", :delivered(0)))
  expect not is_allowed_in(before, rule, "ann", state => state.put_order("open", :canceled))
  expect not is_allowed_in(before, rule, "ann", state => state.put_order("open", :pending))
  expect not is_allowed_in(before, rule, "authority", state => state.season += 1)
}

// ## Sales

const ten_to_bo = Sale {
  seller: "farm",
  buyer: "paddock",
  season: 2,
  offered_at: Moment.epoch(),
  volume: 10,
  price: 150,
}

// Saves a sale from Ann to Bo at this stage, with their water as it should then be.
fn State.put_sale(edit self, stage: Stage, terms: Sale = ten_to_bo) {
  var seller = second_season().party("farm"), buyer = second_season().party("paddock")
  if stage is :offered | :accepted | :approved(_) { expect seller.holding.offer(terms.volume) }
  if stage is :approved(_) {
    expect seller.holding.sell_to(edit buyer.holding, terms.volume)
  }

  @accounts.put("farm", seller)
  @accounts.put("paddock", buyer)
  @sales.put("sale", Sale { ..terms, stage })
}

// The second season, with that sale if it has a stage.
fn with_sale(stage: Stage?, terms: Sale = ten_to_bo) -> State {
  var state = second_season()
  if stage is some(reached) { state.put_sale(reached, terms) }
  state
}

const approved: Stage = :approved(Approval { id: "approval", at: Moment.epoch() })
const stages: List<Stage> = [:offered, :accepted, :canceled, :refused, approved, :reversed]

// Each step that a sale can take, and who may take it.
const steps: List<(Stage?, Stage, List<Text>)> = [
  (none, :offered, ["ann"]),
  (some(:offered), :accepted, ["bo"]),
  (some(:offered), :canceled, ["ann", "bo"]),
  (some(:offered), :refused, ["authority"]),
  (some(:accepted), :refused, ["authority"]),
  (some(:accepted), approved, ["authority"]),
  (some(approved), :reversed, ["authority"]),
]

test "the owners agree a sale, and the authority decides it" {
  rule = "the owners agree a sale, and the authority decides it"
  user: Text = each("ann", "bo", "cy", "authority")
  for (from, to, users) in steps {
    expect is_allowed_in(with_sale(from), rule, user, state => state.put_sale(to))
      == users.has(user)
  }
}

const terms_rule = "a sale starts as an offer, keeps its terms and skips no step"

test "a sale takes no other step" {
  from = stages.get(each(0..=stages.size))
  for (_, to, users) in steps {
    allowed = is_allowed_in(with_sale(from), terms_rule, users[0], state => state.put_sale(to))
    expect allowed == (from == to or steps.any(step => step.0 == from and step.1 == to))
  }
}

test "a sale keeps its terms, is never removed, and only changes in its own season" {
  offered = with_sale(some(:offered))
  for terms in [Sale { ..ten_to_bo, volume: 11 }, Sale { ..ten_to_bo, price: 149 }] {
    expect not is_allowed_in(offered, terms_rule, "bo", state => state.put_sale(:accepted, terms))
  }

  expect not is_allowed_in(offered, terms_rule, "ann", state => state.sales.remove("sale"))

  lapsed = Sale { ..ten_to_bo, season: 1 }
  expect not is_allowed_in(
    with_sale(some(:offered), lapsed),
    terms_rule,
    "bo",
    state => state.put_sale(:accepted, lapsed),
  )
}

test "water is sold and bought just as a sale is approved or reversed" {
  (from, to) = each((Stage.accepted, approved), (approved, Stage.reversed))
  (decides, debits, credits) = (each(true, false), each(true, false), each(true, false))
  rule = if decides {
    "just the water that it approves or reverses"
  } else {
    "in a change to a sale"
  }

  done = with_sale(some(to))
  allowed = is_allowed_in(with_sale(some(from)), rule, "authority", state => {
    if decides { state.sales.put("sale", Sale { ..ten_to_bo, stage: to }) }

    if debits { state.accounts.put("farm", done.party("farm")) }
    if credits { state.accounts.put("paddock", done.party("paddock")) }
  })

  expect allowed == (decides == debits and decides == credits)
}

// ## Allocations

test "every entitlement yields what's announced" {
  rule = "every entitlement yields what's announced"
  more = Percentages { high: 80 }
  expect not is_allowed(rule, "authority", state => state.announced = more)
  expect not is_allowed(
    rule,
    "authority",
    state => state.edit_farm(farm => farm.holding = farm.holding.topped_up(more)),
  )
}

test "water is allocated only as an announcement's notice says" {
  rule = "as an announcement's notice says"
  expect not is_allowed(rule, "authority", state => {
    state.announce(80)
    state.notices.remove("new")
  })

  expect not is_allowed(rule, "authority", state => {
    state.announce(80)
    state.notices.remove("new")
    state.announce(81)
  })
}

test "a percentage never falls within a season, even one that yields nothing" {
  low = each(9, 10)
  before = State { announced: Percentages { high: 100, low: 10 } }
  allowed = is_allowed_in(before, "allocations only rise", "authority", state => {
    state.announced = Percentages { high: 100, low }
  })

  expect allowed == (low == 10)
}

test "usable water can't be taken away by lowering an allocation" {
  rule = "within a season, usable water leaves only by delivery"
  announced = Percentages { high: each(49, 50) }
  allowed = is_allowed(rule, "authority", state => {
    state.announced = announced
    state.edit_farm(farm => {
      farm.holding = Holding(farm.holding.entitlements).topped_up(announced)
      expect farm.holding.order(20)
      farm.holding.settle_order(10, 10)
    })
  })

  expect allowed == (announced == half)
}

// ## Water at risk

fn at_risk_rule_allows(make_edit: fn(edit State)) -> Bool {
  is_allowed_in(second_season(), "at-risk water leaves only", "authority", make_edit)
}

test "the accounts lose just what a spill's notice says" {
  (lost, published) = (each(0, 5, 6), each(0, 5, 6))
  allowed = at_risk_rule_allows(state => {
    state.forfeit(lost)
    if published > 0 {
      state.publish(:spill(Spill { volume: 9, forfeited: published }))
    }
  })

  expect allowed == (lost == published)
}

test "at-risk water is made usable only as a release's notice says" {
  published = each(0, 39, 40, 41)
  allowed = at_risk_rule_allows(state => {
    _ = basin.declare_low_spill_risk(edit state)
    if published > 0 {
      state.publish(:low_spill_risk(LowSpillRisk { released: published }))
    }
  })

  expect allowed == (published == 40)
}

test "at-risk water can't vanish, move to a neighbour or come with a new account" {
  expect not at_risk_rule_allows(state => {
    state.edit_farm(farm => farm.holding = carrying(30, 0))
    state.publish(:low_spill_risk(LowSpillRisk { released: 20 }))
  })

  expect not at_risk_rule_allows(state => {
    state.edit_farm(farm => farm.holding = carrying(30, 0))
    expect state.accounts.update("paddock", paddock => paddock.holding = carrying(70, 58))
  })

  expect not at_risk_rule_allows(state => {
    state.accounts.insert("new", Account { ..new_account("bo"), holding: carrying(30, 0) })
  })
}

test "a spill can't be passed off as a release" {
  expect not at_risk_rule_allows(state => {
    state.forfeit(5)
    state.publish(:low_spill_risk(LowSpillRisk { released: 5 }))
  })
}

// ## Carryover

fn carryover_rule_allows(make_edit: fn(edit State)) -> Bool {
  is_allowed_in(second_season(), "statements carry over", "authority", make_edit)
}

test "a season starts with just the water that each statement carries over" {
  (volume, at_risk_percent) = (each(49, 50, 51), each(38, 40, 42))
  allowed = carryover_rule_allows(state => {
    _ = state.close()
    state.edit_farm(farm => farm.holding = carrying(volume, at_risk_percent))
  })

  expect allowed == (volume == 50 and at_risk_percent == 40)
}

test "no water is on order or on offer as a season starts" {
  expect not carryover_rule_allows(state => {
    _ = state.close()
    state.edit_farm(farm => { expect farm.holding.offer(1) })
  })

  expect not carryover_rule_allows(state => {
    _ = state.close()
    state.edit_farm(farm => { expect farm.holding.order(1) })
  })
}

test "a statement follows the account, and the rules that were in force" {
  expect not carryover_rule_allows(state => {
    state.edit_farm(farm => farm.holding = carrying(60, 40))
    _ = state.close()
  })

  expect not carryover_rule_allows(state => {
    state.policy = Policy { ..lossless, evaporation_percent: 10 }
    _ = state.close()
  })
}

test "a close brings in the entitlements that were waiting" {
  expect not carryover_rule_allows(state => {
    _ = state.close()
    state.edit_farm(farm => {
      farm.holding.set_entitlements(Entitlements { high: 1, low: 0 }, Percentages {})
    })
  })
}

test "every account gets a statement when its season closes, and at no other time" {
  expect not carryover_rule_allows(state => state.season += 1)
  expect not carryover_rule_allows(state => state.put_statement(2))
  expect not carryover_rule_allows(state => {
    _ = state.close()
    state.statements.remove(("paddock", 2))
  })

  expect not carryover_rule_allows(state => {
    _ = state.close()
    state.season += 1
  })
}
