// These tests break each rule in `State.rules` on purpose. The routes never do, so nothing else
// would notice if a rule were weakened or removed.

import ./basin
import ./fixtures { lossless }
import ./water { Entitlements }

const half = Percentages { high: 50 }

fn person(name: Str) -> Person { Person { id: name, name } }

fn new_account(owner: Str) -> Account {
  Account {
    name: "Farm",
    owner: person(owner),
    holding: Holding(Entitlements { high: 100, low: 0 }).topped_up(half),
  }
}

// Returns whether the rules let `user` make this edit to a basin in which Ann has an account, with
// one open order and one that has been delivered.
fn is_allowed(user: Str, make_edit: fn(edit State)) -> Bool {
  var before = State { policy: lossless, announced: half }
  before.notices.insert("first", Notice { season: 1, at: Moment.epoch(), event: :rules(lossless) })

  before.accounts.insert("farm", new_account("ann"))
  before.edit_farm(farm => {
    expect farm.holding.order(20)
    farm.holding.settle_order(10, 10)
  })

  before.put_statement(0)
  before.put_order("open", :pending)
  before.put_order("done", :delivered(10))

  role = if user == "authority" { authority_role } else { 0 }
  var after = copy before, tx = saved_state.fake_tx(user, Moment.epoch(), role)
  make_edit(edit after)
  saved_state.run_rules(before, after, edit tx)
  tx.broken_rule is none
}

fn State.edit_farm(edit self, change: fn(edit Account)) { expect @accounts.update("farm", change) }

test "the authority opens an account, and it stays with its owner" {
  expect is_allowed("authority", state => state.accounts.insert("new", new_account("bo")))
  expect not is_allowed("bo", state => state.accounts.insert("new", new_account("bo")))
  expect not is_allowed("authority", state => state.accounts.remove("farm"))
  expect not is_allowed("authority", state => state.edit_farm(farm => farm.owner = person("bo")))
}

fn State.announce(edit self, storage: Int) {
  _ = basin.announce(edit self, Reading { storage, inflows: 0 }) catch e { panic("{e}") }
}

fn State.put_statement(edit self, season: Int) {
  var holding = new_account("ann").holding
  @statements.put(("farm", season), holding.close_season(lossless))
}

test "only the authority runs the basin" {
  expect not is_allowed("ann", state => state.put_statement(1))
  expect is_allowed("authority", state => state.announce(80))
  expect not is_allowed("ann", state => state.announce(80))
  expect not is_allowed("ann", state => state.policy = none)
}

test "history is never rewritten" {
  expect not is_allowed("authority", state => state.notices.remove("first"))
  expect not is_allowed("authority", state => state.statements.remove(("farm", 0)))
}

test "every entitlement yields what's announced" {
  more = Percentages { high: 80 }
  expect not is_allowed("authority", state => state.announced = more)
  expect not is_allowed(
    "authority",
    state => state.edit_farm(farm => farm.holding = farm.holding.topped_up(more)),
  )
}

fn State.put_order(edit self, id: Str, outcome: Outcome) {
  @orders.put(("farm", id), Order { season: 1, placed_at: Moment.epoch(), volume: 10, outcome })
}

test "the owner places and cancels orders, and the authority delivers" {
  for user in ["ann", "bo", "authority"] {
    expect is_allowed(user, state => state.put_order("new", :pending)) == (user == "ann")
    expect is_allowed(user, state => state.put_order("open", :canceled)) == (user == "ann")
    expect is_allowed(user, state => state.put_order("open", :delivered(0)))
      == (user == "authority")
  }
}

test "delivered water is never taken back" {
  expect not is_allowed("ann", state => state.put_order("done", :canceled))
  expect not is_allowed("ann", state => state.orders.remove(("farm", "done")))
  expect not is_allowed("authority", state => state.put_order("done", :delivered(9)))

  undelivered = new_account("ann").holding
  expect not is_allowed("authority", state => state.edit_farm(farm => farm.holding = undelivered))
}

test "a closed season's deliveries stay on its statement" {
  keeps_statement = each(true, false)
  allowed = is_allowed("authority", state => {
    _ = basin.close_season(edit state, 1) catch e { panic("{e}") }
    if not keeps_statement { state.put_statement(1) }
  })

  expect allowed == keeps_statement
}

test "only an account's owner chooses its brokers" {
  for user in ["ann", "bo", "authority"] {
    allowed = is_allowed(user, state => state.edit_farm(farm => farm.brokers.push(person("bo"))))
    expect allowed == (user == "ann")
  }
}

test "within a season, usable water leaves only by delivery" {
  announced = Percentages { high: each(49, 50) }
  allowed = is_allowed("authority", state => {
    state.announced = announced
    state.edit_farm(farm => {
      farm.holding = Holding(farm.holding.entitlements).topped_up(announced)
      expect farm.holding.order(20)
      farm.holding.settle_order(10, 10)
    })
  })

  expect allowed == (announced == half)
}
