// These tests break each rule in `State.rules` on purpose. The routes never do, so nothing else
// would notice if a rule were weakened or removed.

fn person(name: Str) -> Person { Person { id: name, name } }

fn new_account(owner: Str) -> Account {
  Account { name: "Farm", owner: person(owner), entitlements: Entitlements { high: 100, low: 0 } }
}

// Returns whether the rules let `user` make this edit to a basin in which Ann has an account.
fn is_allowed(user: Str, make_edit: fn(edit State)) -> Bool {
  var before = State {}
  before.accounts.insert("farm", new_account("ann"))

  role = if user == "authority" { authority_role } else { 0 }
  var after = copy before, tx = saved_state.fake_tx(user, Moment.epoch(), role)
  make_edit(edit after)
  saved_state.run_rules(before, after, edit tx)
  tx.broken_rule is none
}

fn State.edit_farm(edit self, change: fn(edit Account)) { expect @accounts.update("farm", change) }

test "the authority opens an account, and it stays with its owner" {
  expect is_allowed("authority", state => state.accounts.insert("new", new_account("bo")))
  expect not is_allowed("bo", state => state.accounts.insert("new", new_account("bo")))
  expect not is_allowed("authority", state => state.accounts.remove("farm"))
  expect not is_allowed("authority", state => state.edit_farm(farm => farm.owner = person("bo")))
}
