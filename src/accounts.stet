// The routes for the register of water accounts.
import error
import json { Json }
import unicode
import server/http { Created, Reply, Request, Response, SignedIn, Staff }
import server/verbs { Verbs }
import ./access { is_shown_to }
import ./carryover { Carryover }
import ./holding { Holding, Statement }
import ./inputs { NoBody, NoQuery }
import ./paging { PageQuery }
import ./people { owner_named, person_named }
import ./state { Account, AccountName, State, database, max_accounts, max_brokers }
import ./water { Entitlements }

pub fn add_routes(edit router: http.Router<Text>) {
  router.write("POST /accounts", open)
  router.read("GET /accounts", list)
  router.read("GET /accounts/:id", show)
  router.read("GET /accounts/:id/statements", list_statements)

  // allow(mass-assignment): the authority sets the volume of every class.
  router.write("PUT /accounts/:id/entitlements", put_entitlements)
  router.write("POST /accounts/:id/brokers", appoint_broker)
  router.write("DELETE /accounts/:id/brokers/:broker_id", dismiss_broker)
}

data PersonView is Json { id: Text, name: Text }

data WaterView is Json {
  carried_in: Int,
  allocated: Int,
  bought: Int,
  sold: Int,
  delivered: Int,
  spilled: Int,
  balance: Int,
  at_risk: Int,
  usable: Int,
  on_order: Int,
  on_offer: Int,
  free_to_sell: Int,
}

data AccountView is Json {
  id: Text,
  name: Text,
  owner: Text,
  brokers: List<PersonView>,
  entitlements: Entitlements,
  next_entitlements: Entitlements,
  water: WaterView,
}

fn view(id: Str, account: Account) -> AccountView {
  holding = account.holding
  AccountView {
    id,
    name: account.name,
    owner: account.owner.name,
    brokers: account.brokers.map(broker => PersonView { id: broker.id, name: broker.name }),
    entitlements: holding.entitlements,
    next_entitlements: holding.next_entitlements,
    water: WaterView {
      carried_in: holding.carried_in,
      allocated: holding.allocated,
      bought: holding.bought,
      sold: holding.sold,
      delivered: holding.delivered,
      spilled: holding.spilled,
      balance: holding.balance(),
      at_risk: holding.at_risk,
      usable: holding.usable(),
      on_order: holding.on_order,
      on_offer: holding.on_offer,
      free_to_sell: holding.free_to_sell(),
    },
  }
}

// Saved accounts may have blank names. `is_blank` would also refuse zero-width characters.
type NewName = AccountName where not unicode.trim(it).is_empty(), "can't be all white space"

data NewAccount is Json { name: NewName, owner: Text, entitlements: Entitlements }

fn open(caller: Staff<Text>, request: Request, _: NoQuery, new: NewAccount) -> Response {
  database.write(request, caller, (state, tx) => {
    if state.accounts.size() >= max_accounts {
      fail error.conflict(
        "The basin already has {max_accounts} accounts.",
        code: "too_many_accounts",
      )
    }

    var holding = Holding(Entitlements { high: 0, low: 0 })
    holding.set_entitlements(new.entitlements, state.announced)

    id = tx.new_id()
    account = Account { name: new.name, owner: owner_named(tx, new.owner), holding }

    state.accounts.insert(id, account)
    Created(view(id, account)).respond()
  })
}

data AccountList is Json { accounts: List<AccountView>, next: Text? }

fn list(caller: SignedIn<Text>, request: Request, query: PageQuery) -> AccountList {
  claim if succeeds { list_reply(_, caller, query) returned result }

  database.read(request, state => list_reply(state, caller, query))
}

fn list_reply(state: State, caller: SignedIn<Text>, query: PageQuery) -> AccountList {
  claim every shown in result.accounts {
    is_shown_to(state, shown.id, caller.id, caller.role)
      and state.accounts.row(shown.id) is some(account)
      and shown == view(shown.id, account)
  }

  page = access.viewer_for(caller).visible_accounts(state, query.from, query.limit)
  AccountList { accounts: page.items.map(((id, account)) => view(id, account)), next: page.next }
}

fn show(caller: SignedIn<Text>, request: Request, id: Str) -> AccountView {
  claim if succeeds { show_reply(_, caller, id) returned result }

  database.read(request, state => show_reply(state, caller, id))
}

fn show_reply(state: State, caller: SignedIn<Text>, id: Str) -> AccountView {
  claim succeeds == is_shown_to(state, id, caller.id, caller.role)
  claim if fails refusal { identical(refusal, error.not_found()) }
  claim if succeeds {
    state.accounts.row(id) is some(account) and result == view(id, account)
  }

  view(id, access.viewer_for(caller).visible_account(state, id))
}

data StatementView is Json {
  season: Int,
  carried_in: Int,
  allocated: Int,
  bought: Int,
  sold: Int,
  delivered: Int,
  spilled: Int,
  carryover: Carryover,
}

fn statement_view(season: Int, statement: Statement) -> StatementView {
  Statement { carried_in, allocated, bought, sold, delivered, spilled, carryover } = statement
  StatementView { season, carried_in, allocated, bought, sold, delivered, spilled, carryover }
}

data StatementList is Json { statements: List<StatementView>, next: Text? }

// The account's closed seasons, newest first.
fn list_statements(
  caller: SignedIn<Text>,
  request: Request,
  id: Str,
  query: PageQuery,
) -> StatementList {
  claim if succeeds { statements_reply(_, caller, id, query) returned result }

  database.read(request, state => statements_reply(state, caller, id, query))
}

fn statements_reply(
  state: State,
  caller: SignedIn<Text>,
  id: Str,
  query: PageQuery,
) -> StatementList {
  claim succeeds == is_shown_to(state, id, caller.id, caller.role)
  claim if fails refusal { identical(refusal, error.not_found()) }
  claim if succeeds {
    every shown in result.statements {
      any key: (Text, Int) {
        key.0 == id
          and state.statements.row(key) is some(statement)
          and shown == statement_view(key.1, statement)
      }
    }
  }

  _ = access.viewer_for(caller).visible_account(state, id)
  rows = state.statements.all().under(id).reversed()
  page = rows.page(
    query.from,
    query.limit,
    ((_, season), statement) => statement_view(season, statement),
  )
  StatementList { statements: page.items, next: page.next }
}

fn put_entitlements(
  caller: Staff<Text>,
  request: Request,
  id: Str,
  _: NoQuery,
  entitlements: Entitlements,
) -> Response {
  database.write(request, caller, (state, _) => {
    var account = error.found(state.accounts.get(id))
    account.holding.set_entitlements(entitlements, state.announced)
    state.accounts.put(id, account)
    http.json_of(200, view(id, account))
  })
}

data NewBroker is Json { name: Text }

fn appoint_broker(
  caller: SignedIn<Text>,
  request: Request,
  id: Str,
  _: NoQuery,
  new: NewBroker,
) -> Response {
  database.write(request, caller, (state, tx) => {
    claim if not is_shown_to(old state, id, tx.user_id, tx.role) {
      fails refusal and identical(refusal, error.not_found())
    }

    var account = access.writer_for(tx).own_account(state, id)
    account.brokers.push_unique(person_named(tx, new.name))
    if account.brokers.size > max_brokers {
      fail error.conflict("An account can have {max_brokers} brokers.", code: "too_many_brokers")
    }

    state.accounts.put(id, account)
    http.json_of(200, view(id, account))
  })
}

fn dismiss_broker(
  caller: SignedIn<Text>,
  request: Request,
  id: Str,
  broker_id: Str,
  _: NoQuery,
  _: NoBody,
) -> Response {
  database.write(request, caller, (state, tx) => {
    claim if not is_shown_to(old state, id, tx.user_id, tx.role) {
      fails refusal and identical(refusal, error.not_found())
    }

    var account = access.writer_for(tx).own_account(state, id)
    position = error.found(account.brokers.find_where(broker => broker.id == broker_id))
    _ = account.brokers.remove(position)
    state.accounts.put(id, account)
    http.empty(204)
  })
}
