// The routes for the register of water accounts.
import error
import json { Json }
import server/http { Created, Reply, Request, Response, Staff }
import server/saved_state { Tx }
import server/verbs { Verbs }
import ./state { Account, AccountName, Person, database, max_accounts }
import ./water { Entitlements }

pub fn add_routes(edit router: http.Router<Text>) { router.write("POST /accounts", open) }

data AccountView is Json { id: Text, name: Text, owner: Text, entitlements: Entitlements }

fn view(id: Str, account: Account) -> AccountView {
  AccountView {
    id,
    name: account.name,
    owner: account.owner.name,
    entitlements: account.entitlements,
  }
}

fn person_named(tx: Tx, name: Str) -> Person {
  member = tx.members.by_name(name)
    else fail error.new(422, "Nobody has signed up by that name.", code: "unknown_member")
  Person { id: member.id, name: member.name }
}

data NewAccount is Json { name: AccountName, owner: Text, entitlements: Entitlements }

fn open(caller: Staff<Text>, request: Request, new: NewAccount) -> Response {
  database.write(request, caller, (state, tx) => {
    if state.accounts.size() >= max_accounts {
      fail error.conflict(
        "The basin already has {max_accounts} accounts.",
        code: "too_many_accounts",
      )
    }

    id = tx.new_id()
    account = Account {
      name: new.name,
      owner: person_named(tx, new.owner),
      entitlements: new.entitlements,
    }

    state.accounts.insert(id, account)
    Created(view(id, account)).respond()
  })
}
