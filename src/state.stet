// The stored data, and the rules that every change to it has to pass.
import server/saved_state { Tx }
import server/store
import ./water { Entitlements }

// The role of the authority's staff. Irrigators and brokers have role 0.
pub const authority_role = 1

// An announcement, a spill and a season's close each edit every account in a single change, which
// has to stay short.
pub const max_accounts = 10_000

// A member. Names never change, so each is kept beside its id.
pub data Person { id: Text, name: Text }

pub type AccountName = Text where 1 <= it.char_count() <= 200

pub data Account { name: AccountName, owner: Person, entitlements: Entitlements }

pub type State { pub accounts: store.Table<Text, Account> = store.Table() }
pub State is store.Tables

pub const database = saved_state.Database<State>.new()

pub State is saved_state.Stored {
  keeps_members = true

  fn rules(before: State, after: State, edit tx: Tx) {
    // A new table won't compile until it's listed here.
    State { accounts } = after
    by_authority = tx.role >= authority_role

    owners_stay = accounts.all_changes(before.accounts, (_, was, now) => match (was, now) {
      (none, _) => by_authority
      (some(_), none) => false
      (some(earlier), some(later)) => later.owner == earlier.owner
    })

    tx.guard_rule("the authority opens an account, and it stays with its owner", owners_stay)
  }
}
