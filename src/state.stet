// The stored data, and the rules that every change to it has to pass.
import json { Json }
import server/saved_state { Tx }
import server/store
import ./holding { Holding }
import ./policy { Policy, Reading }
import ./water { Percentages }

// The role of the authority's staff. Irrigators and brokers have role 0.
pub const authority_role = 1

// An announcement, a spill and a season's close each edit every account in a single change, which
// has to stay short.
pub const max_accounts = 10_000

// A member. Names never change, so each is kept beside its id.
pub data Person { id: Text, name: Text }

pub type AccountName = Text where 1 <= it.char_count() <= 200

pub const max_brokers = 20

pub data Account { name: AccountName, owner: Person, brokers: List<Person> = [], holding: Holding }

// `reader` finds the accounts that a member owns or is a broker for.
pub data AccountIndexes { reader: store.Index<Text> }

pub AccountIndexes is store.Indexes<Text, Account> {
  fn add_keys(edit self, _id: Text, account: Account) {
    @reader.add(account.owner.id)
    for broker in account.brokers { @reader.add(broker.id) }
  }
}

pub data Announcement {
  reading: Reading,
  supply: Int,
  announced: Percentages,
  credited: Int,
  unallocated: Int,  // This is negative if the accounts already hold more than the supply.
}

pub type Event = rules(Policy) | announcement(Announcement)
pub Event is Json { tag = :member("type") }

// A public record of something that the authority did. It mustn't name an account.
pub data Notice is Json { season: Int, at: Moment, event: Event }

pub type State {
  pub policy: Policy? = none,
  pub season: Int = 1,
  pub announced: Percentages = Percentages {},
  pub notices: store.Table<Text, Notice> = store.Table(),
  pub accounts: store.Table<Text, Account, store.InMemory, AccountIndexes> = store.Table(),
}

pub State is store.Tables

pub const database = saved_state.Database<State>.new()

pub State is saved_state.Stored {
  keeps_members = true

  fn rules(before: State, after: State, edit tx: Tx) {
    // A new table won't compile until it's listed here.
    State { policy, season, announced, notices, accounts } = after
    by_authority = tx.role >= authority_role

    owners_stay = accounts.all_changes(before.accounts, (_, was, now) => match (was, now) {
      (none, _) => by_authority
      (some(_), none) => false
      (some(earlier), some(later)) => later.owner == earlier.owner
    })

    tx.guard_rule("the authority opens an account, and it stays with its owner", owners_stay)

    owners_appoint = accounts.all_changes(before.accounts, (_, was, now) => {
      later = now else return true
      later.owner.id == tx.user_id or later.brokers == (was?.brokers else [])
    })

    tx.guard_rule("only an account's owner chooses its brokers", owners_appoint)

    basin_is_untouched = policy == before.policy
      and season == before.season
      and announced == before.announced
      and notices.all_changes(before.notices, (_, _, _) => false)
    tx.guard_rule("only the authority runs the basin", by_authority or basin_is_untouched)

    history_is_fixed = notices.all_old_rows(before.notices, _ => false)
    tx.guard_rule("history is never rewritten", history_is_fixed)

    yields_as_announced = accounts.all_new_values(
      before.accounts,
      account => account.holding,
      holding => holding.is_allocated(announced),
    )
      and (announced == before.announced
        or accounts.all().values().all(account => account.holding.is_allocated(announced)))
    tx.guard_rule("every entitlement yields what's announced", yields_as_announced)
  }
}
