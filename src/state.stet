// The stored data. rules.stet has the rules that every change to it has to pass, and audit.stet has
// those that are proved but never run.
part rules, audit

import json { Json }
import server/saved_state { Tx }
import server/store
import ./carryover { Carryover }
import ./fair_shares
import ./holding { Holding, Statement }
import ./policy { Policy, Reading }
import ./water { Entitlements, Megalitres, Percentages, PositiveVolume }

// The role of the authority's staff. Irrigators and brokers have role 0.
pub const authority_role = 1

// Every claim about the authority would still be true if anyone who signed up had its role.
claim authority_role > 0

// An announcement, a spill and a season's close each edit every account in a single change, which
// has to stay short.
pub const max_accounts = 10_000

// A member. Names never change, so each is kept beside its id.
pub data Person { id: Text, name: Text }

pub type AccountName = Text where 1 <= it.char_count() <= 200

pub const max_brokers = 20

pub data Account { name: AccountName, owner: Person, brokers: List<Person> = [], holding: Holding }

// The figures that the rules add up over all accounts.
pub fn Account.allocated(self) -> Int { @holding.allocated }
pub fn Account.spilled(self) -> Int { @holding.spilled }
pub fn Account.at_risk(self) -> Int { @holding.at_risk }

// `reader` finds the accounts that a member owns or is a broker for.
pub data AccountIndexes { reader: store.Index<Text> }

pub AccountIndexes is store.Indexes<Text, Account> {
  fn add_keys(edit self, _id: Text, account: Account) {
    claim every id: Text {
      @reader.has(id)
        == ((old @reader).has(id)
          or account.owner.id == id
          or account.brokers.any(broker => broker.id == id))
    }

    @reader.add(account.owner.id)
    for broker in account.brokers { @reader.add(broker.id) }
  }
}

pub const max_orders_per_season = 1_000

pub type Outcome = pending | dispatched | canceled | delivered(Megalitres)

pub data Order {
  season: Int,
  placed_at: Moment,
  volume: PositiveVolume,
  outcome: Outcome = :pending,
}

// A pending order lapses with its season. That isn't stored, so closing a season needn't visit
// orders.
pub fn Order.is_open(self, current_season: Int) -> Bool {
  @outcome is :pending and @season == current_season
}

// Whether its water is still set aside, and it can be delivered.
pub fn Order.awaits_delivery(self, current_season: Int) -> Bool {
  @outcome is :pending | :dispatched and @season == current_season
}

pub fn Order.delivered(self) -> Megalitres {
  if @outcome is :delivered(volume) { volume } else { 0 }
}

pub data OrderIndexes {
  account_season: store.Index<(Text, Int)>,
  unsettled: store.Index<(Int, Text)>,
  dispatched: store.Index<Int>,
}

pub OrderIndexes is store.Indexes<(Text, Text), Order> {
  fn add_keys(edit self, key: (Text, Text), order: Order) {
    (account_id, order_id) = key
    @account_season.add((account_id, order.season))
    if order.outcome is :pending | :dispatched { @unsettled.add((order.season, order_id)) }
    if order.outcome is :dispatched { @dispatched.add(order.season) }
  }
}

pub const max_offers_per_season = 1_000

// Whole dollars per megalitre.
pub type Price = Int where 0 <= it <= 100_000

// `id` keeps approvals in order, even if the clock goes back.
pub data Approval { id: Text, at: Moment }

pub type Stage = offered | accepted | canceled | refused | approved(Approval) | reversed

// `seller` and `buyer` are accounts' ids.
pub data Sale {
  seller: Text,
  buyer: Text,
  season: Int,
  offered_at: Moment,
  volume: PositiveVolume,
  price: Price,
  stage: Stage = :offered,
} where seller != buyer

// Whether its water is still on offer. As with an order, its lapse isn't stored.
pub fn Sale.is_open(self, current_season: Int) -> Bool {
  @stage is :offered | :accepted and @season == current_season
}

pub fn Sale.transferred(self) -> Megalitres {
  if @stage is :approved(_) { @volume } else { 0 }
}

pub data SaleIndexes {
  account: store.Index<Text>,
  seller_season: store.Index<(Text, Int)>,
  accepted: store.Index<Int>,
  approval: store.Index<Text>,
}

pub SaleIndexes is store.Indexes<Text, Sale> {
  fn add_keys(edit self, _id: Text, sale: Sale) {
    @account.add(sale.seller)
    @account.add(sale.buyer)
    @seller_season.add((sale.seller, sale.season))
    if sale.stage is :accepted { @accepted.add(sale.season) }
    if sale.stage is :approved(approval) { @approval.add(approval.id) }
  }
}

pub data Announcement {
  reading: Reading,
  supply: Int,
  announced: Percentages,
  credited: Int,
  unallocated: Int,  // This is negative if the accounts already hold more than the supply.
}

// What became of all the accounts' unused water.
pub data Closing { over_limit: Int, evaporated: Int, carried: Int, at_risk: Int }

// `volume` went over the spillway, and `forfeited` of it came out of accounts.
pub data Spill { volume: Int, forfeited: Int }

pub data LowSpillRisk { released: Int }

pub type Event =
  | rules(Policy)
  | announcement(Announcement)
  | closing(Closing)
  | spill(Spill)
  | low_spill_risk(LowSpillRisk)

pub Event is Json { tag = :member("type") }

// A public record of something that the authority did. It mustn't name an account.
pub data Notice is Json { season: Int, at: Moment, event: Event }

pub type State {
  pub policy: Policy? = none,
  pub season: Int = 1,
  pub announced: Percentages = Percentages {},
  pub notices: store.Table<Text, Notice> = store.Table(),
  pub accounts: store.Table<Text, Account, store.InMemory, AccountIndexes> = store.Table(),
  // By account and id.
  pub orders: store.Table<(Text, Text), Order, store.InMemory, OrderIndexes> = store.Table(),
  pub sales: store.Table<Text, Sale, store.InMemory, SaleIndexes> = store.Table(),
  // By account and season.
  pub statements: store.Table<(Text, Int), Statement> = store.Table(),
}

pub State is store.Tables

// The account of a sale's seller or buyer.
pub fn State.party(self, id: Str) -> Account {
  @accounts.get(id) else panic("an account is never removed")
}

// Every account's holding, oldest account first.
pub spec fn State.holdings(self) -> [Holding] { @accounts.entries().map(entry => entry.1.holding) }

pub const database = saved_state.Database<State>.new()
