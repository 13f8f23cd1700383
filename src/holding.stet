// One account's water in the current season. Only this module can change a Holding.
import server/store
import ./water { Entitlements, Held, Megalitres, Percentages }

pub type Holding {
  pub readonly entitlements: Entitlements,
  pub readonly next_entitlements: Entitlements,
  // What has come in and gone out this season. The balance is worked out from these, so it can't
  // disagree with them.
  pub readonly allocated: Held = 0,
  pub readonly delivered: Held = 0,
  // Parts of the balance that are spoken for.
  pub readonly on_order: Held = 0,
}
  claim @allocated <= @entitlements.high + @entitlements.low
  // No account is overdrawn, and no water is spoken for twice.
  claim @on_order <= @allocated - @delivered

pub Holding is store.Row

pub fn Holding.new(entitlements: Entitlements) -> Holding {
  Holding { entitlements, next_entitlements: entitlements }
}

// Once a percentage above zero is announced, a change waits for the next season. Otherwise a new
// entitlement would be owed water that's already shared out, and one that moved between accounts
// would yield twice.
pub fn Holding.set_entitlements(edit self, entitlements: Entitlements, announced: Percentages) {
  require @is_allocated(announced)
  claim @is_allocated(announced) and @balance() == (old self).balance()

  @next_entitlements = entitlements
  if announced.high == 0 { @entitlements = entitlements }
}

// All the water that's in the account.
pub fn Holding.balance(self) -> Int { @allocated - @delivered }

// What's left to order or to sell.
pub fn Holding.free_to_sell(self) -> Int {
  claim result >= 0

  @balance() - @on_order
}

// This holding, with the season's allocation topped up to what's now announced.
pub fn Holding.topped_up(self, announced: Percentages) -> Holding {
  Holding { ..self, allocated: max(@allocated, @entitlements.yield_at(announced)) }
}

pub fn Holding.is_allocated(self, announced: Percentages) -> Bool {
  @allocated == @entitlements.yield_at(announced)
}

// Sets water aside for an order. Returns false if there isn't enough.
pub fn Holding.order(edit self, volume: Megalitres) -> Bool {
  claim result == (volume <= (old self).free_to_sell())
  claim @on_order == old @on_order + if result { volume } else { 0 }
  claim self == Holding { ..old self, on_order: @on_order }

  if volume > @free_to_sell() { return false }
  @on_order += volume
  true
}

// Ends an order. Whatever wasn't delivered is free again.
pub fn Holding.settle_order(edit self, ordered: Megalitres, delivered: Megalitres) {
  require delivered <= ordered <= @on_order
  claim @delivered == old @delivered + delivered
  claim @free_to_sell() == (old self).free_to_sell() + ordered - delivered

  @on_order -= ordered
  @delivered += delivered
}
