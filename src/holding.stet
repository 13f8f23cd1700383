// One account's water in the current season. Only this module can change a Holding.
import server/store
import ./carryover { Carryover }
import ./policy { Policy }
import ./water { Entitlements, Held, Megalitres, Percentages, max_volume }

pub type Holding {
  pub readonly entitlements: Entitlements,
  pub readonly next_entitlements: Entitlements,
  // What has come in and gone out this season. The balance is worked out from these, so it can't
  // disagree with them.
  pub readonly carried_in: Held = 0,
  pub readonly allocated: Held = 0,
  pub readonly bought: Megalitres = 0,
  pub readonly sold: Held = 0,
  pub readonly delivered: Held = 0,
  pub readonly spilled: Held = 0,
  // Parts of the balance that are spoken for.
  pub readonly on_order: Held = 0,
  pub readonly on_offer: Held = 0,
  pub readonly at_risk: Held = 0,
}
  claim @allocated <= @entitlements.high + @entitlements.low
  claim @carried_in <= 2 * max_volume
  // No account is overdrawn, and no water is spoken for twice.
  claim @on_order + @on_offer + @at_risk
    <= @carried_in + @allocated + @bought - @sold - @delivered - @spilled
  // Only water that was carried over is ever at risk or spilled.
  claim @at_risk + @spilled <= @carried_in

pub Holding is store.Row

pub fn Holding.new(entitlements: Entitlements) -> Holding {
  claim result.entitlements == entitlements and result.next_entitlements == entitlements
  claim result.carried_in == 0 and result.allocated == 0

  Holding { entitlements, next_entitlements: entitlements }
}

// Once a percentage above zero is announced, a change waits for the next season. Otherwise a new
// entitlement would be owed water that's already shared out, and one that moved between accounts
// would yield twice.
pub fn Holding.set_entitlements(edit self, entitlements: Entitlements, announced: Percentages) {
  require @is_allocated(announced)
  claim @is_allocated(announced) and @balance() == (old self).balance()
  claim @next_entitlements == entitlements
  claim @entitlements == if announced == Percentages {} { entitlements } else { old @entitlements }
  claim self == Holding { ..old self, entitlements: @entitlements, next_entitlements: entitlements }

  @next_entitlements = entitlements
  if announced == Percentages {} { @entitlements = entitlements }
}

// All the water that's in the account.
pub fn Holding.balance(self) -> Int {
  // Other claims and the rules are stated in terms of this figure and the next two, so only the
  // claims here would notice a mistake in one.
  claim result + @sold + @delivered + @spilled == @carried_in + @allocated + @bought

  @carried_in + @allocated + @bought - @sold - @delivered - @spilled
}

// The water that no spill can take, including what's on order or on offer.
pub fn Holding.usable(self) -> Int {
  claim result + @at_risk == @balance()

  @balance() - @at_risk
}

// What's left to order or to sell.
pub fn Holding.free_to_sell(self) -> Int {
  claim result >= 0 and result + @on_order + @on_offer + @at_risk == @balance()

  @usable() - @on_order - @on_offer
}

// This holding, with the season's allocation topped up to what's now announced.
pub fn Holding.topped_up(self, announced: Percentages) -> Holding {
  claim result == Holding { ..self, allocated: result.allocated } and result.allocated >= @allocated

  Holding { ..self, allocated: max(@allocated, @entitlements.yield_at(announced)) }
}

pub fn Holding.is_allocated(self, announced: Percentages) -> Bool {
  @allocated == @entitlements.yield_at(announced)
}

// Sets water aside for an order. Returns false if there isn't enough.
pub fn Holding.order(edit self, volume: Megalitres) -> Bool {
  claim result == (volume <= (old self).free_to_sell())
  claim @on_order == old @on_order + if result { volume } else { 0 }
  claim self == Holding { ..old self, on_order: @on_order }

  if volume > @free_to_sell() { return false }
  @on_order += volume
  true
}

// Ends an order. Whatever wasn't delivered is free again.
pub fn Holding.settle_order(edit self, ordered: Megalitres, delivered: Megalitres) {
  require delivered <= ordered <= @on_order
  claim @delivered == old @delivered + delivered
  claim @free_to_sell() == (old self).free_to_sell() + ordered - delivered

  @on_order -= ordered
  @delivered += delivered
}

// Sets water aside for a sale. Returns false if there isn't enough.
pub fn Holding.offer(edit self, volume: Megalitres) -> Bool {
  claim result == (volume <= (old self).free_to_sell())
  claim @on_offer == old @on_offer + if result { volume } else { 0 }
  claim self == Holding { ..old self, on_offer: @on_offer }

  if volume > @free_to_sell() { return false }
  @on_offer += volume
  true
}

// Ends a sale that didn't go ahead. Its water is free again.
pub fn Holding.withdraw_offer(edit self, volume: Megalitres) {
  require volume <= @on_offer
  claim @free_to_sell() == (old self).free_to_sell() + volume
  claim self == Holding { ..old self, on_offer: @on_offer }

  @on_offer -= volume
}

// Hands water that's on offer to its buyer. Returns false if they can't buy that much more.
pub fn Holding.sell_to(edit self, edit buyer: Holding, volume: Megalitres) -> Bool {
  require volume <= @on_offer
  claim result == ((old buyer).bought + volume <= max_volume)

  spec moved = if result { volume } else { 0 }
  claim @on_offer == old @on_offer - moved and @sold == old @sold + moved
  claim buyer.bought == (old buyer).bought + moved
  claim self == Holding { ..old self, on_offer: @on_offer, sold: @sold }
  claim buyer == Holding { ..old buyer, bought: buyer.bought }

  // No water is made or lost, and the buyer can order or resell it at once.
  claim @balance() + buyer.balance() == (old self).balance() + (old buyer).balance()
  claim buyer.free_to_sell() == (old buyer).free_to_sell() + moved

  buyer.bought = Megalitres.of(buyer.bought + volume) else return false
  @on_offer -= volume
  @sold += volume
  true
}

// Undoes a sale. Returns false if its buyer no longer has that much free.
pub fn Holding.take_back_from(edit self, edit buyer: Holding, volume: Megalitres) -> Bool {
  require volume <= @sold and volume <= buyer.bought
  claim result == (volume <= (old buyer).free_to_sell())

  spec moved = if result { volume } else { 0 }
  claim @sold == old @sold - moved and buyer.bought == (old buyer).bought - moved
  claim self == Holding { ..old self, sold: @sold }
  claim buyer == Holding { ..old buyer, bought: buyer.bought }

  // No water is made or lost, and the seller can order or offer it again at once.
  claim @balance() + buyer.balance() == (old self).balance() + (old buyer).balance()
  claim @free_to_sell() == (old self).free_to_sell() + moved

  if volume > buyer.free_to_sell() { return false }
  buyer.bought -= volume
  @sold -= volume
  true
}

// Whether nothing has changed since `was` but what's on offer, sold and bought.
pub spec fn Holding.only_trades(self, was: Holding) -> Bool {
  self == Holding { ..was, on_offer: @on_offer, sold: @sold, bought: @bought }
}

// What was at risk as the season began. That's lost once the risk is declared low, but then no
// spill has anything to share.
pub fn Holding.stake(self) -> Int {
  claim result - @spilled == @at_risk

  @at_risk + @spilled
}

// Gives up this holding's share of a spill.
pub fn Holding.forfeit(edit self, share: Int) {
  proved require 0 <= share <= @at_risk

  @at_risk -= share
  @spilled += share
}

// Whether the only change since `was` is that some at-risk water has been spilled.
pub spec fn Holding.only_forfeits(self, was: Holding) -> Bool {
  0 <= @spilled - was.spilled
    and @spilled - was.spilled == was.at_risk - @at_risk
    and self == Holding { ..was, spilled: @spilled, at_risk: @at_risk }
}

// This holding, with its at-risk water made usable.
pub fn Holding.released(self) -> Holding {
  claim result.usable() == @balance() and result.balance() == @balance()
  claim result == Holding { ..self, at_risk: 0 }

  Holding { ..self, at_risk: 0 }
}

// An account's totals for a season that has closed.
pub data Statement {
  carried_in: Held,
  allocated: Held,
  bought: Megalitres = 0,
  sold: Held = 0,
  delivered: Held,
  spilled: Held,
  carryover: Carryover,
}

// Starts the next season with what carries over. Water that's still on order or on offer counts as
// unused, so that setting it aside is no way around the limit or evaporation.
pub fn Holding.close_season(edit self, policy: Policy) -> Statement {
  claim result.carried_in == old @carried_in and result.allocated == old @allocated
  claim result.bought == old @bought and result.sold == old @sold
  claim result.delivered == old @delivered and result.spilled == old @spilled
  claim result.carryover
    == carryover.carry((old self).balance(), old @entitlements, old @next_entitlements, policy)
  claim @balance() == result.carryover.carried and @balance() <= (old self).balance()
  claim @at_risk == result.carryover.at_risk

  // The entitlements that were waiting come into force, and the new season's totals start at zero.
  claim @entitlements == old @next_entitlements and @next_entitlements == @entitlements
  claim @allocated == 0 and @delivered == 0 and @spilled == 0 and @on_order == 0 and @on_offer == 0
  claim @bought == 0 and @sold == 0

  statement = Statement {
    carried_in: @carried_in,
    allocated: @allocated,
    bought: @bought,
    sold: @sold,
    delivered: @delivered,
    spilled: @spilled,
    carryover: carryover.carry(@balance(), @entitlements, @next_entitlements, policy),
  }

  self = Holding {
    ..Holding(@next_entitlements),
    carried_in: statement.carryover.carried,
    at_risk: statement.carryover.at_risk,
  }

  statement
}
