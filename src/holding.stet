// One account's water in the current season. Only this module can change a Holding.
import server/store
import ./water { Entitlements, Held, Percentages }

pub type Holding {
  pub readonly entitlements: Entitlements,
  pub readonly next_entitlements: Entitlements,
  pub readonly allocated: Held = 0,
}
  claim @allocated <= @entitlements.high + @entitlements.low

pub Holding is store.Row

pub fn Holding.new(entitlements: Entitlements) -> Holding {
  Holding { entitlements, next_entitlements: entitlements }
}

// Once a percentage above zero is announced, a change waits for the next season. Otherwise a new
// entitlement would be owed water that's already shared out, and one that moved between accounts
// would yield twice.
pub fn Holding.set_entitlements(edit self, entitlements: Entitlements, announced: Percentages) {
  require @is_allocated(announced)
  claim @is_allocated(announced) and @balance() == (old self).balance()

  @next_entitlements = entitlements
  if announced.high == 0 { @entitlements = entitlements }
}

// All the water that's in the account.
pub fn Holding.balance(self) -> Int { @allocated }

// This holding, with the season's allocation topped up to what's now announced.
pub fn Holding.topped_up(self, announced: Percentages) -> Holding {
  Holding { ..self, allocated: max(@allocated, @entitlements.yield_at(announced)) }
}

pub fn Holding.is_allocated(self, announced: Percentages) -> Bool {
  @allocated == @entitlements.yield_at(announced)
}
