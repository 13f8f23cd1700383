// One account's water in the current season. Only this module can change a Holding.
import server/store
import ./water { Entitlements, Held, Percentages }

pub type Holding { pub readonly entitlements: Entitlements, pub readonly allocated: Held = 0 }
  claim @allocated <= @entitlements.high + @entitlements.low

pub Holding is store.Row

pub fn Holding.new(entitlements: Entitlements) -> Holding { Holding { entitlements } }

// All the water that's in the account.
pub fn Holding.balance(self) -> Int { @allocated }

// This holding, with the season's allocation topped up to what's now announced.
pub fn Holding.topped_up(self, announced: Percentages) -> Holding {
  Holding { ..self, allocated: max(@allocated, @entitlements.yield_at(announced)) }
}

pub fn Holding.is_allocated(self, announced: Percentages) -> Bool {
  @allocated == @entitlements.yield_at(announced)
}
