// The authority's own rules, and the volumes that follow from them.
import json { Json }
import ./water { Megalitres, Percent }

// No field has a default, since what's done under these rules can't be undone.
pub data Policy is Json {
  // Kept back for dead storage, towns, the environment and next season.
  reserve: Megalitres,
  // Of the water above the reserve, what's lost in storing and delivering it.
  loss_percent: Percent,
  // Of an account's entitlements, the most that it can carry over.
  carryover_limit_percent: Percent,
  // Of the unused water within that limit, what's lost as the season closes.
  evaporation_percent: Percent,
  // Of the water that's then carried over, what a spill can take.
  at_risk_percent: Percent,
}

// `inflows` is what's still expected this season, on top of what's in storage now.
pub data Reading is Json { storage: Megalitres, inflows: Megalitres }

// The water that can still reach irrigators this season, including what's already in their
// accounts.
pub fn Policy.supply(self, reading: Reading) -> Int {
  // The reserve is never touched.
  claim result == 0 or 0 < result <= reading.storage + reading.inflows - @reserve

  // It's all the water above the reserve, less the losses, rounded down.
  spec spare = reading.storage + reading.inflows - @reserve
  claim if spare > 0 {
    0 <= spare * 100 - spare * @loss_percent - result * 100 < 100
  }

  above_reserve = max(reading.storage + reading.inflows - @reserve, 0)
  above_reserve * (100 - @loss_percent) / 100
}
