// What becomes of an account's unused water when its season closes.
import json { Json }
import ./policy { Policy }
import ./water { Entitlements, Held }

// `at_risk` is the part of `carried` that a spill can take.
pub data Carryover is Json { over_limit: Held, evaporated: Held, carried: Held, at_risk: Held }

// The limit goes by this season's entitlements or the next's, whichever add up to more. It applies
// first, and evaporation is taken from what's within it.
pub fn carry(
  unused: Held,
  in_force: Entitlements,
  next: Entitlements,
  policy: Policy,
) -> Carryover {
  // Every megalitre is accounted for.
  claim result.over_limit + result.evaporated + result.carried == unused

  // The limit is kept, and takes nothing that either season's entitlements have room for.
  spec limit_hundredths =
    max(in_force.high + in_force.low, next.high + next.low) * policy.carryover_limit_percent
  claim (unused - result.over_limit) * 100 <= limit_hundredths
  claim result.over_limit == 0 or (unused - result.over_limit + 1) * 100 > limit_hundredths

  // Evaporation is the authority's rate, rounded up to a whole megalitre.
  claim 0
    <= result.evaporated * 100 - (unused - result.over_limit) * policy.evaporation_percent
    < 100

  // What's at risk is the authority's share of what's carried, rounded down.
  claim 0 <= result.carried * policy.at_risk_percent - result.at_risk * 100 < 100

  entitled = max(in_force.total(), next.total())
  within_limit = min(unused, entitled * policy.carryover_limit_percent / 100)
  carried = within_limit * (100 - policy.evaporation_percent) / 100
  Carryover {
    over_limit: unused - within_limit,
    evaporated: within_limit - carried,
    carried,
    at_risk: carried * policy.at_risk_percent / 100,
  }
}
