// Turns a supply of water into announced percentages, high reliability first.
import ./holding { Holding }
import ./water { Percent, Percentages }

// The largest whole percentage of `volume` that `water` covers. Having no water covers nothing,
// even of a class that nobody holds.
fn percent_covered(water: Int, volume: Int) -> Percent {
  require volume >= 0
  claim if water <= 0 { result == 0 } else { result * volume <= water * 100 }
  claim water <= 0 or result == 100 or (result + 1) * volume > water * 100

  if water <= 0 { 0 } else if water >= volume { 100 } else { water * 100 / volume }
}

// Shares a season's water between the classes, given the total volume of each.
fn percentages_covered(water: Int, high_volume: Int, low_volume: Int) -> Percentages {
  require high_volume >= 0, low_volume >= 0
  claim high_volume * result.high + low_volume * result.low <= max(water, 0) * 100

  high = percent_covered(water, high_volume)
  low = percent_covered(water - high_volume, low_volume)
  prove low == 0 or high == 100  // So the `where` of Percentages never has to refuse these.
  Percentages { high, low }
}

// Raises the season's percentages as far as `supply` allows, credits every holding, and returns the
// new percentages. The supply has to cover the water that's already in the holdings too.
pub fn allocate(edit holdings: List<Holding>, announced: Percentages, supply: Int) -> Percentages {
  require every holding in holdings { holding.is_allocated(announced) }

  claim result.high >= announced.high and result.low >= announced.low

  // Each entitlement yields just what's announced, rounded down.
  claim holdings == (old holdings).map(holding => holding.topped_up(result))
  claim every holding in holdings {
    holding.allocated
      == holding.entitlements.high * result.high / 100 + holding.entitlements.low * result.low / 100
  }

  // While anyone's high-reliability entitlement is short, low reliability gets nothing.
  claim every short in holdings {
    if short.allocated < short.entitlements.high { result.low == 0 }
  }

  // The holdings gain just what's allocated to them.
  claim holdings.sum(holding => holding.balance())
      - (old holdings).sum(holding => holding.balance())
    == holdings.sum(holding => holding.allocated) - (old holdings).sum(holding => holding.allocated)

  // No water is allocated that the supply doesn't cover.
  claim holdings.sum(holding => holding.balance())
    <= max(supply, (old holdings).sum(holding => holding.balance()))

  // Nor is water held back that would cover another percent.
  spec water = supply
    - (old holdings).sum(holding => holding.balance())
    + (old holdings).sum(holding => holding.allocated)
  spec high = (old holdings).sum(holding => holding.entitlements.high)
  spec low = (old holdings).sum(holding => holding.entitlements.low)
  claim if water > 0 and result.high < 100 { high * (result.high + 1) > water * 100 }
  claim if water > high and result.low < 100 { low * (result.low + 1) > (water - high) * 100 }

  unallocated = supply - holdings.sum(holding => holding.balance())
  covered = percentages_covered(
    holdings.sum(holding => holding.allocated) + unallocated,
    holdings.sum(holding => holding.entitlements.high),
    holdings.sum(holding => holding.entitlements.low),
  )
  if covered.high <= announced.high and covered.low <= announced.low { return announced }

  proof cost_of_topping_up(holdings, covered)
  holdings = holdings.map(holding => holding.topped_up(covered))
  covered
}

// Topping up one holding at a time costs no more than the percentages of the two classes' totals.
proof fn cost_of_topping_up(holdings: [Holding], to: Percentages) {
  require every holding in holdings { holding.allocated <= holding.entitlements.yield_at(to) }
  claim 100 * (
    holdings.map(holding => holding.topped_up(to)).sum(holding => holding.balance())
      - holdings.sum(holding => holding.balance()) + holdings.sum(holding => holding.allocated)
  )
    <= holdings.sum(holding => holding.entitlements.high) * to.high
      + holdings.sum(holding => holding.entitlements.low) * to.low
}
