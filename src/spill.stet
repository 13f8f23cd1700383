// Shares the water that's lost over the spillway among those who have water at risk.
import ./fair_shares { is_even, is_taken_in_turn }
import ./holding { Holding }
import ./water { Megalitres }

type WholeUnits = Decimal(0)

// Splits `loss` in proportion to `stakes`. Each share is rounded down, and the units that are left
// go to the largest remainders, or to the earlier of two that tie.
fn shares_of(loss: Int, stakes: [Int]) -> List<Int> {
  require 0 < loss <= stakes.sum(), every stake in stakes { stake >= 0 }
  claim result.size == stakes.size and result.sum() == loss
  claim every i in 0..stakes.size {
    (result[i] * stakes.sum() - loss * stakes[i]).abs() < stakes.sum()
  }

  claim every i in 0..stakes.size { 0 <= result[i] <= stakes[i] }

  shares = WholeUnits.units(loss).split_by_weights(stakes) else panic("some stake is above zero")
  shares.map(share => share.units)
}

// Takes a spill of `volume` from the holdings, and returns how much they lost. Whatever spills
// beyond the water that's at risk is nobody's loss.
pub fn forfeit(edit holdings: List<Holding>, volume: Megalitres) -> Int {
  spec was = old holdings
  spec stake = was.sum(holding => holding.at_risk)
  claim result == min(volume, stake) and holdings.size == was.size

  // The shares add up to the loss.
  claim was.sum(holding => holding.balance()) - holdings.sum(holding => holding.balance()) == result

  // They're what taking a megalitre at a time would give, and keep an even season even.
  claim is_taken_in_turn(was, holdings)
  claim if is_even(was) { is_even(holdings) }

  // Nobody gains, and nobody loses water that's usable, on order or delivered.
  claim every i in 0..was.size {
    holdings[i].balance() <= was[i].balance()
      and holdings[i].usable() == was[i].usable()
      and holdings[i].on_order == was[i].on_order
      and holdings[i].delivered == was[i].delivered
  }

  // A share is recorded as spilled, and nothing else changes.
  claim every i in 0..was.size { holdings[i].only_forfeits(was[i]) }
  claim holdings.sum(holding => holding.spilled) == was.sum(holding => holding.spilled) + result
  claim holdings.sum(holding => holding.at_risk) == stake - result

  stakes = holdings.map(holding => Int(holding.at_risk))
  loss = min(volume, stakes.sum())
  if loss == 0 { return 0 }

  shares = shares_of(loss, stakes)
  for i, share in shares { holdings[i].forfeit(share) }
  loss
}
