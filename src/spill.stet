// Shares the water that's lost over the spillway among those who have water at risk.
//
// A holding's nth megalitre is taken in the order of n / stake. A spill can have a billion of them,
// so this searches for the fraction where the taking would stop, and takes all that come before it.
part proofs/spill

import ./fair_shares {
  comes_first, is_below_share, is_even, is_taken_in_turn, stays_even, total_spilled, total_stake,
}
import ./holding { Holding }
import ./water { Megalitres, max_volume }

// A level is the fraction `level / top_level` of every stake. This is the square of the largest
// stake, so two megalitres only come at the same level if they tie.
const top_level = 4 * max_volume * max_volume

type Level = Int where 0 <= it <= top_level

// The season's totals, counting the present spill.
data Totals { stake: Int, spilled: Int } where 0 < spilled <= stake

// What the holding will have lost this season, once everything up to `level` has been taken.
fn Totals.loss_at(self, holding: Holding, level: Level) -> Int {
  claim holding.spilled <= result <= holding.stake()
  claim result == exact_loss_at(self, holding, level)

  stake = i128(holding.stake())
  share_rounded_up = (stake * @spilled + @stake - 1) / @stake
  max(holding.spilled, Int(min(stake * level / top_level, share_rounded_up)))
}

// The last level that takes less than the whole spill.
fn Totals.last_short_level(self, holdings: [Holding]) -> Level {
  proved require total_spilled(holdings) < @spilled, total_stake(holdings) == @stake
  claim result < top_level
  claim total_at(self, holdings, result) < @spilled <= total_at(self, holdings, result + 1)

  proof levels_span_the_spill(self, holdings)
  var short: Level = 0, enough: Level = top_level
  while enough - short > 1 {
    invariant total_at(self, holdings, short) < @spilled <= total_at(self, holdings, enough)

    middle: Level = (short + enough) / 2
    if holdings.sum(holding => @loss_at(holding, middle)) < @spilled {
      short = middle
    } else {
      enough = middle
    }
  }

  short
}

// What each holding will have lost this season, after the spill.
fn Totals.losses(self, holdings: [Holding], level: Level) -> List<Int> {
  proved require level < top_level
  proved require total_at(self, holdings, level) < @spilled <= total_at(self, holdings, level + 1)
  claim result.sum() == @spilled and stops_at(self, holdings, level, result)

  var losses = List<Int>()
  var left = @spilled - holdings.sum(holding => @loss_at(holding, level))
  for at, holding in holdings {
    invariant 0
      <= left
      <= total_at(self, holdings[at..], level + 1) - total_at(self, holdings[at..], level)
    invariant losses.sum() + total_at(self, holdings[at..], level) + left == @spilled
    invariant left == 0
      or every i in 0..at { losses[i] == exact_loss_at(self, holdings[i], level + 1) }

    // The megalitres at the next level all tie, so the older accounts' go first.
    proof loss_rises(self, holding, level)
    proof total_rises(self, holdings[at + 1..], level)
    least = @loss_at(holding, level)
    tied = min(left, @loss_at(holding, level + 1) - least)
    losses.push(least + tied)
    left -= tied
  }

  losses
}

// Takes a spill of `volume` from the holdings, and returns how much they lost. Whatever spills
// beyond the water that's at risk is nobody's loss.
pub fn forfeit(edit holdings: List<Holding>, volume: Megalitres) -> Int {
  spec was = old holdings
  spec stake = was.sum(holding => holding.at_risk)
  claim result == min(volume, stake) and holdings.size == was.size

  // The shares add up to the loss.
  claim was.sum(holding => holding.balance()) - holdings.sum(holding => holding.balance()) == result

  // They're what taking a megalitre at a time would give, and keep an even season even.
  claim is_taken_in_turn(was, holdings)
  claim if is_even(was) { is_even(holdings) }

  // Nobody gains, and nobody loses water that's usable, on order or delivered.
  claim every i in 0..was.size {
    holdings[i].balance() <= was[i].balance()
      and holdings[i].usable() == was[i].usable()
      and holdings[i].on_order == was[i].on_order
      and holdings[i].delivered == was[i].delivered
  }

  // A share is recorded as spilled, and nothing else changes.
  claim every i in 0..was.size { holdings[i].only_forfeits(was[i]) }
  claim holdings.sum(holding => holding.spilled) == was.sum(holding => holding.spilled) + result
  claim holdings.sum(holding => holding.at_risk) == stake - result

  loss = min(volume, holdings.sum(holding => holding.at_risk))
  if loss == 0 { return 0 }

  totals = Totals {
    stake: holdings.sum(holding => holding.stake()),
    spilled: holdings.sum(holding => holding.spilled) + loss,
  }

  level = totals.last_short_level(holdings)
  losses = totals.losses(holdings, level)
  for at, spilled in losses { holdings[at].forfeit(spilled - holdings[at].spilled) }

  proof totals_after_forfeits(was, holdings, losses)
  proof stopping_takes_in_turn(totals, was, level, losses, holdings)
  proof stays_even(was, holdings)
  loss
}
