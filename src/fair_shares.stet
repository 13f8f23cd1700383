// What it means for a season's spills to be shared fairly. Only claims use this module.
part proofs/fair_shares

import ./holding { Holding }

pub spec fn total_stake(holdings: [Holding]) -> Int { holdings.sum(holding => holding.stake()) }
pub spec fn total_spilled(holdings: [Holding]) -> Int { holdings.sum(holding => holding.spilled) }

// Whether `volume` is less than the holding's exact share of all that `holdings` have forfeited.
pub spec fn is_below_share(volume: Int, holding: Holding, holdings: [Holding]) -> Bool {
  volume * total_stake(holdings) < holding.stake() * total_spilled(holdings)
}

// Whether a spill took each megalitre from the holding with the smallest (spilled + 1) / stake,
// among those below their exact share, and in a tie from the earlier. It did if the last that each
// holding lost comes before the next of every holding that's still below its share.
pub spec fn is_taken_in_turn(was: [Holding], now: [Holding]) -> Bool {
  now.size == was.size and every i in 0..now.size {
    if now[i].spilled > was[i].spilled {
      is_below_share(now[i].spilled - 1, now[i], now) and every j in 0..now.size {
        if is_below_share(now[j].spilled, now[j], now) { comes_first(now[i], now[j], i <= j) }
      }
    }
  }
}

pub spec fn comes_first(loser: Holding, other: Holding, is_earlier: Bool) -> Bool {
  (last, next) = (loser.spilled * other.stake(), (other.spilled + 1) * loser.stake())
  last < next or (last == next and is_earlier)
}

// Whether every holding's loss is less than 1 ML from its exact share, and can be kept so.
pub spec fn is_even(holdings: [Holding]) -> Bool {
  (stakes, spilled) = (total_stake(holdings), total_spilled(holdings))
  stakes <= 0
    or ((every holding in holdings { is_near_share(holding, spilled, stakes) })
      and every later in spilled..=stakes { least_needed(holdings, later, stakes) <= later })
}

spec fn is_near_share(holding: Holding, spilled: Int, stakes: Int) -> Bool {
  (holding.spilled * stakes - holding.stake() * spilled).abs() < stakes
}

// The least that the holdings can have lost, if each is to be near its share of `spilled`.
spec fn least_needed(holdings: [Holding], spilled: Int, stakes: Int) -> Int {
  holdings.sum(holding => least_loss(holding, spilled, stakes))
}

spec fn least_loss(holding: Holding, spilled: Int, stakes: Int) -> Int {
  if stakes <= 0 { 0 } else { max(holding.spilled, holding.stake() * spilled / stakes) }
}
