// Why stopping at a level takes the same megalitres as taking them in turn.
part of spill

spec fn exact_loss_at(totals: Totals, holding: Holding, level: Int) -> Int {
  stake = holding.stake()
  max(
    holding.spilled,
    min(stake * level / top_level, (stake * totals.spilled + totals.stake - 1) / totals.stake),
  )
}

spec fn total_at(totals: Totals, holdings: [Holding], level: Int) -> Int {
  holdings.sum(holding => exact_loss_at(totals, holding, level))
}

// Whether `losses` has everything up to `level`, and of the next level only the earliest holdings'.
spec fn stops_at(totals: Totals, holdings: [Holding], level: Int, losses: [Int]) -> Bool {
  losses.size == holdings.size
    and (every i in 0..losses.size {
      holdings[i].spilled <= losses[i] <= holdings[i].stake()
        and exact_loss_at(totals, holdings[i], level)
          <= losses[i]
          <= exact_loss_at(totals, holdings[i], level + 1)
    })
    and every i in 0..losses.size {
      if losses[i] > exact_loss_at(totals, holdings[i], level) {
        every j in 0..i { losses[j] == exact_loss_at(totals, holdings[j], level + 1) }
      }
    }
}

proof fn loss_rises(totals: Totals, holding: Holding, level: Level) {
  claim exact_loss_at(totals, holding, level) <= exact_loss_at(totals, holding, level + 1)
}

proof fn total_rises(totals: Totals, holdings: [Holding], level: Level) {
  claim total_at(totals, holdings, level) <= total_at(totals, holdings, level + 1)
}

proof fn levels_span_the_spill(totals: Totals, holdings: [Holding]) {
  claim total_at(totals, holdings, 0) == total_spilled(holdings)
  claim total_at(totals, holdings, top_level) * totals.stake
    >= total_stake(holdings) * totals.spilled
}

proof fn totals_after_forfeits(was: [Holding], now: [Holding], losses: [Int]) {
  require now.size == was.size, losses.size == was.size
  require every i in 0..was.size { now[i].only_forfeits(was[i]) and now[i].spilled == losses[i] }

  spec lost = losses.sum() - total_spilled(was)
  claim total_spilled(now) == losses.sum()
  claim total_stake(now) == total_stake(was)
  claim was.sum(holding => holding.at_risk) - now.sum(holding => holding.at_risk) == lost
  claim was.sum(holding => holding.balance()) - now.sum(holding => holding.balance()) == lost
}

proof fn stopping_takes_in_turn(
  totals: Totals,
  was: [Holding],
  level: Level,
  losses: [Int],
  now: [Holding],
) {
  require now.size == was.size, stops_at(totals, was, level, losses)
  require every i in 0..was.size {
    now[i].stake() == was[i].stake() and now[i].spilled == losses[i]
  }

  require total_stake(now) == totals.stake, total_spilled(now) == totals.spilled
  claim is_taken_in_turn(was, now)

  prove every i in 0..now.size {
    every j in 0..now.size {
      if now[i].spilled > was[i].spilled and is_below_share(now[j].spilled, now[j], now) {
        comes_first(now[i], now[j], i <= j)
      }
    }
  } by {
    levels_order_megalitres(now[i], now[j], level, i <= j)
  }
}

proof fn levels_order_megalitres(loser: Holding, other: Holding, level: Level, is_earlier: Bool) {
  spec last = loser.spilled * top_level
  spec next = (other.spilled + 1) * top_level
  claim if loser.spilled > 0
      and last <= loser.stake() * (level + 1)
      and next > other.stake() * level
      and (is_earlier or last <= loser.stake() * level or next > other.stake() * (level + 1)) {
    comes_first(loser, other, is_earlier)
  }

  fractions_in_order(loser.spilled, loser.stake(), other.spilled + 1, other.stake(), level)
  fractions_in_order(loser.spilled, loser.stake(), other.spilled + 1, other.stake(), level + 1)
}

// If c / d is above a level, then a / b is less if it's within that level, and no more if it's
// within the next.
proof fn fractions_in_order(a: Int, b: Int, c: Int, d: Int, level: Int) {
  require 0 <= b <= 2 * max_volume, 0 <= d <= 2 * max_volume

  spec is_above = b > 0 and c * top_level > d * level
  claim if is_above and a * top_level <= b * level { a * d < c * b }
  claim if is_above and a * top_level <= b * (level + 1) { a * d <= c * b }

  if is_above {
    prove c * b * top_level > b * d * level
    prove b * d <= top_level
  }
}
