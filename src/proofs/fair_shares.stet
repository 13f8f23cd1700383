// Why a season starts even, and stays even if its megalitres are taken in turn.
part of fair_shares

pub proof fn starts_even(holdings: [Holding]) {
  require every holding in holdings { holding.spilled == 0 }
  claim is_even(holdings)

  spec stakes = total_stake(holdings)
  if stakes > 0 {
    prove every later in 0..=stakes { least_needed(holdings, later, stakes) <= later } by {
      growth_adds_up(holdings, 0, later, stakes)
    }
  }
}

pub proof fn stays_even(was: [Holding], now: [Holding]) {
  require is_taken_in_turn(was, now)
  require every i in 0..was.size {
    now[i].stake() == was[i].stake() and now[i].spilled >= was[i].spilled
  }

  claim if is_even(was) { is_even(now) }

  spec stakes = total_stake(now)
  spec spilled = total_spilled(now)
  prove stakes == total_stake(was)
  prove total_spilled(was) <= spilled <= stakes
  if is_even(was) and stakes > 0 {
    prove every later in spilled..=stakes { least_needed(now, later, stakes) <= later } by {
      leaves_room(was, now, later, stakes)
    }

    prove every i in 0..now.size { is_near_share(now[i], spilled, stakes) } by {
      shortfall_counts(now, i, spilled, stakes)
    }
  }
}

proof fn shortfall_counts(holdings: [Holding], at: Int, spilled: Int, stakes: Int) {
  require stakes > 0, 0 <= at < holdings.size
  claim least_loss(holdings[at], spilled, stakes) - holdings[at].spilled
    <= least_needed(holdings, spilled, stakes) - total_spilled(holdings)
}

// Either the spill took only megalitres that `later` needs anyway, or it took one that comes after
// those. Then each holding has already lost all that `later` needs of it, or has had its share.
proof fn leaves_room(was: [Holding], now: [Holding], later: Int, stakes: Int) {
  require is_taken_in_turn(was, now), stakes == total_stake(now), stakes > 0
  require every i in 0..was.size {
    now[i].stake() == was[i].stake() and now[i].spilled >= was[i].spilled
  }

  require later >= total_spilled(now), least_needed(was, later, stakes) <= later
  claim least_needed(now, later, stakes) <= later

  spec spilled = total_spilled(now)
  if range_list(0, now.size)
        .find_where(i => least_loss(now[i], later, stakes) != least_loss(was[i], later, stakes))
      is some(i) {
    prove now[i].spilled > was[i].spilled
    prove now[i].spilled * stakes > now[i].stake() * later
    prove every j in 0..now.size {
      least_loss(now[j], later, stakes) * stakes
        <= now[j].spilled * stakes + now[j].stake() * (later - spilled)
    } by {
      needs_only_growth(now[i], now[j], spilled, later, stakes)
    }

    growth_adds_up(now, spilled, later, stakes)
  } else {
    prove every i in 0..now.size {
      least_loss(now[i], later, stakes) == least_loss(was[i], later, stakes)
    }
  }
}

proof fn needs_only_growth(loser: Holding, other: Holding, spilled: Int, later: Int, stakes: Int) {
  require stakes > 0, 0 <= spilled <= later, loser.spilled * stakes > loser.stake() * later
  require other.spilled * stakes >= other.stake() * spilled or comes_first(loser, other, true)
  claim least_loss(other, later, stakes) * stakes
    <= other.spilled * stakes + other.stake() * (later - spilled)
}

proof fn growth_adds_up(holdings: [Holding], spilled: Int, later: Int, stakes: Int) {
  require every holding in holdings {
    least_loss(holding, later, stakes) * stakes
      <= holding.spilled * stakes + holding.stake() * (later - spilled)
  }

  claim least_needed(holdings, later, stakes) * stakes
    <= total_spilled(holdings) * stakes + total_stake(holdings) * (later - spilled)
}
