import ./fixtures { lossless }

const largest = Entitlements { high: max_volume, low: max_volume }
const in_full = Percentages { high: 100, low: 100 }

// A holding with a full carryover, a full allocation and all that it can buy.
fn fullest() -> Holding {
  var buyer = Holding(largest).topped_up(in_full), seller = Holding(largest).topped_up(in_full)
  _ = buyer.close_season(lossless)
  expect seller.offer(max_volume)
  expect seller.sell_to(edit buyer, max_volume)
  buyer.topped_up(in_full)
}

test "the fullest account can leave, use or sell all of its water" {
  var leaver = fullest(), user = fullest(), seller = fullest()
  for _ in 0..5 {
    expect user.order(max_volume)
    user.settle_order(max_volume, max_volume)

    var buyer = Holding(largest)
    expect seller.offer(max_volume)
    expect seller.sell_to(edit buyer, max_volume)
  }

  expect leaver.close_season(lossless).carryover.over_limit == 3 * max_volume
  expect user.close_season(lossless).delivered == 5 * max_volume
  expect seller.close_season(lossless).sold == 5 * max_volume
}
