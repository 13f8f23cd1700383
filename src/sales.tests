// reversals.tests and sale_races.tests have the other tests of sales.
import server/scenarios { anonymous, kill, move_clock, start, stored_rows, wait }
import ./farms { Farm, new_farm, new_sale, open_farm, with_two_farms }
import ./fixtures { half_at_risk }
import ./policy { Policy }
import ./scene {
  announce, close, declare_low_risk, figures, id_of, listed_sales, log_in, refusal, report_spill,
  sale_path, set_rules, sign_up, step, with_server,
}
import ./water { max_volume }

// ## Offers

test "an offer sets its water aside, and shows both sides just its terms" with scenarios {
  with_two_farms((_, ann, bob) => {
    offered = ann.offer(bob, 200)
    expect offered.status() == 201 and offered.is_time_near("offered_at", 0s)
    expect offered.body
      == json.object()
        .put("id", offered.text_at("id"))
        .put("seller", id_of(ann.path))
        .put("buyer", id_of(bob.path))
        .put("season", 1)
        .put("offered_at", offered.text_at("offered_at"))
        .put("volume", 200)
        .put("price", 150)
        .put("status", "offered")
        .finish()
    expect bob.get("/sales").json_at("sales") == "[{offered.body}]"

    expect ann.water("balance usable on_offer free_to_sell") == [500, 500, 200, 300]
    expect bob.water("balance on_offer free_to_sell") == [100, 0, 100]
    expect refusal(ann.order(301)) == (409, "not_enough_water")
  })
}

test "an offer needs its owner, good terms, another account and free water" with scenarios {
  with_two_farms((authority, ann, bob) => {
    broker = sign_up("cy")
    _ = ann.appoint("cy")
    missing = Farm { ..bob, path: "nothing" }
    others = [broker, authority, bob.owner, anonymous()]
    expect others.map(client => ann.used_by(client).offer(missing, 1).status())
      == [403, 403, 404, 401]

    expect ann.order(100).status() == 201
    expect ann.offer(bob, 400, 100_000).status() == 201
    expect refusal(ann.offer(bob, 1)) == (409, "not_enough_water")
    buyers: List<Text> = [ann.path, "nothing", "", "\u{0}", "x".repeat(60_000)]
    for buyer in buyers {
      expect refusal(ann.offer(Farm { ..bob, path: buyer }, 1)) == (422, "bad_buyer")
    }

    for (volume, price) in [(0, 150), (1_000_000_001, 150), (1, 100_001), (1, -1)] {
      expect ann.offer(bob, volume, price).status() == 400
    }

    expect ann.owner.post("{ann.path}/sales?preview=true", new_sale(bob, 1)).status() == 400
  })
}

test "an account can make 1,000 offers in a season, however they end" with scenarios {
  set_time_limit(120s)
  with_two_farms((authority, ann, bob) => {
    for number in 0..1000 {
      sale = sale_path(ann.offer(bob, 1))
      if number % 4 == 0 { expect step(ann.owner, sale, "cancel").status() == 200 }
      if number % 8 == 1 { expect step(authority, sale, "refuse").status() == 200 }
      if number % 8 == 5 {
        _ = [step(bob.owner, sale, "accept"), step(authority, sale, "approve")]
        expect step(authority, sale, "reverse").status() == 200
      }
    }

    expect ann.water("free_to_sell") == [0]
    expect refusal(ann.offer(bob, 1)) == (409, "too_many_sales")
    expect refusal(ann.offer(ann, 1)) == (422, "bad_buyer")
    expect bob.offer(ann, 1).status() == 201

    _ = close(authority, 1)
    expect ann.offer(bob, 1).status() == 201
  })
}

// ## Steps

test "each step is only for its own caller, whatever the sale's status" with scenarios {
  is_over = each(false, true)
  with_two_farms((authority, ann, bob) => {
    (bea, cy, di) = (sign_up("bea"), sign_up("cy"), sign_up("di"))
    _ = [ann.appoint("bea"), bob.appoint("cy")]
    sale = sale_path(ann.offer(bob, 200))
    _ = ann.offer(bob, 30, 0)
    if is_over {
      expect step(ann.owner, sale, "cancel").text_at("status") == "canceled"
    }

    expect listed_sales(cy, "{bob.path}/sales", "volume") == ["30", "200"]
    for client in [bea, cy, ann.owner, authority] {
      expect refusal(step(client, sale, "accept")) == (403, "not_owner")
    }

    for client in [bea, cy, authority] {
      expect refusal(step(client, sale, "cancel")) == (403, "not_owner")
    }

    for name in ["accept", "cancel"] {
      expect [di, anonymous()].map(client => step(client, sale, name).status()) == [404, 401]
      expect step(bob.owner, "/sales/nothing", name).body == step(di, sale, name).body
    }

    for client in [ann.owner, bob.owner, cy, di] {
      expect step(client, sale, "refuse").status() == 403
      expect step(client, sale, "approve").status() == 403
      expect step(client, sale, "reverse").status() == 403
      expect client.get("/open-sales").status() == 403
    }

    expect step(authority, "/sales/nothing", "refuse").status() == 404
    for (client, farm) in [(di, bob), (ann.owner, bob), (bob.owner, ann), (cy, ann)] {
      expect client.get(farm.path).status() == 404
        and client.get("{farm.path}/sales").status() == 404
    }
  })
}

test "each step is taken from just the statuses that allow it" with scenarios {
  (history, status, allowed) = each(
    ("", "offered", "accept cancel refuse"),
    ("accept", "accepted", "approve refuse"),
    ("accept approve", "approved", "reverse"),
    ("accept approve reverse", "reversed", ""),
    ("cancel", "canceled", ""),
    ("refuse", "refused", ""),
  )
  is_closed = each(false, true)
  with_two_farms((authority, ann, bob) => {
    callers = [
      ("accept", bob.owner),
      ("cancel", bob.owner),
      ("approve", authority),
      ("refuse", authority),
      ("reverse", authority),
    ]
    sales = callers.map(_ => sale_path(ann.offer(bob, 10)))
    for sale in sales {
      for (name, client) in callers {
        if history.contains(name) { expect step(client, sale, name).status() == 200 }
      }
    }

    if is_closed { expect close(authority, 1).status() == 201 }

    is_open = status is "offered" | "accepted"
    has_lapsed = is_open and is_closed
    expect ann.sales("status")[0] == if has_lapsed { "lapsed" } else { status }
    expect ann.water("on_offer") == [if is_open and not is_closed { 10 * sales.size } else { 0 }]
    for at, (name, client) in callers {
      before = stored_rows()
      reply = step(client, sales[at], name)
      if has_lapsed or not allowed.contains(name) {
        expect refusal(reply) == (409, "wrong_status") and stored_rows() == before
      } else if is_closed {
        expect refusal(reply) == (409, "wrong_season")
      } else {
        expect reply.status() == 200
      }
    }
  })
}

test "a sale that's canceled or refused frees its water" with scenarios {
  with_two_farms((authority, ann, bob) => {
    _ = ann.order(100)
    expect step(bob.owner, sale_path(ann.offer(bob, 400)), "cancel").status() == 200
    expect ann.water("free_to_sell") == [400]

    retrying = ann.with_key("offer")
    sale = sale_path(retrying.offer(bob, 400))
    expect sale_path(retrying.offer(bob, 400)) == sale
    expect step(bob.owner, sale, "accept").status() == 200
    for farm in [ann, bob] {
      expect refusal(step(farm.owner, sale, "cancel")) == (409, "wrong_status")
    }

    expect ann.water("on_offer free_to_sell") == [400, 0]
    expect step(authority, sale, "refuse").status() == 200
    expect ann.water("on_offer free_to_sell") == [0, 400]
    for farm in [ann, bob] { expect farm.sales("status") == ["refused", "canceled"] }
    expect listed_sales(anonymous(), "/market", "volume").is_empty()
  })
}

test "water moves when its sale is approved, and only once" with scenarios {
  with_two_farms((authority, ann, bob) => {
    sale = sale_path(ann.offer(bob, 200))
    expect listed_sales(authority, "/open-sales", "id").is_empty()
    expect refusal(step(authority, sale, "approve")) == (409, "wrong_status")
    expect step(bob.owner, sale, "accept").status() == 200
    expect refusal(bob.order(101)) == (409, "not_enough_water")

    kill()
    start([])
    expect listed_sales(authority, "/open-sales", "id") == [id_of(sale)]
    approved = step(authority, sale, "approve")
    expect approved.status() == 200 and approved.text_at("status") == "approved"
    expect refusal(step(authority, sale, "approve")) == (409, "wrong_status")
    expect listed_sales(authority, "/open-sales", "id").is_empty()
    expect ann.water("bought sold on_offer balance") == [0, 200, 0, 300]
    expect bob.water("bought sold on_offer balance") == [200, 0, 0, 300]
    expect bob.order(300).status() == 201
  })
}

test "bought water can be resold at once, even to an account with no entitlements" with scenarios {
  with_two_farms((authority, ann, bob) => {
    di = new_farm(authority, "di", 0)
    ann.sell(bob, 200, authority)
    bob.sell(di, 300, authority)
    expect bob.water("bought sold balance") == [200, 300, 0]

    di.consume(120, authority)
    _ = close(authority, 1)
    expect di.statement("bought delivered carryover.over_limit carryover.carried")
      == [300, 120, 180, 0]
  })
}

test "an account can buy 1,000,000,000 ML in a season, whatever it resells" with scenarios {
  with_server(() => {
    authority = log_in("authority")
    (ann, bob) = (new_farm(authority, "ann", max_volume), new_farm(authority, "bob", max_volume))
    set_rules(authority)
    _ = announce(authority, max_volume, max_volume)

    ann.sell(bob, max_volume - 1, authority)
    bob.sell(ann, 2, authority)
    too_much = ann.agree(bob, 2)
    expect refusal(step(authority, too_much, "approve")) == (409, "too_much_water")
    expect ann.sales("status")[0] == "accepted" and ann.water("on_offer") == [2]

    ann.sell(bob, 1, authority)
    expect bob.water("bought balance") == [max_volume, 2 * max_volume - 2]
    expect step(authority, too_much, "refuse").status() == 200
    expect refusal(step(authority, too_much, "approve")) == (409, "wrong_status")
  })
}

// ## Lists

test "an account lists its sales on either side, newest offer first" with scenarios {
  with_two_farms((authority, ann, bob) => {
    paddock = open_farm(authority, ann.owner, 0)
    _ = [ann.offer(bob, 1), bob.offer(ann, 2), ann.offer(paddock, 3), bob.offer(paddock, 4)]
    expect ann.sales("volume") == ["3", "2", "1"]
    expect bob.sales("volume") == ["4", "2", "1"]
    expect paddock.sales("volume") == ["4", "3"]
  })
}

test "the authority lists the accepted sales, oldest offer first" with scenarios {
  with_two_farms((authority, ann, bob) => {
    sales = [1, 2, 3, 4].map(volume => sale_path(ann.offer(bob, volume)))
    for at in [3, 1, 0] {
      expect step(bob.owner, sales[at], "accept").text_at("status") == "accepted"
    }

    expect step(authority, sales[1], "refuse").text_at("status") == "refused"
    expect listed_sales(authority, "/open-sales", "volume") == ["1", "4"]
  })
}

test "the market shows anyone four fields of each sale, latest approval first" with scenarios {
  clock_change = each(0s, -30m)
  with_two_farms((authority, ann, bob) => {
    cy = sign_up("cy")
    _ = bob.appoint("cy")
    (large, gift) = (ann.agree(bob, 200), ann.agree(bob, 30, 0))
    wait(1h)
    expect step(authority, gift, "approve").status() == 200
    move_clock(clock_change)
    expect step(authority, large, "approve").status() == 200

    market = anonymous().get("/market")
    expect listed_sales(anonymous(), "/market", "volume") == ["200", "30"]
    expect market.is_time_near("sales.0.approved_at", 0s)
    for at, (volume, price) in [(200, 150), (30, 0)] {
      trade = json.object()
        .put("season", 1)
        .put("approved_at", market.text_at("sales.{at}.approved_at"))
        .put("volume", volume)
        .put("price", price)
      expect market.json_at("sales.{at}") == trade.finish()
    }

    for (client, farm) in [(ann.owner, bob), (bob.owner, ann), (cy, ann)] {
      expect client.get(farm.path).status() == 404
    }
  })
}

// ## Announcements, spills and closes

test "a sale changes no announcement's result" with scenarios {
  with_two_farms((authority, ann, bob) => {
    ann.sell(bob, 200, authority)
    expect announce(authority, 600).int_at("event.credited") == 0
    wetter = announce(authority, 900)
    expect figures(wetter, "event", "announced.high credited unallocated") == [75, 300, 0]
    expect ann.water("allocated balance") == [750, 550]
    expect bob.water("allocated balance") == [150, 350]
  })
}

test "at-risk water can't be sold, and a sale changes nobody's share of a spill" with scenarios {
  with_two_farms((authority, ann, bob) => {
    _ = close(authority, 1)
    expect refusal(ann.offer(bob, 251)) == (409, "not_enough_water")
    ann.sell(bob, 250, authority)
    expect bob.water("balance at_risk usable") == [350, 50, 300]

    _ = report_spill(authority, 60)
    expect ann.water("spilled balance free_to_sell") == [50, 200, 0]
      and bob.water("spilled") == [10]
    _ = declare_low_risk(authority)
    expect ann.offer(bob, 200).status() == 201
  })
}

test "at a close, open sales lapse, and bought water falls under the buyer's limit" with scenarios {
  with_two_farms((authority, ann, bob) => {
    set_rules(authority, Policy { ..half_at_risk, evaporation_percent: 10 })
    ann.sell(bob, 250, authority)
    (accepted, offered) = (ann.agree(bob, 50), sale_path(ann.offer(bob, 20)))
    expect close(authority, 1, "?preview=true").status() == 200
    expect ann.sales("status") == ["offered", "accepted", "approved"]

    _ = close(authority, 1)
    names =
      "bought sold carryover.over_limit carryover.evaporated carryover.carried carryover.at_risk"
    expect ann.statement(names) == [0, 250, 0, 25, 225, 112]
    expect bob.statement(names) == [250, 0, 150, 20, 180, 90]
    expect ann.sales("status") == ["lapsed", "lapsed", "approved"]
    expect refusal(step(authority, accepted, "approve")) == (409, "wrong_status")
    expect refusal(step(bob.owner, offered, "accept")) == (409, "wrong_status")
    expect listed_sales(authority, "/open-sales", "id").is_empty()
    expect listed_sales(anonymous(), "/market", "volume") == ["250"]
    expect listed_sales(anonymous(), "/market", "season") == ["1"]
    for farm in [ann, bob] { expect farm.water("bought sold on_offer") == [0, 0, 0] }
  })
}
