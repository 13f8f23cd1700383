// Tests of reversing a sale. sales.tests has the table of which status allows which step.
import server/scenarios { TestClient, anonymous, kill, start, stored_rows, wait }
import ./farms { Farm, new_farm, with_two_farms }
import ./scene {
  announce, close, listed_sales, log_in, refusal, report_spill, set_rules, step, with_server,
}
import ./water { max_volume }

test "a reversal gives the seller its water back, and changes only the sale's status"
    with scenarios {
  with_two_farms((authority, ann, bob) => {
    sale = ann.agree(bob, 200)
    approved = step(authority, sale, "approve")
    wait(1h)
    reversed = step(authority, sale, "reverse")
    expect reversed.status() == 200 and reversed.text_at("status") == "reversed"
    expect reversed.body == approved.body.replace("approved", "reversed")

    kill()
    start([])
    expect ann.water("sold on_offer balance") == [0, 0, 500]
    expect bob.water("bought balance") == [0, 100]
    for farm in [ann, bob] {
      expect farm.get("/sales").json_at("sales") == "[{reversed.body}]"
    }

    for list in ["/market", "/open-sales"] {
      expect listed_sales(authority, list, "volume").is_empty()
    }

    expect refusal(bob.order(101)) == (409, "not_enough_water")
    expect ann.order(500).status() == 201
  })
}

test "a reversal is for the authority, takes no input, and happens once" with scenarios {
  with_two_farms((authority, ann, bob) => {
    sale = ann.approved_sale(bob, 200, authority)
    others = [ann.owner, bob.owner, anonymous()]
    expect others.map(client => step(client, sale, "reverse").status()) == [403, 403, 401]
    expect step(authority, "/sales/nothing", "reverse").status() == 404
    expect step(authority, sale, "reverse?preview=true").status() == 400
    expect authority.post("{sale}/reverse", `{"volume":50}`).status() == 400

    retrying = authority.with_header("idempotency-key", "reversal")
    (first, second) = (step(retrying, sale, "reverse"), step(retrying, sale, "reverse"))
    expect first.status() == 200 and second.status() == 200 and second.body == first.body
    for name in ["reverse", "approve", "refuse"] {
      expect refusal(step(authority, sale, name)) == (409, "wrong_status")
    }

    expect ann.water("balance") == [500]
  })
}

test "a reversed sale leaves the market, and keeps its place in each account's list"
    with scenarios {
  with_two_farms((authority, ann, bob) => {
    terms = [(200, 150), (30, 9000), (50, 160)]
    sales = terms.map(((volume, price)) => ann.approved_sale(bob, volume, authority, price))
    cursors = [1, 2].map(limit => anonymous().get("/market?limit={limit}").text_at("next"))
    expect step(authority, sales[1], "reverse").status() == 200

    expect listed_sales(anonymous(), "/market", "volume") == ["50", "200"]
    expect listed_sales(anonymous(), "/market", "price") == ["160", "150"]
    for farm in [ann, bob] {
      expect farm.sales("status") == ["approved", "reversed", "approved"]
    }

    expect ann.water("sold balance") == [250, 250] and bob.water("bought balance") == [250, 350]

    // Someone who had read up to that sale, or just past it, can read on.
    for cursor in cursors {
      rest = anonymous().get("/market?from={cursor}")
      expect rest.int_at("sales.size") == 1 and rest.int_at("sales.0.volume") == 200
    }
  })
}

test "a reversal leaves a spill and the water at risk as they were" with scenarios {
  with_two_farms((authority, ann, bob) => {
    _ = close(authority, 1)
    sale = ann.approved_sale(bob, 250, authority)
    _ = report_spill(authority, 60)
    expect step(authority, sale, "reverse").status() == 200
    expect ann.water("spilled balance at_risk free_to_sell") == [50, 450, 200, 250]
    expect bob.water("spilled balance at_risk free_to_sell") == [10, 90, 40, 50]
  })
}

test "a close leaves reversed sales out of its statements, and makes the rest final"
    with scenarios {
  with_two_farms((authority, ann, bob) => {
    mistaken = ann.approved_sale(bob, 200, authority)
    kept = ann.approved_sale(bob, 50, authority)
    expect step(authority, mistaken, "reverse").status() == 200
    _ = close(authority, 1)
    expect ann.statement("sold carryover.carried") == [50, 450]
    expect bob.statement("bought carryover.over_limit carryover.carried") == [50, 0, 150]

    expect refusal(step(authority, kept, "reverse")) == (409, "wrong_season")
    expect refusal(step(authority, mistaken, "reverse")) == (409, "wrong_status")
    expect listed_sales(anonymous(), "/market", "volume") == ["50"]
    for farm in [ann, bob] { expect farm.sales("status") == ["approved", "reversed"] }

    // The season is checked before the buyer's water.
    expect bob.order(75).status() == 201
    expect refusal(step(authority, kept, "reverse")) == (409, "wrong_season")
  })
}

type Use = ordered | dispatched | delivered | offered | resold

fn Farm.use_water(self, use: Use, volume: Int, authority: TestClient) {
  match use {
    :offered => expect @offer(new_farm(authority, "di", 0), volume).status() == 201
    :resold => @sell(new_farm(authority, "di", 0), volume, authority)
    :ordered => expect @order(volume).status() == 201
    :dispatched => expect @dispatch(@order(volume).text_at("id"), authority).status() == 200
    :delivered => @consume(volume, authority)
  }
}

test "a reversal takes none of the buyer's water that's gone, spoken for or at risk"
    with scenarios {
  (use, used) = (each(Use.all), each(50, 51))
  with_two_farms((authority, ann, bob) => {
    // Bob starts with 50 ML that's free, and 50 that's at risk.
    _ = close(authority, 1)
    sale = ann.approved_sale(bob, 200, authority)
    bob.use_water(use, used, authority)

    before = stored_rows()
    reply = step(authority, sale, "reverse")
    if used == 50 {
      expect reply.status() == 200 and bob.water("bought at_risk free_to_sell") == [0, 50, 0]
    } else {
      expect refusal(reply) == (409, "not_enough_water") and stored_rows() == before
    }
  })
}

test "a sale whose water was sold on or back can be reversed once that sale is" with scenarios {
  is_sold_back = each(false, true)
  with_two_farms((authority, ann, bob) => {
    next_buyer = if is_sold_back { ann } else { new_farm(authority, "di", 0) }
    sale = ann.approved_sale(bob, 200, authority)
    resale = bob.approved_sale(next_buyer, 200, authority)
    retrying = authority.with_header("idempotency-key", "reversal")
    expect refusal(step(retrying, sale, "reverse")) == (409, "not_enough_water")

    expect step(authority, resale, "reverse").status() == 200
    expect step(retrying, sale, "reverse").status() == 200
    expect ann.water("bought sold balance") == [0, 0, 500]
    expect bob.water("bought sold balance") == [0, 0, 100]
    expect ann.offer(bob, 500).status() == 201
  })
}

test "a reversal makes room under the buyer's limit" with scenarios {
  with_server(() => {
    authority = log_in("authority")
    (ann, bob) = (new_farm(authority, "ann", max_volume), new_farm(authority, "bob", 0))
    set_rules(authority)
    _ = announce(authority, max_volume)

    expect step(authority, ann.approved_sale(bob, max_volume, authority), "reverse").status() == 200
    ann.sell(bob, max_volume, authority)
    expect bob.water("bought balance") == [max_volume, max_volume]
  })
}
