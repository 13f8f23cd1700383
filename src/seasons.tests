import server/scenarios { anonymous }
import ./farms { new_farm, with_two_farms }
import ./fixtures { half_at_risk, lossless }
import ./scene {
  announce, close, declare_low_risk, figures, log_in, report_spill, set_rules, sign_up, with_server,
}

test "announcements follow the authority's rules, and credit high reliability first"
    with scenarios {
  with_server(() => {
    authority = log_in("authority")
    (ann, bo) = (new_farm(authority, "ann", 1000), new_farm(authority, "bo", 0, 500))
    set_rules(authority, Policy { ..lossless, reserve: 200, loss_percent: 10 })

    expect announce(authority, 500, 200).json_at("event.announced") == `{"high":45,"low":0}`
    expect ann.water("allocated") == [450]
    expect bo.water("allocated") == [0]

    wet = announce(authority, 1500)
    expect wet.json_at("event.announced") == `{"high":100,"low":34}`
    expect wet.int_at("event.credited") == 720 and wet.int_at("event.unallocated") == 0
    expect bo.water("allocated") == [170]

    dry = announce(authority, 1200)
    expect dry.int_at("event.credited") == 0 and dry.int_at("event.unallocated") == -270
    expect anonymous().get("/season").json_at("announced") == `{"high":100,"low":34}`

    notices = anonymous().get("/notices")
    expect notices.json_at("notices.0") == dry.body
    expect notices.text_at("notices.3.event.type") == "rules"
  })
}

test "an announcement needs rules and an entitlement" with scenarios {
  with_server(() => {
    authority = log_in("authority")
    expect announce(authority, 500).text_at("error") == "no_rules"
    set_rules(authority)
    expect announce(authority, 500).text_at("error") == "no_entitlements"
    expect announce(authority, -1).status() == 400
  })
}

test "rules with a figure that's out of range or missing are refused, and change nothing"
    with scenarios {
  with_two_farms((authority, _, _) => {
    rules = json.encode(half_at_risk)
    for (field, body) in [
      ("at_risk_percent", rules.replace(`"at_risk_percent":50`, `"at_risk_percent":101`)),
      ("reserve", rules.replace(`"reserve":0,`, "")),
    ] {
      reply = authority.put("/rules", body)
      expect reply.status() == 400 and reply.text_at("field") == field
    }

    expect anonymous().get("/season").json_at("rules") == rules
    expect anonymous().get("/notices").int_at("notices.size") == 2
  })
}

test "a preview saves nothing" with scenarios {
  with_server(() => {
    authority = log_in("authority")
    ann = new_farm(authority, "ann", 1000)
    set_rules(authority)

    preview = authority.post("/announcements?preview=true", `{"storage":600,"inflows":0}`)
    expect preview.status() == 200 and preview.int_at("event.announced.high") == 60
    for unclear in ["preview", "preview=", "preview=maybe"] {
      expect authority.post("/announcements?{unclear}", `{"storage":600,"inflows":0}`).status()
        == 400
    }

    expect ann.water("allocated") == [0]
    expect ann.owner.get("/season").int_at("announced.high") == 0
    expect ann.owner.get("/notices").int_at("notices.size") == 1
  })
}

test "each preview shows the notice that would be published, and changes nothing" with scenarios {
  (path, body) = each(
    ("/announcements", `{"storage":150,"inflows":0}`),
    ("/spills", `{"volume":20}`),
    ("/low-spill-risk", ""),
    ("/seasons/2/close", ""),
  )
  with_server(() => {
    authority = log_in("authority")
    ann = new_farm(authority, "ann", 100)
    set_rules(authority, half_at_risk)
    _ = announce(authority, 100)
    _ = close(authority, 1)

    pages: List<Text> = [ann.path, "{ann.path}/statements", "/season", "/notices"]
    before = pages.map(page => ann.owner.get(page).body)
    preview = authority.post("{path}?preview=true", body)
    expect preview.status() == 200 and pages.map(page => ann.owner.get(page).body) == before

    expect authority.post(path, body).json_at("event") == preview.json_at("event")
    expect ann.get().body != before[0] or ann.owner.get("/season").int_at("season") == 3
  })
}

test "a preview that's misspelled or sent in the body doesn't close the season" with scenarios {
  (query, body) = each(("", `{"preview":true}`), ("?preveiw=true", ""))
  with_server(() => {
    authority = log_in("authority")
    set_rules(authority)

    reply = authority.post("/seasons/1/close{query}", body)
    expect (reply.status(), authority.get("/season").int_at("season")) == (400, 1)
  })
}

test "closing a season carries unused water over, and open orders lapse" with scenarios {
  with_server(() => {
    authority = log_in("authority")
    ann = new_farm(authority, "ann", 1000)
    set_rules(authority, Policy {
      ..lossless,
      carryover_limit_percent: 50,
      evaporation_percent: 10,
    })

    _ = announce(authority, 1000)
    ann.consume(300, authority)
    waiting = ann.order(100).text_at("id")

    closed = close(authority, 1)
    expect closed.int_at("season") == 1 and closed.int_at("event.carried") == 450
    expect closed.int_at("event.over_limit") == 200 and closed.int_at("event.evaporated") == 50
    expect ann.water("free_to_sell") == [450]
    expect ann.statement("delivered carryover.evaporated") == [300, 50]

    expect ann.get("/orders").text_at("orders.0.status") == "lapsed"
    expect ann.deliver(waiting, 100, authority).text_at("error") == "order_closed"
    expect authority.get("/open-orders").int_at("orders.size") == 0

    // The carried water is still in the dam, and mustn't be allocated a second time.
    expect announce(authority, 650).int_at("event.announced.high") == 20
    expect ann.water("balance") == [650]
  })
}

test "a season closes only once, and brings in the entitlements that were waiting" with scenarios {
  with_server(() => {
    authority = log_in("authority")
    ann = new_farm(authority, "ann", 100)
    expect close(authority, 1).text_at("error") == "no_rules"
    set_rules(authority)
    _ = announce(authority, 100)
    expect authority.put("{ann.path}/entitlements", `{"high":0,"low":30}`).status() == 200

    expect close(authority, 2).text_at("error") == "wrong_season"
    expect close(authority, 1).status() == 201
    expect close(authority, 1).text_at("error") == "wrong_season"
    expect ann.owner.get("/season").int_at("season") == 2
    expect ann.owner.get("/season").json_at("announced") == `{"high":0,"low":0}`
    expect ann.get().json_at("entitlements") == `{"high":0,"low":30}`
    expect ann.water("carried_in") == [100]
  })
}

test "a newcomer carries over what they bought, though their entitlement waits" with scenarios {
  with_two_farms((authority, ann, _) => {
    set_rules(authority, Policy { ..half_at_risk, evaporation_percent: 10 })
    cy = new_farm(authority, "cy", 1000)
    ann.sell(cy, 400, authority)
    for query in ["?preview=true", ""] {
      notice = close(authority, 1, query)
      expect figures(notice, "event", "over_limit evaporated carried at_risk") == [0, 60, 540, 270]
    }

    expect cy.statement("allocated bought carryover.over_limit") == [0, 400, 0]
    expect cy.statement("carryover.evaporated carryover.carried carryover.at_risk")
      == [40, 360, 180]
  })
}

test "the carryover limit goes by whichever season's entitlements are larger in total"
    with scenarios {
  with_two_farms((authority, ann, bob) => {
    set_rules(authority, Policy { ..half_at_risk, carryover_limit_percent: 50 })
    ann.sell(bob, 200, authority)
    expect authority.put("{ann.path}/entitlements", `{"high":0,"low":0}`).status() == 200
    expect authority.put("{bob.path}/entitlements", `{"high":100,"low":301}`).status() == 200

    names = "carryover.over_limit carryover.carried"
    expect close(authority, 1).status() == 201
    expect ann.statement(names) == [0, 300] and bob.statement(names) == [100, 200]
    expect close(authority, 2).status() == 201
    expect ann.statement(names) == [300, 0] and bob.statement(names) == [0, 200]
  })
}

test "at-risk water can't be ordered or sold until the risk is declared low" with scenarios {
  with_server(() => {
    (authority, broker) = (log_in("authority"), sign_up("bea"))
    ann = new_farm(authority, "ann", 100)
    _ = ann.appoint("bea")
    set_rules(authority, Policy { ..lossless, at_risk_percent: 60 })
    _ = announce(authority, 100)
    expect close(authority, 1).int_at("event.at_risk") == 60

    expect ann.order(41).text_at("error") == "not_enough_water"
    expect ann.order(15).status() == 201
    expect ann.used_by(broker).water("usable at_risk free_to_sell") == [40, 60, 25]

    expect declare_low_risk(authority).int_at("event.released") == 60
    expect ann.used_by(broker).water("usable at_risk free_to_sell") == [100, 0, 85]
  })
}

test "a spill takes at-risk water, and leaves allocations, orders and deliveries" with scenarios {
  with_server(() => {
    authority = log_in("authority")
    (ann, bo) = (new_farm(authority, "ann", 200), new_farm(authority, "bo", 0, 100))
    set_rules(authority, half_at_risk)
    _ = announce(authority, 300)
    expect report_spill(authority, 1000).int_at("event.forfeited") == 0
    _ = close(authority, 1)
    _ = announce(authority, 400)
    ann.consume(120, authority)
    waiting = ann.order(80).text_at("id")

    expect report_spill(authority, 100).int_at("event.forfeited") == 100
    expect ann.water("spilled at_risk usable delivered") == [67, 33, 80, 120]
    expect bo.water("spilled at_risk usable delivered") == [33, 17, 50, 0]

    expect report_spill(authority, 1000).int_at("event.forfeited") == 50
    expect ann.deliver(waiting, 80, authority).status() == 200
    _ = close(authority, 2)
    expect ann.statement("spilled") == [100]
  })
}

test "once the risk is declared low, there's nothing more to spill or release" with scenarios {
  with_two_farms((authority, ann, bob) => {
    expect close(authority, 1).status() == 201
    expect report_spill(authority, 60).int_at("event.forfeited") == 60
    expect declare_low_risk(authority).int_at("event.released") == 240

    (spill, declaration) = (report_spill(authority, 100), declare_low_risk(authority))
    expect spill.status() == 201 and spill.int_at("event.forfeited") == 0
    expect declaration.status() == 201 and declaration.int_at("event.released") == 0
    expect ann.water("spilled usable") == [50, 450] and bob.water("spilled usable") == [10, 90]
  })
}

test "a retry with its key doesn't announce or release again, whatever came between"
    with scenarios {
  with_server(() => {
    authority = log_in("authority")
    ann = new_farm(authority, "ann", 1000)
    set_rules(authority, half_at_risk)

    // Without its key, the old reading would allocate the delivered water a second time.
    announcer = authority.with_header("idempotency-key", "announcement")
    first = announce(announcer, 500)
    ann.consume(300, authority)
    expect announce(announcer, 500).body == first.body
    expect ann.water("allocated") == [500]

    declarer = authority.with_header("idempotency-key", "declaration")
    expect declare_low_risk(declarer).status() == 201
    _ = close(authority, 1)
    expect declare_low_risk(declarer).int_at("season") == 1
    expect ann.water("at_risk") == [100]
  })
}
