import server/scenarios { anonymous }
import ./scene { announce, log_in, open_account, set_rules, sign_up, with_server }

test "announcements follow the authority's rules, and credit high reliability first"
    with scenarios {
  with_server(() => {
    (authority, ann, bo) = (log_in("authority"), sign_up("ann"), sign_up("bo"))
    orchard = open_account(authority, "ann", 1000)
    paddock = open_account(authority, "bo", 0, 500)
    set_rules(authority, reserve: 200, loss_percent: 10)

    expect announce(authority, 500, 200).json_at("event.announced") == `{"high":45,"low":0}`
    expect ann.get(orchard).int_at("water.allocated") == 450
    expect bo.get(paddock).int_at("water.allocated") == 0

    wet = announce(authority, 1500)
    expect wet.json_at("event.announced") == `{"high":100,"low":34}`
    expect wet.int_at("event.credited") == 720 and wet.int_at("event.unallocated") == 0
    expect bo.get(paddock).int_at("water.allocated") == 170

    dry = announce(authority, 1200)
    expect dry.int_at("event.credited") == 0 and dry.int_at("event.unallocated") == -270
    expect anonymous().get("/season").json_at("announced") == `{"high":100,"low":34}`

    notices = anonymous().get("/notices")
    expect notices.json_at("notices.0") == dry.body
    expect notices.text_at("notices.3.event.type") == "rules"
  })
}

test "an announcement needs rules and an entitlement" with scenarios {
  with_server(() => {
    authority = log_in("authority")
    expect announce(authority, 500).text_at("error") == "no_rules"
    set_rules(authority)
    expect announce(authority, 500).text_at("error") == "no_entitlements"
    expect announce(authority, -1).status() == 400
  })
}

test "a preview saves nothing" with scenarios {
  with_server(() => {
    (authority, ann) = (log_in("authority"), sign_up("ann"))
    farm = open_account(authority, "ann", 1000)
    set_rules(authority)

    preview = authority.post("/announcements?preview=true", `{"storage":600,"inflows":0}`)
    expect preview.status() == 200 and preview.int_at("event.announced.high") == 60
    for unclear in ["preview", "preview=", "preview=maybe"] {
      expect authority.post("/announcements?{unclear}", `{"storage":600,"inflows":0}`).status()
        == 400
    }

    expect ann.get(farm).int_at("water.allocated") == 0
    expect ann.get("/season").int_at("announced.high") == 0
    expect ann.get("/notices").int_at("notices.size") == 1
  })
}
