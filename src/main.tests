// Tests of the whole server: who may send each request, whether any breaks a rule, and what
// survives a failure.
import json
import tasks
import server/access_test { Customer }
import server/request_search
import server/scenarios {
  Call, Reply, TestClient, anonymous, power_loss, served_routes, start, stored_rows,
}
import server/two_worlds
import ./farms { Farm, listed_farm, new_farm, new_sale, open_farm, water_in }
import ./fixtures { half_at_risk, lossless }
import ./scene {
  announce, close, first_password, log_in, new_account, password_change, password_reset,
  report_spill, reset, sale_path, second_password, set_password, set_rules, sign_up, step,
  with_server,
}

test "a server with no data shows anyone an empty first season" with scenarios {
  scenarios.run(main, () => {
    expect anonymous().get("/healthz").status() == 200
    expect anonymous().get("/season").body == `{"season":1,"announced":{"high":0,"low":0}}`
    expect anonymous().get("/notices").body == `{"notices":[]}`
    expect anonymous().get("/market").body == `{"sales":[]}`
  })
}

// Runs a scene in a basin's second season. Every irrigator's account is opened here, since one
// that's opened in mid-season has no water to order.
fn with_basin(play: fn()) {
  with_server(() => {
    authority = log_in("authority")
    for position, name in access_test.names { _ = new_farm(authority, name, 20 + position * 7, 4) }

    set_rules(authority, half_at_risk)
    expect announce(authority, 20).status() == 201
    expect close(authority, 1).status() == 201
    expect announce(authority, 50).status() == 201
    play()
  })
}

// Gives an irrigator brokers, orders and sales, and so sends a request that works to each route
// that needs one.
fn set_up_customer(name: Str) -> Customer {
  (authority, owner) = (log_in("authority"), log_in(name))
  (broker, leaver) = (sign_up("{name}-broker"), sign_up("{name}-leaver"))
  farm = listed_farm(owner)

  expect set_password(sign_up("{name}-former"), first_password, second_password).status() == 200
  expect reset(authority, "{name}-former", first_password).status() == 200
  former_id = farm.appoint("{name}-former").text_at("brokers.0.id")
  expect owner.delete("{farm.path}/brokers/{former_id}").status() == 204
  leaver_id = farm.appoint("{name}-leaver").text_at("brokers.0.id")
  expect farm.appoint("{name}-broker").status() == 200

  order_ids = [2, 1, 2].map(volume => farm.order(volume).text_at("id"))
  expect farm.dispatch(order_ids[0], authority).status() == 200
  expect farm.deliver(order_ids[0], 1, authority).status() == 200
  expect farm.cancel(order_ids[1]).status() == 200

  buyer = open_farm(authority, owner, 0)
  for history in ["accept approve", "accept approve reverse", "cancel", "refuse", "accept", ""] {
    sale = sale_path(farm.offer(buyer, 1))
    for action in history.words() {
      caller = if action is "accept" | "cancel" { owner } else { authority }
      expect step(caller, sale, action).status() == 200
    }
  }

  Customer {
    people: [owner, broker],
    staff: [authority],
    staff_only: [
      "POST /accounts", "/accounts/:id/entitlements", "/accounts/:id/orders/:order_id/deliver",
      "/accounts/:id/orders/:order_id/dispatch", "/open-orders", "/rules", "/announcements",
      "/spills", "/low-spill-risk", "/seasons/*", "/password-resets", "/sales/:id/approve",
      "/sales/:id/refuse", "/sales/:id/reverse", "/open-sales",
    ],
    refused: [(broker, "POST PUT DELETE /accounts/*"), (broker, "POST /sales/*")],
    leavers: [(leaver, owner.new_request("DELETE", "{farm.path}/brokers/{leaver_id}", ""))],
  }
}

test "each route keeps irrigators apart" with scenarios {
  set_time_limit(5m)
  access_test.run(with_basin, set_up_customer, [
    // A broker can serve many irrigators, so an owner may appoint any member.
    :shared_input("POST /accounts/:id/brokers", "name"),
    // Water can be offered to any account.
    :shared_input("POST /accounts/:id/sales", "buyer"),
    // The season and its notices are public.
    :shared("/season"),
    :shared("/notices"),
  ])
}

test "no sequence of requests breaks a rule" (seed: request_search.Seed) with scenarios {
  set_time_limit(5m)
  request_search.run(with_basin, seed, set_up_customer)
}

type Secret = order | delivery | broker | entitlements | account | offer

test "an outsider can't tell what happens in an account" with scenarios {
  set_time_limit(5m)
  secret = each(Secret.all)

  // An offer has to tell someone who has an account's id whether that account exists.
  except: List<Str> = if secret is :account { ["POST /accounts/:id/sales"] } else { [] }
  two_worlds.run(with_server, worlds => {
    (authority, ann, bo, bea) = (log_in("authority"), sign_up("ann"), sign_up("bo"), sign_up("bea"))
    cy = sign_up("cy")
    for outsider in [bo, bea] {
      _ = set_password(outsider, "a wrong password", "never saved")
    }

    // Ann's rows lie between Bo's, so that a page or a cursor that strays reaches them.
    farms = [bo, ann, bo].map(owner => open_farm(authority, owner, 100))
    _ = farms[0].appoint("bea")
    set_rules(authority)
    _ = announce(authority, 300)
    _ = close(authority, 1)
    _ = announce(authority, 450)
    _ = farms[0].order(5)
    _ = farms[2].order(5)
    waiting = farms[1].order(20).text_at("id")

    // Bo is still an outsider when he's on the other side of a sale.
    _ = [farms[1].offer(farms[0], 5), farms[0].offer(farms[1], 5)]
    buyer = open_farm(authority, cy, 0)

    _ = worlds.secretly(owner: ann, outsiders: [bo, bea, anonymous()], () => match secret {
      :order => farms[1].order(30)
      :delivery => farms[1].deliver(waiting, 15, authority)
      :broker => farms[1].appoint("cy")
      :entitlements => authority.put("{farms[1].path}/entitlements", `{"high":7,"low":9}`)
      :account => authority.post("/accounts", new_account("ann", 7, 9))
      :offer => farms[1].offer(buyer, 30)
    })

    worlds.also_get(["/accounts?limit=1", "/accounts?limit=2"])
    worlds.also_get(farms.map(farm => "{farm.path}/orders?limit=1"))
    worlds.also_get(farms.map(farm => "{farm.path}/sales?limit=1"))
  }, except)
}

test "the market doesn't tell an outsider who sold or bought" with scenarios {
  set_time_limit(5m)
  two_worlds.run(with_server, worlds => {
    (authority, ann, bo) = (log_in("authority"), sign_up("ann"), sign_up("bo"))
    farms = [ann, ann, ann, bo].map(owner => open_farm(authority, owner, 100))
    set_rules(authority)
    _ = announce(authority, 400)
    _ = set_password(bo, "a wrong password", "never saved")
    _ = step(bo, sale_path(farms[3].offer(farms[0], 1)), "cancel")

    // There are two sales, so that a page of one has a cursor.
    farms[0].sell(farms[1], 10, authority)
    _ = worlds.secretly_either(
      owner: ann,
      outsiders: [bo, anonymous()],
      () => step(authority, farms[0].agree(farms[1], 10), "approve"),
      () => step(authority, farms[1].agree(farms[2], 10), "approve"),
    )
    worlds.also_get(["/market?limit=1"])
  })
}

// A request that works for each route that changes the basin or a password, in an order in which
// they all do.
fn valid_writes() -> List<(Text, Call)> {
  (authority, ann, _) = (log_in("authority"), sign_up("ann"), sign_up("bea"))
  farm = open_farm(authority, ann, 100)
  broker = "{farm.path}/brokers/{farm.appoint("bea").text_at("brokers.0.id")}"
  set_rules(authority)
  _ = announce(authority, 50)
  orders = [10, 10].map(volume => "{farm.path}/orders/{farm.order(volume).text_at("id")}")
  buyer = open_farm(authority, ann, 0)
  offers = List.filled_by(3, _ => sale_path(farm.offer(buyer, 1)))

  volume = `{"volume":5}`
  [
    ("/accounts", authority.new_request("POST", "/accounts", new_account("ann", 1, 1))),
    (
      "/accounts/:id/entitlements",
      authority.new_request("PUT", "{farm.path}/entitlements", `{"high":1,"low":1}`),
    ),
    ("/accounts/:id/brokers/:broker_id", ann.new_request("DELETE", broker, "")),
    ("/accounts/:id/brokers", ann.new_request("POST", "{farm.path}/brokers", `{"name":"bea"}`)),
    ("/accounts/:id/orders", ann.new_request("POST", "{farm.path}/orders", volume)),
    ("/accounts/:id/orders/:order_id/cancel", ann.new_request("POST", "{orders[0]}/cancel", "")),
    (
      "/accounts/:id/orders/:order_id/dispatch",
      authority.new_request("POST", "{orders[1]}/dispatch", ""),
    ),
    (
      "/accounts/:id/orders/:order_id/deliver",
      authority.new_request("POST", "{orders[1]}/deliver", volume),
    ),
    ("/accounts/:id/sales", ann.new_request("POST", "{farm.path}/sales", new_sale(buyer, 5))),
    ("/sales/:id/cancel", ann.new_request("POST", "{offers[0]}/cancel", "")),
    ("/sales/:id/refuse", authority.new_request("POST", "{offers[1]}/refuse", "")),
    ("/sales/:id/accept", ann.new_request("POST", "{offers[2]}/accept", "")),
    ("/sales/:id/approve", authority.new_request("POST", "{offers[2]}/approve", "")),
    ("/sales/:id/reverse", authority.new_request("POST", "{offers[2]}/reverse", "")),
    ("/rules", authority.new_request("PUT", "/rules", json.encode(lossless))),
    (
      "/announcements",
      authority.new_request("POST", "/announcements", `{"storage":80,"inflows":0}`),
    ),
    ("/spills", authority.new_request("POST", "/spills", volume)),
    ("/low-spill-risk", authority.new_request("POST", "/low-spill-risk", "")),
    ("/seasons/:season/close", authority.new_request("POST", "/seasons/1/close", "")),
    (
      "/password",
      ann.new_request("POST", "/password", password_change(first_password, second_password)),
    ),
    (
      "/password-resets",
      authority.new_request("POST", "/password-resets", password_reset("bea", second_password)),
    ),
  ]
}

test "every route that changes the basin has a valid write" with scenarios {
  with_server(() => {
    listed = valid_writes().map(((pattern, call)) => "{call.method} {pattern}")
    served = served_routes().filter_map(((method, pattern)) => {
      if method == "GET" or pattern is "/join" | "/login" | "/logout" { return none }
      "{method} {pattern}"
    })

    expect listed.sorted() == served.sorted()
  })
}

type Place = query | json_body | form_body

// This request, with `name` also set to true.
fn with_extra(call: Call, place: Place, name: Str) -> Call {
  match place {
    :query => Call { ..call, path: "{call.path}?{name.percent_encode()}=true" }
    :json_body => {
      rest = if call.body.is_empty() { "\}" } else { ",{call.body[1..]}" }
      Call { ..call, body: "\{{json.quote(name)}:true{rest}" }
    }
    :form_body => Call { ..call, body: "{name.percent_encode()}=true", body_type: :form }
  }
}

type Name = Text where it.size <= 20

test "a write is refused whole if it has anything that its route doesn't take" (drawn: Name)
    with scenarios {
  set_time_limit(5m)
  names: List<Text> = [drawn, "preview", "Preview", "?preview", "dry_run", "volume"]
  previewed = ["/announcements", "/spills", "/low-spill-risk", "/seasons/:season/close"]
  with_server(() => {
    for (pattern, call) in valid_writes() {
      before = stored_rows()
      for place in Place.all {
        for name in names {
          is_preview = place is :query and name == "preview" and previewed.has(pattern)
          expect with_extra(call, place, name).send().status() == if is_preview { 200 } else { 400 }
        }
      }

      expect stored_rows() == before
      expect call.send().status() is 200 | 201 | 204
    }
  })
}

// Sends an order and a spill at the same time, each with an idempotency key.
fn order_and_spill(authority: TestClient, farm: Farm) -> List<Reply> {
  tasks.map_index(2, i => {
    if i == 0 { return farm.with_key("order").order(10) }

    report_spill(authority.with_header("idempotency-key", "spill"), 30)
  })
}

test "whatever fails, a spill is all or nothing, and nothing is lost or done twice" with scenarios {
  set_time_limit(5m)
  with_server(() => {
    (authority, ann) = (log_in("authority"), sign_up("ann"))
    farms = [200, 100].map(high => open_farm(authority, ann, high))
    set_rules(authority, half_at_risk)
    _ = announce(authority, 300)
    _ = close(authority, 1)

    replies = simulate(() => order_and_spill(authority, farms[0]))
    if replies[0].end is :status(201) { expect water_in(farms, "on_order") == [10, 0] }
    spilled = water_in(farms, "spilled")
    expect spilled == [20, 10] or (spilled == [0, 0] and replies[1].end is not :status(201))

    // A client that got no reply can't tell what was saved, so it tries again.
    expect order_and_spill(authority, farms[0]).all(reply => reply.status() == 201)
    power_loss()
    start([])
    expect water_in(farms, "on_order") == [10, 0]
    expect water_in(farms, "spilled") == [20, 10]
  })
}
