// Tests of the whole server, which find each route by themselves.
import server/access_test { Customer }
import server/request_search
import server/scenarios
import ./scene { announce, appoint, log_in, open_account, set_rules, sign_up, with_server }

// Creates an irrigator with an account and two brokers, and sends a request that works to each
// route that needs one.
fn set_up_customer(name: Str) -> Customer {
  (authority, owner) = (log_in("authority"), sign_up(name))
  (broker, leaver) = (sign_up("{name}-broker"), sign_up("{name}-leaver"))
  account = open_account(authority, name, 10, 4)
  _ = sign_up("{name}-former")
  former_id = appoint(owner, account, "{name}-former").text_at("brokers.0.id")
  expect owner.delete("{account}/brokers/{former_id}").status() == 204
  leaver_id = appoint(owner, account, "{name}-leaver").text_at("brokers.0.id")
  expect appoint(owner, account, "{name}-broker").status() == 200

  set_rules(authority)
  expect announce(authority, 22).status() == 201

  Customer {
    people: [owner, broker],
    staff: [authority],
    staff_only: [
      "POST /accounts", "/accounts/:id/entitlements", "/accounts/:id/orders/:order_id/deliver",
      "/open-orders", "/rules", "/announcements", "/seasons/*",
    ],
    refused: [(broker, "POST PUT DELETE /accounts/*")],
    leavers: [(leaver, owner.new_request("DELETE", "{account}/brokers/{leaver_id}", ""))],
  }
}

test "each route keeps irrigators apart" with scenarios {
  set_time_limit(5m)
  access_test.run(with_server, set_up_customer, [
    // A broker can serve many irrigators, so an owner may appoint any member.
    :shared_input("POST /accounts/:id/brokers", "name"),
    // The season and its notices are public.
    :shared("/season"),
    :shared("/notices"),
  ])
}

test "no sequence of requests breaks a rule" (seed: request_search.Seed) with scenarios {
  request_search.run(with_server, seed, set_up_customer)
}
