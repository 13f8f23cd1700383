// Tests of the whole server, which find each route by themselves.
import server/access_test { Customer }
import server/request_search
import server/scenarios
import ./scene { log_in, open_account, sign_up, with_server }

// Creates an irrigator with an account, and sends a request that works to each route that needs
// one.
fn set_up_customer(name: Str) -> Customer {
  (authority, owner) = (log_in("authority"), sign_up(name))
  _ = open_account(authority, name, 10, 4)
  Customer { people: [owner], staff: [authority], staff_only: ["POST /accounts"] }
}

test "each route keeps irrigators apart" with scenarios {
  set_time_limit(5m)
  access_test.run(with_server, set_up_customer)
}

test "no sequence of requests breaks a rule" (seed: request_search.Seed) with scenarios {
  request_search.run(with_server, seed, set_up_customer)
}
