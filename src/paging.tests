import server/scenarios
import ./farms { with_two_farms }

test "a page has 50 rows unless it's given a limit" with scenarios {
  with_two_farms((_, ann, _) => {
    order_ids = List.filled_by(51, _ => ann.order(1).text_at("id"))
    first = ann.get("/orders")
    expect first.int_at("orders.size") == 50

    last = ann.get("/orders?from={first.text_at("next")}")
    expect last.int_at("orders.size") == 1 and last.text_at("orders.0.id") == order_ids[0]
    expect not last.contains(`"next"`)
  })
}

test "every list takes a limit of 1 to 200" with scenarios {
  with_two_farms((authority, ann, _) => {
    lists: List<Text> = [
      "/accounts",
      "{ann.path}/orders",
      "{ann.path}/sales",
      "{ann.path}/statements",
      "/open-orders",
      "/open-sales",
      "/market",
      "/notices",
    ]
    for list in lists {
      statuses = [0, 1, 200, 201].map(limit => authority.get("{list}?limit={limit}").status())
      expect statuses == [400, 200, 200, 400]
    }
  })
}
