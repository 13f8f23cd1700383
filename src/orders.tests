import tasks
import server/scenarios { TestClient, kill, start }
import ./scene {
  announce, close, deliver, dispatch, log_in, open_account, order_water, refusal, set_rules,
  sign_up, with_server,
}

// Runs a scene with the authority, Ann, and the path of her account, which has `volume` in it.
fn with_farm(volume: Int, play: fn(TestClient, TestClient, Str)) {
  with_server(() => {
    (authority, ann) = (log_in("authority"), sign_up("ann"))
    farm = open_account(authority, "ann", volume)
    set_rules(authority)
    expect announce(authority, volume).status() == 201
    play(authority, ann, farm)
  })
}

test "an order sets water aside until it's canceled" with scenarios {
  with_farm(100, (authority, ann, farm) => {
    id = order_water(ann, farm, 60).text_at("id")
    expect ann.get(farm).int_at("water.free_to_sell") == 40
    expect order_water(ann, farm, 41).text_at("message") == "Only 40 ML can be ordered."
    expect order_water(ann, farm, 0).status() == 400

    expect ann.post("{farm}/orders/{id}/cancel", "").text_at("status") == "canceled"
    expect deliver(authority, farm, id, 60).text_at("error") == "order_closed"
    expect refusal(dispatch(authority, farm, id)) == (409, "order_closed")
    expect order_water(ann, farm, 100).status() == 201
  })
}

test "a delivery is final, and what it falls short by is freed" with scenarios {
  with_farm(100, (authority, ann, farm) => {
    first = order_water(ann, farm, 60).text_at("id")
    second = order_water(ann, farm, 5).text_at("id")
    expect authority.get("/open-orders").text_at("orders.0.id") == first

    expect deliver(ann, farm, first, 0).status() == 403
    expect deliver(authority, farm, first, 61).text_at("error") == "more_than_ordered"
    expect deliver(authority, farm, first, 45).text_at("status") == "delivered"
    expect deliver(authority, farm, first, 10).text_at("error") == "order_closed"
    expect ann.post("{farm}/orders/{first}/cancel", "").text_at("error") == "order_closed"

    expect ann.get(farm).int_at("water.delivered") == 45
    expect ann.get(farm).int_at("water.free_to_sell") == 50
    expect ann.get("{farm}/orders").int_at("orders.1.delivered") == 45
    expect authority.get("/open-orders").text_at("orders.0.id") == second
  })
}

test "water that has been sent is charged, even if its owner tries to cancel" with scenarios {
  with_farm(100, (authority, ann, farm) => {
    figures = ["water.delivered", "water.on_order", "water.free_to_sell"]
    id = order_water(ann, farm, 50).text_at("id")
    expect dispatch(ann, farm, id).status() == 403
    sent = dispatch(authority, farm, id)
    expect sent.status() == 200 and sent.text_at("status") == "dispatched"
    expect figures.map(figure => ann.get(farm).int_at(figure)) == [0, 50, 50]

    kill()
    start([])
    expect authority.get("/open-orders").json_at("orders.0") == sent.body
    expect refusal(ann.post("{farm}/orders/{id}/cancel", "")) == (409, "order_dispatched")
    expect refusal(dispatch(authority, farm, id)) == (409, "order_dispatched")
    expect refusal(deliver(authority, farm, id, 51)) == (409, "more_than_ordered")

    expect deliver(authority, farm, id, 45).status() == 200
    expect figures.map(figure => ann.get(farm).int_at(figure)) == [45, 0, 55]
    expect refusal(dispatch(authority, farm, id)) == (409, "order_closed")
  })
}

test "a season doesn't close until the water that's been sent is charged" with scenarios {
  with_farm(100, (authority, ann, farm) => {
    sent = order_water(ann, farm, 50).text_at("id")
    waiting = order_water(ann, farm, 20).text_at("id")
    _ = dispatch(authority, farm, sent)
    for query in ["", "?preview=true"] {
      expect refusal(close(authority, 1, query)) == (409, "deliveries_outstanding")
    }

    expect refusal(close(authority, 2)) == (409, "wrong_season")
    expect deliver(authority, farm, sent, 0).status() == 200
    closed = close(authority, 1)
    expect closed.status() == 201 and closed.int_at("event.carried") == 100
    expect ann.get("{farm}/orders").text_at("orders.0.status") == "lapsed"
    expect refusal(dispatch(authority, farm, waiting)) == (409, "order_closed")
  })
}

test "orders that arrive together can't share the same water" with scenarios {
  with_farm(100, (_, ann, farm) => {
    statuses =
      simulate(only: [], () => tasks.map_index(3, _ => order_water(ann, farm, 40).status()))
    expect statuses.sorted() == [201, 201, 409]
    expect ann.get(farm).int_at("water.on_order") == 80
  })
}

test "when a cancellation races a delivery, only one of them happens" with scenarios {
  with_farm(100, (authority, ann, farm) => {
    id = order_water(ann, farm, 60).text_at("id")
    statuses = simulate(only: [], () => tasks.map_index(2, i => {
      if i == 0 {
        deliver(authority, farm, id, 60).status()
      } else {
        ann.post("{farm}/orders/{id}/cancel", "").status()
      }
    }))

    expect statuses.sorted() == [200, 409]
    expect ann.get(farm).int_at("water.free_to_sell") == if statuses[0] == 200 { 40 } else { 100 }
  })
}

test "when a delivery races a close, its water is either delivered or carried over" with scenarios {
  with_farm(100, (authority, ann, farm) => {
    id = order_water(ann, farm, 60).text_at("id")
    statuses = simulate(only: [], () => tasks.map_index(3, i => {
      if i == 0 { deliver(authority, farm, id, 60).status() } else { close(authority, 1).status() }
    }))

    expect statuses[1..].sorted() == [201, 409]
    outcome = (
      statuses[0],
      ann.get("{farm}/orders").text_at("orders.0.status"),
      ann.get("{farm}/statements").int_at("statements.0.delivered"),
      ann.get(farm).int_at("water.free_to_sell"),
    )
    expect outcome == (200, "delivered", 60, 40) or outcome == (409, "lapsed", 0, 100)
  })
}

test "a dispatch that races a cancellation and a close either stops both or is refused"
    with scenarios {
  with_farm(100, (authority, ann, farm) => {
    id = order_water(ann, farm, 60).text_at("id")
    statuses = simulate(only: [], () => tasks.map_index(3, i => match i {
      0 => dispatch(authority, farm, id).status()
      1 => ann.post("{farm}/orders/{id}/cancel", "").status()
      else => close(authority, 1).status()
    }))

    outcome = (statuses, ann.get("{farm}/orders").text_at("orders.0.status"))
    expect outcome is ([200, 409, 409], "dispatched")
      | ([409, 200, 201], "canceled")
      | ([409, 409, 201], "lapsed")
  })
}

test "an account can place 1,000 orders in a season" with scenarios {
  set_time_limit(120s)
  with_farm(2000, (_, ann, farm) => {
    for _ in 0..1000 { expect order_water(ann, farm, 1).status() == 201 }
    expect order_water(ann, farm, 1).text_at("error") == "too_many_orders"
  })
}
