import tasks
import server/scenarios { TestClient, kill, start }
import ./farms { Farm, new_farm, water_in, with_two_farms }
import ./scene { announce, close, figures, log_in, refusal, set_rules, with_server }

// Runs a scene with the authority and Ann's account, which has `volume` in it.
fn with_farm(volume: Int, play: fn(TestClient, Farm)) {
  with_server(() => {
    authority = log_in("authority")
    ann = new_farm(authority, "ann", volume)
    set_rules(authority)
    expect announce(authority, volume).status() == 201
    play(authority, ann)
  })
}

test "an order sets water aside until it's canceled" with scenarios {
  with_farm(100, (authority, ann) => {
    id = ann.order(60).text_at("id")
    expect ann.water("free_to_sell") == [40]
    expect ann.order(41).text_at("message") == "Only 40 ML can be ordered."
    expect ann.order(0).status() == 400

    expect ann.cancel(id).text_at("status") == "canceled"
    expect ann.deliver(id, 60, authority).text_at("error") == "order_closed"
    expect refusal(ann.dispatch(id, authority)) == (409, "order_closed")
    expect ann.order(100).status() == 201
  })
}

test "a delivery is final, and what it falls short by is freed" with scenarios {
  with_farm(100, (authority, ann) => {
    first = ann.order(60).text_at("id")
    second = ann.order(5).text_at("id")
    expect authority.get("/open-orders").text_at("orders.0.id") == first

    expect ann.deliver(first, 0, ann.owner).status() == 403
    expect ann.deliver(first, 61, authority).text_at("error") == "more_than_ordered"
    expect ann.deliver(first, 45, authority).text_at("status") == "delivered"
    expect ann.deliver(first, 10, authority).text_at("error") == "order_closed"
    expect ann.cancel(first).text_at("error") == "order_closed"

    expect ann.water("delivered free_to_sell") == [45, 50]
    expect ann.get("/orders").int_at("orders.1.delivered") == 45
    expect authority.get("/open-orders").text_at("orders.0.id") == second
  })
}

test "water that has been sent is charged, even if its owner tries to cancel" with scenarios {
  with_farm(100, (authority, ann) => {
    id = ann.order(50).text_at("id")
    expect ann.dispatch(id, ann.owner).status() == 403
    sent = ann.dispatch(id, authority)
    expect sent.status() == 200 and sent.text_at("status") == "dispatched"
    expect ann.water("delivered on_order free_to_sell") == [0, 50, 50]

    kill()
    start([])
    expect authority.get("/open-orders").json_at("orders.0") == sent.body
    expect refusal(ann.cancel(id)) == (409, "order_dispatched")
    expect refusal(ann.dispatch(id, authority)) == (409, "order_dispatched")
    expect refusal(ann.deliver(id, 51, authority)) == (409, "more_than_ordered")

    expect ann.deliver(id, 45, authority).status() == 200
    expect ann.water("delivered on_order free_to_sell") == [45, 0, 55]
    expect refusal(ann.dispatch(id, authority)) == (409, "order_closed")
  })
}

test "a season doesn't close until the water that's been sent is charged" with scenarios {
  with_farm(100, (authority, ann) => {
    sent = ann.order(50).text_at("id")
    waiting = ann.order(20).text_at("id")
    _ = ann.dispatch(sent, authority)
    for query in ["", "?preview=true"] {
      expect refusal(close(authority, 1, query)) == (409, "deliveries_outstanding")
    }

    expect refusal(close(authority, 2)) == (409, "wrong_season")
    expect ann.deliver(sent, 0, authority).status() == 200
    closed = close(authority, 1)
    expect closed.status() == 201 and closed.int_at("event.carried") == 100
    expect ann.get("/orders").text_at("orders.0.status") == "lapsed"
    expect refusal(ann.dispatch(waiting, authority)) == (409, "order_closed")
  })
}

test "an order is found only under its own account, and open ones are listed oldest first"
    with scenarios {
  with_two_farms((authority, ann, bob) => {
    id = bob.order(7).text_at("id")
    _ = [ann.order(8), bob.order(9)]
    replies = [ann.dispatch(id, authority), ann.deliver(id, 7, authority), ann.cancel(id)]
    expect replies.map(reply => reply.status()) == [404, 404, 404]

    open = authority.get("/open-orders")
    expect figures(open, "orders", "size 0.volume 1.volume 2.volume") == [3, 7, 8, 9]
    for at in 0..3 { expect open.text_at("orders.{at}.status") == "open" }
  })
}

test "an idempotency key covers one request of one member" with scenarios {
  with_two_farms((_, ann, bob) => {
    expect bob.with_key("one key").order(10).status() == 201
    expect refusal(bob.with_key("one key").order(11)) == (409, "key_reused")
    expect ann.with_key("one key").order(20).status() == 201
    expect water_in([ann, bob], "on_order") == [20, 10]
  })
}

test "orders that arrive together can't share the same water" with scenarios {
  with_farm(100, (_, ann) => {
    statuses = simulate(only: [], () => tasks.map_index(3, _ => ann.order(40).status()))
    expect statuses.sorted() == [201, 201, 409]
    expect ann.water("on_order") == [80]
  })
}

test "when a cancellation races a delivery, only one of them happens" with scenarios {
  with_farm(100, (authority, ann) => {
    id = ann.order(60).text_at("id")
    statuses = simulate(only: [], () => tasks.map_index(2, i => {
      if i == 0 { ann.deliver(id, 60, authority).status() } else { ann.cancel(id).status() }
    }))

    expect statuses.sorted() == [200, 409]
    expect ann.water("free_to_sell") == [if statuses[0] == 200 { 40 } else { 100 }]
  })
}

test "when a delivery races a close, its water is either delivered or carried over" with scenarios {
  with_farm(100, (authority, ann) => {
    id = ann.order(60).text_at("id")
    statuses = simulate(only: [], () => tasks.map_index(3, i => {
      if i == 0 { ann.deliver(id, 60, authority).status() } else { close(authority, 1).status() }
    }))

    expect statuses[1..].sorted() == [201, 409]
    outcome = (
      statuses[0],
      ann.get("/orders").text_at("orders.0.status"),
      ann.statement("delivered") + ann.water("free_to_sell"),
    )
    expect outcome is (200, "delivered", [60, 40]) | (409, "lapsed", [0, 100])
  })
}

test "a dispatch that races a cancellation and a close either stops both or is refused"
    with scenarios {
  with_farm(100, (authority, ann) => {
    id = ann.order(60).text_at("id")
    statuses = simulate(only: [], () => tasks.map_index(3, i => match i {
      0 => ann.dispatch(id, authority).status()
      1 => ann.cancel(id).status()
      else => close(authority, 1).status()
    }))

    outcome = (statuses, ann.get("/orders").text_at("orders.0.status"))
    expect outcome is ([200, 409, 409], "dispatched")
      | ([409, 200, 201], "canceled")
      | ([409, 409, 201], "lapsed")
  })
}

test "an account can place 1,000 orders in a season" with scenarios {
  set_time_limit(120s)
  with_farm(2000, (_, ann) => {
    for _ in 0..1000 { expect ann.order(1).status() == 201 }
    expect ann.order(1).text_at("error") == "too_many_orders"
  })
}
