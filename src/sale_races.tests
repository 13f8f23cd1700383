// Tests of sales and reversals that race other requests, are retried, or meet a failure.
import tasks
import server/scenarios { power_loss, start }
import ./farms { with_two_farms }
import ./scene { close, sale_path, step }

// ## Races

test "offers and orders that arrive together can't share the same water" with scenarios {
  with_two_farms((_, ann, bob) => {
    statuses = simulate(only: [], () => tasks.map_index(3, i => match i {
      0 => ann.order(200).status()
      else => ann.offer(bob, 200).status()
    }))

    expect statuses.sorted() == [201, 201, 409]
    expect ann.water("free_to_sell") == [100]
  })
}

test "when an acceptance races a cancellation, only one of them happens" with scenarios {
  with_two_farms((_, ann, bob) => {
    sale = sale_path(ann.offer(bob, 200))
    statuses = simulate(only: [], () => tasks.map_index(2, i => match i {
      0 => step(bob.owner, sale, "accept").status()
      else => step(ann.owner, sale, "cancel").status()
    }))

    expect (statuses, ann.water("on_offer")) is ([200, 409], [200]) | ([409, 200], [0])
  })
}

test "of two approvals, a refusal and a close at once, just one ends the sale" with scenarios {
  with_two_farms((authority, ann, bob) => {
    sale = ann.agree(bob, 60)
    statuses = simulate(only: [], () => tasks.map_index(4, i => match i {
      0 | 1 => step(authority, sale, "approve").status()
      2 => step(authority, sale, "refuse").status()
      else => close(authority, 1).status()
    }))

    outcome = (statuses, ann.sales("status"), ann.water("free_to_sell") + bob.water("free_to_sell"))
    expect outcome is ([200, 409, 409, 201] | [409, 200, 409, 201], ["approved"], [220, 80])
      | ([409, 409, 200, 201], ["refused"], [250, 50])
      | ([409, 409, 409, 201], ["lapsed"], [250, 50])
  })
}

test "when a reversal races the buyer's order and offer, just one gets the water" with scenarios {
  with_two_farms((authority, ann, bob) => {
    sale = ann.approved_sale(bob, 200, authority)
    statuses = simulate(only: [], () => tasks.map_index(3, i => match i {
      0 => step(authority, sale, "reverse").status()
      1 => bob.order(200).status()
      else => bob.offer(ann, 200).status()
    }))

    outcome = (statuses, ann.water("balance") + bob.water("balance free_to_sell"))
    expect outcome is ([200, 409, 409], [500, 100, 100])
      | ([409, 201, 409] | [409, 409, 201], [300, 300, 100])
  })
}

test "with two reversals and a close at once, the water goes back at most once" with scenarios {
  with_two_farms((authority, ann, bob) => {
    // A second sale leaves enough bought and sold for the first to be reversed twice.
    sale = ann.approved_sale(bob, 40, authority)
    ann.sell(bob, 40, authority)
    statuses = simulate(only: [], () => tasks.map_index(3, i => match i {
      0 | 1 => step(authority, sale, "reverse").status()
      else => close(authority, 1).status()
    }))

    outcome = (statuses, ann.water("balance") + bob.water("balance"))
    expect outcome is ([200, 409, 201] | [409, 200, 201], [460, 140])
      | ([409, 409, 201], [420, 180])
  })
}

// ## Retries and failures

test "a step that's retried with its key gets its first reply" with scenarios {
  name = each("accept", "cancel", "refuse")
  with_two_farms((authority, ann, bob) => {
    sale = sale_path(ann.offer(bob, 200))
    caller = if name == "refuse" { authority } else { bob.owner }
    retrying = caller.with_header("idempotency-key", "step")
    first = step(retrying, sale, name)
    expect first.status() == 200 and step(retrying, sale, name).body == first.body
  })
}

test "whatever fails, a sale's water is in just one account, and a retry moves it once"
    with scenarios {
  set_time_limit(5m)
  with_two_farms((authority, ann, bob) => {
    sale = ann.agree(bob, 150)
    retrying = authority.with_header("idempotency-key", "approval")
    reply = simulate(() => step(retrying, sale, "approve"))
    outcome = (ann.sales("status"), ann.water("balance") + bob.water("balance"))
    expect outcome is (["approved"], [350, 250])
      or (outcome is (["accepted"], [500, 100]) and reply.end is not :status(200))

    expect step(retrying, sale, "approve").status() == 200
    power_loss()
    start([])
    expect ann.water("balance") + bob.water("balance") == [350, 250]
  })
}

test "whatever fails, a reversal is all or nothing, and a retry makes it once" with scenarios {
  set_time_limit(5m)
  with_two_farms((authority, ann, bob) => {
    sale = ann.approved_sale(bob, 150, authority)
    retrying = authority.with_header("idempotency-key", "reversal")
    reply = simulate(() => step(retrying, sale, "reverse"))
    outcome = (ann.sales("status"), ann.water("balance") + bob.water("balance"))
    expect outcome is (["reversed"], [500, 100])
      or (outcome is (["approved"], [350, 250]) and reply.end is not :status(200))

    expect step(retrying, sale, "reverse").status() == 200
    power_loss()
    start([])
    expect ann.water("balance") + bob.water("balance") == [500, 100]
  })
}
