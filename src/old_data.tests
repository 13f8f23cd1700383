// Tests that the journals in old_data/, which earlier builds wrote, still open and work.
import server/scenarios { TestClient, anonymous }
import ./farms { Farm, listed_farm }
import ./main
import ./scene {
  announce, authority_settings, before_and_after_a_restart, first_password, listed_sales, log_in,
  new_account, reset, second_password, step,
}

// Like `with_two_farms`, but opens a journal that an earlier build wrote.
fn with_old_farms(journal: [u8], play: fn(TestClient, Farm, Farm)) {
  // A test can't match the saved password hashes, so a new authority resets them.
  scenarios.run(
    main.main,
    settings: authority_settings("authority2"),
    files: [("data/state.0", ""), ("data/state.1", journal)],
    () => {
      authority = log_in("authority2")
      for name in ["ann", "bob"] {
        expect reset(authority, name, first_password).status() == 200
      }

      play(authority, listed_farm(log_in("ann")), listed_farm(log_in("bob")))
    },
  )
}

// The last build without sales wrote this. It has `with_two_farms`'s basin and an empty account of
// the authority's. Season 1 is closed, and an order of 40 ML from Ann's account is dispatched.
const before_sales: [u8] = embed "old_data/before_sales.journal"

test "data from before sales opens with nothing bought, sold or on offer" with scenarios {
  with_old_farms(before_sales, (authority, ann, bob) => {
    expect authority.get("/accounts").text_at("accounts.2.owner") == "authority"

    expect ann.water("balance on_order free_to_sell bought sold on_offer")
      == [500, 40, 210, 0, 0, 0]
    expect ann.statement("bought sold") == [0, 0]
    ann.sell(bob, 210, authority)
    order_id = authority.get("/open-orders").text_at("orders.0.id")
    expect ann.deliver(order_id, 40, authority).status() == 200
    expect ann.water("delivered sold balance free_to_sell") == [40, 210, 250, 0]
  })
}

// The last build without reversals wrote this. In `with_two_farms`'s basin, Ann has sold Bob 200
// ML.
const before_reversals: [u8] = embed "old_data/before_reversals.journal"

test "a sale that was approved before there were reversals can be reversed" with scenarios {
  with_old_farms(before_reversals, (authority, ann, bob) => {
    expect listed_sales(anonymous(), "/market", "volume") == ["200"]
    expect step(authority, "/sales/{ann.sales("id")[0]}", "reverse").status() == 200
    expect ann.water("balance") + bob.water("balance") == [500, 100]
    expect listed_sales(anonymous(), "/market", "volume").is_empty()
    expect announce(authority, 600).int_at("event.credited") == 0
  })
}

// An earlier build wrote this. In `with_two_farms`'s basin, cat@example.com has joined, and Ann has
// a second account, which is named " ".
const odd_names: [u8] = embed "old_data/odd_names.journal"

test "a saved member whose name has an @ is found, and a saved account keeps a blank name"
    with scenarios {
  with_old_farms(odd_names, (authority, ann, _) => {
    expect authority.post("/accounts", new_account("cat@example.com", 1, 0)).status() == 201
    expect ann.appoint("cat@example.com").status() == 200
    expect reset(authority, "cat@example.com", second_password).status() == 200

    blank = listed_farm(ann.owner, 1)
    expect authority.put("{blank.path}/entitlements", `{"high":5,"low":0}`).status() == 200
    before_and_after_a_restart(() => { expect blank.get().text_at("name") == " " })
  })
}
