// Helpers for the tests that run the real server on a simulated network, disk and clock.
import json
import server/scenarios { Reply, TestClient, anonymous, as_user }
import ./fixtures { lossless }
import ./main
import ./policy { Policy }

pub fn with_server(scene: fn()) {
  scenarios.run(
    main.main,
    settings: ["AUTHORITY_NAME=authority", "AUTHORITY_PASSWORD=a long password"],
    scene,
  )
}

fn enter(path: Str, name: Str) -> TestClient {
  form = "name={name.percent_encode()}&password=a+long+password"
  as_user(name).with_login(anonymous().post(path, form, :form))
}

pub fn sign_up(name: Str) -> TestClient { enter("/join", name) }
pub fn log_in(name: Str) -> TestClient { enter("/login", name) }

pub fn new_account(owner: Str, high: Int, low: Int, name: Str? = none) -> Text {
  json.object()
    .put("name", name else "{owner}'s farm")
    .put("owner", owner)
    .object("entitlements", json.object().put("high", high).put("low", low))
    .finish()
}

// Returns the new account's path.
pub fn open_account(authority: TestClient, owner: Str, high: Int, low: Int = 0) -> Text {
  "/accounts/{authority.post("/accounts", new_account(owner, high, low)).text_at("id")}"
}

pub fn appoint(owner: TestClient, account: Str, broker: Str) -> Reply {
  owner.post("{account}/brokers", json.object().put("name", broker).finish())
}

pub fn set_rules(authority: TestClient, policy: Policy = lossless) {
  expect authority.put("/rules", json.encode(policy)).status() == 200
}

pub fn announce(authority: TestClient, storage: Int, inflows: Int = 0) -> Reply {
  authority.post(
    "/announcements",
    json.object().put("storage", storage).put("inflows", inflows).finish(),
  )
}

fn volume_body(volume: Int) -> Text { json.object().put("volume", volume).finish() }

pub fn order_water(owner: TestClient, account: Str, volume: Int) -> Reply {
  owner.post("{account}/orders", volume_body(volume))
}

pub fn dispatch(authority: TestClient, account: Str, order_id: Str) -> Reply {
  authority.post("{account}/orders/{order_id}/dispatch", "")
}

pub fn deliver(authority: TestClient, account: Str, order_id: Str, volume: Int) -> Reply {
  authority.post("{account}/orders/{order_id}/deliver", volume_body(volume))
}

// The id at the end of an account's or a sale's path.
pub fn id_of(path: Str) -> Text { path.cut_last('/').1 else path }

pub fn new_sale(buyer: Str, volume: Int, price: Int = 150) -> Text {
  json.object().put("buyer", id_of(buyer)).put("volume", volume).put("price", price).finish()
}

pub fn offer(owner: TestClient, seller: Str, buyer: Str, volume: Int, price: Int = 150) -> Reply {
  owner.post("{seller}/sales", new_sale(buyer, volume, price))
}

pub fn sale_path(offered: Reply) -> Text { "/sales/{offered.text_at("id")}" }

pub fn step(client: TestClient, sale: Str, name: Str) -> Reply { client.post("{sale}/{name}", "") }

pub fn report_spill(authority: TestClient, volume: Int) -> Reply {
  authority.post("/spills", volume_body(volume))
}

pub fn refusal(reply: Reply) -> (Int, Text) { (reply.status(), reply.text_at("error")) }

pub fn reset(authority: TestClient, name: Str, new_password: Str) -> Reply {
  body = json.object().put("name", name).put("new_password", new_password).finish()
  authority.post("/password-resets", body)
}
