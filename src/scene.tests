// Helpers for the tests that run the real server on a simulated network, disk and clock.
import json
import server/scenarios { Reply, TestClient, anonymous, as_user, power_loss, start }
import ./fixtures { lossless }
import ./main
import ./policy { Policy }

// Every login's password, until a test replaces it.
pub const first_password = "a long password"
pub const second_password = "another long password"

pub fn authority_settings(name: Str, password: Str = first_password) -> List<Text> {
  ["AUTHORITY_NAME={name}", "AUTHORITY_PASSWORD={password}"]
}

pub fn with_server(scene: fn()) {
  scenarios.run(main.main, settings: authority_settings("authority"), scene)
}

fn login_form(name: Str, password: Str) -> Text {
  "name={name.percent_encode()}&password={password.percent_encode()}"
}

pub fn try_join(name: Str, password: Str = first_password) -> Reply {
  anonymous().post("/join", login_form(name, password), :form)
}

pub fn try_login(name: Str, password: Str = first_password) -> Reply {
  anonymous().post("/login", login_form(name, password), :form)
}

pub fn sign_up(name: Str) -> TestClient { as_user(name).with_login(try_join(name)) }

pub fn log_in(name: Str, password: Str = first_password) -> TestClient {
  as_user(name).with_login(try_login(name, password))
}

pub fn token_status(member: TestClient) -> Int { member.get("/accounts").status() }

pub fn password_change(password: Str, new_password: Str) -> Text {
  json.object().put("password", password).put("new_password", new_password).finish()
}

pub fn set_password(member: TestClient, password: Str, new_password: Str) -> Reply {
  member.post("/password", password_change(password, new_password))
}

pub fn password_reset(name: Str, new_password: Str) -> Text {
  json.object().put("name", name).put("new_password", new_password).finish()
}

pub fn reset(authority: TestClient, name: Str, new_password: Str) -> Reply {
  authority.post("/password-resets", password_reset(name, new_password))
}

pub fn new_account(owner: Str, high: Int, low: Int, name: Str? = none) -> Text {
  json.object()
    .put("name", name else "{owner}'s farm")
    .put("owner", owner)
    .object("entitlements", json.object().put("high", high).put("low", low))
    .finish()
}

pub fn set_rules(authority: TestClient, policy: Policy = lossless) {
  expect authority.put("/rules", json.encode(policy)).status() == 200
}

pub fn announce(authority: TestClient, storage: Int, inflows: Int = 0) -> Reply {
  authority.post(
    "/announcements",
    json.object().put("storage", storage).put("inflows", inflows).finish(),
  )
}

pub fn volume_body(volume: Int) -> Text { json.object().put("volume", volume).finish() }

// The id at the end of an account's or a sale's path.
pub fn id_of(path: Str) -> Text { path.cut_last('/').1 else path }

pub fn sale_path(offered: Reply) -> Text { "/sales/{offered.text_at("id")}" }

pub fn step(client: TestClient, sale: Str, name: Str) -> Reply { client.post("{sale}/{name}", "") }

pub fn report_spill(authority: TestClient, volume: Int) -> Reply {
  authority.post("/spills", volume_body(volume))
}

pub fn declare_low_risk(authority: TestClient) -> Reply { authority.post("/low-spill-risk", "") }

pub fn close(authority: TestClient, season: Int, query: Str = "") -> Reply {
  authority.post("/seasons/{season}/close{query}", "")
}

pub fn refusal(reply: Reply) -> (Int, Text) { (reply.status(), reply.text_at("error")) }

// The numbers in the reply's `object` that have these names, which are separated by spaces.
pub fn figures(reply: Reply, object: Str, names: Str) -> List<Int> {
  names.words().map(name => reply.int_at("{object}.{name}"))
}

// One field of every sale in a list, which is read in pages of one.
pub fn listed_sales(client: TestClient, path: Str, field: Str) -> List<Text> {
  var found = List<Text>(), cursor = ""
  loop {
    page = client.get("{path}?limit=1&from={cursor}")
    if page.int_at("sales.size") > 0 { found.push(page.text_at("sales.0.{field}")) }
    if not page.contains(`"next"`) { return found }
    cursor = page.text_at("next")
  }
}

pub fn before_and_after_a_restart(look: fn()) {
  look()
  power_loss()
  start([])
  look()
}
