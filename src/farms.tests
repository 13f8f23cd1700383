// An owner's account as the scenes use it, and a basin of two that many of them start from.
import json
import server/scenarios { Reply, TestClient }
import ./fixtures { half_at_risk }
import ./scene {
  announce, figures, id_of, listed_sales, log_in, new_account, sale_path, set_rules, sign_up, step,
  volume_body, with_server,
}

// An owner, and the path of their account.
pub data Farm { owner: TestClient, path: Text }

pub fn open_farm(authority: TestClient, owner: TestClient, high: Int, low: Int = 0) -> Farm {
  opened = authority.post("/accounts", new_account(owner.name, high, low))
  Farm { owner, path: "/accounts/{opened.text_at("id")}" }
}

// The same, for someone who hasn't signed up yet.
pub fn new_farm(authority: TestClient, name: Str, high: Int, low: Int = 0) -> Farm {
  open_farm(authority, sign_up(name), high, low)
}

// The account at this position in its owner's list.
pub fn listed_farm(owner: TestClient, at: Int = 0) -> Farm {
  Farm { owner, path: "/accounts/{owner.get("/accounts").text_at("accounts.{at}.id")}" }
}

// The same account, with another client sending its owner's requests.
pub fn Farm.used_by(self, client: TestClient) -> Farm { Farm { ..self, owner: client } }

// The same account, with an idempotency key on its owner's requests.
pub fn Farm.with_key(self, key: Str) -> Farm {
  @used_by(@owner.with_header("idempotency-key", key))
}

// Reads the account, or something under it, such as "/orders".
pub fn Farm.get(self, rest: Str = "") -> Reply { @owner.get("{@path}{rest}") }

// The figures with these names, which are separated by spaces.
pub fn Farm.water(self, names: Str) -> List<Int> { figures(@get(), "water", names) }

// One figure of each of these accounts.
pub fn water_in(farms: [Farm], name: Str) -> List<Int> { farms.flat_map(farm => farm.water(name)) }

// Figures from the latest statement.
pub fn Farm.statement(self, names: Str) -> List<Int> {
  figures(@get("/statements"), "statements.0", names)
}

pub fn Farm.appoint(self, broker: Str) -> Reply {
  @owner.post("{@path}/brokers", json.object().put("name", broker).finish())
}

pub fn Farm.order(self, volume: Int) -> Reply { @owner.post("{@path}/orders", volume_body(volume)) }

pub fn Farm.cancel(self, order_id: Str) -> Reply {
  @owner.post("{@path}/orders/{order_id}/cancel", "")
}

pub fn Farm.dispatch(self, order_id: Str, authority: TestClient) -> Reply {
  authority.post("{@path}/orders/{order_id}/dispatch", "")
}

pub fn Farm.deliver(self, order_id: Str, volume: Int, authority: TestClient) -> Reply {
  authority.post("{@path}/orders/{order_id}/deliver", volume_body(volume))
}

// Orders water, and has all of it delivered.
pub fn Farm.consume(self, volume: Int, authority: TestClient) {
  expect @deliver(@order(volume).text_at("id"), volume, authority).status() == 200
}

pub fn new_sale(buyer: Farm, volume: Int, price: Int = 150) -> Text {
  json.object().put("buyer", id_of(buyer.path)).put("volume", volume).put("price", price).finish()
}

pub fn Farm.offer(self, buyer: Farm, volume: Int, price: Int = 150) -> Reply {
  @owner.post("{@path}/sales", new_sale(buyer, volume, price))
}

// Offers water and has it accepted. Returns the sale's path.
pub fn Farm.agree(self, buyer: Farm, volume: Int, price: Int = 150) -> Text {
  sale = sale_path(@offer(buyer, volume, price))
  expect step(buyer.owner, sale, "accept").status() == 200
  sale
}

// The same, and has it approved.
pub fn Farm.approved_sale(
  self,
  buyer: Farm,
  volume: Int,
  authority: TestClient,
  price: Int = 150,
) -> Text {
  sale = @agree(buyer, volume, price)
  expect step(authority, sale, "approve").status() == 200
  sale
}

pub fn Farm.sell(self, buyer: Farm, volume: Int, authority: TestClient) {
  _ = @approved_sale(buyer, volume, authority)
}

// One field of each of its sales, newest offer first.
pub fn Farm.sales(self, field: Str) -> List<Text> { listed_sales(@owner, "{@path}/sales", field) }

// Runs a scene with the authority, Ann's account, which has 500 ML, and Bob's, which has 100.
pub fn with_two_farms(play: fn(TestClient, Farm, Farm)) {
  with_server(() => {
    authority = log_in("authority")
    (ann, bob) = (new_farm(authority, "ann", 1000), new_farm(authority, "bob", 200))
    set_rules(authority, half_at_risk)
    expect announce(authority, 600).status() == 201
    play(authority, ann, bob)
  })
}
