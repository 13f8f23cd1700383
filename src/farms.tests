// A basin with two farms, for the scenes that start from one.
import server/scenarios { TestClient }
import ./fixtures { half_at_risk }
import ./main
import ./scene {
  announce, authority_settings, first_password, log_in, offer, open_account, reset, sale_path,
  set_rules, sign_up, step, with_server,
}

// An owner, and the path of their account.
pub data Farm { owner: TestClient, path: Text }

pub fn new_farm(authority: TestClient, name: Str, high: Int, low: Int = 0) -> Farm {
  Farm { owner: sign_up(name), path: open_account(authority, name, high, low) }
}

pub fn Farm.offer(self, buyer: Farm, volume: Int, price: Int = 150) -> scenarios.Reply {
  offer(@owner, @path, buyer.path, volume, price)
}

// Offers water and has it accepted. Returns the sale's path.
pub fn Farm.agree(self, buyer: Farm, volume: Int, price: Int = 150) -> Text {
  sale = sale_path(@offer(buyer, volume, price))
  expect step(buyer.owner, sale, "accept").status() == 200
  sale
}

// The same, and has it approved.
pub fn Farm.approved_sale(
  self,
  buyer: Farm,
  volume: Int,
  authority: TestClient,
  price: Int = 150,
) -> Text {
  sale = @agree(buyer, volume, price)
  expect step(authority, sale, "approve").status() == 200
  sale
}

pub fn Farm.sell(self, buyer: Farm, volume: Int, authority: TestClient) {
  _ = @approved_sale(buyer, volume, authority)
}

// The figures with these names, which are separated by spaces.
pub fn Farm.water(self, names: Str) -> List<Int> {
  account = @owner.get(@path)
  names.words().map(name => account.int_at("water.{name}"))
}

// The same, from the latest statement.
pub fn Farm.statement(self, names: Str) -> List<Int> {
  reply = @owner.get("{@path}/statements")
  names.words().map(name => reply.int_at("statements.0.{name}"))
}

// Runs a scene with the authority, Ann's account, which has 500 ML, and Bob's, which has 100.
pub fn with_two_farms(play: fn(TestClient, Farm, Farm)) {
  with_server(() => {
    authority = log_in("authority")
    (ann, bob) = (new_farm(authority, "ann", 1000), new_farm(authority, "bob", 200))
    set_rules(authority, half_at_risk)
    expect announce(authority, 600).status() == 201
    play(authority, ann, bob)
  })
}

// Like `with_two_farms`, but opens a journal that an earlier build wrote.
pub fn with_old_farms(journal: [u8], play: fn(TestClient, Farm, Farm)) {
  // A test can't match the saved password hashes, so a new authority resets them.
  scenarios.run(
    main.main,
    settings: authority_settings("authority2"),
    files: [("data/state.0", ""), ("data/state.1", journal)],
    () => {
      authority = log_in("authority2")
      accounts = authority.get("/accounts")
      for name in ["ann", "bob"] {
        expect reset(authority, name, first_password).status() == 200
      }

      ann = Farm { owner: log_in("ann"), path: "/accounts/{accounts.text_at("accounts.0.id")}" }
      bob = Farm { owner: log_in("bob"), path: "/accounts/{accounts.text_at("accounts.1.id")}" }
      play(authority, ann, bob)
    },
  )
}
