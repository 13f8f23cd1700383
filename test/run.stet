// Takes the built server through a season of the largest basin that it allows, and then a kill.
import exec
import json { Json }
import settings
import tasks
import web

const account_count = 10_000
const broker_count = 20
const max_volume = 1_000_000_000
const password = "a long password"

data Login is Json { name: Text, password: Text }
data Session is Json { token: Text }
data Named is Json { name: Text }
data Entitlements is Json { high: Int, low: Int }
data NewAccount is Json { name: Text, owner: Text, entitlements: Entitlements }
data Water is Json { bought: Int, sold: Int, spilled: Int, usable: Int }
data Account is Json { id: Text, water: Water }
data AccountPage is Json { accounts: List<Account>, next: Text? }
data Event is Json { credited: Int = 0, carried: Int = 0, forfeited: Int = 0, released: Int = 0 }
data Notice is Json { event: Event }
data NewSale is Json { buyer: Text, volume: Int, price: Int }
data Sale is Json { id: Text = "", volume: Int }
data SalePage is Json { sales: List<Sale>, next: Text? }

// Starts the server, and waits until it says that it's ready.
fn start() -> exec.Child {
  program = settings.program("PROGRAM") else panic("PROGRAM isn't set")
  options = exec.Start {
    output: :pipe,
    overrides: exec.any_environment(),
    settings: [
      exec.EnvVar { name: "AUTHORITY_NAME", value: "authority" },
      exec.EnvVar { name: "AUTHORITY_PASSWORD", value: password },
    ],
  }

  :started(server) = exec.start(program, options) else panic("the server didn't start")
  if Exec.stream(server, :output)?.next() is none { panic("the server didn't start") }
  server
}

// `route` is "join" or "login".
fn enter(route: Str, name: Str) -> web.Client {
  url = settings.url("URL") else panic("URL isn't set")
  var client = web.Client { site: web.site(url) }
  session = client.post_json<Session>("/{route}", json.encode(Login { name, password }))
  client.auth = web.bearer_from_secret(copy session.token, url)
  client
}

// Opens every account, each with the longest name and the most brokers. Their entitlements add up
// to the most water that one reading can report.
fn fill_basin(authority: web.Client) {
  owner = enter("join", "ann")
  brokers = List.filled_by(broker_count, number => "broker{number}")
  for broker in brokers { _ = enter("join", broker) }

  _ = tasks.map_index(account_count, max_tasks: 64, number => {
    entitlements = Entitlements { high: 100_000 + number, low: 100_000 - number }
    new = NewAccount { name: "🌾".repeat(200), owner: "ann", entitlements }
    id = authority.post_json<Account>("/accounts", json.encode(new)).id
    for name in brokers {
      _ = owner.post_json<Account>("/accounts/{id}/brokers", json.encode(Named { name }))
    }
  })
}

fn publish(authority: web.Client, path: Url, body: json.Whole) -> Event {
  began = Clock.monotonic()
  notice = authority.post_json<Notice>(path, body)
  Console.print("{notice.event} took {Clock.monotonic() - began}")
  notice.event
}

fn every_account(authority: web.Client) -> List<Account> {
  var accounts = List<Account>(), cursor = ""
  loop {
    page = authority.get_json<AccountPage>("/accounts?limit=200&from={cursor}")
    accounts.extend(page.accounts)
    cursor = page.next else return accounts
  }
}

fn every_sale(authority: web.Client, list: Str) -> List<Sale> {
  var sales = List<Sale>(), cursor = ""
  loop {
    page = authority.get_json<SalePage>("/{list}?limit=200&from={cursor}")
    sales.extend(page.sales)
    cursor = page.next else return sales
  }
}

// Has each account sell all of its water to the next, many at a time.
fn sell_in_a_ring(authority: web.Client) -> List<Sale> {
  (owner, accounts) = (enter("login", "ann"), every_account(authority))
  _ = tasks.map_index(account_count, max_tasks: 64, at => {
    (seller, buyer) = (accounts[at], accounts[(at + 1) % account_count])
    new = NewSale { buyer: buyer.id, volume: seller.water.usable, price: 100_000 }
    id = owner.post_json<Sale>("/accounts/{seller.id}/sales", json.encode(new)).id
    _ = owner.post_json<Sale>("/sales/{id}/accept", `{}`)
  })

  tasks.map(every_sale(authority, "open-sales"), max_tasks: 64, sale => {
    authority.post_json<Sale>("/sales/{sale.id}/approve", `{}`)
  })
}

fn reverse_all(authority: web.Client, sales: [Sale]) {
  began = Clock.monotonic()
  _ = tasks.map(sales, max_tasks: 64, sale => {
    authority.post_json<Sale>("/sales/{sale.id}/reverse", `{}`)
  })

  Console.print("{sales.size} reversals took {Clock.monotonic() - began}")
}

fn main() {
  var server = start()
  authority = enter("login", "authority")
  fill_basin(authority)
  rules = json.object()
    .put("reserve", 0)
    .put("loss_percent", 0)
    .put("carryover_limit_percent", 100)
    .put("evaporation_percent", 5)
    .put("at_risk_percent", 100)
    .finish()
  _ = authority.request("/rules", web.Request { method: "PUT", body: :json(rules) })

  reading = json.object().put("storage", max_volume).put("inflows", max_volume).finish()
  spill = json.object().put("volume", max_volume - 1).finish()
  outcomes = [
    publish(authority, "/announcements", reading).credited,
    publish(authority, "/seasons/1/close", `{}`).carried,
    publish(authority, "/spills", spill).forfeited,
    publish(authority, "/low-spill-risk", `{}`).released,
  ]
  if outcomes != [2_000_000_000, 1_900_000_000, 999_999_999, 900_000_001] {
    panic("a notice is wrong")
  }

  before_sales = every_account(authority)
  sales = sell_in_a_ring(authority)
  _ = exec.stop(server, :kill, 0s)
  server = start()
  accounts = every_account(authority)
  totals = (
    accounts.size,
    accounts.sum(account => account.water.spilled),
    accounts.sum(account => account.water.usable),
  )
  if totals != (account_count, 999_999_999, 900_000_001) {
    panic("the saved accounts don't add up")
  }

  traded = [
    accounts.sum(account => account.water.sold),
    accounts.sum(account => account.water.bought),
    every_sale(authority, "market").sum(sale => sale.volume),
  ]
  if traded.any(total => total != 900_000_001) { panic("the saved sales don't add up") }

  reverse_all(authority, sales)
  if every_account(authority) != before_sales or not every_sale(authority, "market").is_empty() {
    panic("reversing every sale didn't undo them")
  }

  one_more = NewAccount {
    name: "One more",
    owner: "ann",
    entitlements: Entitlements { high: 1, low: 1 },
  }

  refusal =
    authority.send("/accounts", web.Request { method: "POST", body: :json(json.encode(one_more)) })
  if refusal.status() != 409 { panic("a full basin took another account") }

  if exec.stop(server, :term, 30s) is not :exited(0) { panic("the server didn't stop cleanly") }
}
