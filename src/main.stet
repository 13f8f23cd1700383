// A service that turns a reservoir's levels into seasonal water allowances. NOTES.md lists the
// rules that must always hold, and README.md says what's proved and what's tested.

import cores
import settings
import system
import server/auth
import server/config
import server/http
import server/members
import server/saved_state
import ./accounts
import ./authority
import ./logins
import ./orders
import ./sales
import ./seasons
import ./state { authority_role, database }

// Only these routes read the saved data.
claim never uses saved_state.Database.state except [
  // These have claims about whom they show it to. Give a new one a claim like theirs.
  accounts.list,
  accounts.show,
  accounts.list_statements,
  orders.list_orders,
  sales.list_sales,
  // These are for the authority.
  orders.list_open_orders,
  sales.list_open_sales,
  // These are public, and show no account.
  sales.show_market,
  seasons.show_season,
  seasons.list_notices,
]

fn add_routes(edit router: http.Router<Text>) {
  logins.add_routes(edit router)
  accounts.add_routes(edit router)
  orders.add_routes(edit router)
  sales.add_routes(edit router)
  seasons.add_routes(edit router)
  router.health("/healthz", () => true)
}

fn sign_in(request: http.SignInRequest) -> auth.SignIn<Text> {
  members.identify_caller(request, database.members())
}

fn main() {
  system.private_file_modes()  // so that this machine's other users can't read what it saves
  host = settings.host("HOST") else "127.0.0.1"
  port = settings.port("PORT") else 8080
  http_config = http.Config {
    max_body: 65_536,
    staff_role: authority_role,
    logged_params: ["id", "order_id"],
  }

  // Check the settings first, since opening the data may upgrade it, and that can't be undone.
  http_config.validate(host)
  with saved_state.Store = database.open() {
    authority.appoint()
    cores.each(config.core_count(port), _ => {
      http.serve(
        host,
        port,
        http_config,
        sign_in,
        http.coded_errors,
        add_routes,
        store: database.upkeep(),
      )
    })
  }
}
