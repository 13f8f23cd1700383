// The routes for selling water. An offer sets the seller's water aside, and it moves to the buyer
// once they've accepted and the authority has approved, and back if the authority reverses that.
// Money is settled elsewhere.
import error
import json { Json }
import server/http { Anyone, Created, Reply, Request, Response, SignedIn, Staff }
import server/verbs { Verbs }
import ./access { is_owned_by, is_shown_to, sale_is_shown_to }
import ./holding { Holding }
import ./inputs { NoBody, NoQuery }
import ./paging { PageQuery }
import ./state { Approval, Price, Sale, Stage, State, database, max_offers_per_season }
import ./water { PositiveVolume, max_volume }

pub fn add_routes(edit router: http.Router<Text>) {
  router.write("POST /accounts/:id/sales", offer_sale)
  router.read("GET /accounts/:id/sales", list_sales)
  router.write("POST /sales/:id/accept", accept_sale)
  router.write("POST /sales/:id/cancel", cancel_sale)
  router.write("POST /sales/:id/approve", approve_sale)
  router.write("POST /sales/:id/refuse", refuse_sale)
  router.write("POST /sales/:id/reverse", reverse_sale)
  router.read("GET /open-sales", list_open_sales)
  router.read("GET /market", show_market)
}

type Status = offered | accepted | approved | canceled | refused | lapsed | reversed

fn status_of(sale: Sale, current_season: Int) -> Status {
  match sale.stage {
    :offered | :accepted if not sale.is_open(current_season) => :lapsed
    :offered => :offered
    :accepted => :accepted
    :approved(_) => :approved
    :canceled => :canceled
    :refused => :refused
    :reversed => :reversed
  }
}

data SaleView is Json {
  id: Text,
  seller: Text,
  buyer: Text,
  season: Int,
  offered_at: Moment,
  volume: Int,
  price: Int,
  status: Status,
}

// Both sides see this, so it mustn't be given either's account.
fn view(id: Str, sale: Sale, current_season: Int) -> SaleView {
  claim (result.status is :reversed) == (sale.stage is :reversed)

  status = status_of(sale, current_season)
  Sale { seller, buyer, season, offered_at, volume, price, .. } = sale
  SaleView { id, seller, buyer, season, offered_at, volume, price, status }
}

data NewSale is Json { buyer: Text, volume: PositiveVolume, price: Price }

spec fn can_offer(state: State, id: Str, buyer: Str, volume: Int) -> Bool {
  account = state.accounts.row(id) else return false
  offers = state.sales.rows_with(it => it.seller_season, (id, state.season)).size()
  buyer != id
    and state.accounts.row(buyer) is not none
    and offers < max_offers_per_season
    and volume <= account.holding.free_to_sell()
}

fn offer_sale(
  caller: SignedIn<Text>,
  request: Request,
  id: Str,
  _: NoQuery,
  new: NewSale,
) -> Response {
  database.write(request, caller, (state, tx) => {
    claim if not is_shown_to(old state, id, tx.user_id, tx.role) {
      fails refusal and identical(refusal, error.not_found())
    }

    claim succeeds
      == (is_owned_by(old state, id, tx.user_id)
        and can_offer(old state, id, new.buyer, new.volume))

    NewSale { buyer, volume, price } = new
    var account = access.writer_for(tx).own_account(state, id)
    if buyer == id or not state.accounts.has(buyer) {
      fail error.new(422, "The buyer has to be another account.", code: "bad_buyer")
    }

    if state.sales.count_by(it => it.seller_season, (id, state.season)) >= max_offers_per_season {
      fail error.conflict(
        "An account can make {max_offers_per_season} offers in a season.",
        code: "too_many_sales",
      )
    }

    if not account.holding.offer(volume) {
      fail error.conflict(
        "Only {account.holding.free_to_sell()} ML can be offered.",
        code: "not_enough_water",
      )
    }

    sale_id = tx.new_id()
    sale = Sale { seller: id, buyer, season: state.season, offered_at: tx.now, volume, price }
    state.sales.insert(sale_id, sale)
    state.accounts.put(id, account)
    Created(view(sale_id, sale, state.season)).respond()
  })
}

table is_step(from: Status, to: Stage) -> Bool {
  :offered              | :accepted or :canceled => true
  :accepted             | :approved(_)           => true
  :offered or :accepted | :refused               => true
  :approved             | :reversed              => true
  _                     | _                      => false
}

// Moves a sale on to `stage`, along with its water.
fn take_step(edit state: State, id: Str, take sale: Sale, stage: Stage) -> Response {
  if not is_step(status_of(sale, state.season), stage) {
    fail error.conflict("That sale's status doesn't allow that.", code: "wrong_status")
  }

  match stage {
    :offered | :accepted => {}
    :canceled | :refused => withdraw_offer(edit state, sale)
    :approved(_) => transfer_water(edit state, sale)
    :reversed => return_water(edit state, sale)
  }

  sale.stage = stage
  state.sales.put(id, sale)
  http.json_of(200, view(id, sale, state.season))
}

fn withdraw_offer(edit state: State, sale: Sale) {
  var seller = state.party(sale.seller)
  seller.holding.withdraw_offer(sale.volume)
  state.accounts.put(sale.seller, seller)
}

fn transfer_water(edit state: State, sale: Sale) {
  edit_both_sides(edit state, sale, (seller, buyer) => {
    if not seller.sell_to(edit buyer, sale.volume) {
      fail error.conflict("An account can buy {max_volume} ML in a season.", code: "too_much_water")
    }
  })
}

fn return_water(edit state: State, sale: Sale) {
  // No other step needs this test, since the others start from statuses that lapse at a close.
  if sale.season != state.season {
    fail error.conflict("That sale's season has closed.", code: "wrong_season")
  }

  edit_both_sides(edit state, sale, (seller, buyer) => {
    if not seller.take_back_from(edit buyer, sale.volume) {
      fail error.conflict(
        "The buyer has only {buyer.free_to_sell()} ML free to give back.",
        code: "not_enough_water",
      )
    }
  })
}

// Passes the seller's holding and the buyer's to `change`, and saves both.
fn edit_both_sides(
  edit state: State,
  sale: Sale,
  change: fn(edit Holding, edit Holding) fails error.Error,
) {
  var seller = state.party(sale.seller), buyer = state.party(sale.buyer)
  change(edit seller.holding, edit buyer.holding)
  state.accounts.put(sale.seller, seller)
  state.accounts.put(sale.buyer, buyer)
}

spec fn can_answer(state: State, id: Str, user_id: Str, side: access.Side) -> Bool {
  sale = state.sales.row(id) else return false
  sale.stage is :offered
    and sale.season == state.season
    and (is_owned_by(state, sale.buyer, user_id)
      or (side is :either and is_owned_by(state, sale.seller, user_id)))
}

fn accept_sale(
  caller: SignedIn<Text>,
  request: Request,
  id: Str,
  _: NoQuery,
  _: NoBody,
) -> Response {
  database.write(request, caller, (state, tx) => {
    claim if not sale_is_shown_to(old state, id, tx.user_id, tx.role) {
      fails refusal and identical(refusal, error.not_found())
    }

    claim succeeds == can_answer(old state, id, tx.user_id, :buyer)

    sale = access.writer_for(tx).own_sale(state, id, :buyer)
    take_step(edit state, id, sale, :accepted)
  })
}

fn cancel_sale(
  caller: SignedIn<Text>,
  request: Request,
  id: Str,
  _: NoQuery,
  _: NoBody,
) -> Response {
  database.write(request, caller, (state, tx) => {
    claim if not sale_is_shown_to(old state, id, tx.user_id, tx.role) {
      fails refusal and identical(refusal, error.not_found())
    }

    claim succeeds == can_answer(old state, id, tx.user_id, :either)

    sale = access.writer_for(tx).own_sale(state, id, :either)
    take_step(edit state, id, sale, :canceled)
  })
}

spec fn can_approve(state: State, id: Str) -> Bool {
  sale = state.sales.row(id) else return false
  buyer = state.accounts.row(sale.buyer) else return false
  sale.stage is :accepted
    and sale.season == state.season
    and buyer.holding.bought + sale.volume <= max_volume
}

fn approve_sale(caller: Staff<Text>, request: Request, id: Str, _: NoQuery, _: NoBody) -> Response {
  database.write(request, caller, (state, tx) => {
    claim succeeds == can_approve(old state, id)

    sale = error.found(state.sales.get(id))
    take_step(edit state, id, sale, :approved(Approval { id: tx.new_id(), at: tx.now }))
  })
}

fn refuse_sale(caller: Staff<Text>, request: Request, id: Str, _: NoQuery, _: NoBody) -> Response {
  database.write(request, caller, (state, _) => {
    claim succeeds == ((old state).sales.row(id) is some(was) and was.is_open((old state).season))

    sale = error.found(state.sales.get(id))
    take_step(edit state, id, sale, :refused)
  })
}

spec fn can_reverse(state: State, id: Str) -> Bool {
  sale = state.sales.row(id) else return false
  buyer = state.accounts.row(sale.buyer) else return false
  sale.stage is :approved(_)
    and sale.season == state.season
    and sale.volume <= buyer.holding.free_to_sell()
}

fn reverse_sale(caller: Staff<Text>, request: Request, id: Str, _: NoQuery, _: NoBody) -> Response {
  database.write(request, caller, (state, _) => {
    claim succeeds == can_reverse(old state, id)

    sale = error.found(state.sales.get(id))
    take_step(edit state, id, sale, :reversed)
  })
}

data SaleList is Json { sales: List<SaleView>, next: Text? }

// One account's sales on either side, newest offer first.
fn list_sales(caller: SignedIn<Text>, request: Request, id: Str, query: PageQuery) -> SaleList {
  claim if succeeds { sales_reply(_, caller, id, query) returned result }

  database.read(request, state => sales_reply(state, caller, id, query))
}

fn sales_reply(state: State, caller: SignedIn<Text>, id: Str, query: PageQuery) -> SaleList {
  claim succeeds == is_shown_to(state, id, caller.id, caller.role)
  claim if fails refusal { identical(refusal, error.not_found()) }
  claim if succeeds {
    every shown in result.sales {
      state.sales.row(shown.id) is some(sale)
        and (sale.seller == id or sale.buyer == id)
        and shown == view(shown.id, sale, state.season)
    }
  }

  _ = access.viewer_for(caller).visible_account(state, id)
  rows = state.sales.all_with_key(it => it.account, id).reversed()
  page = rows.page(query.from, query.limit, (sale_id, sale) => view(sale_id, sale, state.season))
  SaleList { sales: page.items, next: page.next }
}

// The sales that are waiting for the authority, oldest offer first.
fn list_open_sales(_: Staff<Text>, request: Request, query: PageQuery) -> SaleList {
  database.read(request, state => {
    rows = state.sales.all_with_key(it => it.accepted, state.season)
    page = rows.page(query.from, query.limit, (id, sale) => view(id, sale, state.season))
    SaleList { sales: page.items, next: page.next }
  })
}

// This is public, so it mustn't name an account.
data Trade is Json { season: Int, approved_at: Moment, volume: Int, price: Int }

data Market is Json { sales: List<Trade>, next: Text? }

// Every approved sale, latest approval first.
fn show_market(_: Anyone, request: Request, query: PageQuery) -> Market {
  database.read(request, state => {
    rows = state.sales.all_by(it => it.approval).reversed()
    page = rows.page(query.from, query.limit, (_, sale) => {
      :approved(approval) = sale.stage else panic("only approved sales are in this index")
      Trade {
        season: sale.season,
        approved_at: approval.at,
        volume: sale.volume,
        price: sale.price,
      }
    })

    Market { sales: page.items, next: page.next }
  })
}
