// The routes for selling water. An offer sets the seller's water aside, and it moves to the buyer
// once they've accepted and the authority has approved. Money is settled elsewhere.
import error
import json { Json }
import server/http { Created, Reply, Request, Response, SignedIn }
import server/verbs { Verbs }
import ./access { is_owned_by, is_shown_to }
import ./inputs { NoQuery }
import ./paging { PageQuery }
import ./state { OrderVolume, Price, Sale, State, database, max_offers_per_season }

pub fn add_routes(edit router: http.Router<Text>) {
  router.write("POST /accounts/:id/sales", offer_sale)
  router.read("GET /accounts/:id/sales", list_sales)
}

type Status = offered | accepted | canceled | refused | lapsed

data SaleView is Json {
  id: Text,
  seller: Text,
  buyer: Text,
  season: Int,
  offered_at: Moment,
  volume: Int,
  price: Int,
  status: Status,
}

// Both sides see this, so it mustn't be given either's account.
fn view(id: Str, sale: Sale, current_season: Int) -> SaleView {
  status: Status = match sale.stage {
    :offered | :accepted if not sale.is_open(current_season) => :lapsed
    :offered => :offered
    :accepted => :accepted
    :canceled => :canceled
    :refused => :refused
  }

  Sale { seller, buyer, season, offered_at, volume, price, .. } = sale
  SaleView { id, seller, buyer, season, offered_at, volume, price, status }
}

data NewSale is Json { buyer: Text, volume: OrderVolume, price: Price }

spec fn can_offer(state: State, id: Str, new: NewSale) -> Bool {
  account = state.accounts.row(id) else return false
  offers = state.sales.rows_with(it => it.seller_season, (id, state.season)).size()
  new.buyer != id
    and state.accounts.row(new.buyer) is not none
    and offers < max_offers_per_season
    and new.volume <= account.holding.free_to_sell()
}

fn offer_sale(
  caller: SignedIn<Text>,
  request: Request,
  id: Str,
  _: NoQuery,
  new: NewSale,
) -> Response {
  database.write(request, caller, (state, tx) => {
    claim if not is_shown_to(old state, id, tx.user_id, tx.role) {
      fails refusal and identical(refusal, error.not_found())
    }

    claim succeeds == (is_owned_by(old state, id, tx.user_id) and can_offer(old state, id, new))

    NewSale { buyer, volume, price } = new
    var account = access.writer_for(tx).own_account(state, id)
    if buyer == id or not state.accounts.has(buyer) {
      fail error.new(422, "The buyer has to be another account.", code: "bad_buyer")
    }

    if state.sales.count_by(it => it.seller_season, (id, state.season)) >= max_offers_per_season {
      fail error.conflict(
        "An account can make {max_offers_per_season} offers in a season.",
        code: "too_many_sales",
      )
    }

    if not account.holding.offer(volume) {
      fail error.conflict(
        "Only {account.holding.free_to_sell()} ML can be offered.",
        code: "not_enough_water",
      )
    }

    sale_id = tx.new_id()
    sale = Sale { seller: id, buyer, season: state.season, offered_at: tx.now, volume, price }
    state.sales.insert(sale_id, sale)
    state.accounts.put(id, account)
    Created(view(sale_id, sale, state.season)).respond()
  })
}

data SaleList is Json { sales: List<SaleView>, next: Text? }

// One account's sales on either side, newest offer first.
fn list_sales(caller: SignedIn<Text>, request: Request, id: Str, query: PageQuery) -> SaleList {
  claim if succeeds { sales_reply(_, caller, id, query) returned result }

  database.read(request, state => sales_reply(state, caller, id, query))
}

fn sales_reply(state: State, caller: SignedIn<Text>, id: Str, query: PageQuery) -> SaleList {
  claim succeeds == is_shown_to(state, id, caller.id, caller.role)
  claim if fails refusal { identical(refusal, error.not_found()) }
  claim if succeeds {
    every shown in result.sales {
      state.sales.row(shown.id) is some(sale)
        and (sale.seller == id or sale.buyer == id)
        and shown == view(shown.id, sale, state.season)
    }
  }

  _ = access.viewer_for(caller).visible_account(state, id)
  rows = state.sales.all_with_key(it => it.account, id).reversed()
  page = rows.page(query.from, query.limit, (sale_id, sale) => view(sale_id, sale, state.season))
  SaleList { sales: page.items, next: page.next }
}
