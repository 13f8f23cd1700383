// The routes for ordering water. An order sets its water aside until the authority delivers it, the
// owner cancels it or its season closes. Once it's dispatched, only its delivery can end it.
import error
import json { Json }
import server/http { Created, Reply, Request, Response, SignedIn, Staff }
import server/verbs { Verbs }
import ./access { is_owned_by, is_shown_to }
import ./inputs { NoBody, NoQuery }
import ./paging { PageQuery }
import ./state { Order, State, database, max_orders_per_season }
import ./water { Megalitres, PositiveVolume }

pub fn add_routes(edit router: http.Router<Text>) {
  router.write("POST /accounts/:id/orders", place_order)
  router.read("GET /accounts/:id/orders", list_orders)
  router.write("POST /accounts/:id/orders/:order_id/cancel", cancel_order)
  router.write("POST /accounts/:id/orders/:order_id/dispatch", dispatch_order)
  router.write("POST /accounts/:id/orders/:order_id/deliver", deliver_order)
  router.read("GET /open-orders", list_open_orders)
}

type Status = open | dispatched | lapsed | canceled | delivered

data OrderView is Json {
  id: Text,
  account_id: Text,
  season: Int,
  placed_at: Moment,
  volume: Int,
  status: Status,
  delivered: Int,
}

fn view(account_id: Str, id: Str, order: Order, current_season: Int) -> OrderView {
  status: Status = match order.outcome {
    :pending => if order.is_open(current_season) { :open } else { :lapsed }
    :dispatched => :dispatched
    :canceled => :canceled
    :delivered(_) => :delivered
  }

  Order { season, placed_at, volume, .. } = order
  OrderView { id, account_id, season, placed_at, volume, status, delivered: order.delivered() }
}

spec fn on_order(state: State, id: Str) -> Int { state.accounts.row(id)?.holding.on_order else 0 }

spec fn can_order(state: State, id: Str, volume: Int) -> Bool {
  account = state.accounts.row(id) else return false
  placed = state.orders.rows_with(it => it.account_season, (id, state.season)).size()
  volume <= account.holding.free_to_sell() and placed < max_orders_per_season
}

data NewOrder is Json { volume: PositiveVolume }

fn place_order(
  caller: SignedIn<Text>,
  request: Request,
  id: Str,
  _: NoQuery,
  new: NewOrder,
) -> Response {
  database.write(request, caller, (state, tx) => {
    claim if not is_shown_to(old state, id, tx.user_id, tx.role) {
      fails refusal and identical(refusal, error.not_found())
    }

    claim succeeds
      == (is_owned_by(old state, id, tx.user_id) and can_order(old state, id, new.volume))
    claim if succeeds { on_order(state, id) == on_order(old state, id) + new.volume }

    var account = access.writer_for(tx).own_account(state, id)
    if state.orders.count_by(it => it.account_season, (id, state.season)) >= max_orders_per_season {
      fail error.conflict(
        "An account can place {max_orders_per_season} orders in a season.",
        code: "too_many_orders",
      )
    }

    if not account.holding.order(new.volume) {
      fail error.conflict(
        "Only {account.holding.free_to_sell()} ML can be ordered.",
        code: "not_enough_water",
      )
    }

    order_id = tx.new_id()
    order = Order { season: state.season, placed_at: tx.now, volume: new.volume }
    state.orders.insert((id, order_id), order)
    state.accounts.put(id, account)
    Created(view(id, order_id, order, state.season)).respond()
  })
}

spec fn is_open(state: State, id: Str, order_id: Str) -> Bool {
  state.orders.row((id, order_id)) is some(order) and order.is_open(state.season)
}

spec fn can_deliver(state: State, id: Str, order_id: Str, delivered: Int) -> Bool {
  order = state.orders.row((id, order_id)) else return false
  state.accounts.row(id) is not none
    and order.awaits_delivery(state.season)
    and delivered <= order.volume
}

fn order_awaiting_delivery(state: State, id: Str, order_id: Str) -> Order {
  order = error.found(state.orders.get((id, order_id)))
  if not order.awaits_delivery(state.season) {
    fail error.conflict("That order is no longer open.", code: "order_closed")
  }

  order
}

fn open_order(state: State, id: Str, order_id: Str) -> Order {
  order = order_awaiting_delivery(state, id, order_id)
  if order.outcome is :dispatched {
    fail error.conflict("That order's water has been sent.", code: "order_dispatched")
  }

  order
}

fn cancel_order(
  caller: SignedIn<Text>,
  request: Request,
  id: Str,
  order_id: Str,
  _: NoQuery,
  _: NoBody,
) -> Response {
  database.write(request, caller, (state, tx) => {
    claim if not is_shown_to(old state, id, tx.user_id, tx.role) {
      fails refusal and identical(refusal, error.not_found())
    }

    claim succeeds == (is_owned_by(old state, id, tx.user_id) and is_open(old state, id, order_id))
    claim if succeeds { state.orders.row((id, order_id))?.outcome is some(:canceled) }

    var account = access.writer_for(tx).own_account(state, id)
    var order = open_order(state, id, order_id)
    account.holding.settle_order(order.volume, delivered: 0)
    order.outcome = :canceled
    state.orders.put((id, order_id), order)
    state.accounts.put(id, account)
    http.json_of(200, view(id, order_id, order, state.season))
  })
}

fn dispatch_order(
  caller: Staff<Text>,
  request: Request,
  id: Str,
  order_id: Str,
  _: NoQuery,
  _: NoBody,
) -> Response {
  database.write(request, caller, (state, _) => {
    claim succeeds == is_open(old state, id, order_id)
    claim if succeeds {
      state.orders.row((id, order_id))?.outcome is some(:dispatched)
    }

    var order = open_order(state, id, order_id)
    order.outcome = :dispatched
    state.orders.put((id, order_id), order)
    http.json_of(200, view(id, order_id, order, state.season))
  })
}

data Delivery is Json { volume: Megalitres }

fn deliver_order(
  caller: Staff<Text>,
  request: Request,
  id: Str,
  order_id: Str,
  _: NoQuery,
  delivery: Delivery,
) -> Response {
  database.write(request, caller, (state, _) => {
    claim succeeds == can_deliver(old state, id, order_id, delivery.volume)
    claim if succeeds {
      state.orders.row((id, order_id))?.outcome is some(:delivered(sent))
        and sent == delivery.volume
    }

    var account = error.found(state.accounts.get(id))
    var order = order_awaiting_delivery(state, id, order_id)
    if delivery.volume > order.volume {
      fail error.conflict("Only {order.volume} ML was ordered.", code: "more_than_ordered")
    }

    account.holding.settle_order(order.volume, delivery.volume)
    order.outcome = :delivered(delivery.volume)
    state.orders.put((id, order_id), order)
    state.accounts.put(id, account)
    http.json_of(200, view(id, order_id, order, state.season))
  })
}

data OrderList is Json { orders: List<OrderView>, next: Text? }

// One account's orders, newest first.
fn list_orders(caller: SignedIn<Text>, request: Request, id: Str, query: PageQuery) -> OrderList {
  claim if succeeds { orders_reply(_, caller, id, query) returned result }

  database.read(request, state => orders_reply(state, caller, id, query))
}

fn orders_reply(state: State, caller: SignedIn<Text>, id: Str, query: PageQuery) -> OrderList {
  claim succeeds == is_shown_to(state, id, caller.id, caller.role)
  claim if fails refusal { identical(refusal, error.not_found()) }
  claim if succeeds {
    every shown in result.orders {
      any key: (Text, Text) {
        key.0 == id
          and state.orders.row(key) is some(order)
          and shown == view(id, key.1, order, state.season)
      }
    }
  }

  _ = access.viewer_for(caller).visible_account(state, id)
  rows = state.orders.all().under(id).reversed()
  page = rows.page(
    query.from,
    query.limit,
    ((_, order_id), order) => view(id, order_id, order, state.season),
  )
  OrderList { orders: page.items, next: page.next }
}

// The orders that the authority has yet to deliver, oldest first.
fn list_open_orders(_: Staff<Text>, request: Request, query: PageQuery) -> OrderList {
  database.read(request, state => {
    rows = state.orders.all_by(it => it.unsettled).under(state.season)
    page = rows.page(
      query.from,
      query.limit,
      ((id, order_id), order) => view(id, order_id, order, state.season),
    )
    OrderList { orders: page.items, next: page.next }
  })
}
