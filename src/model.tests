// Runs generated seasons through the real server and through a slow model, which calls none of the
// server's code, and compares their notices, accounts, statements and market after each step.
import json { Json }
import sim
import server/scenarios { Reply, TestClient, anonymous }
import ./farms
import ./policy { Policy }
import ./scene {
  announce, close, declare_low_risk, log_in, refusal, report_spill, sale_path, set_rules, sign_up,
  with_server,
}

data Carryover { over_limit: Int, evaporated: Int, carried: Int, at_risk: Int }

data Statement is Json {
  season: Int,
  carried_in: Int,
  allocated: Int,
  bought: Int,
  sold: Int,
  delivered: Int,
  spilled: Int,
  carryover: Carryover,
}

data Order { id: Text, volume: Int, is_dispatched: Bool = false }

// `buyer` is a farm's position.
data Offer { path: Text, buyer: Int, volume: Int, is_accepted: Bool = false }

// A sale that was approved, in any season.
data Sale { offer: Offer, seller: Int, season: Int, is_reversed: Bool = false }

// The model keeps water in four separate buckets: `free`, `orders`, `offers` and `at_risk`.
data Farm {
  real: farms.Farm,  // Its account on the server.
  high: Int = 0,
  low: Int = 0,
  next: (Int, Int) = (0, 0),
  credited: Int = 0,
  free: Int = 0,
  orders: List<Order> = [],
  offers: List<Offer> = [],
  at_risk: Int = 0,
  stake: Int = 0,  // What was at risk as the season began.
  bought: Int = 0,
  sold: Int = 0,
  delivered: Int = 0,
  spilled: Int = 0,
  statements: List<Statement> = [],  // Newest first.
}

fn Farm.carried_in(self) -> Int { @statements.first()?.carryover.carried else 0 }

fn Farm.unused(self) -> Int {
  @free + @at_risk + @orders.sum(order => order.volume) + @offers.sum(it => it.volume)
}

// The classes that a run issues. With `sparse`, either may empty or fill as the run goes on.
type Classes = both | only_high | only_low | sparse

// `level` counts up through high reliability's 100 percent, and then through low reliability's.
data Model {
  classes: Classes,
  farms: List<Farm> = [],
  sales: List<Sale> = [],  // Latest approval first.
  rules: Policy,
  season: Int = 1,
  level: Int = 0,
}

fn percentages(level: Int) -> (Int, Int) { (min(level, 100), max(level - 100, 0)) }

// The numbers that an account or a notice's event should show, each with its path in the JSON.
type Figures = List<(Text, Int)>

fn Model.allocate(edit self, storage: Int, inflows: Int) -> Figures {
  supply = max(storage + inflows - @rules.reserve, 0) * (100 - @rules.loss_percent) / 100
  for_season = supply + @farms.sum(farm => farm.credited - farm.unused())
  while @level < 200 {
    (high, low) = percentages(@level + 1)
    if @farms.sum(farm => farm.high * high + farm.low * low) > for_season * 100 { break }

    // A class that nobody holds costs nothing, but some water still has to reach it.
    served_first = if low > 0 { @farms.sum(farm => farm.high) } else { 0 }
    if for_season <= served_first { break }
    @level += 1
  }

  (high, low) = percentages(@level)
  held = @farms.sum(Farm.unused)
  for edit farm in @farms {
    due = farm.high * high / 100 + farm.low * low / 100
    farm.free += due - farm.credited
    farm.credited = due
  }

  [
    ("reading.storage", storage),
    ("reading.inflows", inflows),
    ("supply", supply),
    ("announced.high", high),
    ("announced.low", low),
    ("credited", @farms.sum(Farm.unused) - held),
    ("unallocated", supply - @farms.sum(Farm.unused)),
  ]
}

// Takes one megalitre at a time, from whoever is next among those below their exact share.
fn Model.spill(edit self, volume: Int) -> Figures {
  loss = min(volume, @farms.sum(farm => farm.at_risk))
  (stakes, forfeited) = (@farms.sum(farm => farm.stake), @farms.sum(farm => farm.spilled) + loss)
  for _ in 0..loss {
    next = @farms.find_min_by(farm => {
      is_below_share = farm.spilled * stakes < farm.stake * forfeited
      if is_below_share { F64(farm.spilled + 1) / F64(farm.stake) } else { F64.infinity() }
    }) else panic("there are farms")

    @farms[next].at_risk -= 1
    @farms[next].spilled += 1
  }

  [("volume", volume), ("forfeited", loss)]
}

fn Model.release(edit self) -> Figures {
  released = @farms.sum(farm => farm.at_risk)
  for edit farm in @farms { farm.free += replace(edit farm.at_risk, 0) }
  [("released", released)]
}

fn Farm.close(edit self, season: Int, rules: Policy) {
  entitled = max(@high + @low, @next.0 + @next.1)
  kept = min(@unused(), entitled * rules.carryover_limit_percent / 100)
  evaporated = (kept * rules.evaporation_percent).ceil_div(100)
  carried = kept - evaporated
  at_risk = carried * rules.at_risk_percent / 100
  @statements.insert(0, Statement {
    season,
    carried_in: @carried_in(),
    allocated: @credited,
    bought: @bought,
    sold: @sold,
    delivered: @delivered,
    spilled: @spilled,
    carryover: Carryover { over_limit: @unused() - kept, evaporated, carried, at_risk },
  })

  Farm { real, next, statements, .. } = self
  (high, low) = next
  self = Farm {
    real,
    high,
    low,
    next,
    free: carried - at_risk,
    at_risk,
    stake: at_risk,
    statements,
  }
}

fn Model.close(edit self) -> Figures {
  for edit farm in @farms { farm.close(@season, @rules) }
  @season += 1
  @level = 0

  carryovers = @farms.map(farm => farm.statements[0].carryover)
  [
    ("over_limit", carryovers.sum(it => it.over_limit)),
    ("evaporated", carryovers.sum(it => it.evaporated)),
    ("carried", carryovers.sum(it => it.carried)),
    ("at_risk", carryovers.sum(it => it.at_risk)),
  ]
}

fn Model.issue(edit self, at: Int, high: Int, low: Int) {
  @farms[at].next = (high, low)
  if @level == 0 { @farms[at] = Farm { ..@farms[at], high, low } }
}

// Volumes are small, so that rounding matters.
fn Model.some_entitlements(self) -> (Int, Int) {
  (high, low) = (1 + Sim.below(40), 1 + Sim.below(40))
  match @classes {
    :both => (high, low)
    :only_high => (high, 0)
    :only_low => (0, low)
    :sparse => sim.one_of([(0, 0), (0, 0), (high, 0), (0, low)])
  }
}

fn some_rules() -> Policy {
  Policy {
    reserve: Sim.below(30),
    loss_percent: Sim.below(30),
    carryover_limit_percent: 100 - Sim.below(101),
    evaporation_percent: Sim.below(30),
    at_risk_percent: 100 - Sim.below(101),
  }
}

fn Model.open_farm(edit self, authority: TestClient, owner: TestClient) {
  (high, low) = @some_entitlements()
  @farms.push(Farm { real: farms.open_farm(authority, owner, high, low) })
  @issue(@farms.size - 1, high, low)
}

type Step =
  | announce
  | order
  | cancel
  | dispatch
  | deliver
  | offer
  | settle_offer
  | reverse
  | spill
  | release
  | close
  | reissue
  | open
  | change_rules

// Checks that the reply is this season's notice with these figures, and that it was published.
fn expect_notice(reply: Reply, season: Int, figures: Figures) {
  expect reply.status() == 201 and reply.int_at("season") == season
  expect figures.map(((name, _)) => (name, reply.int_at("event.{name}"))) == figures
  expect anonymous().get("/notices?limit=1").json_at("notices.0") == reply.body
}

fn Farm.deliver_newest(edit self, authority: TestClient, at_most: Int) {
  order = @orders.pop() else return
  sent = min(at_most, order.volume)
  expect @real.deliver(order.id, sent, authority).status() == 200
  @delivered += sent
  @free += order.volume - sent
}

// Tries a step on the seller's oldest open sale.
fn Model.try_sale_step(edit self, seller: Int, name: Str, caller: TestClient) {
  sale = @farms[seller].offers.first() else return
  reply = caller.post("{sale.path}/{name}", "")
  match (name, sale.is_accepted) {
    ("accept", false) => @farms[seller].offers[0].is_accepted = true
    ("cancel", false) | ("refuse", _) =>
      @farms[seller].free += @farms[seller].offers.remove(0).volume
    ("approve", true) => {
      @farms[seller].sold += @farms[seller].offers.remove(0).volume
      @farms[sale.buyer].bought += sale.volume
      @farms[sale.buyer].free += sale.volume
      @sales.insert(0, Sale { offer: sale, seller, season: @season })
    }
    else => {
      expect refusal(reply) == (409, "wrong_status")
      return
    }
  }

  expect reply.status() == 200
}

fn Model.try_reversal(edit self, at: Int, authority: TestClient) {
  sale = @sales[at]
  Offer { path, buyer, volume, .. } = sale.offer
  reply = authority.post("{path}/reverse", "")
  if sale.is_reversed {
    expect refusal(reply) == (409, "wrong_status")
  } else if sale.season < @season {
    expect refusal(reply) == (409, "wrong_season")
  } else if @farms[buyer].free < volume {
    expect refusal(reply) == (409, "not_enough_water")
  } else {
    expect reply.status() == 200
    @sales[at].is_reversed = true
    @farms[buyer].bought -= volume
    @farms[buyer].free -= volume
    @farms[sale.seller].sold -= volume
    @farms[sale.seller].free += volume
  }
}

fn Model.expect_market(self) {
  market = anonymous().get("/market?limit=200")
  shown = List.filled_by(market.int_at("sales.size"), at => market.int_at("sales.{at}.volume"))
  expect shown == @sales.filter(sale => not sale.is_reversed).map(sale => sale.offer.volume)
}

fn Model.take_step(edit self, step: Step, authority: TestClient, owner: TestClient) {
  (at, volume) = (Sim.below(@farms.size), 1 + Sim.below(25))
  (real, season) = (copy @farms[at].real, @season)
  match step {
    :announce => {
      storage = Sim.below(sim.one_of([10, 100 * @farms.size, 100 * @farms.size]))
      reply = announce(authority, storage, volume)
      if @farms.all(farm => farm.high == 0 and farm.low == 0) {
        expect reply.text_at("error") == "no_entitlements"
        return
      }

      expect_notice(reply, season, @allocate(storage, volume))
    }
    :order => {
      reply = real.order(volume)
      expect reply.status() == if volume <= @farms[at].free { 201 } else { 409 }
      if reply.status() == 201 {
        @farms[at].free -= volume
        @farms[at].orders.push(Order { id: reply.text_at("id"), volume })
      }
    }
    :cancel => {
      order = @farms[at].orders.pop() else return
      reply = real.cancel(order.id)
      if order.is_dispatched {
        expect refusal(reply) == (409, "order_dispatched")
        @farms[at].orders.push(order)
      } else {
        expect reply.status() == 200
        @farms[at].free += order.volume
      }
    }
    :dispatch => {
      order = @farms[at].orders.pop() else return
      expect real.dispatch(order.id, authority).status()
        == if order.is_dispatched { 409 } else { 200 }
      @farms[at].orders.push(Order { ..order, is_dispatched: true })
    }
    :deliver => @farms[at].deliver_newest(authority, volume)
    :offer => {
      buyer = (at + 1 + Sim.below(@farms.size - 1)) % @farms.size
      reply = real.offer(@farms[buyer].real, volume)
      expect reply.status() == if volume <= @farms[at].free { 201 } else { 409 }
      if reply.status() == 201 {
        @farms[at].free -= volume
        @farms[at].offers.push(Offer { path: sale_path(reply), buyer, volume })
      }
    }
    :settle_offer => for seller in 0..@farms.size {
      names =
        sim.one_of(["accept approve", "accept approve", "accept", "approve", "cancel", "refuse"])
      for name in names.words() {
        @try_sale_step(seller, name, if name is "approve" | "refuse" { authority } else { owner })
      }
    }
    :reverse => for sale in 0..@sales.size {
      if Sim.below(2) == 0 { @try_reversal(sale, authority) }
    }
    :spill => expect_notice(report_spill(authority, volume), season, @spill(volume))
    :release => expect_notice(declare_low_risk(authority), season, @release())
    :close => {
      for edit farm in @farms {
        while farm.orders.any(order => order.is_dispatched) {
          expect refusal(close(authority, season)) == (409, "deliveries_outstanding")
          farm.deliver_newest(authority, volume)
        }
      }

      expect_notice(close(authority, season), season, @close())
    }
    :reissue => {
      (high, low) = @some_entitlements()
      body = json.object().put("high", high).put("low", low).finish()
      expect authority.put("{real.path}/entitlements", body).status() == 200
      @issue(at, high, low)
    }
    :open => @open_farm(authority, owner)
    :change_rules => {
      @rules = some_rules()
      set_rules(authority, @rules)
    }
  }
}

fn Farm.expect_shown(self) {
  figures: Figures = [
    ("entitlements.high", @high),
    ("entitlements.low", @low),
    ("next_entitlements.high", @next.0),
    ("next_entitlements.low", @next.1),
    ("water.carried_in", @carried_in()),
    ("water.allocated", @credited),
    ("water.bought", @bought),
    ("water.sold", @sold),
    ("water.delivered", @delivered),
    ("water.spilled", @spilled),
    ("water.balance", @unused()),
    ("water.at_risk", @at_risk),
    ("water.usable", @unused() - @at_risk),
    ("water.on_order", @orders.sum(order => order.volume)),
    ("water.on_offer", @offers.sum(it => it.volume)),
    ("water.free_to_sell", @free),
  ]

  account = @real.get()
  expect figures.map(((name, _)) => (name, account.int_at(name))) == figures
  expect @real.get("/statements?limit=200").json_at("statements") == json.encode(@statements)
}

test "the server agrees with a slow model" (_run: u32) with scenarios {
  set_time_limit(5m)
  with_server(() => {
    (authority, owner) = (log_in("authority"), sign_up("ann"))
    var model = Model { classes: sim.one_of(Classes.all), rules: some_rules() }
    set_rules(authority, model.rules)
    for _ in 0..3 { model.open_farm(authority, owner) }

    for _ in 0..90 {
      model.take_step(Step.all[Sim.below(Step.all.size)], authority, owner)
      for farm in model.farms { farm.expect_shown() }
      model.expect_market()
    }
  })
}
