// Runs generated seasons through the real server and through a slow model, which calls none of the
// server's code, and compares every account after each step.
import json
import sim
import server/scenarios { TestClient }
import ./policy { Policy }
import ./scene {
  announce, deliver, log_in, open_account, order_water, report_spill, set_rules, sign_up,
  with_server,
}

// The model keeps water in three separate buckets: `free`, `orders` and `at_risk`.
data Farm {
  path: Text,
  high: Int = 0,
  low: Int = 0,
  next: (Int, Int) = (0, 0),
  credited: Int = 0,
  free: Int = 0,
  orders: List<(Text, Int)> = [],
  at_risk: Int = 0,
  delivered: Int = 0,
}

fn Farm.unused(self) -> Int { @free + @at_risk + @orders.sum(order => order.1) }

// The classes that a run issues. With `sparse`, either may empty or fill as the run goes on.
type Classes = both | only_high | only_low | sparse

// `level` counts up through high reliability's 100 percent, and then through low reliability's.
data Model {
  classes: Classes,
  farms: List<Farm> = [],
  rules: Policy,
  season: Int = 1,
  level: Int = 0,
}

fn percentages(level: Int) -> (Int, Int) { (min(level, 100), max(level - 100, 0)) }

fn Model.allocate(edit self, water: Int) {
  supply = max(water - @rules.reserve, 0) * (100 - @rules.loss_percent) / 100
  for_season = supply + @farms.sum(farm => farm.credited - farm.unused())
  while @level < 200 {
    (high, low) = percentages(@level + 1)
    if @farms.sum(farm => farm.high * high + farm.low * low) > for_season * 100 { break }

    // A class that nobody holds costs nothing, but some water still has to reach it.
    served_first = if low > 0 { @farms.sum(farm => farm.high) } else { 0 }
    if for_season <= served_first { break }
    @level += 1
  }

  (high, low) = percentages(@level)
  for edit farm in @farms {
    due = farm.high * high / 100 + farm.low * low / 100
    farm.free += due - farm.credited
    farm.credited = due
  }
}

// Takes one megalitre at a time, from whoever is furthest short of their exact share.
fn Model.spill(edit self, volume: Int) {
  stake = @farms.sum(farm => farm.at_risk)
  loss = min(volume, stake)
  var owed = @farms.map(farm => farm.at_risk * loss)
  for _ in 0..loss {
    next = owed.find(owed.max() else panic("there are farms")) else panic("it's in the list")
    owed[next] -= stake
    @farms[next].at_risk -= 1
  }
}

fn Model.close(edit self) {
  for edit farm in @farms {
    kept = min(farm.unused(), (farm.high + farm.low) * @rules.carryover_limit_percent / 100)
    carried = kept - (kept * @rules.evaporation_percent).ceil_div(100)
    at_risk = carried * @rules.at_risk_percent / 100
    (high, low) = farm.next
    farm = Farm { path: farm.path, high, low, next: farm.next, free: carried - at_risk, at_risk }
  }

  @season += 1
  @level = 0
}

fn Model.issue(edit self, at: Int, high: Int, low: Int) {
  @farms[at].next = (high, low)
  if @level == 0 { @farms[at] = Farm { ..@farms[at], high, low } }
}

// Volumes are small, so that rounding matters.
fn Model.some_entitlements(self) -> (Int, Int) {
  (high, low) = (1 + Sim.below(40), 1 + Sim.below(40))
  match @classes {
    :both => (high, low)
    :only_high => (high, 0)
    :only_low => (0, low)
    :sparse => sim.one_of([(0, 0), (0, 0), (high, 0), (0, low)])
  }
}

fn some_rules() -> Policy {
  Policy {
    reserve: Sim.below(30),
    loss_percent: Sim.below(30),
    carryover_limit_percent: 100 - Sim.below(101),
    evaporation_percent: Sim.below(30),
    at_risk_percent: 100 - Sim.below(101),
  }
}

fn Model.open_farm(edit self, authority: TestClient) {
  (high, low) = @some_entitlements()
  @farms.push(Farm { path: open_account(authority, "ann", high, low) })
  @issue(@farms.size - 1, high, low)
}

type Step =
  | announce
  | order
  | cancel
  | deliver
  | spill
  | release
  | close
  | reissue
  | open
  | change_rules

fn Model.take_step(edit self, step: Step, authority: TestClient, owner: TestClient) {
  (at, volume) = (Sim.below(@farms.size), 1 + Sim.below(25))
  path = copy @farms[at].path
  match step {
    :announce => {
      storage = Sim.below(sim.one_of([10, 100 * @farms.size, 100 * @farms.size]))
      reply = announce(authority, storage, volume)
      if @farms.all(farm => farm.high == 0 and farm.low == 0) {
        expect reply.text_at("error") == "no_entitlements"
        return
      }

      @allocate(storage + volume)
      expect (reply.int_at("event.announced.high"), reply.int_at("event.announced.low"))
        == percentages(@level)
    }
    :order => {
      reply = order_water(owner, path, volume)
      expect reply.status() == if volume <= @farms[at].free { 201 } else { 409 }
      if reply.status() == 201 {
        @farms[at].free -= volume
        @farms[at].orders.push((reply.text_at("id"), volume))
      }
    }
    :cancel => {
      (id, ordered) = @farms[at].orders.pop() else return
      expect owner.post("{path}/orders/{id}/cancel", "").status() == 200
      @farms[at].free += ordered
    }
    :deliver => {
      (id, ordered) = @farms[at].orders.pop() else return
      sent = min(volume, ordered)
      expect deliver(authority, path, id, sent).status() == 200
      @farms[at].delivered += sent
      @farms[at].free += ordered - sent
    }
    :spill => {
      expect report_spill(authority, volume).status() == 201
      @spill(volume)
    }
    :release => {
      expect authority.post("/low-spill-risk", "").status() == 201
      for edit farm in @farms { farm.free += replace(edit farm.at_risk, 0) }
    }
    :close => {
      expect authority.post("/seasons/{@season}/close", "").status() == 201
      @close()
    }
    :reissue => {
      (high, low) = @some_entitlements()
      body = json.object().put("high", high).put("low", low).finish()
      expect authority.put("{path}/entitlements", body).status() == 200
      @issue(at, high, low)
    }
    :open => @open_farm(authority)
    :change_rules => {
      @rules = some_rules()
      set_rules(authority, @rules)
    }
  }
}

test "the server agrees with a slow model" (_run: u32) with scenarios {
  set_time_limit(5m)
  with_server(() => {
    (authority, owner) = (log_in("authority"), sign_up("ann"))
    var model = Model { classes: sim.one_of(Classes.all), rules: some_rules() }
    set_rules(authority, model.rules)
    for _ in 0..3 { model.open_farm(authority) }

    for _ in 0..75 {
      model.take_step(Step.all[Sim.below(Step.all.size)], authority, owner)
      accounts = owner.get("/accounts")
      for at, farm in model.farms {
        shown = ["usable", "at_risk", "free_to_sell", "delivered"].map(
          figure => accounts.int_at("accounts.{at}.water.{figure}")
        )
        expect shown == [farm.unused() - farm.at_risk, farm.at_risk, farm.free, farm.delivered]
      }
    }
  })
}
