# River Allocation Carryover

An HTTP service that turns a reservoir's levels into seasonal water allowances, and tracks
carried-over water that can be lost when the dam spills. One server keeps one basin. Every volume is
in whole megalitres (ML), and every percentage is a whole number from 0 to 100.

## Running it

    stet build
    AUTHORITY_NAME=authority AUTHORITY_PASSWORD='a long password' tmp/main

The two settings create the authority's login on the first start. The server listens on `HOST` and
`PORT` (127.0.0.1:8080), and saves its data in the folder `DATA` (data/).

In this example, Ann is allocated 81% of her entitlement and uses 210 ML. She carries the rest over,
and loses 100 ML of it in a spill.

```sh
api=127.0.0.1:8080
field() { python3 -c "import json, sys; print(json.load(sys.stdin)['$1'])"; }
call() { curl -s -w '\n' -H "Authorization: Bearer $1" -X "$2" "$api$3" ${4:+--json "$4"}; }

authority=$(curl -s $api/login --json '{"name":"authority","password":"a long password"}' | field token)
ann=$(curl -s $api/join --json '{"name":"ann","password":"another password"}' | field token)

call $authority PUT /rules '{"reserve":200,"loss_percent":10,"carryover_limit_percent":100,
  "evaporation_percent":5,"at_risk_percent":50}'
farm=/accounts/$(call $authority POST /accounts \
  '{"name":"Orchard","owner":"ann","entitlements":{"high":1000,"low":400}}' | field id)
call $authority POST /announcements '{"storage":800,"inflows":300}'

order=$(call $ann POST $farm/orders '{"volume":210}' | field id)
call $authority POST $farm/orders/$order/deliver '{"volume":210}'
call $authority POST /seasons/1/close
call $authority POST /spills '{"volume":100}'
call $ann GET $farm
```

The last reply ends with:

    "water":{"carried_in":570,"allocated":0,"delivered":0,"spilled":100,"balance":470,
             "at_risk":185,"usable":285,"on_order":0,"free_to_sell":285}

## How the water is worked out

- **An announcement** takes the `storage` now, plus the `inflows` that are still expected this season.
  It subtracts the `reserve`, then `loss_percent` of what's left, and then the water that's already in
  accounts. The rest raises the percentage of high-reliability entitlements, and of low ones once
  that's 100. A percentage never falls within a season.
- **Closing a season** keeps each account's unused water up to `carryover_limit_percent` of its
  entitlements, and takes `evaporation_percent` of that. Of what's carried, `at_risk_percent` is at risk.
- **A spill** takes its volume from the water at risk, or all of that water if there's less. A
  declaration of low spill risk makes whatever is still at risk usable.
- **An account's** `balance` is `carried_in + allocated - delivered - spilled`. Its `usable` water is
  `balance - at_risk`, and `usable - on_order` is `free_to_sell`, which is also the most that it can order.

## Routes

| Route | Who | What it does |
|-|-|-|
| `POST /join`, `POST /login` | Anyone | Takes `name` and `password`, and returns a bearer `token` |
| `POST /logout` | Any member | Ends the session |
| `GET /season` | Anyone | The season's number, its percentages and the rules |
| `GET /notices` | Anyone | What the authority has done to the basin, newest first |
| `GET /healthz` | Anyone | A readiness check |
| `PUT /rules` | Authority | Sets all five rules |
| `POST /announcements` | Authority | Allocates from `storage` and `inflows` |
| `POST /spills` | Authority | Records a spill's `volume` |
| `POST /low-spill-risk` | Authority | Makes all at-risk water usable |
| `POST /seasons/:season/close` | Authority | Carries water over, and starts the next season |
| `POST /accounts` | Authority | Opens an account, with `name`, `owner` and `entitlements` |
| `PUT /accounts/:id/entitlements` | Authority | Sets `high` and `low` |
| `GET /open-orders` | Authority | The orders to deliver, oldest first |
| `POST /accounts/:id/orders/:order_id/deliver` | Authority | Records the `volume` that was delivered |
| `GET /accounts`, `GET /accounts/:id` | Owner, broker, authority | Entitlements, brokers and water |
| `GET /accounts/:id/orders` | Owner, broker, authority | Its orders, newest first |
| `GET /accounts/:id/statements` | Owner, broker, authority | Its closed seasons, newest first |
| `POST /accounts/:id/orders` | Owner | Orders a `volume` |
| `POST /accounts/:id/orders/:order_id/cancel` | Owner | Cancels an open order |
| `POST /accounts/:id/brokers` | Owner | Lets the member with this `name` see the account |
| `DELETE /accounts/:id/brokers/:broker_id` | Owner | Dismisses a broker |

An announcement, a spill, a declaration and a close can't be undone, so each takes `?preview=true`,
which shows its notice and saves nothing. Send an `idempotency-key` header with an order, a spill or a
new account, and a retry won't repeat it. A list takes `limit` (up to 200), and the last page's `next` as
`from`. A refusal looks like `{"error":"not_enough_water","message":"Only 40 ML can be ordered."}`.
NOTES.md has the finer rules, and the questions that the specification leaves open.

## What's proved, checked and tested

**Proved,** of the functions that work out the water:
- An announcement gives low reliability nothing while any high-reliability entitlement is short.
- It gives each entitlement exactly the announced percentage, rounded down, and never lowers a
  percentage. It allocates nothing that the supply doesn't cover, and holds back no whole percent that
  it covers before rounding. The supply never includes the reserve.
- A spill's shares add up to the loss, and each is within 1 ML of its exact proportion. It leaves
  usable, ordered and delivered water alone.
- No account is overdrawn, and no more is at risk or spilled than it carried in. Water is set aside for
  an order exactly when that much is free.
- At a season's close, what's over the limit, evaporated and carried adds up to what was unused. Each
  of those, and what's at risk, follows the authority's rate.

**Checked on every change,** which is refused otherwise: deliveries are never reduced, usable water
leaves only by delivery within a season, every account has what's announced, and history isn't
rewritten. Only the owner orders or picks brokers, and only the authority delivers, sets the rules,
announces or closes a season.

**Only tested:** the three formulas for an account's figures, in whose terms the proofs are stated; the
deduction for losses; who takes a spill's odd megalitres; loading and saving the accounts around the
proved functions; that `on_order` matches the open orders; the replies; and who may read an account.
The tests compare the server with a slow model, race requests, simulate crashes and disk faults, and
run the built server with 10,000 accounts.
