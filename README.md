# River Allocation Carryover

An HTTP service that turns a reservoir's levels into seasonal water allowances, and tracks
carried-over water that can be lost when the dam spills. One server keeps one basin. Every volume is
in whole megalitres (ML), and every percentage is a whole number from 0 to 100.

## Running it

    stet build
    AUTHORITY_NAME=authority AUTHORITY_PASSWORD='a long password' tmp/main

The two settings create the authority's login on the first start. The server listens on `HOST` and
`PORT` (127.0.0.1:8080), and saves its data in the folder `DATA` (data/). A build from before sales
or reversals refuses data that has any, so take a backup before you upgrade.

If the authority's login is lost or stolen, start with an `AUTHORITY_NAME` that nobody has had. That adds
a new authority, and shuts out every earlier one for good. If the name is a member's or a shut-out
authority's, or the name or the password is refused, the server exits with status 2 before it listens. It
says on standard error which setting to change, and leaves every login as it was. It also refuses to start
if it can't save the new authority. With the working authority's name, or none, it starts with its logins
as they were, and ignores `AUTHORITY_PASSWORD`.

In this example, Ann is allocated 81% of her entitlement and uses 210 ML. She carries the rest over,
and loses 100 ML of it in a spill.

```sh
api=127.0.0.1:8080
field() { python3 -c "import json, sys; print(json.load(sys.stdin)['$1'])"; }
call() { curl -s -w '\n' -H "Authorization: Bearer $1" -X "$2" "$api$3" ${4:+--json "$4"}; }

authority=$(curl -s $api/login --json '{"name":"authority","password":"a long password"}' | field token)
ann=$(curl -s $api/join --json '{"name":"ann","password":"another password"}' | field token)

call $authority PUT /rules '{"reserve":200,"loss_percent":10,"carryover_limit_percent":100,
  "evaporation_percent":5,"at_risk_percent":50}'
farm=/accounts/$(call $authority POST /accounts \
  '{"name":"Orchard","owner":"ann","entitlements":{"high":1000,"low":400}}' | field id)
call $authority POST /announcements '{"storage":800,"inflows":300}'

order=$(call $ann POST $farm/orders '{"volume":210}' | field id)
call $authority POST $farm/orders/$order/deliver '{"volume":210}'
call $authority POST /seasons/1/close
call $authority POST /spills '{"volume":100}'
call $ann GET $farm
```

The last reply ends with:

    "water":{"carried_in":570,"allocated":0,"bought":0,"sold":0,"delivered":0,"spilled":100,
             "balance":470,"at_risk":185,"usable":285,"on_order":0,"on_offer":0,"free_to_sell":285}

## How the water is worked out

- **An announcement** takes the `storage` now, plus the `inflows` that are still expected this season.
  It subtracts the `reserve`, then `loss_percent` of what's left, and then the water that's already in
  accounts. The rest raises the percentage of high-reliability entitlements, and of low ones once
  that's 100. A percentage never falls within a season.
- **Closing a season** keeps each account's unused water up to `carryover_limit_percent` of its
  entitlements, and takes `evaporation_percent` of that. Of what's carried, `at_risk_percent` is at risk.
  The limit counts both classes, of `entitlements` or of `next_entitlements`, whichever total is larger.
- **A spill** takes its volume from the water at risk, or all of that water if there's less. An
  account's *stake* is what it had at risk when the season began, and its *exact share* is its stake's
  proportion of all that's forfeited this season, including the whole of this spill. Among the accounts
  whose `spilled` is below their exact share, each megalitre comes from the one with the smallest
  (`spilled` + 1) ÷ stake, and in a tie from the older.
- **A declaration** of low spill risk makes whatever is still at risk usable.
- **A sale** is in the seller's `on_offer` while it's `offered` or `accepted`. Once it's `approved`, it's in
  the seller's `sold` and the buyer's `bought`, which are this season's totals. If it's `canceled` or
  `refused`, or has `lapsed` at a close, the seller keeps the water. Money is settled elsewhere.
- **A reversal** takes an approved sale's volume off `sold` and `bought` again, and leaves it `reversed`.
  That has to be in the sale's own season, and while the buyer's `free_to_sell` covers the whole volume.
- **An account's** `balance` is `carried_in + allocated + bought - sold - delivered - spilled`. Its `usable`
  water is `balance - at_risk`, and `usable - on_order - on_offer` is `free_to_sell`, which is the most
  that it can order or offer.

## Routes

| Route | Who | What it does |
|-|-|-|
| `POST /join`, `POST /login` | Anyone | Takes `name` and `password`, and returns a bearer `token` |
| `POST /logout` | Any member | Ends the session |
| `POST /password` | Any member | Takes `password` and `new_password`, ends all their sessions and returns a new `token` |
| `GET /season` | Anyone | The season's number, its percentages and the rules |
| `GET /notices` | Anyone | What the authority has done to the basin, newest first |
| `GET /market` | Anyone | Each approved sale's `season`, `approved_at`, `volume` and `price`, latest approval first |
| `GET /healthz` | Anyone | A readiness check |
| `POST /password-resets` | Authority | Gives the member with this `name` a `new_password`, and ends their sessions |
| `PUT /rules` | Authority | Sets all five rules |
| `POST /announcements` | Authority | Allocates from `storage` and `inflows` |
| `POST /spills` | Authority | Records a spill's `volume` |
| `POST /low-spill-risk` | Authority | Makes all at-risk water usable |
| `POST /seasons/:season/close` | Authority | Carries water over, and starts the next season |
| `POST /accounts` | Authority | Opens an account, with `name`, `owner` and `entitlements` |
| `PUT /accounts/:id/entitlements` | Authority | Sets `high` and `low` |
| `GET /open-orders` | Authority | The open and dispatched orders, oldest first |
| `POST /accounts/:id/orders/:order_id/dispatch` | Authority | Marks an open order as sent, so that it can't be canceled or lapse |
| `POST /accounts/:id/orders/:order_id/deliver` | Authority | Records the `volume` that was delivered |
| `GET /open-sales` | Authority | The accepted sales, oldest offer first |
| `POST /sales/:id/approve` | Authority | Moves an accepted sale's water to its buyer |
| `POST /sales/:id/refuse` | Authority | Ends an offered or accepted sale |
| `POST /sales/:id/reverse` | Authority | Returns an approved sale's water to its seller, and takes the sale off the market |
| `GET /accounts`, `GET /accounts/:id` | Owner, broker, authority | Entitlements, brokers and water |
| `GET /accounts/:id/orders` | Owner, broker, authority | Its orders, newest first |
| `GET /accounts/:id/sales` | Owner, broker, authority | Its sales on either side, newest offer first |
| `GET /accounts/:id/statements` | Owner, broker, authority | Its closed seasons, newest first |
| `POST /accounts/:id/orders` | Owner | Orders a `volume` |
| `POST /accounts/:id/orders/:order_id/cancel` | Owner | Cancels an open order |
| `POST /accounts/:id/sales` | Owner | Offers a `volume` to the account whose id is `buyer`, at a `price` in whole dollars per ML |
| `POST /sales/:id/accept` | Buyer's owner | Accepts an offered sale |
| `POST /sales/:id/cancel` | Either owner | Cancels an offered sale |
| `POST /accounts/:id/brokers` | Owner | Lets the member with this `name` see the account |
| `DELETE /accounts/:id/brokers/:broker_id` | Owner | Dismisses a broker |

A reset trusts the authority not to sign in as that member, since it knows the new password. The member
should change it straight away. They should also check their brokers, orders and sales, since a reset
leaves those as they are, even if a thief set them up. An authority's own password can't be reset, and
that gets 403.

Open orders lapse at a close without warning, and can't be delivered afterward. So the authority should
check `GET /open-orders` before a close, and record any water that has been sent.

An announcement, a spill, a declaration and a close can't be undone, so each takes `?preview=true`,
which shows its notice and saves nothing. A change to the basin or to a password gets 400 if its query
or body has anything that its route doesn't take, such as a misspelled `preview`.

Send an `idempotency-key` header with every change, and a retry within a day won't repeat it. Without
one, a retry is a new request. An announcement that's sent again after a delivery, for example, is
taken as a new reading, and allocates the delivered water again. A password reset is the exception: it
ignores its key, and is carried out each time that it's sent. So a late retry replaces any password that
the member has chosen since.

A list takes `limit` (up to 200), and the last page's `next` as `from`. A refusal looks like
`{"error":"not_enough_water","message":"Only 40 ML can be ordered."}`. NOTES.md has the finer rules,
and the owner's decisions.

## What's proved, checked and tested

**Proved of the arithmetic:**
- The supply is the water above the reserve, less the losses, rounded down.
- An announcement gives low reliability nothing while a high-reliability entitlement in force is short.
- No account is overdrawn, and no more is at risk or spilled than it carried in. Its `balance`,
  `usable` and `free_to_sell` follow the formulas above.
- At a season's close, what's over the limit, evaporated and carried adds up to what was unused. Each
  of those, and what's at risk, follows the authority's rate. The limit goes by the larger of this
  season's and next season's total entitlements.
- New entitlements are in force at once if no percentage above zero is announced, and otherwise wait.

**Proved of the saved data, for every route,** including any that's added later. Each change is also
checked against these as it's saved (src/rules.stet).
- Every entitlement in force yields exactly the announced percentage, rounded down. Within a season, no
  percentage falls, and the accounts are credited just what announcements' notices say.
- Delivered water is never taken back, and nothing is delivered beyond what the owner ordered.
- A dispatched order can only become delivered, and its season can't close until it has.
- Within a season, usable water leaves only by delivery, an approved sale or a reversal. At-risk water is
  spilled or made usable only with a notice, and the accounts' shares add up to that notice's figure.
- A sale is approved only by the authority, after the seller's owner has offered it and the buyer's has
  accepted, all in one season. Only one of those owners cancels it, and only the authority refuses it. Its
  terms never change, it's never removed, and it takes no step twice.
- Only the authority reverses a sale, and only one that was approved this season. A canceled, refused or
  reversed sale never changes again.
- The change that approves a sale adds just its volume to the seller's `sold` and the buyer's `bought`.
  The one that reverses it takes just that off both. Nothing else changes those within a season.
- A close gives every account a statement of what it held. The account starts the next season with
  just what that carries over, and with the entitlements that were waiting.
- No notice or statement is ever changed or removed.
- Only the owner places or cancels orders, or picks brokers. Only the authority dispatches, delivers,
  opens accounts, sets entitlements or rules, publishes notices or closes a season. An account never
  changes owner.

**Proved for every route, and never checked at run time** (src/audit.stet):
- An account's `on_order` is the total of its open and dispatched orders, and its `delivered` is the
  total of this season's deliveries.
- An account's `on_offer` is the total of its own offered and accepted sales, and its `sold` and `bought`
  are the totals of this season's approved ones.
- No step in a sale, even its reversal, changes the total water in accounts, or anyone's entitlements,
  allocation, or water that's at risk, spilled, on order or delivered.
- An announcement allocates nothing that its supply doesn't cover. Its percentages are at least the highest
  whole ones that the supply covers, before each account's allocation is rounded down.
- A spill takes its volume, or all the water at risk if that's less, and takes each megalitre from the
  account that the method above names.
- After every spill, each account's total loss this season is less than 1 ML from its exact share, unless
  an earlier version shared some of that season's spills.
- The totals in each notice are those of the accounts or statements that were saved with it.

**Proved of who sees an account:**
- The `GET /accounts` routes show an account, and its orders, sales and statements, only to its owner, its
  brokers and the authority. An account's list has only the sales that it's a side of, and shows one as
  `reversed` exactly when it has been.
- Any other member who tries to order, cancel, offer or change its brokers gets the same 404 as for an
  account that doesn't exist. So does one who tries to accept or cancel a sale, and sees neither side.
  That the read routes pass on that 404, and refuse nobody else, is only tested.
- A new route can't read the saved data outside a change until it's listed in src/main.stet. That doesn't
  limit what a change's reply can show.

**Proved of what's accepted,** once a request has reached the saved data:
- The owner's order is accepted exactly when that much is free and the account is under its limit of
  orders, and sets that much aside. An order can be canceled or dispatched exactly when it's open, and
  delivered up to its volume when it's open or dispatched.
- The owner's offer is made exactly when the buyer is another account, that much is free and the seller
  is under its limit of offers.
- The right caller's request to accept, cancel, approve, refuse or reverse a sale succeeds exactly when the
  sale's status allows it. An approval also needs `bought` to stay within its limit. A reversal also needs
  the sale's season to be open, and the buyer to have that much free. That the request then gives the sale
  the status that was asked for is only tested.
- An announcement is refused only if there are no rules or no entitlements, and a close only if there are
  no rules, it names another season or it finds a dispatched order. That it mistakes no other order for a
  dispatched one is only tested.

**Where the proofs stop:**
- They trust the server library to store rows and to say who's calling. "The owner" is whoever has the
  owner's login, which can be the authority after it resets their password.
- They don't rule out a panic, which fails that request and saves nothing.
- Allocations, and the totals of orders and sales, are proved to start right in a new basin and to stay
  right. Nothing audits the data that an earlier version saved.
- The proofs about spills take a stake to be `at_risk + spilled`. The rules above keep that equal to what
  was at risk as the season began, for as long as anything can spill. No one proof joins the two, so the
  1 ML bound is also tested over whole seasons.

**Only tested:**
- That the account which a spill treats as older is the one that was opened first.
- How the limits on accounts, brokers, orders and offers are counted.
- That the market names neither account and has no reversed sale, and that a sale shows the other side
  only an account's id.
- Which 403, 409 or 422 a sale is refused with, and that no account is opened for an authority.
- That data from before sales opens with nothing bought, sold or on offer, and that a sale from before
  reversals can be reversed.
- That any spelling which a member can log in by finds them as an owner, as a broker or for a reset.
- That a replaced password or a shut-out login stops working, along with its tokens, and who may
  replace one. That the server starts with an `AUTHORITY_NAME` only if that's then the working authority.
- Reading requests, including retries, and refusing a blank name or what a route doesn't take.
- Which figure goes in which field of a reply, and that a list is complete and in order. That includes
  keeping a reversed sale in both accounts' lists.
- That opening an account, making an offer, and setting rules, entitlements or brokers, saves what was
  sent. That the reading, volume or season that was sent is the one that's announced, spilled or closed.
- That a preview saves nothing, while the real request is saved, and that a close or a change of rules
  publishes a notice.
- That the authority's routes, such as `GET /open-orders`, answer nobody else. That nothing else gives an
  account away, such as a page's cursor or `GET /season`. Timing isn't tested, and the totals in
  notices are public (see NOTES.md).

The tests compare the server's accounts, statements, notices and market with a slow model, and what
outsiders see with and without a secret. They also break each rule in src/rules.stet that's checked at run
time, race requests, simulate crashes and disk faults, and run the built server with 10,000 accounts.
