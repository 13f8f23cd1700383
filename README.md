# River Allocation Carryover

This HTTP service shares a reservoir's water among the irrigators of one river basin. It works out how
much each may use this season, and tracks what they order, sell and carry over to the next.

Three kinds of people use it:
- **The authority** is the agency that runs the reservoir. It sets the rules, opens accounts, announces
  how much water there is, delivers orders and approves sales.
- **An owner** is an irrigator who has a water account. They order water from it, or sell it to others.
- **A broker** is an adviser whom an owner appoints. They can see the account, but can't change it.

An account's *entitlement* is the most water that it can be allocated in a season. It yields only the
percentage that the authority announces, so 1,000 ML (megalitres) at 81% is 810 ML. There are two classes
of entitlement. *High reliability* is served first, and *low reliability* gets nothing until high has
reached 100%.

Unused water carries over to the next season, less evaporation. Part of it is then *at risk*, which means
that it's lost if the dam *spills*, or overflows. It can't be ordered or sold until the authority declares
that the risk of a spill is low.

## Trying it

Build the server and start it. It keeps running until you press Ctrl-C, so it needs a terminal of its own.

    stet build
    AUTHORITY_NAME=authority AUTHORITY_PASSWORD='a long password' tmp/main

The two settings create the authority's login on the first start. The server listens on `HOST` and
`PORT` (127.0.0.1:8080), and saves its data in the folder `DATA` (data/).

Then run this in a second terminal. It needs bash, curl 7.82 or later, Python 3 and a server with no data
yet. Ann is allocated 81% of her high-reliability entitlement and uses 210 ML. She carries the rest over,
and loses 100 ML of it in a spill.

```sh
api=127.0.0.1:8080
field() { python3 -c "import json, sys; print(json.load(sys.stdin)['$1'])"; }
call() { curl -s -w '\n' -H "Authorization: Bearer $1" -X "$2" "$api$3" ${4:+--json "$4"}; }

authority=$(curl -s $api/login --json '{"name":"authority","password":"a long password"}' | field token)
ann=$(curl -s $api/join --json '{"name":"ann","password":"another password"}' | field token)

call $authority PUT /rules '{"reserve":200,"loss_percent":10,"carryover_limit_percent":100,
  "evaporation_percent":5,"at_risk_percent":50}'
farm=/accounts/$(call $authority POST /accounts \
  '{"name":"Orchard","owner":"ann","entitlements":{"high":1000,"low":400}}' | field id)
call $authority POST /announcements '{"storage":800,"inflows":300}'

order=$(call $ann POST $farm/orders '{"volume":210}' | field id)
call $authority POST $farm/orders/$order/deliver '{"volume":210}'
call $authority POST /seasons/1/close
call $authority POST /spills '{"volume":100}'
call $ann GET $farm
```

The last reply is her account. It ends with these figures, on one line:

    "water":{"carried_in":570,"allocated":0,"bought":0,"sold":0,"delivered":0,"spilled":100,
             "balance":470,"at_risk":185,"usable":285,"on_order":0,"on_offer":0,"free_to_sell":285}

## How the water is worked out

Every volume is in whole megalitres (ML), and every percentage is a whole number from 0 to 100. The
authority sets five rules, which are the fields that the example sends to `PUT /rules`.

- **An announcement** takes the `storage` now, plus the `inflows` that are still expected this season.
  It subtracts the `reserve`, then `loss_percent` of what's left, and then the water that's already in
  accounts. The rest raises the percentage of high-reliability entitlements, and of low ones once
  that's 100. A percentage never falls within a season.
- **A new or changed entitlement** is in force at once, unless a percentage above zero has been announced.
  Then it waits for the next season, in the account's `next_entitlements`.
- **Closing a season** keeps each account's unused water up to `carryover_limit_percent` of its
  entitlements, and takes `evaporation_percent` of that. Of what's carried, `at_risk_percent` is at risk.
  The limit counts both classes, of `entitlements` or of `next_entitlements`, whichever total is larger.
- **A spill** takes its volume from the water at risk, or all of that water if there's less. An
  account's *stake* is what it had at risk when the season began, and its *exact share* is its stake's
  proportion of all that's forfeited this season, including the whole of this spill. Among the accounts
  whose `spilled` is below their exact share, each megalitre comes from the one with the smallest
  (`spilled` + 1) ÷ stake, and in a tie from the older.
- **A declaration** of low spill risk makes whatever is still at risk usable.
- **An order** is in `on_order` while it's `open`, and once the authority has `dispatched` its water. When
  it's delivered, the volume that arrived is added to `delivered`.
- **A sale** is in the seller's `on_offer` while it's `offered` or `accepted`. Once it's `approved`, it's
  in the seller's `sold` and the buyer's `bought`, which are this season's totals. If it's `canceled` or
  `refused`, or has `lapsed` at a close, the seller keeps the water. Money is settled elsewhere.
- **A reversal** takes an approved sale's volume off `sold` and `bought` again, and leaves it `reversed`.
  That has to be in the sale's own season, and while the buyer's `free_to_sell` covers the whole volume.
- **An account's** `balance` is `carried_in + allocated + bought - sold - delivered - spilled`. Its
  `usable` water is `balance - at_risk`, and `usable - on_order - on_offer` is `free_to_sell`, which is
  the most that it can order or offer.

## Routes

A *member* is anyone who has a login. They send their token as in the example.

| Route | Who | What it does |
|-|-|-|
| `POST /join`, `POST /login` | Anyone | Takes `name` and `password`, and returns a bearer `token` |
| `POST /logout` | Any member | Ends the session |
| `POST /password` | Any member | Takes `password` and `new_password`, ends all their sessions and returns a new `token` |
| `GET /season` | Anyone | The season's number, its percentages and the rules |
| `GET /notices` | Anyone | What the authority has done to the basin, newest first |
| `GET /market` | Anyone | Each approved sale's `season`, `approved_at`, `volume` and `price`, latest approval first |
| `GET /healthz` | Anyone | A readiness check |
| `POST /password-resets` | Authority | Gives the member with this `name` a `new_password`, and ends their sessions |
| `PUT /rules` | Authority | Sets all five rules |
| `POST /announcements` | Authority | Allocates from `storage` and `inflows` |
| `POST /spills` | Authority | Records a spill's `volume` |
| `POST /low-spill-risk` | Authority | Makes all at-risk water usable |
| `POST /seasons/:season/close` | Authority | Closes the current season, carries water over, and starts the next |
| `POST /accounts` | Authority | Opens an account, with `name`, `owner` and `entitlements` |
| `PUT /accounts/:id/entitlements` | Authority | Sets `high` and `low` |
| `GET /open-orders` | Authority | The open and dispatched orders, oldest first |
| `POST /accounts/:id/orders/:order_id/dispatch` | Authority | Marks an open order as sent, so that it can't be canceled or lapse |
| `POST /accounts/:id/orders/:order_id/deliver` | Authority | Records the `volume` that was delivered, up to what was ordered |
| `GET /open-sales` | Authority | The accepted sales, oldest offer first |
| `POST /sales/:id/approve` | Authority | Moves an accepted sale's water to its buyer |
| `POST /sales/:id/refuse` | Authority | Ends an offered or accepted sale |
| `POST /sales/:id/reverse` | Authority | Returns an approved sale's water to its seller, and takes the sale off the market |
| `GET /accounts`, `GET /accounts/:id` | Owner, broker, authority | Entitlements, brokers and water |
| `GET /accounts/:id/orders` | Owner, broker, authority | Its orders, newest first |
| `GET /accounts/:id/sales` | Owner, broker, authority | Its sales on either side, newest offer first |
| `GET /accounts/:id/statements` | Owner, broker, authority | Its closed seasons, newest first |
| `POST /accounts/:id/orders` | Owner | Orders a `volume` |
| `POST /accounts/:id/orders/:order_id/cancel` | Owner | Cancels an open order |
| `POST /accounts/:id/sales` | Owner | Offers a `volume` to the account whose id is `buyer`, at a `price` in whole dollars per ML |
| `POST /sales/:id/accept` | Buyer's owner | Accepts an offered sale |
| `POST /sales/:id/cancel` | Either owner | Cancels an offered sale |
| `POST /accounts/:id/brokers` | Owner | Lets the member with this `name` see the account |
| `DELETE /accounts/:id/brokers/:broker_id` | Owner | Dismisses a broker |

A list takes `limit` (50 by default, and up to 200), and the last page's `next` as `from`. A refusal looks
like `{"error":"not_enough_water","message":"Only 40 ML can be ordered."}`. NOTES.md has the finer rules.

## What to watch out for

**An announcement, a spill, a declaration and a close can't be undone.** So each takes `?preview=true`,
which shows its notice and saves nothing. A change to the basin or to a password gets 400 if its query
or body has anything that its route doesn't take, such as a misspelled `preview`.

**Open orders lapse at a close without warning,** and can't be delivered afterward. So the authority
should check `GET /open-orders` before a close, and record any water that has been sent.

**A retry without a key is a new request.** An announcement that's sent again after a delivery, for
example, is taken as a new reading, and allocates the delivered water again. Send an `idempotency-key`
header with every change, and a retry within a day won't repeat it. A password reset is the exception: it
ignores its key, and is carried out each time that it's sent. So a late retry replaces any password that
the member has chosen since.

**A reset trusts the authority,** which knows the new password, not to sign in as that member and sell
their water. The member should change it straight away. They should also check their brokers, orders and
sales, since a reset leaves those as they are, even if a thief set them up. An authority's own password
can't be reset, and that gets 403.

**Take a backup before you upgrade.** A build from before sales or reversals refuses data that has any.

## Replacing the authority's login

If the authority's login is lost or stolen, start the server with an `AUTHORITY_NAME` that nobody has had.
That adds a new authority, and shuts out every earlier one for good. A password from the settings may be
the same as the authority's name, though joining refuses that, so take care to choose a strong one.

If the name is a member's or a shut-out authority's, or the name or the password is refused, the server
exits with status 2 before it listens. It says on standard error which setting to change, and leaves every
login as it was. It also refuses to start if it can't save the new authority. With the working authority's
name, or none, it starts with its logins as they were, and ignores `AUTHORITY_PASSWORD`.

## What's proved, and what's only tested

`stet prove` shows that these hold for every input:
- **Allocations.** Each entitlement in force yields exactly the announced percentage, rounded down, and
  high reliability is served first. An announcement allocates nothing that its supply doesn't cover.
- **Accounts.** None is overdrawn, and its figures agree with its orders and sales. Within a season, its
  usable water leaves only by a delivery, an approved sale or a reversal.
- **Orders.** Delivered water is never taken back, and nothing is delivered beyond what the owner ordered.
  Only its delivery can end a dispatched order.
- **Spills.** A spill takes only water at risk, by the method above. Each account's loss this season stays
  less than 1 ML from its exact share, unless an earlier version shared some of that season's spills.
- **Closes.** Each account's unused water is carried over, evaporated or over the limit, as the rules say.
- **Sales.** A sale needs both owners' agreement and the authority's approval. It moves just its volume,
  once, and a reversal moves just that back. Neither changes any entitlement, allocation or water at risk.
- **Records.** A notice's totals match what was done to the accounts. No notice or statement ever changes.
- **Who may act.** Only the owner orders, offers or picks brokers. Only the authority opens accounts, sets
  entitlements or rules, dispatches, delivers, decides or reverses a sale, or publishes a notice.
- **Who may look.** The `GET /accounts` routes show an account only to its owner, its brokers and the
  authority.
- **Refusals.** Once it reaches the saved data, an order, an offer, a later step of either, an
  announcement or a close is refused only for a reason that's given here or in NOTES.md.

The proofs have these limits:
- They trust the server library to store rows and to say who's calling. "The owner" is whoever has the
  owner's login, which can be the authority after a reset.
- They don't rule out a panic, which fails that request and saves nothing.
- Allocations, and the totals of orders and sales, are proved to start right in a new basin and to stay
  right. Nothing audits the data that an earlier version saved.
- The proofs about spills take a stake to be `at_risk + spilled`. Other rules keep that equal to what was
  at risk as the season began, but no one proof joins the two, so the 1 ML bound is also tested over whole
  seasons.
- The rules on saved data cover any route that's added later, but they don't limit what its reply shows.

Everything else is only tested, including these:
- **Logins.** This covers passwords, tokens, replacing the authority, finding a member by name, and
  opening no account for an authority.
- **Requests.** This covers reading them, retries and previews, and that what's saved is what was sent,
  such as a reading, a sale's terms or its next status. It's also only tested that a close or a change of
  rules publishes a notice.
- **Replies.** This covers which figure goes in which field, most refusals' codes, that lists are complete
  and in order, and that the read routes refuse just the callers that they should.
- **Counting.** This covers the limits on accounts, brokers, orders and offers, that a close mistakes no
  other order for a dispatched one, and which account a spill treats as older.
- **Privacy elsewhere.** The authority's lists answer nobody else, the market names neither account, a
  sale shows only their ids, and a page's cursor gives no account away. Timing isn't tested, and the
  totals in notices are public.
- **Older data.** Data from before sales or reversals still opens and works.

`stet test --scripts` compares the server with a slow model, breaks each rule in src/rules.stet that's
also checked at run time, races requests, simulates crashes and disk faults, and runs a basin of 10,000
accounts.
