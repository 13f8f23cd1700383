# Notes

## Rules that must always hold
1. Low-reliability entitlements get nothing new until the high-reliability ones in force are fully
   allocated.
2. My entitlement yields the announced percentage, and no water is allocated that the authority's
   figures don't cover.
3. A spill takes only water that's marked at risk, in whole megalitres that add up to the loss, and
   never gives any back. After every spill, my total loss this season is less than 1 ML from my exact
   share, unless an earlier version shared some of that season's spills.
4. Water that's been delivered to me is never taken back, and none is delivered that I didn't order.
   Once my order is dispatched, only its recorded delivery can end it.
5. Nobody can offer or order water that they don't have, or that's at risk, on order or on offer.
6. When a season closes, every megalitre that I haven't used or sold is carried over, evaporated or over
   the carryover limit, and I never gain any. That limit is the authority's percentage of my total
   entitlements this season or next, whichever is larger.
7. Only I, my brokers and the authority can see my account, and only I can order from it. A sale shows the
   other side nothing of it but its id, and the market names neither account. The totals in notices are
   an exception, as described below.
8. Neither a sale nor its reversal makes or loses water. One side gains exactly what the other gives up,
   at the same moment, and only once.
9. Water is sold only on terms that both owners agreed and the authority approved. Only the authority can
   reverse a sale, and both sides can always see that it did.
10. Within a season, my usable water leaves only by delivery, by a sale, or by the reversal of one that I
    bought.
11. Once a password is replaced or a login is shut out, its old password and tokens stop working, even
    after a restart.
12. If I can log in by a name, that name finds me wherever a member is named.
13. If the server starts with an `AUTHORITY_NAME`, that login is the working authority.

## Other rules

### Seasons
- Seasons are numbered from 1, and end when the authority closes them, not on a date.
- The rules have no defaults, so nothing is announced or closed until they're set. A change to them
  applies from the next announcement or close.
- The supply, allocations, the carryover limit and the at-risk share are rounded down, and evaporation up.
- An announcement stands even if its forecast fails, so the accounts can hold more than the supply. The
  next one's `unallocated` is then negative, and nothing more is allocated until that's made up.
- An announcement counts dispatched water as still in its account, since a short delivery frees the rest.
  That water has also left the storage, so record deliveries before taking a reading.
- A class that nobody holds is announced at 100% as soon as any water reaches it. An announcement is
  refused if nobody holds either class.
- Low reliability can be filled while a high-reliability entitlement that's waiting gets nothing.
- If an earlier version shared a spill unevenly, the other accounts catch up in later spills.
- At a close, water that's still at risk, on order or on offer counts as unused, and water that's carried
  twice evaporates twice. Bought water falls under the buyer's own limit.
- The totals in notices are public, though they give an account's figures away if only one or two hold
  water, and two announcements show how much was delivered between them.

### Orders
- An order is delivered once. If less than was ordered is delivered, even none, the rest is free again.
- Canceling or dispatching a dispatched order gets 409 `order_dispatched`. Any step on one that's
  canceled, delivered or lapsed gets 409 `order_closed`.
- While any order is dispatched, a close or its preview gets 409 `deliveries_outstanding`, after its other
  refusals.

### Sales
- An owner's offer is refused with 422 `bad_buyer` for an unknown account or the selling one, then 409
  `too_many_sales`, and then 409 `not_enough_water`. So an owner who has an account's id can tell that it
  exists. Ids can't be guessed.
- One person may own both accounts, and the market still shows the sale. Two logins could post a false
  price just as well, and the authority can refuse or reverse it.
- On an owner's step in a sale, a member who sees neither account gets 404, and any other wrong caller 403
  `not_owner`. After the caller is checked, a step that doesn't fit the sale gets 409 `wrong_status`.
- An approval that would take the buyer's `bought` over 1,000,000,000 ML gets 409 `too_much_water`, even
  if they've resold it. The sale stays accepted, and its water on offer, until it's refused or lapses.
- A reversal needs neither owner's consent. It's refused with 409 `wrong_status` unless the sale is
  approved, then `wrong_season` if the sale's season has closed, and then `not_enough_water` if the
  buyer's `free_to_sell` is less than its volume. Any of their free water will do, so a reversal may tell
  the seller that the buyer had enough. The authority can free ordered water by a delivery of 0, and
  offered water by a refusal.
- A reversed sale takes no further step. It keeps its place in both accounts' lists, and no longer counts
  toward the limit on the buyer's `bought`.
- Neither a sale nor its reversal changes anyone's share of a spill, or any announcement's result.

### Accounts and logins
- Anyone may sign up, and sees no account until they own one or are appointed to it.
- Names aren't verified, even if they look like email addresses, and an account never changes owner. Two
  names can look alike, so confirm one with its holder before you name them as an owner or a broker.
- The authority approves sales, so opening an account for any authority's login, even a shut-out one, gets
  422 `owner_is_authority`. If one owns an account from an earlier version, the authority may still
  approve or reverse its sales.
- A new account's name gets 400 if it's empty or all white space, as Unicode defines it, which leaves out
  zero-width characters. Any other is saved exactly as sent. An older account may have a blank one.
- Accounts and logins are never deleted. To retire an account, set its entitlements to zero.
- The two password routes take only JSON, and a new password follows the rules for joining. A repeated
  change of password gets 401, since its token has ended.
- Logging in as a shut-out authority gets 403 `shut_out`. If an early version left several authorities
  working, any of their names starts the server, and they all work until one is added.

### Limits
- A basin has at most 10,000 accounts. Each has a name of up to 200 characters and at most 20 brokers.
- An account has at most 1,000 orders and 1,000 offers of its own in a season, however they ended.
- No volume that's entered is over 1,000,000,000 ML, and a price is 0 to 100,000 whole dollars per ML.
