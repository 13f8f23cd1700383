# Notes

## Open questions
None.

## Rules that must always hold
1. Low-reliability entitlements get nothing new until the high-reliability ones in force are fully
   allocated.
2. My entitlement yields the announced percentage, and no water is allocated that the authority's
   figures don't cover.
3. A spill takes only water that's marked at risk, in whole megalitres that add up to the loss, and
   never gives any back. After every spill, my total loss this season is less than 1 ML from my exact
   share, unless an earlier version shared some of that season's spills.
4. Water that's been delivered to me is never taken back, and none is delivered that I didn't order.
5. Nobody can offer or order water that they don't have, or that's at risk, on order or on offer.
6. When a season closes, every megalitre that I haven't used or sold is carried over, evaporated or over
   the carryover limit, and I never gain any.
7. Only I, my brokers and the authority can see my account, and only I can order from it. The totals in
   notices are an exception, as decided below.
8. Once my order is dispatched, only its recorded delivery can end it.
9. Once a password is replaced or a login is shut out, its old password and tokens stop working, even
   after a restart.
10. A sale never makes or loses water. The buyer gains exactly what the seller gives up, at the same
    moment, and only once.
11. Water is sold only on terms that both owners agreed and the authority approved. Within a season, my
    usable water leaves only by delivery, by such a sale, or by the reversal of one that I bought.
12. A sale shows the other side nothing of my account but its id, and the market names neither account.
13. A reversal never makes or loses water. The seller regains exactly what the buyer gives back, at the
    same moment, and only once.
14. Only the authority can reverse a sale, and both sides can always see that it did.
15. If I can log in by a name, that name finds me wherever a member is named.
16. My carryover limit is the authority's percentage of my total entitlements this season or next,
    whichever is larger.
17. If the server starts with an `AUTHORITY_NAME`, that login is the working authority.

## Decided by the owner
- The authority's percentage decides what's at risk. That water can't be ordered or sold until the
  authority declares the risk of a spill low.
- Announcements, deliveries, spills and closes are final, even if a forecast fails. Accounts can then
  hold more than the dam does, and nothing more is allocated until that's made up.
- Once a percentage above zero is announced, new and changed entitlements wait for the next season. So
  low reliability can be filled while a high-reliability entitlement that's waiting gets nothing.
- The totals in notices are public, though they give an account's figures away if only one or two hold
  water, and two announcements show how much was delivered between them.
- Names aren't verified, even if they look like email addresses, and an account keeps its owner. Two names
  can look alike, so confirm one with its holder before you name them as an owner or a broker.
- An announcement counts dispatched water as still in its account, since a short delivery frees the rest.
  That water has also left the storage, so record deliveries before taking a reading.
- The authority approves sales, so it shouldn't own accounts. Opening one for any authority's login, even
  a shut-out one, gets 422 `owner_is_authority`. Accounts that one already owns stay as they are.
- The authority may approve or reverse a sale of an account that it already owns.
- The market shows a sale between one person's accounts. Two logins could post a false price just as well,
  and the authority can refuse or reverse it.
- A reversal gets 409 `not_enough_water` if the buyer's `free_to_sell` is less than the sale's volume, so one
  that succeeds may tell the seller that the buyer had enough. The authority can free ordered water by a
  delivery of 0, and offered water by a refusal.
- The authority is trusted with resets, though it could then sign in as an owner and sell their water.
- A reset leaves the member's brokers, orders and sales as they are.
- Open orders lapse at a close without warning.
- Idempotency keys are optional.
- Canceled orders count toward a season's limit.
- A corrected entitlement waits like any other change.

## Other rules
- Seasons are numbered from 1, and end when the authority closes them, not on a date.
- The rules have no defaults, so nothing is announced or closed until they're set. A change to them
  applies from the next announcement or close.
- The supply, allocations, the carryover limit and the at-risk share are rounded down, and evaporation up.
- Uneven shares that an earlier version saved stand. The other accounts catch up in later spills.
- A class that nobody holds is announced at 100% as soon as any water reaches it. An announcement is
  refused if nobody holds either class.
- An announcement's `unallocated` is negative if the accounts already hold more than the supply.
- At a close, water that's still at risk, on order or on offer counts as unused, and water that's carried
  twice evaporates twice. Bought water falls under the buyer's own limit. A saved statement stands,
  whatever limit it was worked out by.
- While any order is dispatched, a close or its preview gets 409 `deliveries_outstanding`, after its other
  refusals.
- A dispatched order stays in `on_order`, and canceling or dispatching it gets 409 `order_dispatched`. One
  that's canceled, delivered or lapsed gets 409 `order_closed`.
- An order is delivered once. If less than was ordered is delivered, even none, the rest is free again.
- An owner's offer is refused with 422 `bad_buyer` for an unknown account or the selling one, then 409
  `too_many_sales`, and then 409 `not_enough_water`. One person may own both accounts. So an owner who
  has an account's id can tell that it exists. Ids can't be guessed.
- On an owner's step in a sale, a member who sees neither account gets 404, and any other wrong caller 403
  `not_owner`. After the caller is checked, a step that doesn't fit the sale gets 409 `wrong_status`.
- An approval that would take the buyer's `bought` over 1,000,000,000 ML gets 409 `too_much_water`, even if
  they've resold it. The sale stays accepted, and its water on offer, until it's refused or lapses.
- Offered and accepted sales lapse when their season closes.
- A reversal needs neither owner's consent. It's refused with 409 `wrong_status` unless the sale is approved,
  then `wrong_season` if the sale's season has closed, and then `not_enough_water`, as above. Any of the
  buyer's free water will do, wherever it came from.
- A reversed sale takes no further step. It keeps its place in both accounts' lists, and still counts toward
  the seller's limit of offers, but no longer toward the limit on the buyer's `bought`.
- Neither a sale nor its reversal changes any entitlement, allocation, at-risk water or share of a spill, or
  any announcement's result.
- Anyone may sign up, and sees no account until they own one or are appointed to it.
- A new account's name gets 400 if it's empty or all white space, as Unicode defines it, which leaves out
  zero-width characters. Any other is saved exactly as sent. A saved account keeps its name, even a blank one.
- Accounts and logins are never deleted. To retire an account, set its entitlements to zero.
- A new password follows the rules for joining, and ends all of that member's sessions. Their accounts,
  brokers, orders and sales stay as they were.
- A start that adds an authority shuts out every earlier one for good, and their logins get 403
  `shut_out`. A start that adds nobody shuts out nobody. So if an early version left several
  authorities working, any of their names starts the server, and they all work until one is added.
- The two password routes take only JSON. A repeated change of password gets 401, since its token has ended.
- A basin has at most 10,000 accounts. Each has a name of up to 200 characters, at most 20 brokers, and at
  most 1,000 orders and 1,000 offers of its own in a season, however they ended. No volume that's entered
  is over 1,000,000,000 ML, and a price is 0 to 100,000 whole dollars per ML.
