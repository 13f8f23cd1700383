# Notes

## Open questions
SPEC.md leaves these open. Each says what the service does until the owner decides otherwise.
- **Which carried-over water is at risk?** A percentage of it, which the authority sets. It can't be
  ordered or sold until the authority declares the risk of a spill low. If it could, an irrigator
  could order it just before a spill, and leave their share of the loss to their neighbours.
- **Should sales be recorded here?** Brokers only see what's free to sell. Nothing moves water between
  accounts, so water that's sold elsewhere still shows in the seller's account.
- **Can the authority undo a mistake?** No. An announcement, a delivery, a spill and a season's close
  are final. So if inflows fall short of the forecast, accounts can hold more than the dam does, and
  nothing more is allocated until that's made up.
- **Does an entitlement that's issued in mid-season share in that season?** No. Once a percentage above
  zero is announced, new and changed entitlements wait for the next season.

## Rules that must always hold
1. Low-reliability entitlements get nothing new until high-reliability ones are fully allocated.
2. My entitlement yields the announced percentage, and no water is allocated that the authority's
   figures don't cover.
3. A spill takes only water that's marked at risk. My share is proportional and in whole megalitres,
   and the shares add up to the loss.
4. Water that's been delivered to me is never taken back.
5. Nobody can order water that they don't have, or that's at risk or already on order.
6. When a season closes, every megalitre that I haven't used is carried over, evaporated or over the
   carryover limit, and I never gain any.
7. Only I, my brokers and the authority can see my account, and only I can order from it.
