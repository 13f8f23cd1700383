# Reviews

## 2027-01-08, of b1606c1
**No bug was found.**

### What was tried
All of this was on the built server, over HTTP.
- About 66,000 random requests in 100 basins, against a separately written model of the rules. They mixed
  every change to the basin with wrong callers, previews, retries, restarts, and volumes from 0 to
  1,000,000,000. Every figure, refusal and list agreed, in pages of 1, 2, 3 and 200.
- 300 races between two reversals and the buyer's order and offer, and just one won each. Eight requests at
  once with one key made one order. 900 sales and their reversals each happened once, through 14 kills.
- 10,000 accounts, with the longest names and 20 brokers each, over 17 seasons. An announcement, a spill or a
  close took at most about a second, and a restart under 3. Spills stayed within 1 ML of exact shares while
  sales ran, and a close that was killed and retried happened once.
- The 1,001st order and offer, reversing a sale that was sold back, 23 spellings of `?preview`, odd numbers,
  bodies and names, and a stranger using other lists' cursors.
- Replacing passwords, and replacing the authority twice, among as many as 120 members.
- A journal that was cut short, emptied or removed, a linked data folder, and two servers on one folder. The
  link worked. The rest refused to start, except that after a kill, a last change that had been cut was
  dropped, and the log said so.

A full disk and data from earlier builds weren't tried.

### Gaps for the owner to decide
Each follows from README.md or NOTES.md, so none is counted as a bug, but each could hurt someone. Ann's
account A has 500 ML and Bob's B has 100, from a storage of 600. Those that the owner has already decided in
NOTES.md aren't repeated.

1. **A buyer can block a reversal without using any water.** A sells B 100 at $9,000, and Bob orders 101. The
   reversal gets 409 `not_enough_water`, and the authority can't cancel his order. It lapses at the close, so
   Bob carries 200 over, and the price stays on the market for good. Before then, the authority can free the
   water by recording a delivery of 0. Should a reversal override the buyer's open orders and offers? This is
   part of the open question in NOTES.md.
2. **The authority's login alone can sell anyone's water.** It reset Ann's and Bob's passwords, signed in as
   each, and sold all of A's 500 ML at $0. Nothing in the sale or the notices shows that. The owner accepted
   this trust before there were sales. Does that still stand?
3. **A stolen authority login survives if the new name is taken.** Anyone can join as "authority2". A start
   with that `AUTHORITY_NAME` then only logs a warning, and the old token still works. Should it refuse to
   start?
4. **A retry without a key is final.** A spill of 60 that was sent twice took 120. The reading of 600, sent
   again after a delivery of 300, credited another 300. So did a retry with its key, once the authority's
   login had been replaced, since a key belongs to one login. Should these routes require a key?
5. **A password reset leaves what a thief set up.** A broker who was appointed with Ann's token still sees
   A afterwards. A sale of 500 at $0 that was offered with it and accepted still awaits approval, and Ann's
   cancellation gets 409 `wrong_status`. She has to notice both. Should a reset end or flag them?
6. **Canceled orders can use up a season.** After 1,000 orders that were all canceled, A has 500 ML free, but
   an order gets 409 `too_many_orders` until the close. Should the authority be able to lift that?

## 2027-01-08, of d0416a0
**One bug was found.** This review looked where the one above didn't.

### Bug: someone who joins with an email address can never be given an account
In a new basin, Ann owns account A. Cat sends `POST /join` with
`{"name":"cat@example.com","password":"a long password"}`. That gets 200 and a token, and she can log in. Then:

| Caller | Request | Right answer |
|-|-|-|
| Authority | `POST /accounts` with `{"name":"x","owner":"cat@example.com","entitlements":{"high":1,"low":0}}` | 201 |
| Ann | `POST /accounts/A/brokers` with `{"name":"cat@example.com"}` | 200 |
| Authority | `POST /password-resets` with `{"name":"cat@example.com","new_password":"brand new one"}` | 200 |

**Why:** NOTES.md says that anyone may sign up and that names aren't verified, and README.md says that brokers
and resets go by "the member with this `name`". Neither rules out such a name, and the join accepted it.

**What it did:** all three got 422 `unknown_member`, "Nobody has signed up by that name.", even after a restart.
Yet joining again gets 409 `taken`. So that login can't own an account or be a broker, the authority can't reset
its password, and nothing tells Cat to choose another name. The same happens to `cat@farm`, `J@M Farms` and
`Smith @ Riverbend`, while `@cat` works. The build at 398ff54 also lets her join and refuses her an account, so
saved data may already have such members.

### What else was tried
All of this was on the built server, over HTTP, and showed no bug.
- 96 upgrades in 45 basins, through every combination of four earlier builds, with 27,000 random changes and
  kills. Figures, lists, tokens and retries survived, totals matched their orders and sales, and spills on old
  data followed README's method. Older builds refused data that had reversals, and left it unharmed.
- A close of 2,000 accounts that ran out of room, under eight limits on file size. It got 507 and saved
  nothing, and its retry closed the season once. With `STET_MEMORY=128M`, one owner's 64,000 writes filled
  memory, and another's order then got 507. Every offer that had got 201 survived a kill.
- 60 races of a reset against a change of password and two logins, which left no old token working. 100 seasons
  in which an announcement, a preview, a spill, a declaration, new rules, a new account and two closes raced.
  The notices always added up to the accounts.
- Odd and reused idempotency keys, chunked and cut-off bodies, doubled headers, other methods, odd passwords,
  and logging in after a burst of guesses.
- 200,000 open orders, which took under a second to list, and cursors that were kept across a reversal or a close.

A disk that's really full, a clock that goes back and restoring a backup weren't tried.

### More gaps for the owner to decide
These follow from the documented rules too. Ann's A has 1,000 ML of high reliability and Bob's B has 200. The
rules have no reserve, losses or evaporation, and a carryover limit of 100%.

7. **A mistyped entitlement takes others' water for the whole season.** A is entered as 10,000, a storage of 600
   is announced, and A is corrected to 1,000. The correction waits, so a storage of 1,200, which covers both in
   full, leaves A with 1,100 ML and B with 22. The owner decided that changes wait. Should corrections too?
8. **A newcomer loses all the unused water that they bought.** An account is opened with 1,000 ML of
   entitlement after an announcement, and buys 400. The close takes all 400 as `over_limit`, since its
   entitlement was still waiting. Should that count toward the limit?
9. **Water that's sent without a recorded dispatch can go uncharged.** Ann orders 300 of her 500 ML, and the
   season is closed before either step is recorded. The delivery gets 409 `order_closed`, and she carries all
   500 over. Should a close say that open orders will lapse?
10. **A reset can say that it's done when it isn't.** The authority resets one member's password, and then Bob's
    with the same idempotency key. That gets 409 `already_done`, where an order would get `key_reused`, and
    Bob's token still works. Should a different reset be told apart from a retry?
