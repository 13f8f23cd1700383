# Reviews

## 2027-01-08, of b1606c1
**No bug was found.**

### What was tried
All of this was on the built server, over HTTP.
- About 66,000 random requests in 100 basins, against a separately written model of the rules. They mixed
  every change to the basin with wrong callers, previews, retries, restarts, and volumes from 0 to
  1,000,000,000. Every figure, refusal and list agreed, in pages of 1, 2, 3 and 200.
- 300 races between two reversals and the buyer's order and offer, and just one won each. Eight requests at
  once with one key made one order. 900 sales and their reversals each happened once, through 14 kills.
- 10,000 accounts, with the longest names and 20 brokers each, over 17 seasons. An announcement, a spill or a
  close took at most about a second, and a restart under 3. Spills stayed within 1 ML of exact shares while
  sales ran, and a close that was killed and retried happened once.
- The 1,001st order and offer, reversing a sale that was sold back, 23 spellings of `?preview`, odd numbers,
  bodies and names, and a stranger using other lists' cursors.
- Replacing passwords, and replacing the authority twice, among as many as 120 members.
- A journal that was cut short, emptied or removed, a linked data folder, and two servers on one folder. The
  link worked. The rest refused to start, except that after a kill, a last change that had been cut was
  dropped, and the log said so.

A full disk and data from earlier builds weren't tried.

### Gaps for the owner to decide
Each follows from README.md or NOTES.md, so none is counted as a bug, but each could hurt someone. Ann's
account A has 500 ML and Bob's B has 100, from a storage of 600. Those that the owner has already decided in
NOTES.md aren't repeated.

1. **A buyer can block a reversal without using any water.** A sells B 100 at $9,000, and Bob orders 101. The
   reversal gets 409 `not_enough_water`, and the authority can't cancel his order. It lapses at the close, so
   Bob carries 200 over, and the price stays on the market for good. Before then, the authority can free the
   water by recording a delivery of 0. Should a reversal override the buyer's open orders and offers? This is
   part of the open question in NOTES.md.
2. **The authority's login alone can sell anyone's water.** It reset Ann's and Bob's passwords, signed in as
   each, and sold all of A's 500 ML at $0. Nothing in the sale or the notices shows that. The owner accepted
   this trust before there were sales. Does that still stand?
3. **A stolen authority login survives if the new name is taken.** Anyone can join as "authority2". A start
   with that `AUTHORITY_NAME` then only logs a warning, and the old token still works. Should it refuse to
   start?
4. **A retry without a key is final.** A spill of 60 that was sent twice took 120. The reading of 600, sent
   again after a delivery of 300, credited another 300. So did a retry with its key, once the authority's
   login had been replaced, since a key belongs to one login. Should these routes require a key?
5. **A password reset leaves what a thief set up.** A broker who was appointed with Ann's token still sees
   A afterwards. A sale of 500 at $0 that was offered with it and accepted still awaits approval, and Ann's
   cancellation gets 409 `wrong_status`. She has to notice both. Should a reset end or flag them?
6. **Canceled orders can use up a season.** After 1,000 orders that were all canceled, A has 500 ML free, but
   an order gets 409 `too_many_orders` until the close. Should the authority be able to lift that?
