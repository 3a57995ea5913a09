# Notes

## What must always hold
1. In every interval, the traffic that's assigned adds up exactly to my demand, and no carrier is given
   more than its capacity. That holds through an outage too, when the down carrier carries nothing.
2. Each invoice follows that carrier's sealed tariff to the cent, with or without an outage.
3. A recommended combination can carry my peak with any one carrier down, so it never gets `no_room`.
   One whose forecast says that it survives an outage can carry that forecast's peak in the same way.
4. My ranking has every combination within my limit that can carry the peak, and no other, each at the
   total of its invoices.
5. No outage of a given length costs more than the worst that I'm shown, and replaying that one gives
   the same total.
6. A tender closes at its deadline and no sooner, and is ranked once, whatever crashes. It then keeps its
   ranking, schedules and invoices, even under a later release.
7. Nobody else sees my tariff before closing, and no rival ever does.
8. Only I can change my tariff, and nobody can once the tender has closed.
9. Carriers are shown nothing of my traffic but its peak and its length, and nothing of my results, not
   even whether my ranking has finished.
10. Once I'm told that an invitation is taken back, that carrier sees nothing more of the tender and can't
    bid in it, even after a crash, unless I invite it again. Nothing changes for any other carrier.
11. Once a name is mine, nobody else ever gets it, even after I leave.
12. A request that's refused changes nothing.
13. With the same settings, the server starts again with everything that it acknowledged, and can still
    do all that it could before.
14. Once my tender is accepted, nobody else's tenders can stop my carriers from sealing, or stop it from
    being ranked.

## Other rules

### Tenders
- The traffic that's given counts as the whole month, however few samples it has.
- Every price in a tender is in one currency, which the service doesn't name.
- A tariff that arrives at the very moment of `closes_at` is too late. That time is rounded down to a
  whole millisecond, and has to be in the future and before the year 10000 in UTC.
- Two tenders are ranked at a time, and buyers take turns, so one buyer's ranking may wait for another's.
  Nobody waits more than about two seconds for one that has been deleted.
- A buyer who deletes over 100 tenders that are in line behind one of its own may get 507 for a new one,
  until that one is ranked or deleted.
- A new tender's 507 comes after any 400, and before the quota's 409.
- Forecasts aren't stored. So if an earlier release ranked a tender, its forecasts use today's steering,
  and one for `growth=0` may be below its total.

### Invitations and accounts
- Anyone may invite a carrier, and it can't refuse an invitation. But an older account whose name looks
  like an email address can't be invited.
- A buyer may invite their own account, as to enter a contract that they already have.
- In taking back an invitation, an empty `name=` counts as a name that isn't on the list.
- A carrier whose invitation was taken back still gets the first, empty 204 if it repeats an earlier
  write under the same `idempotency-key`. That stores nothing, and shows nothing of the tender.
- Deleting an account deletes its tenders, and takes it out of others' tenders that are still open.
  Its tariffs leave those before the reply, and the rest follows shortly. A tender that has closed
  keeps the carrier's name and tariff.

### Outages
- Failover orders are compared by their invoices, after rounding, so two that come to the same cent tie.
- A lone carrier's outage has an empty `failover_order`, and has room only where the demand is 0.
- An outage's parameter that's missing or isn't a number gets 400 before any 404 or 409. One that doesn't
  fit the tender gets it after them, and the first of `carrier`, `start` and `intervals` is named.
