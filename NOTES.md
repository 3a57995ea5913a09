# Notes

## Open questions
None.

## What must always hold
1. In every interval, the traffic that's assigned adds up exactly to my demand.
2. No carrier is ever given more than its capacity.
3. A recommended combination can carry my peak with any one carrier down, and so can one whose forecast
   says that it survives an outage.
4. Each invoice follows that carrier's sealed tariff to the cent.
5. Nobody else sees my tariff before closing, and no rival ever does.
6. Only I can change my tariff, and nobody can once the tender has closed.
7. A tender closes at its deadline and no sooner, and is ranked once, whatever crashes.
8. My ranking has every combination within my limit that can carry the peak, and no other, each at the
   total of its invoices.
9. Carriers learn nothing of my traffic but its peak and its length, and nothing of my results.
10. Once a name is mine, nobody else ever gets it, even after I leave.
11. Nothing that a carrier is shown says whether my ranking has finished.
12. No outage of a given length costs more than the worst that I'm shown, and replaying that one gives
    the same total.
13. Through an outage the down carrier carries nothing, the loads add up exactly to demand within each
    capacity, and each invoice follows its tariff to the cent.
14. A recommended combination never gets `no_room`.
15. Once I'm told that an invitation is taken back, that carrier sees nothing more of the tender and can't
    bid in it, even after a crash, unless I invite it again.
16. Taking back one invitation changes nothing for any other carrier.
17. A request that's refused changes nothing.
18. With the same settings, the server starts again with everything that it acknowledged, and can still
    do all that it could before.
19. Once my tender is accepted, nobody else's tenders can stop my carriers from sealing, or stop it from
    being ranked.
20. A tender that's already ranked keeps its ranking, schedules and invoices.

## Other rules
- A buyer may invite their own account, as to enter a contract that they already have. Taking that
  invitation back also withdraws their own tariff.
- Taking back another account's invitation after it has sealed gets 409 `has_sealed`, since only its
  carrier may withdraw a tariff. So a stranger who was invited by mistake can keep its place by sealing.
- Anyone may invite a carrier, and it can't refuse an invitation.
- Deleting an account deletes its tenders, and takes it out of others' tenders that are still open.
  Its tariffs leave those before the reply, and the rest follows shortly. A tender that has closed
  keeps the carrier's name and tariff.
- A tender's terms and traffic can't be changed, and it can't be closed early. The buyer can delete the
  tender at any time, and its tariffs go with it.
- In taking back an invitation, an empty `name=` counts as a name that isn't on the list.
- A carrier whose invitation was taken back still gets the first, empty 204 if it repeats an earlier
  write under the same `idempotency-key`. That stores nothing, and shows nothing of the tender.
- A tariff that arrives at the very moment of `closes_at` is too late. That time is rounded down to a
  whole millisecond, and has to be before the year 10000 in UTC.
- A new tender that's refused for want of room gets 507 after any 400, and before the quota's 409.
- Two tenders are ranked at a time, and buyers take turns, so one buyer's ranking may wait for another's.
  Nobody waits more than about two seconds for one that has been deleted.
- A buyer who deletes over 100 tenders that are in line behind one of its own may get 507 for a new one,
  until that one is ranked or deleted.
- The traffic that's given counts as the whole month, however few samples it has.
- Combinations of the same cost are ranked by the fewest carriers, and then by the carriers' names.
- Forecasts aren't stored. So if an earlier release ranked a tender, its forecasts use today's steering,
  and one for `growth=0` may be below its total.
- The ranking, its totals and a combination's own page are for a month in which no carrier is down.
- Failover orders are compared by their invoices, after rounding, so two that come to the same cent tie.
- A lone carrier's outage has an empty `failover_order`, and has room only where the demand is 0.
- An outage's parameter that's missing or isn't a number gets 400 before any 404 or 409. One that doesn't
  fit the tender gets it after them, and the first of `carrier`, `start` and `intervals` is named.
- An account whose name already has an `@` can log in, buy and leave, but can't be invited if its name
  looks like an email address.
- Every price in a tender is in one currency, which the service doesn't name.
