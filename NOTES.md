# Notes

## Open questions
None.

## What must always hold
1. In every interval, the traffic that's assigned adds up exactly to my demand.
2. No carrier is ever given more than its capacity.
3. A recommended combination can carry my peak with any one carrier down, and so can one whose forecast
   says that it survives an outage.
4. Each invoice follows that carrier's sealed tariff to the cent.
5. Nobody else sees my tariff before closing, and no rival ever does.
6. Only I can change my tariff, and nobody can once the tender has closed.
7. A tender closes at its deadline and no sooner, and is ranked once, whatever crashes.
8. My ranking has every combination within my limit that can carry the peak, and no other, each at the
   total of its invoices.
9. Carriers learn nothing of my traffic but its peak and its length, and nothing of my results.
10. Once a name is mine, nobody else ever gets it, even after I leave.
11. Nothing that a carrier is shown says whether my ranking has finished.
12. No outage of a given length costs more than the worst that I'm shown, and replaying that one gives
    the same total.
13. Through an outage the down carrier carries nothing, the loads add up exactly to demand within each
    capacity, and each invoice follows its tariff to the cent.
14. A recommended combination never gets `no_room`.

## Other rules
- A buyer may invite their own account, as to enter a contract that they already have.
- Anyone may invite a carrier, and it can't refuse an invitation.
- Deleting an account deletes its tenders, and takes it out of others' tenders that are still open.
  Its tariffs leave those before the reply, and the rest follows shortly. A tender that has closed
  keeps the carrier's name and tariff.
- A tender's terms and traffic can't be changed, it can't be closed early, and an invitation can't be
  taken back. The buyer can delete the tender at any time, and its tariffs go with it.
- A tariff that arrives at the very moment of `closes_at` is too late. That time is rounded down to a
  whole millisecond, and has to be before the year 10000 in UTC.
- Two tenders are ranked at a time, and buyers take turns, so one buyer's ranking may wait for another's.
- The traffic that's given counts as the whole month, however few samples it has.
- Combinations of the same cost are ranked by the fewest carriers, and then by the carriers' names.
- The ranking, its totals and a combination's own page are for a month in which no carrier is down.
- Failover orders are compared by their invoices, after rounding, so two that come to the same cent tie.
- A lone carrier's outage has an empty `failover_order`, and has room only where the demand is 0.
- An outage's parameter that's missing or isn't a number gets 400 before any 404 or 409. One that doesn't
  fit the tender gets it after them, and the first of `carrier`, `start` and `intervals` is named.
- Nobody can join under a name that contains `@`. An account that already has one can log in, buy and
  leave, but can't be invited if its name looks like an email address.
- Every price in a tender is in one currency, which the service doesn't name.
