# Notes

## Open questions
- **May an account be named like an email address?** It can join and buy, but nobody can invite it: the
  library finds such a name only once the address is confirmed, and this service sends no mail. Those
  names could be refused at joining, or be invited like any other.

## What must always hold
1. In every interval, the traffic that's assigned adds up exactly to my demand.
2. No carrier is ever given more than its capacity.
3. A recommended combination can carry my peak with any one carrier down, and so can one whose forecast
   says that it survives an outage.
4. Each invoice follows that carrier's sealed tariff to the cent.
5. Nobody else sees my tariff before closing, and no rival ever does.
6. Only I can change my tariff, and nobody can once the tender has closed.
7. A tender closes at its deadline and no sooner, and is ranked once, whatever crashes.
8. My ranking has every combination within my limit that can carry the peak, and no other, each at the
   total of its invoices.
9. Carriers learn nothing of my traffic but its peak and its length, and nothing of my results.
10. Once a name is mine, nobody else ever gets it, even after I leave.
11. Nothing that a carrier is shown says whether my ranking has finished.

## Other rules
- A buyer may invite their own account, as to enter a contract that they already have.
- Anyone may invite a carrier, and it can't refuse an invitation.
- Deleting an account deletes its tenders, and takes it out of others' tenders that are still open.
  Its tariffs leave those before the reply, and the rest follows shortly. A tender that has closed
  keeps the carrier's name and tariff.
- A tender's terms and traffic can't be changed, it can't be closed early, and an invitation can't be
  taken back. The buyer can delete the tender at any time, and its tariffs go with it.
- A tariff that arrives at the very moment of `closes_at` is too late. That time is rounded down to a
  whole millisecond, and has to be before the year 10000 in UTC.
- Two tenders are ranked at a time, and buyers take turns, so one buyer's ranking may wait for another's.
- The traffic that's given counts as the whole month, however few samples it has.
- Combinations of the same cost are ranked by the fewest carriers, and then by the carriers' names.
- Invoices and the ranking are for a month in which no carrier is down.
- Every price in a tender is in one currency, which the service doesn't name.
