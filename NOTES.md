# Notes

## Open questions
- **Are price tiers graduated?** They're taken to be: each Mbps is priced by the tier that it falls
  in. A tariff in which reaching a tier reprices all of the traffic can't be written.
- **Is the minimum commitment bandwidth or money?** It's taken to be Mbps that are paid for whether
  or not they're used, at the tiers' prices.
- **How small is a small combination?** The buyer chooses 2, 3 or 4 carriers at most.
- **Who sees a tariff after closing?** The buyer does. Rival carriers never do, and no carrier is
  told its rank.

## What must always hold
1. In every interval, the traffic that's assigned adds up exactly to my demand.
2. No carrier is ever given more than its capacity.
3. A recommended combination can carry my peak with any one carrier down.
4. Each invoice follows that carrier's sealed tariff to the cent.
5. Nobody else sees my tariff before closing, and no rival ever does.
6. Only I can change my tariff, and nobody can once the tender has closed.
7. A tender closes at its deadline and no sooner, and is ranked once, whatever crashes.

## Other rules
- A buyer may invite their own account, as to enter a contract that they already have.
- Deleting an account deletes its tenders, and takes it out of others' tenders that are still open.
  A tender that has closed keeps the carrier's name and tariff.
