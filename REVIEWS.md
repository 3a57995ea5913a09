# Reviews

## 2027-01-09, at be14e60

### Bug: with three carriers, steering can bill 97 times too much, and recommend the wrong carriers

README.md allows a total above the least, but warns only of four carriers, and the worst that it gives is
5.6%. Both months below were seen on the built server, which gave no warning. Each gives the same figures
when it's repeated 446 times, as a full month. I found them by searching for bad inputs, and they're rare:
of 30,000 random months with a known routing, none was over by more than 1%. Two carriers never missed.

Each carrier's account is named as in the table, `max_carriers` is 3, and intervals count from 0.

**1. A total of 960,597.92 where 9,848.55 will do.** `traffic_mbps` is
`[10997678, 10009992, 10009801, 10009801, 10009801, 997678, 9992, 9973]`, and then twelve of `9801`.

| Carrier | `capacity_mbps` | `commit_mbps` | `unbilled_percent` | Tiers, as `from_mbps`: price |
|-|-|-|-|-|
| a | 9893 | 0 | 15 | 0: 0.02, 4854: 0.01 |
| b | 987976 | 0 | 10 | 0: 98.01 |
| c | 10000000 | 0 | 25 | 0: 0.01 |

- *Right:* at most 9,848.55. Let c carry 10,000,000 in intervals 0 to 4, and otherwise nothing. Let b carry
  987,976 in intervals 0 and 5, and otherwise 99. Then a has the rest, which is 9,702 but for intervals 1,
  6 and 7. All of those bursts fit and go unbilled, so the invoices are 145.56, 9,702.99 and 0.00.
- *The program:* `GET /tenders/:id/combinations` shows 960,597.92. It bills the dearest carrier, b, for
  9,801 Mbps, and a for none.

**2. The cheapest recommended combination is ranked last of five.** `traffic_mbps` is
`[104834, 104834, 25939, 25939, 25511, 25149, 12153]`, and then thirteen of `11874`.

| Carrier | `capacity_mbps` | `commit_mbps` | `unbilled_percent` | Tiers, as `from_mbps`: price |
|-|-|-|-|-|
| a | 16604 | 0 | 25 | 0: 0.72, 3715: 0.01 |
| b | 101112 | 0 | 10 | 0: 2.01 |
| c | 137209 | 0 | 0 | 0: 2.01 |
| d | 120000 | 120000 | 0 | 0: 0.175 |

- *Right:* a, b and c at rank 1, for at most 20,591.43. Let c carry 1,183 throughout. Let b carry 101,112
  in intervals 0 and 1, and otherwise 8,152. Then a has the rest, which is 2,539 but for intervals 2 to 6.
  The invoices are 1,828.08, 16,385.52 and 2,377.83.
- *The program:* it puts c and d first, at 21,000.00, and a, b and c fifth, at 21,435.27, which is 4.1% too
  much. That page also forecasts that 1% *more* traffic costs less: `/combinations/5?growth=1` gives 21,012.51.

The same search found four carriers, with prices of 0.10 to 3.00 and no commitments, that were billed 8.9%
more than three of them alone.

### For the owner to decide

README.md or NOTES.md names each of these gaps, or the rule behind it. I tried each one.

- **A carrier can tell when a ranking ends, despite rule 11.** One account kept one of the two ranking
  places busy with a large tender of its own. An invited carrier then closed a tiny tender, which waited for
  the other place. It turned `ranked` within a millisecond of the buyer's, after 8.7 seconds. So on a quiet
  server a carrier can learn how long a ranking took, which hints at how many sealed.
- **A stranger who was invited by mistake can stay, and lead the ranking.** In README.md's tender, n0rth
  sealed a price of 0. Taking it back got 409 `has_sealed`, and it was in ranks 1 to 3, which moved the real
  best to rank 4. The ranking can't leave a carrier out. Look-alikes are easy to get: `north` with a
  Cyrillic `о` joined beside `north`, and `A B` with two spaces beside `A B`.
- **Deleting a tender doesn't stop its ranking.** Two buyers deleted their largest tenders just after
  closing, and a third's tender of one sample still waited 47 seconds.
- **Strangers can bury a carrier's invitations.** 200 new accounts, from 200 addresses, sent one carrier
  20,000 in half a minute. It can't refuse them, and its real ones come after any that are newer.
- **A removed carrier that repeats its `PUT` under the same `idempotency-key` gets 204,** so it may think
  that it has bid. Nothing was stored.

### What else I tried, and found right

- 18,524 outages and their rows' worst outages, against a model of my own: totals, orders and `no_room`.
- A tender's GETs as the buyer, a carrier, a removed carrier, a deleted account, a stranger and nobody,
  before and after closing. Reused idempotency keys, and 90 races of sealing with taking back.
- Inviting and taking back odd names. Odd numbers, dates, titles, cursors and query parameters. No panics.
- A kill just after an account's deletion, and deleting an account with 20,000 invitations and tariffs.
- The largest tender with hard tariffs, killed every three seconds six times from its deadline. It was then
  ranked in 46 seconds. With 24 pages of 200 worst outages asked for at once, sealing still took 10 ms.
  Sixteen of those pages got 504 after 30 seconds, where README.md names only 429 and 503.
