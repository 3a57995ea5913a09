# Reviews

These say what was found at the time. Both bugs below have since been mended, and so have the shut-out
carriers, the look-alike letters and the wait for deleted tenders. The owner has left the rest as it is.

## 2027-01-09, at be14e60

### Bug: with three carriers, steering can bill 97 times too much, and recommend the wrong carriers

README.md allows a total above the least, but warns only of four carriers, and the worst that it gives is
5.6%. Both months below were seen on the built server, which gave no warning. Each gives the same figures
when it's repeated 446 times, as a full month. I found them by searching for bad inputs, and they're rare:
of 30,000 random months with a known routing, none was over by more than 1%. Two carriers never missed.

Each carrier's account is named as in the table, `max_carriers` is 3, and intervals count from 0.

**1. A total of 960,597.92 where 9,848.55 will do.** `traffic_mbps` is
`[10997678, 10009992, 10009801, 10009801, 10009801, 997678, 9992, 9973]`, and then twelve of `9801`.

| Carrier | `capacity_mbps` | `commit_mbps` | `unbilled_percent` | Tiers, as `from_mbps`: price |
|-|-|-|-|-|
| a | 9893 | 0 | 15 | 0: 0.02, 4854: 0.01 |
| b | 987976 | 0 | 10 | 0: 98.01 |
| c | 10000000 | 0 | 25 | 0: 0.01 |

- *Right:* at most 9,848.55. Let c carry 10,000,000 in intervals 0 to 4, and otherwise nothing. Let b carry
  987,976 in intervals 0 and 5, and otherwise 99. Then a has the rest, which is 9,702 but for intervals 1,
  6 and 7. All of those bursts fit and go unbilled, so the invoices are 145.56, 9,702.99 and 0.00.
- *The program:* `GET /tenders/:id/combinations` shows 960,597.92. It bills the dearest carrier, b, for
  9,801 Mbps, and a for none.

**2. The cheapest recommended combination is ranked last of five.** `traffic_mbps` is
`[104834, 104834, 25939, 25939, 25511, 25149, 12153]`, and then thirteen of `11874`.

| Carrier | `capacity_mbps` | `commit_mbps` | `unbilled_percent` | Tiers, as `from_mbps`: price |
|-|-|-|-|-|
| a | 16604 | 0 | 25 | 0: 0.72, 3715: 0.01 |
| b | 101112 | 0 | 10 | 0: 2.01 |
| c | 137209 | 0 | 0 | 0: 2.01 |
| d | 120000 | 120000 | 0 | 0: 0.175 |

- *Right:* a, b and c at rank 1, for at most 20,591.43. Let c carry 1,183 throughout. Let b carry 101,112
  in intervals 0 and 1, and otherwise 8,152. Then a has the rest, which is 2,539 but for intervals 2 to 6.
  The invoices are 1,828.08, 16,385.52 and 2,377.83.
- *The program:* it puts c and d first, at 21,000.00, and a, b and c fifth, at 21,435.27, which is 4.1% too
  much. That page also forecasts that 1% *more* traffic costs less: `/combinations/5?growth=1` gives 21,012.51.

The same search found four carriers, with prices of 0.10 to 3.00 and no commitments, that were billed 8.9%
more than three of them alone.

### For the owner to decide

README.md or NOTES.md names each of these gaps, or the rule behind it. I tried each one.

- **A carrier can tell when a ranking ends, despite rule 11.** One account kept one of the two ranking
  places busy with a large tender of its own. An invited carrier then closed a tiny tender, which waited for
  the other place. It turned `ranked` within a millisecond of the buyer's, after 8.7 seconds. So on a quiet
  server a carrier can learn how long a ranking took, which hints at how many sealed.
- **A stranger who was invited by mistake can stay, and lead the ranking.** In README.md's tender, n0rth
  sealed a price of 0. Taking it back got 409 `has_sealed`, and it was in ranks 1 to 3, which moved the real
  best to rank 4. The ranking can't leave a carrier out. Look-alikes are easy to get: `north` with a
  Cyrillic `о` joined beside `north`, and `A B` with two spaces beside `A B`.
- **Deleting a tender doesn't stop its ranking.** Two buyers deleted their largest tenders just after
  closing, and a third's tender of one sample still waited 47 seconds.
- **Strangers can bury a carrier's invitations.** 200 new accounts, from 200 addresses, sent one carrier
  20,000 in half a minute. It can't refuse them, and its real ones come after any that are newer.
- **A removed carrier that repeats its `PUT` under the same `idempotency-key` gets 204,** so it may think
  that it has bid. Nothing was stored.

### What else I tried, and found right

- 18,524 outages and their rows' worst outages, against a model of my own: totals, orders and `no_room`.
- A tender's GETs as the buyer, a carrier, a removed carrier, a deleted account, a stranger and nobody,
  before and after closing. Reused idempotency keys, and 90 races of sealing with taking back.
- Inviting and taking back odd names. Odd numbers, dates, titles, cursors and query parameters. No panics.
- A kill just after an account's deletion, and deleting an account with 20,000 invitations and tariffs.
- The largest tender with hard tariffs, killed every three seconds six times from its deadline. It was then
  ranked in 46 seconds. With 24 pages of 200 worst outages asked for at once, sealing still took 10 ms.
  Sixteen of those pages got 504 after 30 seconds, where README.md names only 429 and 503.

## 2027-01-09, a second review, at d3cdcac

This looked where the first didn't. The steering bug above is still open.

### Bug: the server accepts more tenders than it can start with, so any stranger can take it down

*Input.* Run the built server with `STET_MEMORY=512M`. From one address, join 35 accounts, and have each
open 100 tenders whose `traffic_mbps` is 8,928 zeros. That's within every quota, and took 12 seconds. Every
tender gets 201. Then stop the server with SIGTERM, and start it again with the same settings.

- *Right:* it comes back with all that it acknowledged, or else it refuses those tenders as they arrive.
  Rule 7 says that a tender closes and is ranked whatever crashes, and a restart shouldn't change that.
- *The program:* each start exits with 2 and "the loaded data leaves no room to serve requests", and asks
  for 628 MiB. So nobody can bid or read results, or delete the stranger's tenders.
- *With 30 accounts* it does start, and `/healthz` gives 200. But a carrier's first tariff in a tender now
  gets 507, where it got 204 just before the restart. A tender with 16 sealed tariffs was still `open`
  and unranked two minutes after its deadline, when I stopped waiting.

Ordinary traffic figures do the same. So did 30-day months of 8,640 samples, sent until the first 507, and
so did a limit of 2G, with 17,935 tenders. With 8,192 samples each, a server that was filled until 507 came
back. The log does warn that half of the memory is used, at about 2,770 tenders. I saw no data lost: with
`STET_MEMORY=1G` it started, and ranked the late tender. I didn't try it with `STET_MEMORY` unset, where the
limit is the whole machine's memory.

### For the owner to decide

- **One stranger can fill the server, and shut carriers out of a tender.** This needs no restart. At 512M,
  44 accounts from one address did it in six seconds. An invited carrier's tariff then got 507, still did
  ten seconds before the deadline, and the tender was ranked without it. One that had already sealed could
  still change its price. The quota is for each account, and anyone can join.
- **A rival can read a carrier's tariff by posing as the buyer, despite rule 5.** README.md allows names that
  look alike. `сdn`, with a Cyrillic `с`, opened a tender with cdn's title, peak and length, all of which an
  invited rival knows, and an earlier deadline. It came first in north's `GET /invitations`. North sealed
  there, and `сdn` read the tariff while the real tender was still open. Confirming the buyer's name by eye
  wouldn't have helped, though confirming the tender's id would.
- **A worst outage depends on the carriers' names.** Take `traffic_mbps` of `[800, 200, 200, 800]`, and two
  carriers with a capacity of 1,000, a commitment of 100 and a price of 5. With north at 50% unbilled and south
  at 25%, `outage_intervals=1` shows 1,500.00. Swap their tariffs and it shows 4,000.00, though the month costs
  1,000.00 either way. Each is right for its own schedule, but the names choose between schedules of the same
  cost. In realistic months, renaming moved 31 of 6,041 four-hour worst outages by over 10%, and one by 63%.

### What else I tried, and found right

- Data from three earlier releases, with open, due and ranked tenders. The results read back the same.
- A journal that was cut short, changed or removed, a folder replaced while in use, and a second server on a
  link to it. Each was refused or lost no tariff, but for one case: cutting 400 bytes off after a kill lost the
  last three writes, with only a line in the log.
- In scenes, a disk that's full or failing for four days from around closing, and the clock moved both ways.
- 472 realistic months with five carriers. Renaming them moved no total by over 0.2%, and adding a carrier
  with no commitment raised none by over 0.1%. No forecast fell as traffic grew.
- 264 odd names through joining, inviting, taking back and leaving. Ways to slip an `@` into a name, repeated
  JSON fields, `HEAD`, and logging in after a stranger's 400 wrong guesses.
- Closing under 300 heavy readers, SIGTERM during a ranking, and deleting a buyer with 100 ranked tenders.
- A search for slow tariffs. The slowest tender took 83 seconds to rank, where README.md's took 20 to 30.
  Pages of 200 worst outages on noisy traffic took 5 to 7 seconds.
