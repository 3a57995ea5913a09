# Bandwidth Tender Replay

This HTTP service helps a buyer of bandwidth, such as a content delivery network, to find out which
carriers would cost it least. Their prices are hard to compare, because a bill depends on the shape of
the traffic, and on which other carriers share it.

The buyer opens a *tender*, which has a month of its traffic and a deadline, and invites carriers to bid.
The traffic is a list of samples, with the demand in Mbps for each *interval*, such as every five minutes.

Each carrier's bid is a *tariff*. It's *sealed*, so the buyer can't read it before the deadline, and a
rival never can. A tariff has four parts:

- The *capacity* is the most that the carrier can carry at once.
- The *commitment* is the bandwidth that the buyer pays for even if it uses less.
- The *tiers* give the price of each Mbps, which may change as more is bought.
- A percentage of the busiest intervals go *unbilled*, which means that the bill ignores them.

At the deadline, the service replays the month through every small combination of the carriers. It shares
each interval's traffic out among them so that bursts fall in their unbilled intervals, which is called
*steering*. The buyer gets a ranking of the combinations, sample invoices, and the cost if traffic grows
or shrinks, or a carrier goes down.

## Running a tender

Build and start the server:

    stet build
    tmp/main

It listens on `HOST` and `PORT` (127.0.0.1:8080), and keeps its data in the folder `DATA` (data/).

Then paste this into bash in another terminal. It needs curl, python3, and GNU's date and sed. A buyer
called cdn opens a tender that closes in ten seconds, and two carriers bid. A name can only be joined
under once, so start with an empty data folder.

```sh
api() { curl -s -w '\n' "127.0.0.1:8080$2" -H "Authorization: Bearer $1" "${@:3}"; }
field() { python3 -c "import json, sys; print(json.load(sys.stdin)['$1'])"; }
join() { curl -s 127.0.0.1:8080/join --json '{"name": "'$1'", "password": "a long password"}' | field token; }
buyer=$(join cdn) north=$(join north) south=$(join south)

tender=/tenders/$(api $buyer /tenders --json '{"title": "March transit",
  "closes_at": "'$(date -u -d '10 seconds' +%FT%TZ)'", "traffic_mbps": [100, 900, 40, 1000]}' | field id)
api $buyer $tender/carriers --json '{"name": "north"}'
api $buyer $tender/carriers --json '{"name": "south"}'

seal() { api $1 $tender/tariff -X PUT -w '%{http_code}\n' --json "$2"; }
seal $north '{"capacity_mbps": 1000, "commit_mbps": 10, "unbilled_percent": 25,
  "tiers": [{"from_mbps": 0, "price_per_mbps": 2}]}'
seal $south '{"capacity_mbps": 1000, "commit_mbps": 0, "unbilled_percent": 25,
  "tiers": [{"from_mbps": 0, "price_per_mbps": 0.5}, {"from_mbps": 45, "price_per_mbps": 0.085}]}'
```
```text
{"name":"north","has_sealed":false}
{"name":"south","has_sealed":false}
204
204
```

After the deadline, the buyer reads the ranking. The two carriers together cost 46.33, which is less than
either does alone. Here `show` only breaks a reply into lines.

```sh
show() { api $buyer "$tender/$1" | sed 's/\([[,]\){/\1\n  {/g'; }
sleep 11
show combinations
```
```text
{"count":3,"recommended_count":1,"combinations":[
  {"rank":1,"carriers":["north","south"],"recommended":true,"total":46.33},
  {"rank":2,"carriers":["south"],"recommended":false,"total":95.18},
  {"rank":3,"carriers":["north"],"recommended":false,"total":1800.00}]}
```

Rank 1's schedule shows why. Each carrier takes one of the two bursts, in its one unbilled interval, so
north is billed for 10 Mbps and south for 90. Its page has those invoices, and the cost of 50% more traffic.

```sh
show combinations/1/schedule
show "combinations/1?growth=50"
```
```text
{"carriers":["north","south"],"loads_mbps":[[10,90],[810,90],[10,30],[10,990]]}
{"rank":1,"recommended":true,"total":46.33,"invoices":[
  {"carrier":"north","unbilled_intervals":1,"usage_mbps":10,"billed_mbps":10,"lines":[
  {"from_mbps":0,"mbps":10,"price_per_mbps":2.0000,"amount":20.00}],"total":20.00},
  {"carrier":"south","unbilled_intervals":1,"usage_mbps":90,"billed_mbps":90,"lines":[
  {"from_mbps":0,"mbps":45,"price_per_mbps":0.5000,"amount":22.50},
  {"from_mbps":45,"mbps":45,"price_per_mbps":0.0850,"amount":3.83}],"total":26.33}],"forecasts":[
  {"growth_percent":50,"peak_mbps":1500,"survives_outage":false,"total":761.18}]}
```

The saving has a risk. If south is down during the last burst, north has to take both, and is billed for one.

```sh
show "combinations?outage_intervals=1&limit=1"
show "combinations/1/outage/schedule?carrier=south&start=3&intervals=1"
```
```text
{"count":3,"recommended_count":1,"combinations":[
  {"rank":1,"carriers":["north","south"],"recommended":true,"total":46.33,"worst_outage":{"carrier":"south","start":3,"total":1646.33}}]}
{"carriers":["north","south"],"loads_mbps":[[10,90],[810,90],[10,30],[1000,0]]}
```

## How it bills and ranks

- **An invoice** drops the carrier's busiest `unbilled_percent` of intervals, rounded down to a whole
  number of them. It bills the highest load that's left, or `commit_mbps` if that's higher. Each Mbps
  is priced by its own tier, and each tier's line is rounded to the nearest cent, with halves going up.
- **The ranking** has every combination of up to `max_carriers` that can carry the peak, at its total for
  a month with every carrier up. Those that can still carry the peak with any one carrier down are
  `recommended` and come first, cheapest first. The rest follow for comparison, so rank 1 isn't recommended
  if `recommended_count` is 0. A tie goes to the fewest carriers, and then goes by their names.
- **Steering** knows the whole month in advance, so a live router may do worse. It's a bounded search
  on prices before rounding, so a total can be above the least that's possible, and the reply doesn't say
  when it is. The worst miss that a search for bad months found is **0.48% for three carriers, and 100% for
  four,** which is twice the right total. Such months are very rare by chance.
- **A forecast** scales each sample, rounds it up to a whole Mbps, and steers again under the same
  tariffs. It says whether an outage can still be survived. Its `total` is null if the traffic doesn't fit.

## Outages

Steering spends the unbilled intervals, so traffic that fails over is often billed. Any ranked
combination can be replayed with one carrier down, and asking stores nothing.

Nobody sees the outage coming, so every other interval keeps its schedule. **The month isn't steered
afresh after the outage, so a buyer who does that may pay less.**

- **Failing over.** The down carrier carries nothing. The others keep their scheduled loads, and take
  over its load in three rounds. First each fills up to the `billed_mbps` of its ordinary invoice, then
  those whose scheduled load is above that fill up to their capacity, and then all of them do.
- **The failover order** is the order that they go in, in every round and interval. It's the one that
  makes the month's total lowest, and in a tie the first, by the order that the carriers are listed in.
- **Invoices** are for the whole month. The down carrier still gets its commitment, and gives no credit.
- **Traffic is never dropped.** If the others lack the room in any interval of the outage, both routes
  give 409 `no_room`.
- **`worst_outage`** has the `carrier`, `start` and `total` of the dearest outage of `outage_intervals`,
  over each of the row's carriers and every start that fits in the month. One with no room is worse than
  any price, and its `total` is null. A tie goes to the earliest start, and then to the carrier listed
  first. At the largest limits, a page of 50 took 1 to 3 seconds, and one of 200 about ten. A busy
  server may refuse such a long read with 429, 503 or 504.
- **Carriers' names** can decide between schedules of about the same cost, and so can change a worst
  outage a lot. It's right for the schedule that's shown.

A missing or bad parameter gets 400 with its `field`. `carrier` has to be spelled as it's listed.

## Routes

Send the `token` from joining or logging in as `Authorization: Bearer TOKEN`.

| Route | Who | What |
|-|-|-|
| `POST /join`, `POST /login` | anyone | Take `name` and `password`, and give a `token`. Any account can be a buyer or a carrier |
| `POST /logout`, `DELETE /me` | an account | End the session, or delete the account, which needs `password` ten minutes after logging in |
| `POST /tenders` | a buyer | Takes `title`, `closes_at`, `traffic_mbps` and `max_carriers` (2 to 4, or else 3) |
| `GET /tenders` | a buyer | Their tenders |
| `GET /invitations` | a carrier | The tenders that they're invited to, newest first. Takes `limit`, and `from`, which is the last page's `next` |
| `GET /tenders/:id` | both | The terms, the peak, and the `status`: `open`, and then `replaying` and `ranked` for the buyer, or `closed` for a carrier |
| `DELETE /tenders/:id` | the buyer | Deletes the tender and all that's in it at any time, and stops its ranking |
| `GET /tenders/:id/traffic` | the buyer | The samples |
| `POST`, `GET /tenders/:id/carriers` | the buyer | Invite an account by `name`, or see who's invited and who has sealed |
| `DELETE /tenders/:id/carriers` | the buyer | Takes back the invitation that's listed under `?name=`, unless it's another account's and that carrier has sealed, which gets 409 `has_sealed` |
| `PUT`, `GET`, `DELETE /tenders/:id/tariff` | a carrier | Seal or replace, read, or withdraw their own tariff |
| `GET /tenders/:id/offers` | the buyer | The tariffs, once the tender is ranked |
| `GET /tenders/:id/combinations` | the buyer | The ranking. Takes `offset` and `limit`, and `outage_intervals` to add each row's `worst_outage` |
| `GET /tenders/:id/combinations/:rank` | the buyer | Invoices and forecasts. Takes up to 20 `growth` percentages, from -100 to 1000, or else uses -50, -25, -10, 10, 25, 50 and 100 |
| `GET /tenders/:id/combinations/:rank/schedule` | the buyer | Each carrier's load in each interval |
| `GET /tenders/:id/combinations/:rank/outage` | the buyer | The `failover_order`, `total` and `invoices` if `carrier` is down for that many `intervals` from `start`, counting from 0 |
| `GET /tenders/:id/combinations/:rank/outage/schedule` | the buyer | The whole month's loads with that outage |

A refusal has an `error` code and a `message`. What isn't yours gets 404, and a change after the
deadline or a read of results before the ranking gets 409. `GET /healthz` is for a readiness check.

Only its carrier can withdraw a tariff. So a stranger who was invited by mistake can keep its place by
sealing one, and is then ranked like any other carrier.

A carrier isn't shown when the ranking ends, since the time that it takes hints at how many rivals
sealed. The service doesn't hide how busy it is, though, and a long replay may slow its other replies.

## Limits

A buyer may keep 100 tenders. Each has up to 16 carriers and 8,928 samples (31 days at five minutes)
of up to 1,000,000,000 Mbps. A tariff has up to 10 tiers, with prices of up to 10,000 and four decimal
places.

Ranking a tender at all of those limits, with hard tariffs, takes about 35 seconds, but **allow three
minutes.** The slowest tender that's been found took 83 seconds. That was before steering had its second
search, which can nearly double the time.

## Names

A name is given out once. After its account is deleted, joining under it still gets 409 `taken`, even
for its old owner, in just the spellings that were refused before, such as another case. Logging in
under it and inviting it are refused as for a name that nobody ever had. All that's kept for this is a
*placeholder*, which has the name, no password, and a new id that shows when it was made. Names that
were freed before the service began to keep them are free.

Joining gets 400 `bad_name`, taken or not, if the name has any character outside ASCII or two spaces in a
row, since it could pass for another. So does one that contains `@`, since the service can't confirm an
address. Accounts that already had such names still work.

The service doesn't vet who is behind a name, and names like `n0rth` are still possible. A rival could use
one to invite carriers to a copy of a tender, and read what they seal there. **So a carrier should confirm
the tender's id with its buyer before sealing,** and a buyer should confirm its carriers' names.

## Memory

All the data is kept in memory, up to `STET_MEMORY`, or else the container's or the machine's. Tenders
get just under half of that. Each is given room for its 16 carriers and its largest possible ranking as
it's opened, and keeps that until it's deleted, even once it's ranked. When too little is left, a new
tender gets 507. Those that were accepted still take their invitations and tariffs, close and are ranked.
Logging in and deleting still work, and deleting makes room again. A restart changes none of that.

| `STET_MEMORY` | Full months, with `max_carriers` 2 | With 3 | With 4 |
|-|-|-|-|
| 512M | 1,603 | 408 | 47 |
| 2G | 6,569 | 1,672 | 192 |
| 8G | 26,431 | 6,728 | 775 |

Shorter months take less, but even one sample takes at least 75 KB. **Anyone can join, so strangers can use
up the room for new tenders.** Only they can delete theirs, so the operator's remedy is to raise `STET_MEMORY`.

**Other things can still fill the memory,** since they have no share of their own:

- Accounts, their sessions, and the placeholders of those that were deleted. One address may join 600 times
  at once, and 600 more each hour.
- The replies that are kept for a day under each `idempotency-key`. One account may have 100,000.
- Tenders beyond the room, which an earlier release accepted, or this one under a higher limit. They're all
  kept, but may lack the room for their tariffs and rankings until enough are deleted.

Once two thirds of the memory is in use, new tenders get 507 whatever room is left. At three quarters, so
does any write that adds data, even a tariff, and closing waits. Logins may be refused by then too. The same
goes for a full disk, which should have twelve times the tenders' share free.

## What's proved, and what's only tested

`stet prove` checks the proofs, and `stet test --thorough --scripts` runs the tests. What's proved holds for
every input, for calls that return. The proofs trust sign-in, the store and the job queue.

They cover a reply up to the record that's sent, and not its JSON. It's only tested that the routes store
what was sent, pass the right caller, tender and inputs to the proved code, and send its answers under the
right names. A carrier's name in a reply is the one on its invitation, and it's only tested that this is the
account's. test/largest.py also checks the built server's answers with arithmetic of its own.

### Invoices, rankings and forecasts

These are proved:

- In every interval of a schedule, the loads add up exactly to the demand, and each is within its
  carrier's capacity.
- Each invoice on a combination's page follows the named carrier's tariff to the cent, for that carrier's
  loads in the schedule. The page's total is the sum of its invoices.
- The ranking is made from the tender's stored traffic, its `max_carriers` and every tariff that's
  stored for it. It has each combination within that limit that can carry the peak, once, and nothing
  else. No carrier is in a combination twice, and each total is what its replay bills. The recommended
  ones come first. They, and then the rest, go by lowest total, and then by fewest carriers.
- `recommended` is true exactly when the combination can carry every interval with any one carrier
  down. The list and a combination's own page both show that, and they show the same total.
- A forecast has the grown traffic's peak. It says `survives_outage` exactly when that traffic fits
  with any one carrier down, and has a `total` exactly when it fits with all of them up. The total is
  what a replay of it bills.

The list of offers, the usual growths, and a last tie's going by the carriers' names are only tested.

### Steering

**It isn't proved that a total is the cheapest possible, or close to it.** A total is right for the
schedule that steering found. A poor schedule raises it, and can change a combination's rank or its
forecasts.

It's proved that the price that steering puts on a carrier's usage is within half a cent per tier of the
invoice for that usage, and never falls as usage rises.

The rest is only tested, and none of these figures is a guarantee:

- On short months with tiny capacities, steering is compared with a plain search that shares none of its
  code. There, up to three carriers cost exactly the least that any routing could, before rounding, and so
  did four in a thousand fixed months.
- Each of 3,000 larger months, up to full size, cost at most 1% more than the routing that it was made from,
  and each of 2,400 lopsided ones cost no more at all. A search ten times as long saved under 0.2% where
  prices were close, and under 1% where they were very unequal.
- The worst misses, of 0.48% and 100%, come from slow/bad_months.stet, which makes each miss as bad as it
  can. It had four runs of nine minutes for three carriers and two for four, on short months and full ones.
- The search doesn't panic on any tariffs that can be sealed, its work is bounded on tariffs that it can't
  settle, and its plans are billed no more than it expected.

### Outages

These are proved:

- Through an outage, the down carrier carries nothing and the others carry at least their scheduled loads.
  Every other interval keeps its schedule. The loads add up exactly to the demand within each capacity,
  each invoice follows its tariff to the cent for those loads, and the total is their sum. No failover
  order that's tried is cheaper.
- An outage has no replay, and so gets `no_room`, exactly when one of its intervals has more demand than the
  others have capacity. That never happens to a recommended combination.
- No outage of a given length costs more than the worst that's shown, or lacks room unless that one does.
  It fits in the month, and replaying it gives the same total, or no room if its total is null. A tie goes
  to the earliest start, and then to the carrier listed first. Adding it to a page changes nothing else there.

These are only tested:

- An outage's load is shared out by the three rounds, every failover order is tried, and the one that's
  named is the first of the cheapest. Outages are compared with a plain replay that shares none of their code.
- Bad parameters are refused, asking stores nothing, and a page of 50 worst outages takes under ten seconds.

### Secrets

These are proved, for the GETs that src/privacy.stet lists, which today is all that read a tender:

- A tariff is read only for its own carrier, and traffic and results only for their buyer, except by the job
  that ranks a tender that has closed. No GET's reply or refusal depends on what's in someone else's stored
  tariff, traffic or results. So the buyer sees who has sealed, but not what they sealed until the tender is
  ranked.
- Storing a tender's results and marking it `ranked` changes no GET's reply or refusal for anyone but its
  buyer. For `GET /tenders`, what's proved is that it lists only the caller's own tenders.
- An account that isn't invited to a tender has no tariff in it. Unless it's the buyer, it gets 404 from each
  of that tender's GETs.

These are only tested:

- Carriers see the traffic's peak and length, which are copied into the tender's terms, and the terms give
  away no more of it.
- Only the right people see a tender's terms and carriers, and a rival can't tell whether a carrier has sealed.
- No write's reply gives a secret away, and the refusals of a carrier's writes don't change when the ranking
  ends. A carrier is shown `closed`, and the buyer all three statuses.

**Time isn't covered.** A carrier can still tell when a ranking ends, by timing a tender of its own that
waits behind it.

### Tenders, invitations and tariffs

These are proved:

- Only its carrier changes a tariff, and only before the deadline, except that it's deleted with its tender.
  A tender's terms and traffic never change, it never closes early or reopens, and its results are never
  replaced. These are checked again at every change.
- Taking back an invitation is for the buyer alone, before the deadline. The buyer is refused only if
  the name isn't listed, or is another account's that has sealed, and a refusal changes nothing. Otherwise
  that one invitation goes. So does the buyer's own tariff, if the invitation was its own. No other
  invitation or tariff changes, nor any tender, traffic or results.

The quotas of 100 tenders for a buyer and 16 carriers for a tender aren't proved, but are checked at every change.

These are only tested:

- A tender does get ranked, with every tariff that was acknowledged, through crashes, disk faults and races
  with the deadline. A deleted tender's ranking stops, and takes nobody's turn.
- A tariff that's withdrawn in time stays unopened, as does one whose account is deleted in time.
- Invitations are listed in the right order and pages, and the refusals to take one back have the right codes
  and order. One that's taken back frees its place, leaves `GET /invitations`, shows nothing to a rival, and
  stays gone through crashes and races.
- A tender's room in memory is enough. Scripts fill the built server with tenders of many shapes, and then
  check that it restarts, seals, ranks, logs in and deletes. They also check the table's counts for 512M. The
  refusal at two thirds has a test of its arithmetic, but was only tried by hand on a running server.

### Names

It's proved that no code renames an account, and that the one function that removes an account also gives
its name to a new placeholder, in the same change.

These are only tested:

- A placeholder keeps the same spellings taken as its account did, through crashes and races. Nobody can log
  in as one or invite one, and the account's id and password are erased.
- Nobody joins under a name with an `@`, a character outside ASCII or two spaces in a row, and the accounts
  that already had one still work.
