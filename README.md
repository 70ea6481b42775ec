# How Long This Ad Can Run

A thirty-second ad may contain music, footage, lettering and a voice, each licensed for different
places and dates. This HTTP service keeps a studio's licenses in Postgres, and works out where and when
each version of an ad can be shown. It checks planned campaigns, names the license that runs out first,
prices the renewals that would close the gaps, and finds other versions that can still be used.

## The words that it uses
Designers enter what an ad is made of:

- An **asset** is anything that needs a license, such as a song.
- A **cut** is one version of an ad, such as its thirty-second edit. It lists assets and scenes.
- A **scene** is a piece that cuts and other scenes reuse, such as an end card. Changing it changes
  every cut that uses it. A cut's **ingredients** are all of its assets, including those in its scenes.

Producers enter the rights and the plans:

- A **market** is one territory and one medium, such as television in the US.
- A **license** allows some assets to be shown in some markets, for a period that's called its **term**.
- A **renewal** is a further term of the same license, which can be bought at a listed price.
- A **flight** is a plan to show one cut in one market, on every day from one date to another.
- A **campaign** is a list of flights. It's a **draft** until a producer **books** it.
- An **airing** is a record that a cut was really shown on some day.
- A **correction** is a change by which a producer says that what's on record is wrong.

The service works out the rest:

- A term may count from first use, as in "six months from the first airing". That count is the
  license's **clock**. It starts with the earliest airing or booked flight of any cut that has one of the
  license's assets, even in a market that the license doesn't cover.
- A cut is **cleared** for a day in a market if all of its ingredients are licensed there on that day.
  A **window** is an unbroken run of cleared days. A **gap** is a run of a flight's days on which an
  ingredient isn't licensed.
- Booking a draft can start a clock sooner, so that a term ends sooner for other campaigns too. A
  **break** is a run of days that a booked flight would lose in that way.
- A **quote** lists the renewals that would close a campaign's gaps and prevent its breaks.

## Running it
You need Stet, and Postgres 14 or later. The example also uses openssl, and curl 7.82 or later. These
commands build the service, start it on http://127.0.0.1:8080 with a development database, and wait
until it answers:

```sh
stet build
export ADMIN_TOKEN=$(openssl rand -hex 16)
sh kit/bin/with-database tmp/main &
curl -s --retry 30 --retry-delay 1 --retry-connrefused 127.0.0.1:8080/healthz
```

The next commands enter a song that's licensed for six months from first use, and draft a campaign that
lasts nine. They then book it with the renewal that it needs. The ids are those of an empty database.

```sh
api() { to=$1; shift; curl -s "127.0.0.1:8080$to" -H "Authorization: Bearer $ADMIN_TOKEN" "$@"; echo; }

api /assets --json '{"name": "Night Drive", "kind": "music"}'
api /scenes --json '{"name": "End card", "asset_ids": [1]}'
api /ads --json '{"name": "Spring launch"}'
api /ads/1/cuts --json '{"name": "Hero", "seconds": 30, "scene_ids": [1]}'
api /licenses --json '{"name": "Night Drive sync", "asset_ids": [1], "territories": ["US", "CA"],
  "media": ["tv", "online"], "term": {"type": "first_use", "length": 6, "unit": "months"}}'
api /licenses/1/renewals --json '{"price": 1200,
  "term": {"type": "first_use", "after": 6, "length": 6, "unit": "months"}}'
api /campaigns --json '{"name": "North America", "flights": [
  {"cut_id": 2, "territory": "US", "medium": "tv", "from": "2030-04-01", "to": "2030-12-31"}]}'

api '/cuts/2/windows?on=2030-04-01'  # Usable from 2030-04-01 to 2030-09-30.
api /campaigns/1/check               # Not cleared from 2030-10-01, and 1200.00 to renew.

api /campaigns/1/booking --json '{"renewal_ids": [1]}'
api /campaigns/1/check               # Cleared, and the song runs out on 2031-03-31.
```

To use your own database, set `DATABASE_URL` and run `tmp/main` alone. `HOST` and `PORT` say where it
listens, and `HOSTS` lists the names that it answers to. On a small database, Postgres's query compiler
(its JIT) can add a second to a check. To avoid that, run `alter role NAME set jit = off` with the
service's role.

## Warnings
- **A new campaign holds nothing until it's booked.** A draft starts no clock and doesn't stop its cuts
  from being changed. Another campaign's booking can take the days that its check showed as cleared.
- **A `PUT` of a cut or a scene that leaves out a list empties that list.** Without `scene_ids`, for
  example, a cut loses its scenes, and their licenses are no longer checked. That can hide a gap, so
  always send both lists.
- **A flight that has begun can be shortened with no correction.** Its check then says nothing of the
  days that were taken off, even if it ran unlicensed on them.
- **Widening a license widens its bought renewals.** They cover any asset, territory or medium that you
  add, though you didn't buy them for it.
- **A fresh deal for an asset that has already aired needs a fixed term.** A first-use term counts from
  the asset's earliest airing, in any market and however long ago, so it may be over as soon as it's
  entered.
- **A license that's entered without an asset that has aired doesn't count that asset's airings,** even
  if it replaces one that did. So if you delete a license and enter it again without that asset, its
  other assets can get a fresh clock.
- **A check only counts on renewals that can still be bought today.** One whose offer has ended stays
  listed, but until it's recorded as bought it isn't quoted, and makes no gap or break renewable.
- **Accounts can't be listed, removed or given another role.** Keep a note of each account's id, since
  the only way to shut someone out is to replace their token.
- **An older build runs on a newer database, and ignores the newer rules.** It may count a draft as
  booked, or buy a renewal after its last day. Stop every old copy when you upgrade.

## Routes
Every route but `GET /healthz` takes a bearer token. Anyone who's signed in may read everything,
including prices. A producer may also do what a designer may, and an admin what either may. NOTES.md has
the finer rules that this page leaves out.

| Who | Route | Body |
|-|-|-|
| Admin | `POST /accounts` | `name`, `role` (designer, producer or admin) |
| Admin | `POST /accounts/:id/token` | None. It returns a new `token`, and ends the last one |
| Designer | `POST /assets` | `name`, `kind` (music, footage, lettering, voice or other) |
| Designer | `POST /scenes`, `PUT /scenes/:id` | `name`, `asset_ids`, `scene_ids` |
| Designer | `POST /ads` | `name` |
| Designer | `POST /ads/:id/cuts`, `PUT` or `DELETE /cuts/:id` | `name`, `seconds`, `asset_ids`, `scene_ids` |
| Producer | `POST /licenses`, `PUT` or `DELETE /licenses/:id` | `name`, `asset_ids`, `territories`, `media`, `term` |
| Producer | `POST /licenses/:id/renewals`, `DELETE /renewals/:id` | `term`, `price`, and optionally `buy_by` |
| Producer | `POST /renewals/:id/purchase` | None. It records that the renewal was bought |
| Producer | `POST /airings`, `DELETE /airings/:id` | `cut_id`, `territory`, `medium`, `day` |
| Producer | `POST /campaigns`, `PUT` or `DELETE /campaigns/:id` | `name`, and `flights` of `cut_id`, `territory`, `medium`, `from`, `to` |
| Producer | `POST /campaigns/:id/booking` | An object, with any `renewal_ids` to record as bought |
| Producer | `DELETE /campaigns/:id/booking` | None. It makes the campaign a draft again |

Account 1 is the first admin. Its only token is `ADMIN_TOKEN`, so asking for another gets 409. To
replace it, change that setting and restart.

A `POST` that adds something returns its `id`, and is safe to retry under an `Idempotency-Key`.
`GET` lists `/assets`, `/scenes`, `/ads`, `/cuts?ad_id=`, `/licenses?asset_id=`,
`/licenses/:id/renewals`, `/airings?cut_id=` and `/campaigns?status=`, a page at a time: pass a page's
`next` as `after`. It also shows one scene, cut, license or campaign by its id.

A **territory** is an ISO 3166-1 code such as GB, and a license may list `worldwide`. A **medium** is
tv, streaming, online, social, cinema, outdoor or radio. A **term** includes both of its ends:

    {"type": "fixed", "from": "2030-01-01", "to": "2030-06-30"}
    {"type": "perpetual", "from": "2030-01-01"}
    {"type": "first_use", "length": 13, "unit": "weeks"}

The unit is days, weeks or months. With `"after": 13`, the last of those is the second 13 weeks.

### A renewal's last day
`buy_by` is the last day to buy a renewal: a date in the years 1 to 9999, or null. It may have passed,
and needn't come before the term. It's shown in a license's list of renewals and on each line of a
quote. If there's none, it's null, and the renewal can be bought at any time.

A renewal can be bought through the whole of that day, in UTC. After that, buying it gets 409
`offer_ended`, whether alone or in a booking's `renewal_ids`, and nothing is bought or booked. The
message has the lowest such renewal's id, and its date. That comes after `unknown_id` and before
`breaks_booking`. Once a renewal is bought its date doesn't matter, and buying it again is harmless.

If you bought in time and are entering it late, a producer passes `?is_correction=true` to
`POST /renewals/:id/purchase`, which records it whatever the date. A booking has no such correction.

### Drafts and bookings
A campaign's `status` is `draft` or `booked`. `POST` makes a draft, and `PUT` keeps the status. Only
airings and booked flights start clocks, or lock a cut so that its contents can't be changed. To
**release** a booked campaign is to make it a draft again.

A campaign may be booked though it isn't cleared. But if another campaign's booked flight would lose
a day that's now cleared, even with the `renewal_ids` bought, the reply is 409 `breaks_booking`, and
nothing is booked or bought. Its message has the lowest such campaign's id. A `PUT` of a booked
campaign is refused in the same way, and so is a change to a cut's or a scene's contents. Nothing else
is, so an airing, a release or a change to a license can still cost a booked campaign days.

Pass a quote's renewals with the booking. If you buy them first, they may give another campaign more
days, which the booking then can't take.

Once a booked flight has begun, deleting or releasing its campaign gets 409 `has_aired`. So does a
`PUT` that keeps no flight with the same cut, territory, medium and first day. Pass
`?is_correction=true` to say that it didn't run that way. A release leaves renewals bought.

### Changes that need a correction
These get 409, and save nothing. A producer may pass `?is_correction=true` to make the change anyway,
and a designer who tries that gets 403. A correction never lifts a campaign's own `breaks_booking`.

| Change | Code |
|-|-|
| Deleting an airing | `has_aired` |
| A license's `PUT` that takes off an asset which has aired, whatever its term | `has_aired` |
| Changing the contents of a cut or a scene that has aired | `has_aired` |
| Changing contents so that any booked flight, even of that cut, loses a day that's now cleared | `breaks_booking`, after any other refusal, with the lowest such campaign's id |
| Deleting a bought renewal, or a license that has one | `is_bought`, with the lowest such renewal's id |

A cut has aired if it has an airing or a booked flight that has begun, and so have the scenes and assets
in it, at any depth.

### `GET /cuts/:id/windows`
This says where and when a cut can be shown. In the query, `territory` and `medium` narrow the answer.
It supposes that the cut airs on the day `on`, and so starts any clock that hasn't started by then.

If you don't give `on`, it's today, unless today would start a clock. Then it's the cut's first
possible day: the earliest, today or later, on which the cut would be cleared in some market that
you ask about if it started that day. If there's no such day, it's today. One day serves for all the
markets, so ask about a market alone to find its own first day.

- `on` is the day that was supposed.
- `usable` groups the territories and media that have the same `windows`, with what `runs_out` first
  there. A window whose `to` is null has no end. Markets with no window are left out.
- `clocks` says when each first-use clock starts, and whether `by` an airing, a plan or supposition.
  A plan is a booked flight, and `campaign_id` is its campaign, the lowest id in a tie. Otherwise
  it's null.
- `ingredients` lists every asset, including those in scenes, with the ids of its licenses.

### `GET /campaigns/:id/check`
This says whether a campaign can run, and what it would cost to clear it. A draft's check supposes that
it alone is added to what's booked.

- `is_cleared` says whether every day of every flight is licensed, and `runs_out` names the license
  that runs out first.
- `breaks` has each unbroken run of `days` that a booked flight would lose if this draft were booked
  with nothing bought, in order of `campaign_id`, `flight` (its position, from 0) and day.
  `is_renewable` says whether buying every renewal on offer would save the whole run. For a booked
  campaign it's empty.
- `quote` has the cheapest `renewals` that clear every flight that renewals can clear and save every
  renewable break, and their `total`. `is_cleared_by_quote` says whether that clears all of the
  campaign's own flights.
- Each of the `flights` has its own `is_cleared` and `is_cleared_by_quote`, its `cleared` days, each
  ingredient's `gaps`, and what `runs_out` first. If it isn't cleared, `alternates` has the ad's
  other cuts that are.
- Each alternate is judged alone. Its `starts_clocks` lists the licenses whose clocks it would start or
  bring forward. That may cut other flights short, so check again after you swap it in.
- `clocks` is as above, and `assets` and `licenses` give the names for the flights' ids.

### Limits
A check, a booking, and a `PUT` of a campaign, a cut or a scene each have 30 s and 256 MiB. Past those,
a check gets 504 or 507, and a change gets 503 or 500 and saves nothing.

Their work grows with the booked cuts that are *at stake*: those that share a first-use clock which the
campaign or the change may move, and those whose contents change. Campaigns that have ended count. A
draft that begins after its clocks have started puts none at stake. On four cores, each of these sizes
took at most about half of the 30 s, and larger ones may fail:

- 100,000 cuts at stake, or 10 million ingredients among them.
- 600,000 booked flights of those cuts.
- 3 million pairs of a first-use license and a cut that uses it. That counts every cut, even a draft's,
  for each such license of the campaign's ads or of a cut at stake.
- 50 million licenses to go through, counting each ingredient's for each cut at stake, in each market
  where it's booked. Ingredients that have just the same licenses count as one. If nearly all of them
  are for other territories, it's 400 million.

A check also has limits of its own:

- It may get 507 past about 1.5 million gaps, as with 1,000 flights of 500 ingredients that have
  four gaps each. So may 1,000 uncleared flights that each have 1,000 alternates.
- The search for the cheapest renewals may give up, as when one renewal covers a dozen or more
  ingredients that each have dozens of their own. The quote then has `is_cheapest: false`. It still
  clears its flights, but may cost more than it need.

## What's proved, checked and tested
What's proved holds for every input, and `stet prove --thorough` checks it. What's only tested has been
tried on examples and on random studios, by `stet test --thorough --scripts`.

The proofs start from the ingredients, licenses, airings and flights that were found in the database.
Finding them is only tested, and so is most of the work of putting the answers in a reply. Nothing
proves that a request finishes: it may still fail or hit a limit.

### Proved
- A term covers exactly the days that it should, whether it's fixed, perpetual, or so many days,
  weeks or months from first use.
- A clock starts on the first airing, the first booked flight or the day that's asked about, whichever
  is earliest, and `by` says which. It names a campaign exactly when that campaign's flight started it.
- A cut's windows are exactly the days on which every ingredient is licensed for that territory and
  medium. Where markets are grouped, a group's windows and what runs out hold for each market in it,
  and no market that was asked about and has a window is left out.
- A cut's first possible day is the earliest, today or later, on which it could start in a market
  that's asked about. If there is one and you don't give `on`, you're shown a window. Passing the day
  that a reply names as `on` gives the same reply.
- An offer has ended exactly when its `buy_by` day is over in UTC. A purchase counts as late exactly
  when it includes an unbought renewal whose offer has ended, and the one with the lowest id is blamed.
- A bought renewal clears the same days whatever its `buy_by` is.
- A flight is cleared exactly when its cut is cleared on all of its days, and a campaign when all of
  its flights are. A flight's gaps are exactly each ingredient's unlicensed days, and a gap is
  renewable exactly when buying every renewal on offer would fill it.
- `runs_out` gives the earliest day on which an ingredient runs out, and exactly the licenses that stop
  allowing one then. It skips a lapse that began before the cut's first window, or that was made good
  by the day that's asked about. A cut that's cleared on the day that's asked about stays cleared
  through the day that's given, and isn't cleared on the next.
- A campaign's `runs_out` is the earliest that cuts a flight short, or else the earliest of all, and it
  names every license in a tie.
- Each line of a quote is a listed, unbought renewal that's still on offer, with its listed price and
  `buy_by`. It's for an ingredient of a flight or a break that renewals can clear. No renewal is in a
  quote twice, and its total is the sum of its lines.
- The renewals that a license offers for a quote cover every day that renewing it could still add.
- Within one cut and market, each break is a whole run of days that a booked flight loses, and no lost
  day is left out. A break is renewable exactly when buying every renewal on offer would save it. A
  change counts as harmful exactly when a flight loses a day, and the lowest such campaign is named.
- A change counts as dropping a booked flight that has begun exactly when it keeps no flight with the
  same cut, territory, medium and first day.
- A flight's alternates are exactly the other cuts of the same ad that are cleared for all of its days.
- If a cut was found to have aired or to have a begun flight, only a producer's correction replaces its
  contents, or those of a scene in it. The compiler checks that only src/timelines.stet edits contents.
- Unless it's a producer's correction, replacing contents only succeeds if the test for lost days then
  passes. Finding the flights for that test, and that it refuses when one loses a day, are only tested.
- A request to delete an airing only succeeds with a correction.
- No route changes a license, a renewal, an airing or a campaign without guarding against edits that are
  under way, unless its code says why it needn't. A correction of contents always guards. That the guard
  works is only tested, and nothing proves those reasons.

### Checked on every call
Buying a quote's renewals clears every flight that renewals can clear, and
every renewable break. If it didn't, the check would fail and give no quote. From that it's proved that
if every break is renewable, no booked flight loses a day once the quote is bought. That proof, and the
one about breaks, assume that the booked flights were counted in their clocks, which is only tested.

### Checked by the database at every commit
Whichever program writes to it, no scene or cut is empty, and no link that's written makes a scene
contain itself.

### Only tested
- The SQL finds the right rows. Those include the ingredients of nested scenes, the earliest airings and
  booked flights, the campaign that wins a tie, and whatever has aired or has a flight that has begun.
- The service knows which day is today, and so which flights have begun.
- Booking succeeds with a quote, or for a draft with no breaks.
- Drafts are left out of clocks and locks, and booked flights are counted.
- Every booked flight that a change may harm is found, and the answers for each cut and market are put
  together correctly. Counting ingredients with the same licenses as one changes no answer.
- A route refuses a change that takes a day or drops a begun flight, and then saves nothing. Two people
  at once can't take a booked flight's days by bookings or changes of contents.
- Without a correction, no purchase is erased and no edit takes an aired asset off its license.
- Each renewal's `buy_by` is compared with the right time, which is the database's when the transaction
  began. A late purchase or booking gets its 409 and saves nothing.
- Each calculation is given the right market, day and flights, and its answer is written in the reply.
  The proofs about a reply only cover whether flights and campaigns are cleared, a period's dates, that a
  quote adds up with no line twice, and what's said above of `on`.
- The first possible day is supposed exactly when today would start a clock.
- A quote has no line to spare, and is the cheapest unless it says otherwise.
- `clocks` and `starts_clocks` list the right licenses, and a market is in just one group.
- A change that's under way isn't saved once a new airing or flight has locked its cut, or an asset on
  its license. Nor does it take the days that a booked flight has just gained.
- Signing in works, and each route only lets in the roles that may call it.

One test enters a random studio through the routes, with every kind of term. It edits scenes, cuts,
licenses and campaigns, books and releases, buys renewals, adds airings and deletes things, and
compares the windows, checks and refusals with a model that goes one day at a time. Last, it buys what
it's quoted. Another books a draft with its quote, in a studio where that often breaks something.
Two more make random changes with no correction, and expect that none erases an airing or a purchase,
and that no change of contents takes a booked day.

test/largest.py checks 1,000 flights of a cut with 500 ingredients, which takes a few seconds. It
also checks and books a draft that would break 10,000 flights. test/grown.py has 3,000 booked cuts
share a clock, and books a cut that's licensed territory by territory. test/shapes.py checks, books and
edits in large studios that it draws. The scripts in slow/ are run by hand: long_replies.py has several
callers ask at once for replies of about 100 MB, and long_bookings.py makes changes that take seconds.
