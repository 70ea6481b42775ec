# Reviews

## 2027-01-08, at f4fefc8
I found one bug, which takes a very large input. I saw no wrong window, quote or refusal, and no lost
data.

### Bug: a draft whose check is clean can't be booked, and gets a 500 every time
**Input.**
1. Enter 500 assets, and one cut that lists them all.
2. For each of the 250 territories, enter one license for all 500 assets in that territory, in all
   seven media, for six months from first use.
3. Book the cut in all 1,750 markets from 2090-02-01 to 2090-02-28, as campaigns of 1,000 and 750
   flights.
4. Draft one flight of it, on US tv from 2090-01-01 to 2090-01-10. Its check takes 7 s, and has
   `is_cleared: true`, no `breaks` and an empty quote.
5. Send `{}` to `POST /campaigns/:id/booking` for the draft.

**The right answer** is 204. Rule 13 in NOTES.md says that this booking succeeds, the input is within
every stated limit, and README.md gives no limit for a booking.

**What it did.** On each of three tries, tmp/main took 3.5 s and replied 500, "this needs more CPU
time than a request's limit of 3000 ms". The campaign stayed a draft, and with one flight it can't be
split. A `PUT` that moves a booked campaign's only flight from 2090-02-01 to 2090-01-31 gets the same.

On four cores, the booking succeeded with 300 assets (3.2 s), with 100 territories (1 s), and with one
worldwide license (0.2 s). Under `stet run`, which is slower, it failed with 200 assets.

### For the owner to decide
I saw each of these. They look deliberate, or nothing rules them out, but they could hurt a user.

1. **A designer can take all of a booked campaign's days.** A song has six months from first use, and
   is booked from September to December. A designer adds it to another cut that's booked for the
   January before, and gets 204. The autumn campaign now has no cleared day, and only its next check
   says so. An airing or a release can do the same. Should these warn, or be refused?
2. **A bought renewal can be deleted like any other.** That gets 204 with no correction, erases the
   purchase, and cost a booked campaign three months. Deleting a renewal and entering it again is the
   only way to change its `buy_by`, so a producer may delete one that a colleague has just bought.
3. **Clocks can start sooner than a contract may mean.** A radio airing in JP starts a US-only license.
   A first-use license that's entered today for a song that aired in 2020 is already over. A past booked
   flight counts ahead of a later recorded airing. Each could lead to buying a renewal needlessly.
4. **Buying a quote before booking can get the booking refused.** That song is booked from 2090-09-01
   to 2091-08-31, and a May draft is quoted 1200 for its second six months. Buy that by itself, and
   booking the draft gets 409 `breaks_booking`, with the money spent. README.md warns of this.
5. **A check doesn't say that an offer has ended.** The gap just has `is_renewable: false` and the
   quote is 0, as if no renewal had been listed, though asking the licensor might still save it.
6. **An alternate may not be bookable.** Swapping one in got 409 `breaks_booking`. The only hint was
   its `starts_clocks`.
7. **`runs_out` can name a license that ended long ago.** With licenses for 2020 and for 2030, and
   `on=2029-06-01`, it gives 2020-12-31, and not the end of the window that's to come.
8. **A month from January 31 ends on February 27** in a common year. A licensor may count the 28th.
9. **A quote can cost too much in a smaller case than README.md's example.** Twelve ingredients with 33
   renewals each and a package were quoted 10,754 where 10,744 would do. With twenty, it was 18,085 for
   17,923. Both had `is_cheapest: false`.
10. **A check has more than README.md's two limits.** 1,000 flights with one gap each got 507 when the
    ad had 1,000 cleared alternates with 30 unstarted clocks. With 300 alternates it worked. And with
    500 ingredients that have 59 monthly renewals each, listing one package took a check from 0.2 s to
    21 s, of the 30 s that it's allowed.

I didn't try the last closing note's warning that an older build ignores `buy_by`. It isn't in
README.md, so whoever deploys may not see it.

### What I tried that held
- 220 random studios against a day-by-day model of my own, which tries every set of renewals. That's
  1,100 checks and bookings, and about as many edits, with offers ending yesterday, today and tomorrow.
  The database's time zone was still on the day before UTC's. I didn't cross midnight itself.
- Odd dates, prices, terms, names and query strings, the calendar's ends, and repeated or unknown fields.
- The producers' and admins' routes as a designer and as a stranger, and reused idempotency keys.
- 60 rounds each of callers at once: bookings that conflict, two that only do harm together, a late
  booking against a correction, and two scenes that list each other.
- Circular scenes and an empty cut written straight to the database, which refused them.
- Killing the server during bookings. After a restart, each was saved with its purchase or not at all.
- A studio of 3,000 cuts and 12,000 booked flights that share an end card, with eight bookings at once.

### What's called proved
README.md now states three things that it left out. The proofs about breaks assume that the SQL has
counted the booked flights in their clocks. The proof of what runs out first skips a lapse that was
made good before the day in question. And the day by which a flight has begun is only tested.

## 2027-01-08, a second review, at b54abcc
I looked where the first review didn't, and found one more bug. I saw no wrong window or quote, and no
lost data. Times are for tmp/main on four cores.

### Bug: a one-flight draft's check gets a 500 once many booked cuts share a clock with it
**Input.**
1. Enter 40 assets, and one scene that lists them all.
2. For each of the seven media, enter one license for all 40 assets, for six months from first use,
   in every territory but RU and KP. That has to be a list of 248 codes.
3. Enter 500 cuts, ten to an ad, that each list the scene. Book a campaign that flies each of them on
   US tv from 2090-02-01 to 2090-02-28.
4. Draft one flight of the first cut, on US tv from 2090-03-01 to 2090-03-10, and ask for its check.

**The right answer** is 200, with `is_cleared: true`, no `breaks` and an empty quote. The licenses
run from February to July, and the draft moves no clock. With no gaps and no renewals, it's nowhere
near either of README.md's two limits on a check.

**What it did.** On each of four tries it replied 500 in under 0.4 s: "this needs more CPU time than a
request's limit of 250 ms: ask for less at a time". One flight is the least that can be asked for.
Booking the draft gets 204, and its check then works, so a producer has to book it to see its check.
A January draft's check got 200, and so did the March one's with 250 cuts.

A studio can also grow into this, since campaigns that ended long ago count. I gave each cut 20 clips
from a library with five yearly licenses for those territories, and an end card with a first-use
jingle. With 1,250 cuts booked for February 2024, a new ad's one-flight draft for March 2027 was
checked. With 1,500 it got the 500, five times out of five. With `worldwide` licenses, 3,000 worked.

### For the owner to decide
I saw each of these. They look deliberate, or nothing rules them out, but they could hurt a user.

1. **A clock that has run out can be reset with no correction.** A six-month license for two assets
   ended on 2025-06-30. Deleting its only airing got 204, and it then gave six months from today. So
   did taking the aired asset off the license, for the other asset. Dropping a begun flight or editing
   an aired cut needs `is_correction`. Should these?
2. **A designer can change whether a booked campaign is cleared, with no warning.** Adding an
   unlicensed asset to a cut that's booked from tomorrow got 204. And a `PUT` that leaves out
   `scene_ids` drops the cut's scenes, which made a campaign with a real gap show as cleared.
3. **A flight that has run can be cut to one day with no correction.** A booked flight for all of 2026
   had six unlicensed months and a quote of 1200. After that `PUT` it was cleared, with a quote of 0.
4. **Widening a license widens its bought renewals too.** Adding JP to a US license cleared JP for the
   six months of a renewal that had been bought when it was for the US alone.
5. **An older build runs on today's database, and ignores the newer rules.** That of c7dcc1d bought a
   renewal after its `buy_by` with no correction, both when left running and when started afresh. That
   of 322480f counted a draft as booked. README.md doesn't warn of either.
6. **Accounts can't be listed, removed or given another role.** Replacing a token is the only way to
   shut someone out. A second admin's token was replaced, and so was `ADMIN_TOKEN`, but another admin
   account that they'd added still worked, and no route shows that it exists.
7. **On a new database, JIT costs far more than README.md's 0.15 s.** Forty one-flight drafts that share
   a song, all booked at once, took 27 s. In two runs of three, six or eight got 503, and succeeded when
   retried. With JIT off, or after `analyze`, all forty were booked in half a second.

### What I tried that held
- 58 quotes against the exact cheapest, with overlapping monthly, quarterly and yearly renewals, up to
  236 to a license, and with packages priced on either side of their parts.
- Two copies on one database: a replaced token, one idempotency key from eight callers at once, and 100
  rounds of deleting a cut and a license while others aired, drafted, renewed, booked and checked them.
- Dropping the database's connections at random during 150 bookings and 150 new renewals. Each booking
  was saved with its purchase or not at all, and each renewal, retried under its key, was saved once.
- Upgrading a database from before drafts and `buy_by`. Its campaign was booked, and its date null.
- Scenes 3,000 deep with 60 more levels that branch and rejoin, a cycle and a lock through all of
  those, and a cut with 5,000 ingredients.
- Paging, bad cursors, saving what a `GET` returned, and a scene's id in a cut's place and the reverse.

I didn't cross midnight either.
