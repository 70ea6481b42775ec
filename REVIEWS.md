# Reviews

## 2027-01-08, at f4fefc8
I found one bug, which takes a very large input. I saw no wrong window, quote or refusal, and no lost
data.

### Bug: a draft whose check is clean can't be booked, and gets a 500 every time
**Input.**
1. Enter 500 assets, and one cut that lists them all.
2. For each of the 250 territories, enter one license for all 500 assets in that territory, in all
   seven media, for six months from first use.
3. Book the cut in all 1,750 markets from 2090-02-01 to 2090-02-28, as campaigns of 1,000 and 750
   flights.
4. Draft one flight of it, on US tv from 2090-01-01 to 2090-01-10. Its check takes 7 s, and has
   `is_cleared: true`, no `breaks` and an empty quote.
5. Send `{}` to `POST /campaigns/:id/booking` for the draft.

**The right answer** is 204. Rule 13 in NOTES.md says that this booking succeeds, the input is within
every stated limit, and README.md gives no limit for a booking.

**What it did.** On each of three tries, tmp/main took 3.5 s and replied 500, "this needs more CPU
time than a request's limit of 3000 ms". The campaign stayed a draft, and with one flight it can't be
split. A `PUT` that moves a booked campaign's only flight from 2090-02-01 to 2090-01-31 gets the same.

On four cores, the booking succeeded with 300 assets (3.2 s), with 100 territories (1 s), and with one
worldwide license (0.2 s). Under `stet run`, which is slower, it failed with 200 assets.

### For the owner to decide
I saw each of these. They look deliberate, or nothing rules them out, but they could hurt a user.

1. **A designer can take all of a booked campaign's days.** A song has six months from first use, and
   is booked from September to December. A designer adds it to another cut that's booked for the
   January before, and gets 204. The autumn campaign now has no cleared day, and only its next check
   says so. An airing or a release can do the same. Should these warn, or be refused?
2. **A bought renewal can be deleted like any other.** That gets 204 with no correction, erases the
   purchase, and cost a booked campaign three months. Deleting a renewal and entering it again is the
   only way to change its `buy_by`, so a producer may delete one that a colleague has just bought.
3. **Clocks can start sooner than a contract may mean.** A radio airing in JP starts a US-only license.
   A first-use license that's entered today for a song that aired in 2020 is already over. A past booked
   flight counts ahead of a later recorded airing. Each could lead to buying a renewal needlessly.
4. **Buying a quote before booking can get the booking refused.** That song is booked from 2090-09-01
   to 2091-08-31, and a May draft is quoted 1200 for its second six months. Buy that by itself, and
   booking the draft gets 409 `breaks_booking`, with the money spent. README.md warns of this.
5. **A check doesn't say that an offer has ended.** The gap just has `is_renewable: false` and the
   quote is 0, as if no renewal had been listed, though asking the licensor might still save it.
6. **An alternate may not be bookable.** Swapping one in got 409 `breaks_booking`. The only hint was
   its `starts_clocks`.
7. **`runs_out` can name a license that ended long ago.** With licenses for 2020 and for 2030, and
   `on=2029-06-01`, it gives 2020-12-31, and not the end of the window that's to come.
8. **A month from January 31 ends on February 27** in a common year. A licensor may count the 28th.
9. **A quote can cost too much in a smaller case than README.md's example.** Twelve ingredients with 33
   renewals each and a package were quoted 10,754 where 10,744 would do. With twenty, it was 18,085 for
   17,923. Both had `is_cheapest: false`.
10. **A check has more than README.md's two limits.** 1,000 flights with one gap each got 507 when the
    ad had 1,000 cleared alternates with 30 unstarted clocks. With 300 alternates it worked. And with
    500 ingredients that have 59 monthly renewals each, listing one package took a check from 0.2 s to
    21 s, of the 30 s that it's allowed.

I didn't try the last closing note's warning that an older build ignores `buy_by`. It isn't in
README.md, so whoever deploys may not see it.

### What I tried that held
- 220 random studios against a day-by-day model of my own, which tries every set of renewals. That's
  1,100 checks and bookings, and about as many edits, with offers ending yesterday, today and tomorrow.
  The database's time zone was still on the day before UTC's. I didn't cross midnight itself.
- Odd dates, prices, terms, names and query strings, the calendar's ends, and repeated or unknown fields.
- The producers' and admins' routes as a designer and as a stranger, and reused idempotency keys.
- 60 rounds each of callers at once: bookings that conflict, two that only do harm together, a late
  booking against a correction, and two scenes that list each other.
- Circular scenes and an empty cut written straight to the database, which refused them.
- Killing the server during bookings. After a restart, each was saved with its purchase or not at all.
- A studio of 3,000 cuts and 12,000 booked flights that share an end card, with eight bookings at once.

### What's called proved
README.md now states three things that it left out. The proofs about breaks assume that the SQL has
counted the booked flights in their clocks. The proof of what runs out first skips a lapse that was
made good before the day in question. And the day by which a flight has begun is only tested.
