# Notes

## Rules that must always hold
1. A cut is cleared for a day exactly when every ingredient, including those in reused scenes, is
   licensed for that territory and medium on that day.
2. A first-use clock starts with the earliest airing of any cut that uses the license, whatever
   order the airings were entered in.
3. The license that's named as running out first is the one that really stops the cut.
4. A renewal is counted once in a cost, however many flights, cuts or ingredients need it. I'm only
   quoted a renewal that's listed and that I haven't bought, and at its listed price.
5. If I buy the renewals that I'm quoted while they're on offer, the flights that they were quoted for
   are cleared. If nothing has changed since its check, a draft with no breaks can be booked, and so can
   one whose breaks are all renewable, with those renewals. Only README.md's limits can prevent that.
6. An alternate cut that I'm offered is cleared for the whole flight.
7. Only a producer changes licenses, renewals, airings or campaigns. Nothing that a designer does
   changes what a cut contains once it has aired or one of its booked flights has begun.
8. A scene or a cut has to list something, and a scene can't contain itself.
9. Without `on`, I'm shown a window if the cut could start today or later in a market that I ask
   about. The windows are exactly those that I get by passing the day that the reply names.
10. A booked flight never loses a cleared day because another campaign is booked or has its flights
    edited. Without a producer's correction, it never loses one to a change to a cut or a scene. Both
    hold even when two people act at once.
11. Saving, changing or deleting a draft changes no cut's windows and no other campaign's check.
12. Without a producer's correction, no renewal becomes bought after its last day. Once it's bought,
    it clears the same days whatever its `buy_by` is.
13. Without a producer's correction, no airing or purchase is erased, and no edit takes an asset that
    has aired off its license.

## Other rules

### Licenses and clocks
- It serves one studio, with one currency.
- An asset with no license is never cleared. Give the studio's own work a perpetual, worldwide one.
- Each of a license's renewals can be bought without the others. Deleting a license deletes them all.
- A term of months ends the day before the same date comes round. If that month is too short, its
  last day stands in, so a month from January 31 ends on February 27 in a common year.
- An airing is recorded whether or not it was cleared, but not for a day that hasn't yet begun
  anywhere on earth. A flight has begun once an airing could be recorded for its first day. Other
  dates have no time zone, and "today" is in UTC.
- A booked flight whose day has passed still starts clocks, even ahead of a later recorded airing,
  since nothing says whether it ran. If it didn't, correct the campaign that `clocks` names.
- Clocks and locks follow a correction. They go by a cut's or a scene's new contents, and a flight
  locks nothing once it's deleted, released or moved to a day that's still to come.

### Windows and checks
- Today "would start a clock" if, with today as `on`, any entry of `clocks` would be by supposition.
  That includes bringing forward one that a booked flight starts, and one whose license is for another
  market or whose only first-use term is an unbought renewal, even if its offer has ended.
- A license only "runs out" if no other takes over the next day. One that ran out before the day in
  question is still named, unless the ingredient has been licensed again since. One that ends before
  the cut's first window in that market is never named, though a flight's `gaps` still show it. An
  ingredient that was never licensed has a gap, but no license to blame.
- If the search for the cheapest renewals gives up, the quote still has no line that could be left out.
- An alternate may be of any length.

### Changes
- Campaigns that were saved before there were drafts are booked.
- For `breaks_booking`, a day counts as lost even if it has passed, or if it's lost to a clock that
  starts later.
- Booking a campaign that's already booked only buys the renewals, and can still get `offer_ended`.
- A campaign's or a license's `unknown_id` comes before its `has_aired`, and that comes before
  `breaks_booking`.
- A change that's under way is either saved first, or judged with what has happened meanwhile. So a
  change of contents has to keep the days that a producer has just given a booked flight, and a
  license's `PUT` has to keep an asset that has just aired.
- A cut with an airing or a flight, even a draft's, can't be deleted.

### Ids and sizes
- Scenes and cuts share one sequence of ids.
- An airing's or a flight's dates are in the years 1 to 9999. A period that reaches 9999-12-31 is
  reported as having no end.
- A name has at most 200 characters, a list of assets or scenes 500, and a campaign 1,000 flights. A
  price is from 0 to 1,000,000,000, with two decimal places. A cut lasts at most a day, and a
  first-use term's `length` and `after` are at most 100,000.
- A booking may list as many renewals as fit in 1 MiB, including ones that are already bought.
