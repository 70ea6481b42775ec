# Notes

## Open questions about the spec
- Should deleting a license need a correction once one of its assets has aired? It doesn't, since only
  its `PUT` was asked for. But deleting it, and entering it again without that asset, gives the other
  assets a fresh clock.

## Rules that must always hold
1. A cut is cleared for a day only if every ingredient, including those in reused scenes, is
   licensed for that territory and medium on that day. If they all are, it is cleared.
2. A first-use clock starts with the earliest airing of any cut that uses the license, whatever
   order the airings were entered in.
3. The license that's named as running out first is the one that really stops the cut.
4. A renewal is counted once in a cost, however many flights, cuts or ingredients need it. I'm only
   quoted a renewal that's listed and that I haven't bought, and at its listed price.
5. If I buy the renewals that I'm quoted, the flights that they were quoted for are cleared.
6. An alternate cut that I'm offered is cleared for the whole flight.
7. Only a producer changes licenses, renewals, airings or campaigns. Nothing that a designer does
   changes what a cut contains once it has aired or one of its booked flights has begun.
8. A scene or a cut has to list something, and a scene can't contain itself.
9. The windows that I get without `on` are exactly those that I get by passing the day that the
   reply names.
10. If a cut could start today or on a later day, in a market that I ask about without `on`, I'm
    shown a window.
11. Booking a campaign, or editing a booked one's flights, never takes a cleared day from another
    booked campaign, even when two producers act at once.
12. Saving, changing or deleting a draft changes no cut's windows and no other campaign's check.
13. If every entry of `breaks` is renewable and nothing has changed since the check, booking with the
    quote's renewals succeeds, and the flights that the quote promised to clear are cleared.
14. Without a producer's correction, no renewal becomes bought after its last day.
15. A bought renewal clears the same days whatever its `buy_by` is.
16. Without a producer's correction, no airing or purchase is erased, and no edit takes an asset that
    has aired off its license.
17. Without a producer's correction, no change to a cut or a scene takes a cleared day from a booked
    flight, even when two people act at once.
18. A draft whose check shows no breaks can be booked, if nothing has changed since, within the limits
    that README.md gives.

## Other rules
- It serves one studio, with one currency. Everyone who's signed in may read everything, including
  prices.
- Any airing of any cut with one of a license's assets starts its clock, in any market, however long
  ago. That includes a market that the license doesn't cover, and a day before it was entered.
- A booked campaign starts clocks, as if it aired from each flight's first day. A draft only does in
  its own check. Campaigns that were saved before there were drafts are booked.
- A booked flight whose day has passed still counts, even ahead of a later recorded airing, since
  nothing says whether it ran. If it didn't, correct the campaign that `clocks` names.
- Once a booked flight has begun, deleting or releasing its campaign gets 409 `has_aired`, and so
  does a `PUT` that keeps no flight with its cut, territory, medium and first day. A producer may
  pass `?is_correction=true` to say that it didn't run that way.
- A booked flight can lose a day that has passed, and can lose one to a clock that starts later.
  Only booking, a booked campaign's `PUT` and a change to a cut's or a scene's contents get
  `breaks_booking`. A correction only lifts it for the last of those.
- If a producer gives a booked flight more days while a change of contents is under way, as by buying
  a renewal, that change is either saved first or has to keep those days too.
- Of a campaign's refusals, `unknown_id` comes first, then `has_aired` or `offer_ended`, then
  `breaks_booking`.
- Today "would start a clock" if, with today as `on`, any entry of `clocks` would be by supposition.
  That includes bringing forward a planned one, and one whose license is for another market or whose
  only first-use term is an unbought renewal, even if its offer has ended.
- A renewal is a further period of the same license, at a listed price, for the same assets,
  territories and media. Each can be bought without the others.
- A renewal's offer ends when its `buy_by` day does, in UTC, and never if it has none. Buying it then
  gets 409 `offer_ended`, unless it's already bought. That goes for booking a booked campaign again
  too. Only a lone purchase takes `?is_correction=true`.
- A check doesn't count on an unbought renewal whose offer has ended, or rules 5 and 13 would break.
  It isn't quoted, and does nothing for `is_renewable` or `is_cleared_by_quote`. That goes by the day
  of the check, so for those rules, an offer that has ended since then is a change.
- An alternate is another cut of the same ad, of any length.
- An asset with no license is never cleared. Give the studio's own work a perpetual, worldwide one.
- Changing a scene changes every cut that uses it. Once a cut has a recorded airing or a booked
  flight that has begun, changing its contents, or those of a scene in it at any depth, gets 409
  `has_aired`. A producer may pass `?is_correction=true` to say that the new list is what aired, and
  clocks then follow that list.
- If an airing is recorded or a begun flight is booked while a license's `PUT` is under way, the `PUT`
  is either saved first or judged with it. Its `unknown_id` comes before `has_aired`.
- A flight has begun once an airing could be recorded for its first day. If a producer's correction
  deletes it, releases it or moves it to a day that's still to come, it no longer locks anything.
- A cut with an airing or a flight, even a draft's, can't be deleted. Deleting a license deletes its
  renewals, so it takes a correction if one is bought.
- An airing is recorded whether or not it was cleared, but not for a day that hasn't yet begun
  anywhere on earth. Other dates have no time zone, and "today" is in UTC.
- A term of months ends the day before the same date comes round. If that month is too short, its
  last day stands in, so a month from January 31 ends on February 27 in a common year.
- A license only "runs out" if no other takes over the next day. One that ran out before the day in
  question is still named, unless the ingredient has been licensed again since. One that ends before
  the cut's first window in that market is never named, though a flight's `gaps` still show it.
- A campaign's `runs_out` is the earliest that cuts a flight short. If none does, it's the earliest
  of all. A flight with an ingredient that was never licensed has a gap, but no license to blame.
- Nothing is quoted for a flight, or a run in `breaks`, that would still have a gap with every
  renewal bought that's still on offer.
- If very many renewals overlap, the search for the cheapest may give up. The quote still clears its
  flights, with no line that could be left out, and has `is_cheapest: false`.
- Each alternate is judged alone. Its `starts_clocks` lists the licenses whose clocks it would start
  or bring forward, which may cut other flights short, so check again after swapping it in.
- An airing's or a flight's dates are in the years 1 to 9999. A period that reaches 9999-12-31 is
  reported as having no end.
- Scenes and cuts share one sequence of ids.
- A name has at most 200 characters, a list of assets or scenes 500, and a campaign 1,000 flights. A
  price is from 0 to 1,000,000,000, with two decimal places. A cut lasts at most a day, and a
  first-use term's `length` and `after` are at most 100,000.
- A booking may list as many renewals as fit in 1 MiB, including ones that are already bought.
