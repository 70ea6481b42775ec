# Notes

## Open questions about the spec
- **Which airings start a first-use clock?** The spec says "the earliest airing of any cut". That's
  read as any cut, of any ad, that contains one of the license's assets. It counts even if it was
  in a territory or a medium that the license doesn't cover, or before the license was entered. A
  cut that has none of those assets starts nothing.
- **Does a plan start a clock?** It's taken to. Every saved campaign counts as airing from each
  flight's first day, or two campaigns could each be cleared on the same six months. So delete a
  campaign that's called off, and record the airings of one that ran before you delete it. A
  plan that slipped still counts, even ahead of a later recorded airing. The alternative is to count
  only the plans that are still to come.
- **Should a flight that has begun lock its cut?** Only a recorded airing does. Until one is
  entered, a designer may take a song out of a cut that ran, which resets the song's clock and can
  clear another campaign. The alternative is to need a producer's correction from the first day on.
- **When is an unaired cut supposed to start?** On `on`, or else today, even if it isn't cleared
  then. So six months of music from first use, with a voice that's licensed from next year, shows no
  window unless you pass a later `on`. The alternative is to suppose the first day that it could air.
- **How large can a check be?** It lists each gap of each ingredient of each flight, and gets 507
  past about 1.5 million, as with 1,000 flights of 500 ingredients that have four gaps each. The
  alternative is to page the flights, or list a gap once with all its assets, which changes the reply.
- **Is a quote that may not be the cheapest good enough?** The search can give up when a package
  ties together 15 or more ingredients that each have dozens of renewals. The quote says so, and in
  trials was up to 6% dearer than it need be. The alternative is a longer or more elaborate search.
- **What is a renewal?** It's taken to be a further period of the same license, at a listed price,
  for the same assets, territories and media. Each can be bought without the others.
- **What is an alternate?** It's taken to be another cut of the same ad, of any length.
- **Who uses it?** One studio, with one currency. Everyone who's signed in may read everything,
  including prices.

## Rules that must always hold
1. A cut is cleared for a day only if every ingredient, including those in reused scenes, is
   licensed for that territory and medium on that day. If they all are, it is cleared.
2. A first-use clock starts with the earliest airing of any cut that uses the license, whatever
   order the airings were entered in.
3. The license that's named as running out first is the one that really stops the cut.
4. A renewal is counted once in a cost, however many flights, cuts or ingredients need it. I'm only
   quoted a renewal that's listed and that I haven't bought, and at its listed price.
5. If I buy the renewals that I'm quoted, the flights that they were quoted for are cleared.
6. An alternate cut that I'm offered is cleared for the whole flight.
7. Only a producer changes licenses, renewals, airings or campaigns, or what an aired cut contains.
8. A scene or a cut has to list something, and a scene can't contain itself.

## Other rules
- An asset with no license is never cleared. Give the studio's own work a perpetual, worldwide one.
- Changing a scene changes every cut that uses it. Once a cut has a recorded airing, changing its
  contents, or those of a scene in it, gets 409 `has_aired`. A producer may pass
  `?is_correction=true` to say that the new list is what aired, and clocks then follow that list.
- A cut with an airing or a flight can't be deleted. Deleting a license deletes its renewals.
- An airing is recorded whether or not it was cleared, but not for a day that hasn't yet begun
  anywhere on earth. Other dates have no time zone, and "today" is in UTC.
- A term of months ends the day before the same date comes round. If that month is too short, its
  last day stands in, so a month from January 31 ends on February 27 in a common year.
- A license only "runs out" if no other takes over the next day. One that ran out before the day in
  question is still named, unless the ingredient has been licensed again since. One that ends before
  the cut's first window in that market is never named, though a flight's `gaps` still show it.
- A campaign's `runs_out` is the earliest that cuts a flight short. If none does, it's the earliest
  of all. A flight with an ingredient that was never licensed has a gap, but no license to blame.
- Nothing is quoted for a flight that would still have a gap with every renewal bought.
- If very many renewals overlap, the search for the cheapest may give up. The quote still clears its
  flights, with no line that could be left out, and has `is_cheapest: false`.
- Each alternate is judged alone. Its `starts_clocks` lists the licenses whose clocks it would start
  or bring forward, which may cut other flights short, so check again after swapping it in.
- An airing's or a flight's dates are in the years 1 to 9999. A period that reaches 9999-12-31 is
  reported as having no end.
- Scenes and cuts share one sequence of ids.
- A name has at most 200 characters, a list of ids 500, and a campaign 1,000 flights. A price is from
  0 to 1,000,000,000, with two decimal places. A cut lasts at most a day, and a first-use term's
  `length` and `after` are at most 100,000.
