# Notes

## Open questions about the spec
- **Which airings start a first-use clock?** The spec says "the earliest airing of any cut". That's
  read as any cut, of any ad, that contains one of the license's assets. It counts even if it was
  in a territory or a medium that the license doesn't cover, or before the license was entered. A
  cut that has none of those assets starts nothing.
- **Does a plan start a clock?** It's taken to. Every saved campaign counts as airing from each
  flight's first day, or two campaigns could each be cleared on the same six months. So delete a
  campaign that's called off, and record the airings of one that ran before you delete it.
- **What is a renewal?** It's taken to be a further period of the same license, at a listed price,
  for the same assets, territories and media. Each can be bought without the others.
- **What is an alternate?** It's taken to be another cut of the same ad, of any length.
- **Who uses it?** One studio, with one currency. Everyone who's signed in may read everything,
  including prices.

## Rules that must always hold
1. A cut is cleared for a day only if every ingredient, including those in reused scenes, is
   licensed for that territory and medium on that day. If they all are, it is cleared.
2. A first-use clock starts with the earliest airing of any cut that uses the license, whatever
   order the airings were entered in.
3. The license that's named as running out first is the one that really stops the cut.
4. A renewal is counted once in a cost, however many flights, cuts or ingredients need it.
5. If I buy the renewals that I'm quoted, the flights that they were quoted for are cleared.
6. An alternate cut that I'm offered is cleared for the whole flight.
7. Only a producer changes licenses, renewals, airings or campaigns, or what an aired cut contains.
