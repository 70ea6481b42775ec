import ./clearance { cut_of }
import ./flights { flight_of }
import ./grants { License, Price, Renewal, days_from_first_use, fixed, license }
import ./terms { Term }

fn renewal(id: RenewalId, term: Term, price: Price) -> Renewal {
  Renewal { id, term, price, is_bought: false }
}

fn quoted(planned: [Flight]) -> (List<RenewalId>, Money) {
  found = quote(planned)
  expect found.is_cheapest
  (found.renewals.map(offer => offer.renewal_id), found.total)
}

test "a renewal that ingredients, cuts and flights share is counted once" {
  package = license(1, fixed(1, 10), [renewal(7, fixed(11, 20), 500.25)])
  (long, short) = (cut_of(1, [[copy package], [copy package]]), cut_of(2, [[package]]))
  expect quoted([flight_of(long, 1, 15), flight_of(long, 16, 20), flight_of(short, 1, 20)])
    == ([7], 500.25)
  expect quoted([flight_of(long, 1, 10)]) == ([], 0)
}

test "renewals are chained, unless a longer one is cheaper" {
  cut = cut_of(1, [
    [
      license(1, days_from_first_use(10), [
        renewal(1, days_from_first_use(10, after: 10), 100),
        renewal(2, days_from_first_use(10, after: 20), 100),
        renewal(3, days_from_first_use(10, after: 30), 100),
        renewal(4, days_from_first_use(30, after: 10), 250),
      ]),
    ],
  ])
  expect quoted([flight_of(cut, 0, 19)]) == ([1], 100)
  expect quoted([flight_of(cut, 0, 29)]) == ([1, 2], 200)
  expect quoted([flight_of(cut, 0, 30)]) == ([4], 250)
}

test "a renewal that's bought, or is for somewhere else, isn't quoted" {
  bought = Renewal { ..renewal(1, fixed(11, 20), 100), is_bought: true }
  here = license(1, fixed(1, 10), [bought, renewal(2, fixed(21, 30), 100)])
  abroad = License {
    ..license(2, fixed(1, 10), [renewal(3, fixed(11, 30), 1)]),
    territories: Set.of(["FR"]),
  }

  expect quoted([flight_of(cut_of(1, [[here, abroad]]), 1, 30)]) == ([2], 100)
}

test "nothing is quoted for a flight that renewals can't clear" {
  music = license(1, fixed(1, 10), [renewal(1, fixed(11, 20), 100), renewal(2, fixed(22, 30), 100)])
  cut = cut_of(1, [[music]])
  expect quoted([flight_of(cut, 1, 30)]) == ([], 0)
  expect quoted([flight_of(cut, 1, 30), flight_of(cut, 25, 30)]) == ([2], 100)
}
