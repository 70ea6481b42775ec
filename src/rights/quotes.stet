// Prices the renewals that a campaign needs.
import ./cheapest { Need }
import ./days { Span }
import ./flights { Flight }
import ./grants { Buying, Money, Offer, RenewalId }

// Its fields can only be set here, so whatever quote a caller has keeps these claims.
pub type Quote {
  pub readonly renewals: List<Offer>,
  pub readonly total: Money,
  pub readonly is_cheapest: Bool,
}
  // A renewal is counted once, however much shares it.
  claim every later in 0..@renewals.size {
    every earlier in 0..later { @renewals[earlier].renewal_id != @renewals[later].renewal_id }
  }
  claim @total == @renewals.sum(offer => offer.price)

pub fn Quote.purchase(self) -> Buying {
  claim result is :only(ids) and every id: RenewalId {
    ids.has(id) == any offer in @renewals { offer.renewal_id == id }
  }

  :only(Frozen.of(Set.of(@renewals.map(offer => offer.renewal_id))))
}

// A license for one of the flight's ingredients lists the offer.
spec fn is_listed_for(offer: Offer, flight: Flight) -> Bool {
  opaque

  any ingredient in flight.cut.ingredients {
    any license in ingredient.licenses { license.lists(offer, flight.span.first) }
  }
}

// Returns the cheapest renewals that clear every flight that renewals can clear. Nothing is quoted
// for a flight that would still have a gap.
pub fn quote(planned: [Flight]) -> Quote {
  claim every flight in planned {
    if flight.is_cleared(:everything) { flight.is_cleared(result.purchase()) }
  }

  // Nobody is quoted a price that isn't listed, or a renewal that they've already bought.
  claim every offer in result.renewals {
    any flight in planned {
      flight.is_cleared(:everything) and is_listed_for(offer, flight)
    }
  }

  proposed = propose(planned.filter(flight => flight.is_cleared(:everything)))
  purchase = proposed.purchase()
  if planned.any(flight => not flight.is_cleared(purchase) and flight.is_cleared(:everything)) {
    panic("the quoted renewals leave a gap")
  }

  proposed
}

spec fn are_listed(on_sale: Map<RenewalId, Offer>, planned: [Flight]) -> Bool {
  every id, offer in on_sale {
    offer.renewal_id == id and any flight in planned { is_listed_for(offer, flight) }
  }
}

fn propose(renewable: [Flight]) -> Quote {
  claim every offer in result.renewals {
    any flight in renewable { is_listed_for(offer, flight) }
  }

  var needs = Set<Need>(), on_sale = Map<RenewalId, Offer>()
  for flight in renewable {
    invariant are_listed(on_sale, renewable)

    showing = flight.showing()
    for ingredient in flight.cut.ingredients {
      invariant are_listed(on_sale, renewable)

      gaps = ingredient.gaps(showing, flight.span)
      if gaps.is_empty() { continue }

      offers = ingredient.licenses.flat_map(license => license.offers(showing))
      prove every offer in offers { is_listed_for(offer, flight) }

      for gap in gaps { needs.extend(needs_of(gap, offers)) }
      for offer in take offers {
        invariant are_listed(on_sale, renewable)

        on_sale[offer.renewal_id] = offer
      }
    }
  }

  prices = Map.of(on_sale.values(), offer => (offer.renewal_id, offer.price.units))
  choice = cheapest.choose(needs.keys(), prices)
  renewals = choice.options.keys().sorted().map(id => {
    Offer { ..on_sale.get(id) else panic("only an offer is chosen"), renewal_id: id }
  })

  Quote { total: renewals.sum(offer => offer.price), renewals, is_cheapest: choice.is_cheapest }
}

// The first day that some renewals leave uncovered is either the gap's first, or the day after one
// of them ends. So to cover the gap, it's enough to cover each of those days.
fn needs_of(gap: Span, offers: [Offer]) -> List<Need> {
  var critical_days = Set<Int>.of([gap.first])
  for offer in offers {
    if gap.has(offer.span.last + 1) { critical_days.add(offer.span.last + 1) }
  }

  critical_days.map(day => offers.filter_map(offer => if offer.span.has(day) {
    offer.renewal_id
  } else {
    none
  }))
}
