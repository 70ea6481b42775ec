import random
import ./days { all_time }
import ./grants { License, Renewal, booked_from, days_from_first_use, license, showing }

// Two draws differ only in their clocks, their cuts' ingredients and what's bought.
fn random_cuts(edit rng: random.Rng, is_bought: Bool) -> Map<Int, Frozen<Cut>> {
  licenses = List.filled_by(3, id => {
    renewal = Renewal { id, term: days_from_first_use(2, after: 6), price: 1, is_bought }
    held = license(id, days_from_first_use(5, after: id), [renewal])
    Frozen.of(License { ..held, first_booked: booked_from(rng.below(5) / 4) })
  })

  held: List<List<Int>> = [[0], [0], [1], [0, 1], [0, 1], [2], [1, 2], []]
  ingredients = List.filled_by(held.size, id => {
    Frozen.of(Ingredient { id, name: "{id}", licenses: held[id].map(at => licenses[at]) })
  })

  Map.of([0, 1, 2], id => {
    listed = ingredients.filter(each => each.id == id or rng.below(4) == 0)
    (id, Frozen.of(Cut { id, ad_id: 1, name: "{id}", seconds: 30, ingredients: listed }))
  })
}

fn windows(cut: Cut) -> List<days.Span> { cut.windows(showing(days.last_day), all_time) }

test "each cut that loses a day counts as changed, with the windows that it had and has" (
  seed: u64,
) {
  var rng = random.new(seed)
  before = random_cuts(edit rng, is_bought: false)
  after = random_cuts(edit rng, is_bought: each(false, true))
  found = changed_cuts(before, after)
  for id, was in before {
    now = after.get(id) else panic("both have the same cuts")
    if found.first_where(cut => cut.after.id == id) is some(cut) {
      expect windows(cut.before) == windows(was) and windows(cut.after) == windows(now)
    } else {
      expect windows(was).all(span => span.is_within(windows(now)))
    }
  }

  expect changed_cuts(before, before).is_empty()
}
