// Narrows down what's at stake in a change. Thousands of cuts may share an ingredient, so its
// licenses are only gone through once.
import ./clearance { Cut, Ingredient }
import ./days { Day }
import ./grants { LicenseId }

// Returns the licenses whose clocks could move if a use of this ingredient on that day were added
// or dropped.
pub fn movable_clocks(ingredient: Ingredient, day: Day) -> List<LicenseId> {
  movable =
    ingredient.licenses.filter(license => license.has_clock() and license.first_use(day) == day)
  movable.map(license => license.id)
}

// A cut before and after a change. Each keeps just one ingredient of each kind, since the others
// are licensed on the same days and have the same renewals.
pub data BeforeAndAfter { before: Frozen<Cut>, after: Frozen<Cut> }

// Returns the cuts that may have lost a day, since they have an ingredient of a kind that they
// didn't. The change may move clocks, replace ingredients and buy renewals, but not edit a license.
pub fn changed_cuts(
  before: Map<Int, Frozen<Cut>>,
  after: Map<Int, Frozen<Cut>>,
) -> List<BeforeAndAfter> {
  var numbers = Map<Kind, Int>()
  old_kinds = kinds_in(before, edit numbers)
  new_kinds = kinds_in(after, edit numbers)
  after.filter_map((id, now) => {
    was = before.get(id) else panic("both have the same cuts")
    (had, has) = (by_kind(was, old_kinds), by_kind(now, new_kinds))
    if has.all((kind, _) => had.has(kind)) { return none }
    BeforeAndAfter {
      before: Frozen.of(Cut { ..was.value, ingredients: had.values() }),
      after: Frozen.of(Cut { ..now.value, ingredients: has.values() }),
    }
  })
}

// An ingredient's licenses, and the days on which their clocks start.
type Kind = List<(LicenseId, Day)>

// Returns the number of each ingredient's kind, by the ingredient's id.
fn kinds_in(cuts: Map<Int, Frozen<Cut>>, edit numbers: Map<Kind, Int>) -> Map<Int, Int> {
  var kinds = Map<Int, Int>()
  for _, cut in cuts {
    for ingredient in cut.ingredients {
      if kinds.has(ingredient.id) { continue }
      kind = ingredient.licenses.map(license => (license.id, license.first_use(days.last_day)))
      kinds[ingredient.id] = numbers.get_or_insert(kind, numbers.size)
    }
  }

  kinds
}

fn by_kind(cut: Cut, kinds: Map<Int, Int>) -> Map<Int, Frozen<Ingredient>> {
  Map.of(cut.ingredients, each => (kinds.get(each.id) else panic("it was numbered"), each))
}
