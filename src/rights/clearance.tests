import ./days { all_time, span }
import ./grants { days_from_first_use, fixed, license, showing }

// Each list has the licenses of one ingredient, whose id is its position.
pub fn cut_of(id: Int, licenses: [List<License>]) -> Cut {
  var ingredients = List<Frozen<Ingredient>>()
  for at, own in licenses {
    ingredients.push(Frozen.of(Ingredient {
      id: at,
      name: "{at}",
      licenses: own.map(each => Frozen.of(each)),
    }))
  }

  Cut { id, ad_id: 1, name: "{id}", seconds: 30, ingredients }
}

test "a cut's windows are the days that all of its ingredients share" {
  music = [license(1, fixed(1, 10)), license(2, fixed(11, 20)), license(3, fixed(30, 40))]
  cut = cut_of(1, [copy music, [license(4, fixed(5, 35))]])
  expect cut.windows(showing(0), all_time) == [span(5, 20), span(30, 35)]
  expect cut.is_cleared(showing(0), span(5, 20))
  expect not cut.is_cleared(showing(0), each(span(4, 20), span(5, 21), span(20, 30)))
}

test "one ingredient with no license stops the cut" {
  expect cut_of(1, [[license(1, fixed(1, 10))], []]).windows(showing(0), all_time).is_empty()
}

test "a first-use window moves with the first showing" {
  cut = cut_of(1, [[license(1, days_from_first_use(10))], [license(2, fixed(0, 25))]])
  expect cut.windows(showing(0), all_time) == [span(0, 9)]
  expect cut.windows(showing(20), all_time) == [span(20, 25)]
}
