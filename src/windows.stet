// Says where and when a cut can be shown.
import error
import json { Json }
import time { Date }
import server/db
import server/http
import server/verbs { Verbs }
import ./access { Member }
import ./api
import ./catalog
import ./rights/clearance { Cut }
import ./rights/days { Day }
import ./rights/markets { Medium, Territory }
import ./rights/survey
import ./views

pub fn add_routes(edit router: http.Router<Text>) {
  router.with(api.long_read, group => group.read("GET /cuts/:id/windows", show_windows))
}

// The answer supposes that the cut airs on `on`, which starts any clock that hasn't started by
// then. If it isn't given, `survey.day_to_suppose` chooses it.
data Question is http.Query {
  territory: Territory? = none,
  medium: Medium? = none,
  on: Date? = none,
}

fn Question.territories(self) -> List<Territory> {
  claim every one: Territory { result.has(one) == (@territory is none or @territory == one) }

  if @territory is some(one) { [one] } else { markets.all_territories() }
}

fn Question.media(self) -> List<Medium> {
  claim every one: Medium { result.has(one) == (@medium is none or @medium == one) }

  if @medium is some(one) { [one] } else { copy Medium.all }
}

data Ingredient is Json { asset_id: Int, asset: Text, license_ids: List<Int> }

data Usable {
  territories: List<Territory>,
  media: List<Medium>,
  windows: List<views.Period>,
  runs_out: views.RunsOut?,
}

Usable is Json { writes_null = true }

data Answer is Json {
  on: Date,
  usable: List<Usable>,
  clocks: List<views.FirstUse>,
  ingredients: List<Ingredient>,
}

fn show_windows(
  member: Member,
  request: http.Request,
  id: Int,
  question: Question,
) -> http.Response {
  cuts = db.snapshot(tx => catalog.load_cuts(edit tx, member, [id]))
  cut = error.found(cuts.get(id))
  today = time.date(Clock.now()).day_number()
  api.compute_reply(request, () => answer(cut, question, today))
}

fn answer(cut: Frozen<Cut>, question: Question, today: Day) -> Answer {
  claim if question.on is some(given) { result.on == given }

  // Nobody is told that a cut can't be shown, when it could still start.
  claim every day: Day {
    if question.on is none
        and day >= today
        and survey.can_start_on(cut, day, question.territories(), question.media()) {
      not result.usable.is_empty()
    }
  }

  (territories, media) = (question.territories(), question.media())
  on = question.on else Date.from_day_number(survey.day_to_suppose(cut, today, territories, media))
  (starts, names) = (on.day_number(), views.names_in([cut]))

  Answer {
    on,
    usable: survey.usable_regions(cut, starts, territories, media).map(region => Usable {
      territories: region.territories,
      media: region.media,
      windows: region.outlook.windows.map(views.period),
      runs_out: region.outlook.expiry.map(found => views.runs_out(found, names)),
    }),
    clocks: cut.licenses_with_clocks().map(license => views.first_use(license, starts)),
    ingredients: cut.ingredients.map(ingredient => Ingredient {
      asset_id: ingredient.id,
      asset: ingredient.name,
      license_ids: ingredient.licenses.map(license => license.id),
    }),
  }
}

pub proof fn named_day_gives_same_answer(cut: Frozen<Cut>, question: Question, today: Day) {
  claim if answer(cut, question, today) returns first
      and answer(cut, Question { ..question, on: first.on }, today) returns again {
    again == first
  }
}
