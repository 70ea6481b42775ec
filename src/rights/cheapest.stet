// Picks the cheapest options that meet a list of needs. One option may meet many, so this is the
// weighted set cover problem, which has no fast method in general. It's searched by branch and
// bound, which settles ordinary cases at once and gives up on proving hard ones the cheapest.
import graph

pub type Option = Int

// Any one of these options meets it.
pub type Need = List<Option>

pub data Choice { options: Set<Option>, is_cheapest: Bool }

// How many times a search may look at an option once it has an answer, which takes under a second.
const usual_effort = 20_000_000

pub fn choose(needs: [Need], prices: Map<Option, Int>, effort: Int = usual_effort) -> Choice {
  require needs.all(need => not need.is_empty())

  var choice = Choice { options: Set(), is_cheapest: true }, effort_left = effort
  for group in independent_groups(needs) {
    var search = Search { needs: group, prices, effort_left }
    search.explore(0)

    best = search.best else panic("a search doesn't stop before it has an answer")
    choice.options.add_all(search.without_spares(best.options))
    if search.was_cut_short { choice.is_cheapest = false }
    effort_left = search.effort_left
  }

  choice
}

// Needs in different groups share no option. Small groups come first, so that a hard one can't use
// up their effort, and so do a group's short needs, which makes `least_to_meet` tighter.
fn independent_groups(needs: [Need]) -> List<List<Need>> {
  shortest_first = needs.sorted_by(need => need.size)
  var linked = graph.UnionFind.new(), first_need = Map<Option, Size>()
  for at, need in shortest_first {
    for option in need { _ = linked.union(at, first_need.get_or_insert(option, at)) }
  }

  var groups = Map<Size, List<Need>>()
  for at, need in shortest_first { groups.get_or_insert(linked.find(at), []).push(need) }
  groups.values().sorted_by(group => group.size)
}

data Answer { options: Set<Option>, cost: Int }

type Search {
  needs: [Need],
  prices: read Map<Option, Int>,
  effort_left: Int,
  picked: Set<Option> = Set(),
  ruled_out: Set<Option> = Set(),  // Every answer with one of these has been tried already.
  best: Answer? = none,
  was_cut_short: Bool = false,
}

fn Search.price(self, option: Option) -> Int {
  @prices.get(option) else panic("an option has a price")
}

// A later pick may meet every need that an earlier one did. The dearest spares are dropped first.
fn Search.without_spares(self, options: Set<Option>) -> Set<Option> {
  var kept = options
  for option in options.keys().sorted_by(each => -@price(each)) {
    kept.swap_remove(option)
    if not @needs.all(need => need.any(other => kept.has(other))) { kept.add(option) }
  }

  kept
}

// Tries each way to add to the options that are picked, which cost `spent`.
fn Search.explore(edit self, spent: Int) {
  if @best is not none {
    if @effort_left <= 0 {
      @was_cut_short = true
      return
    }

    @effort_left -= @needs.sum(need => need.size)
  }

  tried = @next_options(spent) else return
  if tried.is_empty() { @best = Answer { options: @picked, cost: spent } }
  for option in tried {
    @picked.add(option)

    // allow(may-not-terminate): each level meets another need, and picks an option not yet picked.
    @explore(spent + @price(option))
    @picked.swap_remove(option)
    @ruled_out.add(option)
  }

  for option in tried { @ruled_out.swap_remove(option) }
}

// Returns the options for the need that has the fewest left, with the best value first. It's empty
// if every need is met, and none if this branch can't beat the best answer.
fn Search.next_options(self, spent: Int) -> List<Option>? {
  unmet = @needs.filter_map(need => {
    if need.any(option => @picked.has(option)) { return none }
    need.filter(option => not @ruled_out.has(option))
  })

  if @best is some(best) and spent + @least_to_meet(unmet) >= best.cost { return none }

  // No need is left without options, since only the shortest one's are ever ruled out.
  shortest = unmet.min_by(need => need.size) else return []
  var needs_met = Map<Option, Int>()
  for need in unmet {
    for option in need { needs_met.increment(option) }
  }

  shortest.sorted_by(
    option => @price(option) / (needs_met.get(option) else panic("it was counted"))
  )
}

// Each need pays all that it can toward its options, without any option being paid more than its
// price. Any answer has to cost at least the total.
fn Search.least_to_meet(self, needs: [Need]) -> Int {
  var unpaid = Map<Option, Int>(), total = 0
  for need in needs {
    share = need.map(option => unpaid.get(option) else @price(option)).min()
      else panic("a need has an option")
    for option in need { unpaid.get_or_insert(option, @price(option)) -= share }
    total += share
  }

  total
}
