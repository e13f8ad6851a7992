// Answers whether one more attempt would fill more places than are filled now.

import ./catalog { Catalog }
import ./flow { Network, network_of }
import ./placement { Placement }

pub type Forecast {
  network: Network,
  filled: Size,
  // By the edges that an attempt adds to the network.
  answers: Map<List<(Int, Int)>, Bool> = Map(),
  // By requirement. Cross-listed courses may each add different edges, but they share these.
  outlooks: Map<Size, Outlook> = Map(),
}

pub fn Forecast.new(catalog: Catalog, candidates: [Placement], filled: Size) -> Forecast {
  Forecast { network: network_of(catalog, candidates), filled }
}

// The candidates are those of one attempt at home. The answer is `is_gain` of the network with them
// added, and the two shortcuts below only save flows.
pub fn Forecast.gains_from(edit self, candidates: [Placement]) -> Bool {
  @answer_from_outlooks(candidates) else @remembered_answer(@network.with_candidates(candidates))
}

fn Forecast.is_gain(self, larger: Network) -> Bool { larger.can_fill(@filled + 1) }

// ---- A shortcut for a group's courses ----

// Most of them would add the same edges, so one flow answers for them all.
fn Forecast.remembered_answer(edit self, larger: Network) -> Bool {
  new_edges = larger.edges_added_to(@network)
  if @answers.get(new_edges) is some(known) { return known }

  answer = @is_gain(larger)
  @answers[new_edges] = answer
  answer
}

// ---- A shortcut for cross-listed courses ----

// What a new course at home would do for a requirement. The dead ends would gain nothing even if
// they each had one at once, and one attempt couldn't do more, since it fills at most one place in
// each.
type Outlook = gain | dead_end | unclear

// Returns none if the outlooks don't settle it.
fn Forecast.answer_from_outlooks(edit self, candidates: [Placement]) -> Bool? {
  // Outlooks take flows too, so they only pay for a course that's new and cross-listed.
  unseen = candidates.filter(each => not @network.has_ticket(each.ticket))
  if unseen.size <= 1 { return none }

  if unseen.any(each => @outlook(each.requirement) == :gain) { return true }
  if candidates.all(each => @outlook(each.requirement) == :dead_end) { return false }
  none
}

fn Forecast.outlook(edit self, requirement: Size) -> Outlook {
  if @outlooks.get(requirement) is some(known) { return known }

  found: Outlook = if @is_gain(@network.with_new_courses([requirement])) {
    :gain
  } else {
    dead_ends = @outlooks.keys().filter(each => @outlooks[each] == :dead_end)
    if @is_gain(@network.with_new_courses(dead_ends + [requirement])) {
      :unclear
    } else {
      :dead_end
    }
  }

  @outlooks[requirement] = found
  found
}
