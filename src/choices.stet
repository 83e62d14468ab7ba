// A reader's choice among its pinned runs: which it allows at each hour, and in what order.
import ./declaration { Name, RunId }
import ./hours { Hour, Lead }

pub type Selector = every_run | model(Name) | run(RunId)

// In a run's own hours, with both ends included.
pub data Window { first: Lead, last: Lead } where first <= last

pub data Term { selector: Selector, window: Window? }

// `as_of` leaves out the runs that were issued after it.
pub data Choice { terms: List<Term>, excluded: List<Selector>, as_of: Hour? }

// The choice that a pin starts with, which is `*`.
pub const everything: Choice = Choice {
  terms: [Term { selector: :every_run, window: none }],
  excluded: [],
  as_of: none,
}

spec fn names(selector: Selector, id: RunId) -> Bool {
  selector is :every_run or selector == :model(id.model) or selector == :run(id)
}

// The term at this position matches the run, and the run isn't left out.
pub spec fn Choice.selects(self, term: Int, id: RunId) -> Bool {
  0 <= term < @terms.size
    and names(@terms[term].selector, id)
    and (every selector in @excluded { not names(selector, id) })
    and if @as_of is some(latest) { id.issued <= latest }
}

// That term lets the run give values for this hour's row.
pub spec fn Choice.allows(self, term: Int, id: RunId, hour: Hour) -> Bool {
  @selects(term, id)
    and if @terms[term].window is some(window) {
      id.issued + window.first <= hour <= id.issued + window.last
    }
}

// With no choice, every run comes under the first term, so the order is the pin's own.
claim every id: RunId {
  every hour: Hour { everything.allows(0, id, hour) }
}

// Returns the position of the first term that matches the run, whatever its window, or none if the
// run is left out.
pub fn Choice.first_term(self, id: RunId) -> Size? {
  claim if result is some(first) { @selects(first, id) }
  claim every term in 0..@terms.size {
    if @selects(term, id) { result is some(first) and first <= term }
  }

  if @leaves_out(id) { return none }
  @terms.find_where(term => term.selector.matches(id))
}

// Like `first_term`, but the run's own hour has to be in the term's window too.
pub fn Choice.first_term_at(self, id: RunId, hour: Hour) -> Size? {
  claim if result is some(first) { @allows(first, id, hour) }
  claim every term in 0..@terms.size {
    if @allows(term, id, hour) { result is some(first) and first <= term }
  }

  if @leaves_out(id) { return none }
  @terms.find_where(term => term.has_lead(hour - id.issued) and term.selector.matches(id))
}

fn Choice.leaves_out(self, id: RunId) -> Bool {
  (@as_of is some(latest) and id.issued > latest) or @excluded.any(each => each.matches(id))
}

fn Selector.matches(self, id: RunId) -> Bool {
  match self {
    :every_run => true
    :model(name) => name == id.model
    :run(named) => named == id
  }
}

fn Term.has_lead(self, lead: Int) -> Bool {
  window = @window else return true
  window.first <= lead <= window.last
}
