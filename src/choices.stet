// A reader's choice among its pinned runs: which it allows at each hour, and in what order.
import ./declaration { Name, RunId }
import ./hours { Hour, Lead }

pub type Selector = every_run | model(Name) | run(RunId)

// In a run's own hours, with both ends included.
pub data Window { first: Lead, last: Lead } where first <= last

pub data Term { selector: Selector, window: Window? }

// `as_of` leaves out the runs that were issued after it.
pub data Choice { terms: List<Term>, excluded: List<Selector>, as_of: Hour? }

// The choice that a pin starts with, which is `*`.
pub const everything: Choice = Choice {
  terms: [Term { selector: :every_run, window: none }],
  excluded: [],
  as_of: none,
}
