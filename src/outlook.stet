// When a plan ends, and how a failure, a term off or a proposal changes that.
import ./calendar { Seasons, Term }

// A plan with gaps has no date of graduation, so it's measured by the last term that earns credit.
pub type Outlook = graduates(Term) | has_gaps(Term?)

fn Outlook.end(self) -> Term? {
  match self {
    :graduates(term) => term
    :has_gaps(last) => last
  }
}

// A change in when a plan ends, which may be later, sooner or the same. Only a failure's is
// recorded. `terms` is how far apart the two ends were then. It's none if the shift isn't recorded,
// if an older version recorded it, or if either plan had no end.
pub data Shift { before: Outlook, after: Outlook, terms: Size? = none }

// Counts the delay now, so that it stays the same when the catalog's seasons change.
pub fn Shift.record(before: Outlook, after: Outlook, seasons: Seasons) -> Shift {
  (some(from), some(to)) = (before.end(), after.end()) else return Shift { before, after }
  Shift { before, after, terms: distance(from, to, seasons) }
}

// A shift with no recorded count is counted in these seasons, which are the ones that have classes.
pub fn Shift.describe(self, seasons: Seasons) -> Text {
  match (@before, @after) {
    (:graduates(from), :graduates(to)) => "Graduation {@change(from, to, seasons)}."
    (:has_gaps(_), :graduates(to)) => "Graduation is then in {to}."
    (:has_gaps(some(from)), :has_gaps(some(to))) => "The plan's end {@change(from, to, seasons)}."
    (_, :has_gaps(_)) => "The plan has gaps, so there's no date to move."
  }
}

fn Shift.change(self, from: Term, to: Term, seasons: Seasons) -> Text {
  if from == to { return "stays in {to}" }

  count = @terms else distance(from, to, seasons)
  direction = if from < to { "later" } else { "sooner" }
  "moves from {from} to {to}, {count.with_noun("term", "terms")} {direction}"
}

fn distance(from: Term, to: Term, seasons: Seasons) -> Size {
  (first, last) = if from < to { (from, to) } else { (to, from) }
  calendar.terms_between(first, last, seasons).count(term => term != first)
}
