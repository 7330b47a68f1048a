// When a plan ends, and how a failure or a term off changed that.
import ./calendar { Seasons, Term }

// A plan with gaps has no date of graduation, so it's measured by the last term that earns credit.
pub type Outlook = graduates(Term) | has_gaps(Term?)

pub data Setback { before: Outlook, after: Outlook }

// The delay is counted in terms of these seasons, which are the ones that have classes.
pub fn Setback.describe(self, seasons: Seasons) -> Text {
  match (@before, @after) {
    (:graduates(from), :graduates(to)) => "Graduation {change(from, to, seasons)}."
    (:has_gaps(_), :graduates(to)) => "Graduation is then in {to}."
    (:has_gaps(some(from)), :has_gaps(some(to))) => "The plan's end {change(from, to, seasons)}."
    (_, :has_gaps(_)) => "The plan has gaps, so there's no date to move."
  }
}

fn change(from: Term, to: Term, seasons: Seasons) -> Text {
  if from == to { return "stays in {to}" }

  (first, last, direction) = if from < to { (from, to, "later") } else { (to, from, "sooner") }
  count = calendar.terms_between(first, last, seasons).count(term => term != first)
  "moves from {from} to {to}, {count.with_noun("term", "terms")} {direction}"
}
