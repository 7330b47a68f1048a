// Says in words what a proposal would do, for both its dialog and its printout.
import time
import ./calendar { Seasons, Term }
import ./findings { Finding }
import ./outlook { Shift }
import ./plan { Entry }
import ./proposal { Proposal }

// `seasons` are those that have classes, in which a change of date is counted.
pub fn lines(proposed: Proposal, seasons: Seasons, today: time.Date) -> List<Finding> {
  var found: List<Finding> = [
    first_term(proposed.first),
    Finding { tone: :good, text: graduation(proposed, seasons) },
  ]

  if proposed.is_soonest {
    found.push(Finding { tone: :good, text: "That's the soonest possible." })
  }

  if not proposed.is_best {
    found.push(Finding {
      tone: :warning,
      text: "The search couldn't finish. This is the best plan that it found, but a better one may exist.",
    })
  }

  changes = moves(proposed) + additions(proposed)
  if changes.is_empty() {
    found.push(Finding { tone: :neutral, text: "There's nothing to change." })
  }

  found
    + proposed.after.transcript.assumed_passed(today).map(entry => findings.assumption(entry))
    + changes.map(text => Finding { tone: :neutral, text })
}

pub fn dead_end_lines(first: Term, reason: Str) -> List<Finding> {
  [first_term(first), Finding { tone: :bad, text: "No plan is possible. {reason}" }]
}

fn first_term(first: Term) -> Finding {
  Finding { tone: :neutral, text: "The first term is {first}." }
}

fn graduation(proposed: Proposal, seasons: Seasons) -> Text {
  change =
    Shift { before: proposed.before.outlook, after: proposed.after.outlook }.describe(seasons)
  gaps = proposed.before.gap_count()
  if gaps == 0 { return change }
  "There's no graduation now, with {gaps.with_noun("gap", "gaps")}. {change}"
}

fn moves(proposed: Proposal) -> List<Text> {
  var moved = List<(Entry, Entry)>()
  for at, was in proposed.original.entries {
    now = proposed.plan.entries[at]
    if now.term != was.term { moved.push((was, now)) }
  }

  moved
    .sorted_by(((_, now)) => now.term.number)
    .map(((was, now)) => "Move {was.course.code} from {was.term} to {now.term}.")
}

fn additions(proposed: Proposal) -> List<Text> {
  dependents = dependents_of(proposed)
  spare_credits = proposed.after.transcript.credits() - proposed.after.credits_needed
  gaps =
    proposed.before.progress.filter(each => not each.is_filled()).map(each => each.requirement.name)
  proposed.plan.entries[proposed.original.entries.size..].map(entry => {
    code = entry.course.code
    uses = proposed.after.uses_of(code)
    var purposes = List<Text>()

    // Earlier courses are used first, so one that's added for its credits may take over a
    // requirement that was filled already. That isn't what it's for.
    if uses.any(name => gaps.has(name))
        or (not uses.is_empty() and entry.course.credits <= spare_credits) {
      purposes.push("for {uses.join(" and ")}")
    }

    if dependents.get(code) is some(codes) {
      purposes.push("as a prerequisite of {codes.join(" and ")}")
    }

    if purposes.is_empty() { purposes.push("for total credits") }
    "Add {code} {entry.course.title} in {entry.term}, {purposes.join(", and ")}."
  })
}

// Lists, for each course, those that would be flagged without it.
fn dependents_of(proposed: Proposal) -> Map<Text, List<Text>> {
  earned = proposed.after.transcript.earned
  var dependents = Map<Text, List<Text>>()
  for entry in proposed.plan.entries {
    if entry.is_waived { continue }
    for prerequisite in entry.course.prerequisites {
      in_time = Set.of(prerequisite.options).keys().filter(code => {
        earned.get(code) is some(attempt) and attempt.term < entry.term
      })

      if in_time is [only] {
        dependents.get_or_insert(only, []).push_unique(entry.course.code)
      }
    }
  }

  dependents
}
