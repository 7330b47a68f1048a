// Says in words what the checks found, for both the screen and the printout.
import time
import ./audit { Audit }
import ./calendar { Term }
import ./catalog { Course }
import ./degree { Degree }
import ./plan { Entry, Plan }
import ./slide
import ./transcript { Obstacle, Transcript }

pub type Tone = good | neutral | warning | bad
pub data Finding { tone: Tone, text: Text }

pub fn title(current: Plan, goal: Degree) -> Text {
  if current.student is some(name) { "{name}, {goal.name}" } else { goal.name }
}

pub fn course_summary(course: Course) -> Text {
  needs = course.prerequisites.map(prerequisite => "{prerequisite}").join("; ")
  "{course.credits.with_noun("credit", "credits")}. Offered in {calendar.describe(course.offered)}."
    + if needs.is_empty() { "" } else { " After {needs}." }
}

pub fn obstacle_text(course: Course, obstacle: Obstacle) -> Text {
  match obstacle {
    :not_offered => "Runs only in {calendar.describe(course.offered)}."
    :lacks(prerequisite) => "Needs {prerequisite} first."
  }
}

// Says what an entry does for the student, or why it does nothing.
pub fn effect(entry: Entry, result: Audit, today: time.Date) -> Finding {
  match result.transcript.standing(entry, today) {
    :earns_credit(_) => {
      uses = result.uses_of(entry.course.code)
      if uses.is_empty() {
        return Finding { tone: :neutral, text: "Counts toward total credits only." }
      }

      Finding { tone: :good, text: "Counts toward {uses.join(" and ")}." }
    }
    :failed => Finding { tone: :bad, text: "Failed, so it earns no credit." }
    :repeats(first) => Finding { tone: :neutral, text: "Repeats {first}, so it earns no credit." }
    :blocked(obstacles) => Finding {
      tone: :warning,
      text: obstacles.map(obstacle => obstacle_text(entry.course, obstacle)).join(" "),
    }
  }
}

// The same, with a warning if the entry is assumed passed.
pub fn detail(entry: Entry, result: Audit, today: time.Date) -> Finding {
  found = effect(entry, result, today)
  if result.transcript.standing(entry, today) is not :earns_credit(:assumed_passed) { return found }
  Finding { tone: :warning, text: "It's assumed passed. {found.text}" }
}

// A few words for the entry's row in the printout.
pub fn remark(entry: Entry, result: Audit, today: time.Date) -> Str {
  match result.transcript.standing(entry, today) {
    :earns_credit(:completed) => "completed"
    :earns_credit(:assumed_passed) if entry.is_waived => "assumed passed, prerequisites waived"
    :earns_credit(:assumed_passed) => "assumed passed"
    :earns_credit(:expected) => if entry.is_waived { "prerequisites waived" } else { "" }
    :failed => "failed"
    :repeats(_) => "repeat, no credit"
    :blocked(_) => "can't be taken"
  }
}

pub const assumed_passed = "assumed passed, though still planned in an ended term"

pub fn assumed_count(count: Int) -> Text {
  "{count.with_noun("course is", "courses are")} {assumed_passed}."
}

// Warns that a proposal counts on this entry.
pub fn assumption(entry: Entry) -> Finding {
  Finding {
    tone: :warning,
    text: "{entry.course.code} is assumed passed, though it's still planned in {entry.term}.",
  }
}

// Says that a failure added no retake because of this other attempt.
pub fn stand_in(other: Entry) -> Finding {
  Finding {
    tone: :warning,
    text: "{other.course.code} in {other.term} is assumed passed, so no retake is added.",
  }
}

pub fn workload(term: Term, current: Plan) -> Finding {
  if current.terms_off.has(term) {
    return Finding { tone: :neutral, text: "{term} is a term off." }
  }

  load = current.workload(term)
  credits = load.credits.with_noun("credit", "credits")
  if load.is_too_heavy() {
    Finding { tone: :warning, text: "{term} has {credits}, over the limit of {load.limit}." }
  } else {
    Finding { tone: :neutral, text: "{term} has {credits}, within the limit of {load.limit}." }
  }
}

// Names the courses that count toward other requirements after a change than they did before it.
pub fn reassignments(before: Audit, after: Audit) -> List<Finding> {
  var found = List<Finding>()
  for code, _ in after.transcript.earned {
    uses = after.uses_of(code)
    if before.transcript.earned.has(code) and uses != before.uses_of(code) {
      target = if uses.is_empty() { "total credits only" } else { uses.join(" and ") }
      found.push(Finding { tone: :neutral, text: "{code} then counts toward {target}." })
    }
  }

  found
}

pub fn outlook(result: Audit) -> Finding {
  match result.outlook {
    :graduates(term) => Finding { tone: :good, text: "Graduates in {term}" }
    :has_gaps(_) => Finding {
      tone: :warning,
      text: "No graduation yet: {result.gap_count().with_noun("gap", "gaps")}",
    }
  }
}

// Says where the workload shaped a move, since the adviser can do something about that.
pub fn move_remark(revised: Plan, moved: Entry, from: Term, today: time.Date) -> Text {
  if revised.workload(moved.term).is_too_heavy() { return "over the limit" }

  transcript = Transcript.new(revised.entries)
  full = calendar.terms_between(from, moved.term, moved.course.offered).first_where(term => {
    if not slide.takes_slides(term, revised.entries, revised.terms_off, today) { return false }

    load = revised.workload(term)
    from < term < moved.term
      and load.credits + moved.course.credits > load.limit
      and not revised.has(moved.course.code, term)
      and transcript.admits(Entry { ..moved, term })
  })

  if full is some(term) { "no room in {term}" } else { "" }
}
