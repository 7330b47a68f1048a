// How far a plan gets toward a degree: what fills each requirement, and when the student graduates.
import ./assignment
import ./calendar { Term }
import ./degree { Degree, Requirement }
import ./outlook { Outlook }
import ./plan { Entry }
import ./transcript { Transcript }

pub data Progress { requirement: Requirement, courses: List<Entry> }

pub fn Progress.is_filled(self) -> Bool { @courses.size == @requirement.needed }

// `progress` is in the order of the degree's requirements.
pub data Audit {
  transcript: Transcript,
  progress: List<Progress>,
  credits_needed: Int,
  outlook: Outlook,
}

// Each requirement has only courses that earn credit and that it accepts, none of them twice, and
// no more than it needs. No course is in two requirements unless one of them shares.
spec fn fills_fairly(progress: [Progress], requirements: [Requirement], earned: [Entry]) -> Bool {
  progress.size == requirements.size
    and every at, each in progress { suits(each, requirements[at], earned) }
    and every at, first in progress {
      every other, second in progress {
        at == other
          or first.requirement.shares
          or second.requirement.shares
          or every a in first.courses {
            every b in second.courses { a.course.code != b.course.code }
          }
      }
    }
}

spec fn suits(each: Progress, requirement: Requirement, earned: [Entry]) -> Bool {
  identical(each.requirement, requirement)
    and each.courses.size <= requirement.needed
    and are_different(each.courses)
    and every attempt in each.courses {
      earned.has(attempt) and requirement.options.has(attempt.course.code)
    }
}

spec fn are_different(attempts: [Entry]) -> Bool {
  attempts.all_distinct(attempt => attempt.course.code)
}

spec fn is_complete_by(progress: [Progress], term: Term) -> Bool {
  every each in progress {
    each.courses.size == each.requirement.needed
      and every attempt in each.courses { attempt.term.number <= term.number }
  }
}

pub fn Audit.new(entries: [Entry], goal: Degree) -> Audit {
  claim every _, attempt in result.transcript.earned { entries.has(attempt) }
  claim fills_fairly(result.progress, goal.requirements, result.transcript.earned.values())

  // Nobody is told that they graduate while a requirement is still open.
  claim if result.outlook is :graduates(term) { is_complete_by(result.progress, term) }

  earned = Transcript.new(entries)
  attempts = earned.earned.values()
  progress = progress_of(attempts, goal.requirements)
  outlook: Outlook = if graduation(attempts, progress, goal.credits) is some(term) {
    :graduates(term)
  } else {
    :has_gaps(attempts.last()?.term)
  }

  Audit { transcript: earned, progress, credits_needed: goal.credits, outlook }
}

fn progress_of(attempts: [Entry], requirements: [Requirement]) -> List<Progress> {
  proved require are_different(attempts)
  claim fills_fairly(result, requirements, attempts)

  assigned = assignment.assign(attempts.map(attempt => attempt.course.code), requirements)
  var progress = List<Progress>()
  for position, requirement in requirements {
    invariant progress.size == position
    invariant every at, each in progress {
      suits(each, requirements[at], attempts) and every attempt in each.courses {
        each.requirement.shares or assigned.get(attempt.course.code) == at
      }
    }

    var courses = attempts.filter(attempt => {
      requirement.options.has(attempt.course.code)
        and (requirement.shares or assigned.get(attempt.course.code) == position)
    })

    courses.truncate(requirement.needed)
    progress.push(Progress { requirement, courses })
  }

  progress
}

// The attempts are in the order of their terms. Any that come after graduation are extras.
fn graduation(attempts: [Entry], progress: [Progress], credits_needed: Int) -> Term? {
  claim if result is some(term) { is_complete_by(progress, term) }

  if not progress.all(each => each.is_filled()) { return none }

  var credits = 0
  for attempt in attempts {
    credits += attempt.course.credits
    if credits >= credits_needed and progress.all(each => each.is_done_by(attempt.term)) {
      return attempt.term
    }
  }

  none
}

fn Progress.is_done_by(self, term: Term) -> Bool { @courses.all(course => course.term <= term) }

// Returns the names of the requirements that a course counts toward.
pub fn Audit.uses_of(self, code: Str) -> List<Text> {
  using = @progress.filter(each => each.courses.any(attempt => attempt.course.code == code))
  using.map(each => each.requirement.name)
}

pub fn Audit.credits_short(self) -> Int { max(@credits_needed - @transcript.credits(), 0) }

// Each unfilled requirement is a gap, and so is a shortage of credits.
pub fn Audit.gap_count(self) -> Int {
  @progress.count(each => not each.is_filled()) + if @credits_short() > 0 { 1 } else { 0 }
}
