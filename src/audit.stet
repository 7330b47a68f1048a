// How far a plan gets toward a degree: what fills each requirement, and when the student graduates.
part proofs/audit

import ./assignment { fills, held, is_as_good, is_assignment, is_best_assignment }
import ./calendar { Term }
import ./degree { Degree, Requirement }
import ./outlook { Outlook }
import ./plan { Entry }
import ./transcript { Transcript, are_earned_by, is_in_order }

pub data Progress { requirement: Requirement, courses: List<Entry> }

pub fn Progress.is_filled(self) -> Bool { @courses.size == @requirement.needed }

// `progress` is in the order of the degree's requirements.
pub data Audit {
  transcript: Transcript,
  progress: List<Progress>,
  credits_needed: Int,
  outlook: Outlook,
}

// Each requirement has only courses that earn credit and that it accepts, none of them twice, and
// no more than it needs. No course is in two requirements unless one of them shares.
spec fn fills_fairly(progress: [Progress], requirements: [Requirement], earned: [Entry]) -> Bool {
  progress.size == requirements.size
    and every at, each in progress { suits(each, requirements[at], earned) }
    and every at, first in progress {
      every other, second in progress {
        at == other
          or first.requirement.shares
          or second.requirement.shares
          or every a in first.courses {
            every b in second.courses { a.course.code != b.course.code }
          }
      }
    }
}

spec fn suits(each: Progress, requirement: Requirement, earned: [Entry]) -> Bool {
  identical(each.requirement, requirement)
    and each.courses.size <= requirement.needed
    and are_different(each.courses)
    and every attempt in each.courses {
      earned.has(attempt) and requirement.options.has(attempt.course.code)
    }
}

spec fn are_different(attempts: [Entry]) -> Bool {
  attempts.all_distinct(attempt => attempt.course.code)
}

spec fn is_best(progress: [Progress], requirements: [Requirement], earned: [Entry]) -> Bool {
  every other: List<Progress> {
    if fills_fairly(other, requirements, earned) { is_no_better(other, progress) }
  }
}

// It fills no more requirements, leaves no fewer courses to take, and isn't complete any sooner.
spec fn is_no_better(other: [Progress], progress: [Progress]) -> Bool {
  filled_count(other) <= filled_count(progress)
    and course_count(other) <= course_count(progress)
    and every term: Term {
      if is_complete_by(other, term) { is_complete_by(progress, term) }
    }
}

spec fn filled_count(progress: [Progress]) -> Int {
  progress.count(each => each.courses.size == each.requirement.needed)
}

spec fn course_count(progress: [Progress]) -> Int { progress.sum(each => each.courses.size) }

spec fn is_complete_by(progress: [Progress], term: Term) -> Bool {
  every each in progress {
    each.courses.size == each.requirement.needed
      and every attempt in each.courses { attempt.term.number <= term.number }
  }
}

spec fn credits_by(earned: [Entry], term: Term) -> Int {
  earned.sum(attempt => if attempt.term.number <= term.number { attempt.course.credits } else { 0 })
}

spec fn can_graduate(term: Term, earned: [Entry], progress: [Progress], credits: Int) -> Bool {
  is_complete_by(progress, term) and credits_by(earned, term) >= credits
}

pub fn Audit.new(entries: [Entry], goal: Degree) -> Audit {
  // It counts only the plan's own courses, and all of those that can be completed.
  claim are_earned_by(entries, result.transcript.earned)
  claim identical(result.transcript, Transcript.new(entries))

  claim fills_fairly(result.progress, goal.requirements, result.transcript.earned.values())
  claim is_best(result.progress, goal.requirements, result.transcript.earned.values())
  claim result.credits_needed == goal.credits

  // Nobody is told that they graduate while a requirement is still open.
  claim if result.outlook is :graduates(term) { is_complete_by(result.progress, term) }

  // Graduation is the first term that has the degree's credits and every requirement filled.
  // There's a date whenever there's such a term.
  claim every term: Term {
    can_graduate(term, result.transcript.earned.values(), result.progress, goal.credits)
      == (result.outlook is :graduates(date) and date.number <= term.number)
  }

  // Nobody is refused a date without being shown a gap, or given one despite a gap.
  claim (result.outlook is :graduates(_)) == (result.gap_count() == 0)

  // A plan with gaps ends with the last term that earns credit.
  claim if result.outlook is :has_gaps(end) {
    every _, attempt in result.transcript.earned {
      end is some(last) and attempt.term.number <= last.number
    } and (end is none or any _, attempt in result.transcript.earned { end == attempt.term })
  }

  transcript = Transcript.new(entries)
  attempts = transcript.earned.values()
  progress = progress_of(attempts, goal.requirements)
  outlook: Outlook = if graduation(attempts, progress, goal.credits) is some(term) {
    :graduates(term)
  } else {
    :has_gaps(attempts.last()?.term)
  }

  Audit { transcript, progress, credits_needed: goal.credits, outlook }
}

fn progress_of(attempts: [Entry], requirements: [Requirement]) -> List<Progress> {
  proved require are_different(attempts) and is_in_order(attempts)
  claim fills_fairly(result, requirements, attempts) and is_best(result, requirements, attempts)

  assigned = assignment.assign(attempts.map(attempt => attempt.course.code), requirements)
  var progress = List<Progress>()
  for position, requirement in requirements {
    invariant progress.size == position and has_first_fitting(progress, attempts, assigned)
    invariant every at, each in progress {
      suits(each, requirements[at], attempts) and every attempt in each.courses {
        each.requirement.shares or assigned.get(attempt.course.code) == at
      }
    }

    var courses = attempts.filter(attempt => {
      requirement.options.has(attempt.course.code)
        and (requirement.shares or assigned.get(attempt.course.code) == position)
    })

    courses.truncate(requirement.needed)
    progress.push(Progress { requirement, courses })
  }

  proof progress_is_best(progress, requirements, attempts, assigned)
  progress
}

// Any attempts that come after graduation are extras.
fn graduation(attempts: [Entry], progress: [Progress], credits_needed: Int) -> Term? {
  proved require is_in_order(attempts) and credits_needed >= 1
  proved require every each in progress {
    every attempt in each.courses { attempts.has(attempt) }
  }

  claim every term: Term {
    can_graduate(term, attempts, progress, credits_needed)
      == (result is some(date) and date.number <= term.number)
  }

  if not progress.all(each => each.is_filled()) { return none }

  var credits = 0
  for done, attempt in attempts {
    invariant credits == attempts[..done].sum(each => each.course.credits)
    invariant every term: Term {
      if can_graduate(term, attempts, progress, credits_needed) {
        done < attempts.size and attempts[done].term.number <= term.number
      }
    }

    credits += attempt.course.credits
    if credits >= credits_needed and progress.all(each => each.is_done_by(attempt.term)) {
      return attempt.term
    }
  }

  none
}

fn Progress.is_done_by(self, term: Term) -> Bool { @courses.all(course => course.term <= term) }

// Returns the names of the requirements that a course counts toward.
pub fn Audit.uses_of(self, code: Str) -> List<Text> {
  using = @progress.filter(each => each.courses.any(attempt => attempt.course.code == code))
  using.map(each => each.requirement.name)
}

pub fn Audit.credits_short(self) -> Int { max(@credits_needed - @transcript.credits(), 0) }

// Each unfilled requirement is a gap, and so is a shortage of credits.
pub fn Audit.gap_count(self) -> Int {
  @progress.count(each => not each.is_filled()) + if @credits_short() > 0 { 1 } else { 0 }
}
