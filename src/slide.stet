// What a failed course does to a plan: it's retaken, and the courses that depend on it slide.
part proofs/slide

import time
import ./calendar { Term }
import ./plan { Entry, Limits, Plan }
import ./transcript { Transcript }

pub data OutOfCalendar {}

pub OutOfCalendar is Shown {
  fn text(self) -> Text { "the plan would run past the year 9999" }
}

// Returns the plan after the entry at `position` is failed. Every entry keeps its position, and the
// retake comes last, unless another attempt in the plan already earns that course's credit.
//
// It goes through the later terms in order. In each, the courses that have lost a prerequisite
// leave, and wait. Then waiting courses take the room that's left, in the order they were planned.
pub fn after_failing(original: Plan, position: Size, today: time.Date) -> Plan {
  require position < original.entries.size
  claim if succeeds {
    original.entries.size <= result.entries.size <= original.entries.size + 1
      and result.limits == original.limits
      and result.student == original.student
  }

  // No course is dropped, and no other grade changes. Nor does any waiver or recorded delay.
  claim if succeeds {
    every at, was in original.entries {
      result.entries[at].course == was.course
        and result.entries[at].status == if at == position { :failed } else { was.status }
        and result.entries[at].is_waived == was.is_waived
        and result.entries[at].setback == was.setback
    }
  }

  // Only a planned course moves, and only forward, into a term that offers it and hasn't ended.
  claim if succeeds {
    every at, was in original.entries {
      result.entries[at].term == was.term or has_slid(result.entries[at], was.term, today)
    }
  }

  // The same goes for the retake.
  claim if succeeds and result.entries.get(original.entries.size) is some(retake) {
    retake.course == original.entries[position].course
      and has_slid(retake, original.entries[position].term, today)
  }

  // A retake keeps a waiver, and gets a new one only if the course was completed without its
  // prerequisites.
  spec attempt = original.entries[position]
  claim if succeeds and result.entries.get(original.entries.size) is some(retake) {
    retake.setback is none
      and retake.is_waived
        == (attempt.is_waived
          or (attempt.status is :passed and not Transcript.new(original.entries).admits(attempt)))
  }

  claim if succeeds { avoids_ended_terms(original.entries, result.entries, today) }
  claim if succeeds { avoids_closed_terms(original.entries, result.entries) }
  claim if succeeds { avoids_doubles(original.entries, result.entries) }

  failed = original.entries[position]
  before = Transcript.new(original.entries)
  var entries = copy original.entries, waiting = List<Size>()
  entries[position].status = :failed
  var so_far = Transcript.new(entries.filter(entry => entry.term <= failed.term))
  if not Transcript.new(entries).earned.has(failed.course.code) {
    waiting.push(entries.size)
    entries.push(retake_of(failed, before))
  }

  spec start = entries
  var term = failed.term
  while not waiting.is_empty() or entries.any(entry => entry.term > term) {
    invariant only_slid(start, entries, term, today) and can_slide(waiting, start, entries, term)
    invariant has_no_new_doubles(start, entries, waiting)
    invariant term.number >= failed.term.number
    invariant every at in original.entries.size..entries.size {
      waiting.has(at) or entries[at].term != failed.term
    }

    term = term.next() else fail OutOfCalendar {}
    var here = List<Entry>()
    spec waited = waiting
    for at, entry in entries {
      invariant can_slide(waiting, start, entries, term)
      invariant every other in waited { waiting.has(other) }
      invariant every other in waiting { other < at or entries[other].term != term }
      invariant are_here(here, term, entries, waiting, at)

      if entry.term != term { continue }
      if must_wait(entry, term, before, so_far) { waiting.push(at) } else { here.push(entry) }
    }

    if not is_over(term, entries, today) {
      prove follows_every_pass(term, start)
      queue = replace(edit waiting, [])
      for turn, at in queue {
        spec unplaced = waiting + queue[turn..]

        invariant only_slid(start, entries, term, today)
          and can_slide(unplaced, start, entries, term)
        invariant are_here(here, term, entries, unplaced, entries.size)
        invariant has_no_new_doubles(start, entries, unplaced)
        invariant every other in original.entries.size..entries.size {
          unplaced.has(other) or entries[other].term != failed.term
        }

        if must_wait(entries[at], term, before, so_far)
            or not fits(entries[at], term, here, original.limits) {
          waiting.push(at)
        } else {
          entries[at].term = term
          here.push(entries[at])
        }
      }
    }

    for entry in here { so_far.record(entry) }
  }

  Plan { ..original, entries }
}

// Whatever is in a term that has ended was there already, since nobody can enroll for one.
pub spec fn avoids_ended_terms(before: [Entry], after: [Entry], today: time.Date) -> Bool {
  every at, entry in after {
    if entry.term.has_ended(today) { at < before.size and entry.term == before[at].term }
  }
}

// The entry at this position is a retake, or isn't in the term where it was.
spec fn is_moved(at: Int, before: [Entry], after: [Entry]) -> Bool {
  before.get(at)?.term != after.get(at)?.term
}

// Nothing slides into or before a term that has a completed course.
pub spec fn avoids_closed_terms(before: [Entry], after: [Entry]) -> Bool {
  every at, entry in after {
    if is_moved(at, before, after) { follows_every_pass(entry.term, after) }
  }
}

spec fn follows_every_pass(term: Term, entries: [Entry]) -> Bool {
  every entry in entries {
    if entry.status is :passed { entry.term.number < term.number }
  }
}

// Nothing slides into a term that has another attempt at the same course.
pub spec fn avoids_doubles(before: [Entry], after: [Entry]) -> Bool {
  every at, entry in after {
    every other, neighbor in after {
      if is_moved(at, before, after) and other != at { not is_double(entry, neighbor) }
    }
  }
}

spec fn is_double(a: Entry, b: Entry) -> Bool {
  a.term == b.term and a.course.code == b.course.code
}

spec fn has_slid(entry: Entry, from: Term, today: time.Date) -> Bool {
  entry.status is :planned
    and entry.term.number > from.number
    and entry.course.offered.has(entry.term.season())
    and not entry.term.has_ended(today)
}

// The retake begins in the failed attempt's term, and slides from there like any other course.
fn retake_of(failed: Entry, before: Transcript) -> Entry {
  // Someone who was recorded as passing without the prerequisites must have been let in.
  was_let_in = failed.status is :passed and not before.admits(failed)
  Entry { course: failed.course, term: failed.term, is_waived: failed.is_waived or was_let_in }
}

// A course waits only for the prerequisites that it had before the failure. One that the plan never
// met would never come.
fn must_wait(entry: Entry, term: Term, before: Transcript, so_far: Transcript) -> Bool {
  entry.status is :planned
    and not entry.is_waived
    and entry.course.prerequisites.any(prerequisite => {
      before.meets(prerequisite, entry.term) and not so_far.meets(prerequisite, term)
    })
}

// A failure doesn't show that a term is over, since it may only be a "what if".
pub fn is_over(term: Term, entries: [Entry], today: time.Date) -> Bool {
  term.has_ended(today) or entries.any(entry => entry.status is :passed and entry.term >= term)
}

// Whether a course can join those that are `here` in a term.
fn fits(entry: Entry, term: Term, here: [Entry], limits: Limits) -> Bool {
  course = entry.course
  if not course.offered.has(term.season()) { return false }
  if here.any(other => other.course.code == course.code) { return false }

  limit = limits.of(term.season())
  credits = here.sum(other => Int(other.course.credits)) + course.credits
  if limit > 0 and credits <= limit { return true }

  // A course that's too heavy for every season gets a term to itself, in the one with most room.
  here.is_empty() and course.offered.all(season => limits.of(season) <= limit)
}
