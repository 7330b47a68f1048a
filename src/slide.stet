// What a failed course or a term off does to a plan. The course is retaken, or the term's courses
// leave it, and then the courses that depend on them slide. The rules that this is proved to follow
// are in slide_rules.stet.
part slide_rules, proofs/slide

import time
import ./calendar { Term }
import ./plan { Entry, Limits, Plan, is_double }
import ./transcript {
  Transcript, are_earned_by, credits_carry_over, has_recorded, is_completable, is_credited, is_met,
  is_ready, meets_the_same,
}

pub data OutOfCalendar {}

pub OutOfCalendar is Shown {
  fn text(self) -> Text { "the plan would run past the year 9999" }
}

// Returns the plan after the entry at `position` is failed. Every entry keeps its position, and the
// retake comes last, unless another attempt in the plan already earns that course's credit.
pub fn after_failing(original: Plan, position: Size, today: time.Date) -> Plan {
  require position < original.entries.size
  spec attempt = original.entries[position]
  spec transcript = Transcript.new(original.entries)
  spec cause = Cause.failure(position)
  claim if succeeds {
    is_valid_slide(original.entries, result.entries, cause, today)
  }

  claim if succeeds {
    stays_on_track(original.entries, result.entries, cause, transcript)
  }

  claim if succeeds {
    avoids_terms_off(original.entries, result.entries, original.terms_off)
  }

  claim if succeeds {
    result.limits == original.limits
      and result.terms_off == original.terms_off
      and result.student == original.student
      and result.entries[position].setback == attempt.setback
  }

  // There's a retake unless another attempt would earn the credit, with nothing moved.
  spec unmoved = original.entries.with_item_at(position, Entry { ..attempt, status: :failed })
  claim if succeeds {
    (result.entries.size == original.entries.size)
      == Transcript.new(unmoved).earned.has(attempt.course.code)
  }

  // A retake keeps a waiver, and gets a new one only if the course was completed without its
  // prerequisites.
  claim if succeeds and result.entries.get(original.entries.size) is some(retake) {
    retake.setback is none
      and retake.is_waived
        == (attempt.is_waived or (attempt.status is :passed and not transcript.admits(attempt)))
  }

  failed = original.entries[position]
  before = Transcript.new(original.entries)
  var entries = copy original.entries, waiting = List<Size>()
  entries[position].status = :failed
  var so_far = Transcript.new(entries.filter(entry => entry.term <= failed.term))
  if not Transcript.new(entries).earned.has(failed.course.code) {
    waiting.push(entries.size)
    entries.push(retake_of(failed, before))
  }

  spec start = entries
  proof if entries.size == original.entries.size {
    names_the_other_attempt(original.entries, entries, position, before, Transcript.new(entries))
  }

  prove if entries.size > original.entries.size and is_completable(failed, before.earned) {
    is_ready(start[original.entries.size], before.earned)
  }

  proof credits_carry_over(
    before,
    start[..original.entries.size].filter(entry => entry.term <= failed.term),
    so_far,
    failed.term.number,
  )
  spec at_first = so_far
  slide_from(failed.term, waiting, edit entries, edit so_far, before, original, today)
  proof strands_the_same(failed.term, before.earned, at_first.earned, so_far.earned)

  prove every at in 0..entries.size {
    is_moved(at, original.entries, entries) == is_moved(at, start, entries)
  }

  prove are_earned_by(entries, so_far.earned)
  prove follows_prerequisites(original.entries, entries, cause, before.earned, so_far.earned)
  prove keeps_every_course(original.entries, entries, cause)
  prove slides_forward(original.entries, entries, cause, today)
  proof does_no_harm(original.entries, entries, cause, today, before, so_far)
  Plan { ..original, entries }
}

// The entry is completed or failed, so it can't leave its term.
pub data HasGrade { entry: Entry }

pub HasGrade is Shown {
  fn text(self) -> Text {
    "{@entry.course.code} is marked {if @entry.status is :passed { "completed" } else { "failed" }}"
  }
}

// Returns the plan after this term is taken off. Every entry keeps its position.
pub fn after_taking_off(original: Plan, term: Term, today: time.Date) -> Plan {
  spec transcript = Transcript.new(original.entries)
  spec cause = Cause.term_off(term)
  claim if original.entries.any(entry => entry.term == term and entry.status is not :planned) {
    fails HasGrade
  } else {
    succeeds or fails OutOfCalendar
  }

  claim if succeeds {
    result.limits == original.limits and result.student == original.student and every other: Term {
      result.terms_off.has(other) == (other == term or original.terms_off.has(other))
    }
  }

  claim if succeeds {
    every entry in result.entries { entry.term != term }
  }

  claim if succeeds {
    is_valid_slide(original.entries, result.entries, cause, today)
  }

  claim if succeeds {
    stays_on_track(original.entries, result.entries, cause, transcript)
  }

  claim if succeeds {
    avoids_terms_off(original.entries, result.entries, original.terms_off)
  }

  leaving = original.positions_in(term)
  for at in leaving {
    entry = original.entries[at]
    if entry.status is not :planned { fail HasGrade { entry } }
  }

  before = Transcript.new(original.entries)
  var entries = copy original.entries, terms_off = copy original.terms_off
  var so_far = Transcript.new(entries.filter(entry => entry.term < term))
  proof credits_carry_over(before, entries.filter(entry => entry.term < term), so_far, term.number)
  slide_from(term, leaving, edit entries, edit so_far, before, original, today)
  prove follows_prerequisites(original.entries, entries, cause, before.earned, so_far.earned)
  proof does_no_harm(original.entries, entries, cause, today, before, so_far)

  terms_off.add(term)
  Plan { ..original, entries, terms_off }
}

// Slides the entries that are `leaving` the term `from`, and the courses that depend on them.
// `so_far` has the credits of those that stay, up to that term at first, and all of them at the
// end.
//
// It goes through the later terms in order. In each, the courses that have lost a prerequisite
// leave, and wait. Then waiting courses take the room that's left, in the order they were planned.
fn slide_from(
  from: Term,
  leaving: [Size],
  edit entries: List<Entry>,
  edit so_far: Transcript,
  before: Transcript,
  original: Plan,
  today: time.Date,
) {
  proved require can_slide(leaving, entries, entries, from)
  proved require is_recorded(entries, leaving, from, so_far.earned)
  proved require none_is_stranded(entries, entries, leaving, from, before.earned, so_far.earned)
  claim if succeeds {
    only_slid(old entries, entries, calendar.last_term, today)
      and has_no_new_doubles(old entries, entries, [])
      and avoids_terms_off(old entries, entries, original.terms_off)
      and are_earned_by(entries, so_far.earned)
      and meets_the_same(from, (old so_far).earned, so_far.earned)
      and were_stranded(old entries, leaving, entries, [], before.earned, so_far.earned)
      and none_is_stranded(
        old entries,
        entries,
        [],
        calendar.last_term,
        before.earned,
        so_far.earned,
      )
      and every at in leaving { is_moved(at, old entries, entries) }
  }

  spec start = entries
  var term = from, waiting = copy leaving
  while not waiting.is_empty() or entries.any(entry => entry.term > term) {
    invariant only_slid(start, entries, term, today) and can_slide(waiting, start, entries, term)
    invariant has_no_new_doubles(start, entries, waiting)
    invariant avoids_terms_off(start, entries, original.terms_off)
    invariant is_recorded(entries, waiting, term, so_far.earned)
    invariant were_stranded(start, leaving, entries, waiting, before.earned, so_far.earned)
    invariant none_is_stranded(start, entries, waiting, term, before.earned, so_far.earned)
    invariant meets_the_same(from, (old so_far).earned, so_far.earned)
    invariant term.number >= from.number
    invariant every at in leaving { waiting.has(at) or is_moved(at, start, entries) }

    spec previous = term
    spec recorded = so_far
    term = term.next() else fail OutOfCalendar {}
    var here = set_aside(entries, edit waiting, term, before, so_far)
    prove can_slide(waiting, start, entries, term)
    prove is_recorded(entries, waiting, previous, so_far.earned)
    prove were_stranded(start, leaving, entries, waiting, before.earned, so_far.earned)
    prove none_is_stranded(start, entries, waiting, term, before.earned, so_far.earned)
    if takes_slides(term, entries, original.terms_off, today) {
      prove follows_every_pass(term, start)
      place_waiting(edit entries, edit waiting, edit here, term, before, so_far, original.limits)
    }

    prove only_slid(start, entries, term, today) and can_slide(waiting, start, entries, term)
    prove is_recorded(entries, waiting, previous, so_far.earned)
    prove were_stranded(start, leaving, entries, waiting, before.earned, so_far.earned)
    prove none_is_stranded(start, entries, waiting, term, before.earned, so_far.earned)
    so_far.record_term(term, here)
    proof term_is_recorded(entries, waiting, here, previous, term, recorded, so_far)
    proof strands_the_same(term, before.earned, recorded.earned, so_far.earned)
  }
}

// The term's courses that have lost a prerequisite join those that are waiting. Returns the others.
fn set_aside(
  entries: [Entry],
  edit waiting: List<Size>,
  term: Term,
  before: Transcript,
  so_far: Transcript,
) -> List<Entry> {
  proved require are_positions(waiting, entries)
  proved require every at in waiting { entries.get(at)?.term != term }
  claim are_positions(waiting, entries) and are_here(result, term, entries, waiting)
  claim every at, entry in entries {
    waiting.has(at)
      == ((old waiting).has(at)
        or (entry.term == term and is_stranded(entry, term, before.earned, so_far.earned)))
  }

  var here = List<Entry>()
  for at, entry in entries {
    invariant every other, each in entries {
      waiting.has(other)
        == ((old waiting).has(other)
          or (other < at
            and each.term == term
            and is_stranded(each, term, before.earned, so_far.earned)))
    }

    if entry.term != term { continue }
    if must_wait(entry, term, before, so_far) { waiting.push(at) } else { here.push(entry) }
  }

  here
}

// Moves each waiting course into this term, if it has its prerequisites and fits with those `here`.
fn place_waiting(
  edit entries: List<Entry>,
  edit waiting: List<Size>,
  edit here: List<Entry>,
  term: Term,
  before: Transcript,
  so_far: Transcript,
  limits: Limits,
) {
  proved require are_positions(waiting, entries) and are_here(here, term, entries, waiting)
  claim are_positions(waiting, entries) and are_here(here, term, entries, waiting)
  claim were_placed(old entries, old waiting, entries, waiting, term, before.earned, so_far.earned)

  // A course goes on waiting only if it lacks a prerequisite, or the term has no place for it.
  claim every at in waiting {
    is_stranded(entries[at], term, before.earned, so_far.earned)
      or not has_place(entries[at], term, here, limits)
  }

  queue = replace(edit waiting, [])
  for turn, at in queue {
    spec unplaced = waiting + queue[turn..]

    invariant are_positions(unplaced, entries) and are_here(here, term, entries, unplaced)
    invariant were_placed(old entries, queue, entries, unplaced, term, before.earned, so_far.earned)

    invariant every other in waiting {
      is_stranded(entries[other], term, before.earned, so_far.earned)
        or not has_place(entries[other], term, here, limits)
    }

    spec pending = waiting + queue[turn..]
    if must_wait(entries[at], term, before, so_far) or not fits(entries[at], term, here, limits) {
      waiting.push(at)
      prove waiting + queue[turn + 1..] == pending
    } else {
      proof one_joins(here, term, entries, pending, waiting + queue[turn + 1..], at)
      entries[at].term = term
      here.push(entries[at])
    }
  }
}

// The retake begins in the failed attempt's term, and slides from there like any other course.
fn retake_of(failed: Entry, before: Transcript) -> Entry {
  // Someone who was recorded as passing without the prerequisites must have been let in.
  was_let_in = failed.status is :passed and not before.admits(failed)
  Entry { course: failed.course, term: failed.term, is_waived: failed.is_waived or was_let_in }
}

// A course waits only for the prerequisites that it had before the slide. One that the plan never
// met would never come.
fn must_wait(entry: Entry, term: Term, before: Transcript, so_far: Transcript) -> Bool {
  claim result == is_stranded(entry, term, before.earned, so_far.earned)

  entry.status is :planned
    and not entry.is_waived
    and entry.course.prerequisites.any(prerequisite => {
      before.meets(prerequisite, entry.term) and not so_far.meets(prerequisite, term)
    })
}

// Whether anything may slide into this term. It can't if the term has ended or is off, or if a
// completed course shows that the student has got that far. A failed course doesn't show that,
// since it may only be a "what if".
pub fn takes_slides(term: Term, entries: [Entry], terms_off: Set<Term>, today: time.Date) -> Bool {
  not term.has_ended(today)
    and not entries.any(entry => entry.status is :passed and entry.term >= term)
    and not terms_off.has(term)
}

// Whether a course can join those that are `here` in a term.
fn fits(entry: Entry, term: Term, here: [Entry], limits: Limits) -> Bool {
  claim if result {
    entry.course.offered.has(term.season())
      and every other in here { other.course.code != entry.course.code }
  }

  // Only a course that has the term to itself can be over the limit.
  claim if has_place(entry, term, here, limits) { result } else { not result or here.is_empty() }

  course = entry.course
  if not course.offered.has(term.season()) { return false }
  if here.any(other => other.course.code == course.code) { return false }

  limit = limits.of(term.season())
  credits = here.sum(other => Int(other.course.credits)) + course.credits
  if limit > 0 and credits <= limit { return true }

  // A course that's too heavy for every season gets a term to itself, in the one with most room.
  here.is_empty() and course.offered.all(season => limits.of(season) <= limit)
}
