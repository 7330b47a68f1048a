// What a slide may do to a plan. The claims in slide.stet and app.stet are made in these terms.
//
// `original` and `revised` are the plan's entries before and after the slide, and `before` and
// `after` are the credits that they earn.
part of slide

// A slide begins when the entry at this position is failed, or when this term is taken off.
pub spec type Cause = failure(Size) | term_off(Term)

spec fn is_failed_by(cause: Cause, at: Int) -> Bool { cause is :failure(failed) and at == failed }

spec fn is_displaced_by(cause: Cause, was: Entry) -> Bool {
  cause is :term_off(off) and was.term == off
}

// Which entries may change, and where they may go.
pub spec fn is_valid_slide(
  original: [Entry],
  revised: [Entry],
  cause: Cause,
  today: time.Date,
) -> Bool {
  keeps_every_course(original, revised, cause)
    and slides_forward(original, revised, cause, today)
    and moves_only_dependents(original, revised, cause)
    and avoids_ended_terms(original, revised, today)
    and avoids_completed_terms(original, revised)
    and avoids_doubles(original, revised)
}

// By the revised plan's own transcript, no dependent is left behind and no credit is lost.
pub spec fn stays_on_track(
  original: [Entry],
  revised: [Entry],
  cause: Cause,
  before: Transcript,
) -> Bool {
  every after: Transcript {
    if are_earned_by(revised, after.earned) {
      follows_prerequisites(original, revised, cause, before.earned, after.earned)
        and loses_no_credit(before.earned, after.earned)
    }
  }
}

// No course is dropped, and only a failure may add one. An entry changes only in its term, except
// that the failed one gets its grade and may get a delay.
spec fn keeps_every_course(original: [Entry], revised: [Entry], cause: Cause) -> Bool {
  (revised.size == original.size or (cause is :failure(_) and revised.size == original.size + 1))
    and every at, was in original {
      if is_failed_by(cause, at) {
        revised[at]
          == Entry { ..was, term: revised[at].term, status: :failed, setback: revised[at].setback }
      } else {
        revised[at] == Entry { ..was, term: revised[at].term }
      }
    }
}

// Only a planned course moves, and only forward, into a term that offers it and hasn't ended. The
// same goes for a retake.
spec fn slides_forward(
  original: [Entry],
  revised: [Entry],
  cause: Cause,
  today: time.Date,
) -> Bool {
  every at, entry in revised {
    if at < original.size {
      entry.term == original[at].term or has_slid(entry, original[at].term, today)
    } else {
      cause is :failure(failed)
        and failed < original.size
        and entry.course == original[failed].course
        and has_slid(entry, original[failed].term, today)
    }
  }
}

// A course moves only if its term is taken off, or if one of its prerequisites, in an earlier term,
// was failed or has moved too.
spec fn moves_only_dependents(original: [Entry], revised: [Entry], cause: Cause) -> Bool {
  every at, was in original {
    if is_moved(at, original, revised) and not is_displaced_by(cause, was) {
      any other, earlier in original {
        is_needed_by(earlier, was)
          and (is_failed_by(cause, other) or is_moved(other, original, revised))
      }
    }
  }
}

// A course slides if its term is taken off or it has lost a prerequisite, and only then. It goes
// where it has its prerequisites again.
pub spec fn follows_prerequisites(
  original: [Entry],
  revised: [Entry],
  cause: Cause,
  before: Map<Text, Entry>,
  after: Map<Text, Entry>,
) -> Bool {
  original.size <= revised.size and every at, was in original {
    is_moved(at, original, revised)
        == (is_displaced_by(cause, was) or is_stranded(was, was.term, before, after))
      and not is_stranded(was, revised[at].term, before, after)
  }
}

pub spec fn loses_no_credit(before: Map<Text, Entry>, after: Map<Text, Entry>) -> Bool {
  every code, _ in before { after.has(code) }
}

// Whatever is in a term that has ended was there already, since nobody can enroll for one.
pub spec fn avoids_ended_terms(original: [Entry], revised: [Entry], today: time.Date) -> Bool {
  every at, entry in revised {
    if entry.term.has_ended(today) { at < original.size and entry.term == original[at].term }
  }
}

// Nothing slides into or before a term that has a completed course.
spec fn avoids_completed_terms(original: [Entry], revised: [Entry]) -> Bool {
  every at, entry in revised {
    if is_moved(at, original, revised) { follows_every_pass(entry.term, revised) }
  }
}

// Nothing slides into a term off.
spec fn avoids_terms_off(original: [Entry], revised: [Entry], terms_off: Set<Term>) -> Bool {
  every at, entry in revised {
    if is_moved(at, original, revised) { not terms_off.has(entry.term) }
  }
}

// Nothing slides into a term that has another attempt at the same course.
spec fn avoids_doubles(original: [Entry], revised: [Entry]) -> Bool {
  every at, entry in revised {
    every other, neighbor in revised {
      if is_moved(at, original, revised) and other != at { not is_double(entry, neighbor) }
    }
  }
}

// The entry at this position is a retake, or isn't in the term where it was.
spec fn is_moved(at: Int, original: [Entry], revised: [Entry]) -> Bool {
  0 <= at < revised.size and (at >= original.size or revised[at].term != original[at].term)
}

spec fn is_needed_by(earlier: Entry, later: Entry) -> Bool {
  earlier.term.number < later.term.number
    and not later.is_waived
    and any prerequisite in later.course.prerequisites {
      prerequisite.options.has(earlier.course.code)
    }
}

// In this term, a planned course would lack a prerequisite that it had before the slide.
spec fn is_stranded(
  was: Entry,
  term: Term,
  before: Map<Text, Entry>,
  after: Map<Text, Entry>,
) -> Bool {
  was.status is :planned and not was.is_waived and any prerequisite in was.course.prerequisites {
    is_met(prerequisite, was.term, before) and not is_met(prerequisite, term, after)
  }
}

spec fn has_slid(entry: Entry, from: Term, today: time.Date) -> Bool {
  entry.status is :planned
    and entry.term.number > from.number
    and entry.course.offered.has(entry.term.season())
    and not entry.term.has_ended(today)
}

spec fn follows_every_pass(term: Term, entries: [Entry]) -> Bool {
  every entry in entries {
    if entry.status is :passed { entry.term.number < term.number }
  }
}

spec fn has_place(entry: Entry, term: Term, here: [Entry], limits: Limits) -> Bool {
  entry.course.offered.has(term.season())
    and every other in here { other.course.code != entry.course.code }
    and limits.of(term.season()) > 0
    and here.sum(other => other.course.credits) + entry.course.credits <= limits.of(term.season())
}
