// What a slide may do to a plan. The claims in slide.stet and app.stet are made in these terms.
part of slide

// What failing the entry at `position` may do to a plan's entries.
pub spec fn follows_the_rules(
  before: [Entry],
  after: [Entry],
  position: Size,
  today: time.Date,
) -> Bool {
  keeps_every_course(before, after, position)
    and slides_forward(before, after, position, today)
    and moves_only_dependents(before, after, position)
    and avoids_ended_terms(before, after, today)
    and avoids_closed_terms(before, after)
    and avoids_doubles(before, after)
}

// By the revised plan's own transcript, no dependent is left behind and no credit is lost.
pub spec fn stays_on_track(original: [Entry], revised: [Entry], before: Transcript) -> Bool {
  every after: Transcript {
    if are_earned_by(revised, after.earned) {
      follows_prerequisites(original, revised, before.earned, after.earned)
        and loses_no_credit(before.earned, after.earned)
    }
  }
}

// No course is dropped, and no other grade changes. Nor does a waiver, or another failure's delay.
spec fn keeps_every_course(before: [Entry], after: [Entry], position: Size) -> Bool {
  before.size <= after.size <= before.size + 1 and every at, was in before {
    after[at].course == was.course
      and after[at].is_waived == was.is_waived
      and after[at].status == if at == position { :failed } else { was.status }
      and (at == position or after[at].setback == was.setback)
  }
}

// Only a planned course moves, and only forward, into a term that offers it and hasn't ended. The
// same goes for the retake.
spec fn slides_forward(before: [Entry], after: [Entry], position: Size, today: time.Date) -> Bool {
  position < before.size and every at, entry in after {
    if at < before.size {
      entry.term == before[at].term or has_slid(entry, before[at].term, today)
    } else {
      entry.course == before[position].course and has_slid(entry, before[position].term, today)
    }
  }
}

// A course moves only if one of its prerequisites, in an earlier term, was failed or has moved too.
spec fn moves_only_dependents(before: [Entry], after: [Entry], position: Size) -> Bool {
  every at, was in before {
    if is_moved(at, before, after) {
      any cause, earlier in before {
        is_needed_by(earlier, was) and (cause == position or is_moved(cause, before, after))
      }
    }
  }
}

// The term is left empty. No course is dropped or added, and all that may change about one is that
// it slides forward, into a term that offers it and hasn't ended.
spec fn empties_the_term(before: [Entry], after: [Entry], off: Term, today: time.Date) -> Bool {
  after.size == before.size and every at, entry in after {
    entry == Entry { ..before[at], term: entry.term }
      and entry.term != off
      and (entry.term == before[at].term or has_slid(entry, before[at].term, today))
  }
}

// A course moves only if it was in the term, or one of its prerequisites has moved too.
spec fn moves_only_its_dependents(before: [Entry], after: [Entry], off: Term) -> Bool {
  every at, was in before {
    if is_moved(at, before, after) and was.term != off {
      any cause, earlier in before {
        is_needed_by(earlier, was) and is_moved(cause, before, after)
      }
    }
  }
}

spec fn is_needed_by(earlier: Entry, later: Entry) -> Bool {
  earlier.term.number < later.term.number
    and not later.is_waived
    and any prerequisite in later.course.prerequisites {
      prerequisite.options.has(earlier.course.code)
    }
}

pub spec fn loses_no_credit(before: Map<Text, Entry>, after: Map<Text, Entry>) -> Bool {
  every code, _ in before { after.has(code) }
}

// Whatever is in a term that has ended was there already, since nobody can enroll for one.
pub spec fn avoids_ended_terms(before: [Entry], after: [Entry], today: time.Date) -> Bool {
  every at, entry in after {
    if entry.term.has_ended(today) { at < before.size and entry.term == before[at].term }
  }
}

// The entry at this position is a retake, or isn't in the term where it was.
spec fn is_moved(at: Int, before: [Entry], after: [Entry]) -> Bool {
  0 <= at < after.size and (at >= before.size or after[at].term != before[at].term)
}

// Nothing slides into or before a term that has a completed course.
spec fn avoids_closed_terms(before: [Entry], after: [Entry]) -> Bool {
  every at, entry in after {
    if is_moved(at, before, after) { follows_every_pass(entry.term, after) }
  }
}

spec fn follows_every_pass(term: Term, entries: [Entry]) -> Bool {
  every entry in entries {
    if entry.status is :passed { entry.term.number < term.number }
  }
}

// Nothing slides into a term off.
spec fn avoids_terms_off(before: [Entry], after: [Entry], terms_off: Set<Term>) -> Bool {
  every at, entry in after {
    if is_moved(at, before, after) { not terms_off.has(entry.term) }
  }
}

// Nothing slides into a term that has another attempt at the same course.
spec fn avoids_doubles(before: [Entry], after: [Entry]) -> Bool {
  every at, entry in after {
    every other, neighbor in after {
      if is_moved(at, before, after) and other != at { not is_double(entry, neighbor) }
    }
  }
}

// A course slides if it has lost a prerequisite, and only then. It goes where it has them again.
pub spec fn follows_prerequisites(
  original: [Entry],
  revised: [Entry],
  before: Map<Text, Entry>,
  after: Map<Text, Entry>,
) -> Bool {
  original.size <= revised.size and every at, was in original {
    is_moved(at, original, revised) == is_stranded(was, was.term, before, after)
      and not is_stranded(was, revised[at].term, before, after)
  }
}

// The same goes for a term off, except that its own courses slide whatever they've lost.
spec fn follows_the_term(
  original: [Entry],
  revised: [Entry],
  off: Term,
  before: Map<Text, Entry>,
  after: Map<Text, Entry>,
) -> Bool {
  original.size <= revised.size and every at, was in original {
    is_moved(at, original, revised)
        == (was.term == off or is_stranded(was, was.term, before, after))
      and not is_stranded(was, revised[at].term, before, after)
  }
}

// In this term, a planned course would lack a prerequisite that it had before the slide.
spec fn is_stranded(
  was: Entry,
  term: Term,
  before: Map<Text, Entry>,
  after: Map<Text, Entry>,
) -> Bool {
  was.status is :planned and not was.is_waived and any prerequisite in was.course.prerequisites {
    is_met(prerequisite, was.term, before) and not is_met(prerequisite, term, after)
  }
}

spec fn has_slid(entry: Entry, from: Term, today: time.Date) -> Bool {
  entry.status is :planned
    and entry.term.number > from.number
    and entry.course.offered.has(entry.term.season())
    and not entry.term.has_ended(today)
}

spec fn has_place(entry: Entry, term: Term, here: [Entry], limits: Limits) -> Bool {
  entry.course.offered.has(term.season())
    and every other in here { other.course.code != entry.course.code }
    and limits.of(term.season()) > 0
    and here.sum(other => other.course.credits) + entry.course.credits <= limits.of(term.season())
}
