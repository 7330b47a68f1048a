// What a proposal may do to a plan. The search is clever, so these plain checks have the last word.
import time
import ../calendar { Season, Seasons, Term }
import ../plan { Entry, Plan, has_no_doubles }
import ../transcript { Transcript, is_completable, is_ready }

// A proposal may begin in a term that hasn't ended, and is after every completed or failed course.
// Failed ones count because a proposal may move anything from its first term on.
pub fn can_be_first(term: Term, entries: [Entry], today: time.Date) -> Bool {
  not term.has_ended(today)
    and entries.all(entry => entry.status is :planned or entry.term.number < term.number)
}

// Returns the earliest such term in one of these seasons, or none at the calendar's end.
pub fn earliest_first_term(entries: [Entry], seasons: Seasons, today: time.Date) -> Term? {
  claim if result is some(term) { can_be_first(term, entries, today) }

  var term = try Term.of(Season.winter, today.year)
  while not (seasons.has(term.season()) and can_be_first(term, entries, today)) {
    term = try term.next()
  }

  term
}

// Only the terms of courses from `first` on are changed, and only planned courses are added.
pub spec fn keeps_the_rest(before: Plan, after: Plan, first: Term) -> Bool {
  after.student == before.student
    and after.limits == before.limits
    and after.terms_off == before.terms_off
    and after.entries.size >= before.entries.size
    and every at, entry in after.entries {
      if at >= before.entries.size {
        entry.term.number >= first.number
          and entry.status is :planned
          and not entry.is_waived
          and entry.setback is none
      } else if before.entries[at].term.number < first.number {
        entry == before.entries[at]
      } else {
        entry.term.number >= first.number
          and entry == Entry { ..before.entries[at], term: entry.term }
      }
    }
}

// The entry's term offers it, isn't off and has room for it, and its prerequisites are earlier or
// waived.
pub spec fn is_well_placed(entry: Entry, within: Plan, earned: Map<Text, Entry>) -> Bool {
  entry.course.offered.has(entry.term.season())
    and not within.terms_off.has(entry.term)
    and is_ready(entry, earned)
    and within.limits.of(entry.term.season()) > 0
    and credits_in(entry.term, within) <= within.limits.of(entry.term.season())
}

spec fn credits_in(term: Term, within: Plan) -> Int {
  within.entries.sum(entry => if entry.term == term { entry.course.credits } else { 0 })
}

pub spec fn is_valid_proposal(before: Plan, after: Plan, first: Term) -> Bool {
  keeps_the_rest(before, after, first)
    and has_no_doubles(after.entries)
    and every entry in after.entries {
      if entry.term.number >= first.number {
        is_well_placed(entry, after, Transcript.new(after.entries).earned)
      }
    }
}

// Whether `after` may be proposed in place of `before`, if it has no gaps.
pub fn is_allowed(before: Plan, after: Plan, first: Term) -> Bool {
  claim if result { is_valid_proposal(before, after, first) }

  transcript = Transcript.new(after.entries)
  changes_only_terms(before, after, first)
    and not has_doubles(after.entries)
    and after.entries.all(entry => entry.term < first or has_its_place(entry, after, transcript))
}

fn changes_only_terms(before: Plan, after: Plan, first: Term) -> Bool {
  claim if result { keeps_the_rest(before, after, first) }

  if after.student != before.student or after.limits != before.limits { return false }
  if after.terms_off != before.terms_off or after.entries.size < before.entries.size {
    return false
  }

  for at, entry in after.entries {
    was = before.entries.get(at) else Entry { course: entry.course, term: first }
    if was.term < first {
      if entry != was { return false }
    } else if entry.term < first or entry != (Entry { ..was, term: entry.term }) {
      return false
    }
  }

  true
}

fn has_doubles(entries: [Entry]) -> Bool {
  claim if not result { has_no_doubles(entries) }

  for at, entry in entries {
    if entries[..at].any(
      other => other.term == entry.term and other.course.code == entry.course.code
    ) {
      return true
    }
  }

  false
}

fn has_its_place(entry: Entry, within: Plan, transcript: Transcript) -> Bool {
  claim if result { is_well_placed(entry, within, transcript.earned) }

  if within.terms_off.has(entry.term) { return false }

  load = within.workload(entry.term)
  entry.is_offered() and transcript.admits(entry) and load.limit > 0 and not load.is_too_heavy()
}

// No entry is flagged, and no term is overloaded.
pub spec fn has_no_problems(current: Plan, earned: Map<Text, Entry>) -> Bool {
  every entry in current.entries {
    (entry.status is :failed or is_completable(entry, earned))
      and credits_in(entry.term, current) <= current.limits.of(entry.term.season())
  }
}

pub fn is_clean(current: Plan, transcript: Transcript) -> Bool {
  claim result == has_no_problems(current, transcript.earned)

  current.entries.all(entry => {
    (entry.status is not :planned or (entry.is_offered() and transcript.admits(entry)))
      and not current.workload(entry.term).is_too_heavy()
  })
}
