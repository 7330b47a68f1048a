// What's true while courses slide. `start` is the plan before anything has moved. After a failure,
// that's marked, and any retake is still in the failed attempt's term. A course that's waiting
// keeps its old term until it's placed.
part of slide

spec fn only_slid(start: [Entry], entries: [Entry], term: Term, today: time.Date) -> Bool {
  entries.size == start.size and every at, entry in entries {
    entry == Entry { ..start[at], term: entry.term }
      and if entry.term != start[at].term {
        has_slid(entry, start[at].term, today)
          and entry.term.number <= term.number
          and follows_every_pass(entry.term, start)
      }
  }
}

spec fn are_positions(waiting: [Size], entries: [Entry]) -> Bool {
  waiting.all_distinct(at => at) and every at in waiting { at < entries.size }
}

spec fn can_slide(waiting: [Size], start: [Entry], entries: [Entry], term: Term) -> Bool {
  entries.size == start.size and are_positions(waiting, entries) and every at in waiting {
    entries[at] == start[at]
      and start[at].status is :planned
      and start[at].term.number <= term.number
  }
}

spec fn has_no_new_doubles(start: [Entry], entries: [Entry], waiting: [Size]) -> Bool {
  every at, entry in entries {
    every other, neighbor in entries {
      if is_moved(at, start, entries) and other != at and not waiting.has(other) {
        not is_double(entry, neighbor)
      }
    }
  }
}

// `here` has the entries that are in the term to stay.
spec fn are_here(here: [Entry], term: Term, entries: [Entry], waiting: [Size]) -> Bool {
  every at, entry in entries {
    if entry.term == term and not waiting.has(at) { here.has(entry) }
  } and every entry in here { entry.term == term and stays(entry, entries, waiting) }
}

spec fn stays(entry: Entry, entries: [Entry], waiting: [Size]) -> Bool {
  any at, each in entries { each == entry and not waiting.has(at) }
}

// These are the credits of the entries that have their places, up to and including this term.
spec fn is_recorded(
  entries: [Entry],
  waiting: [Size],
  term: Term,
  earned: Map<Text, Entry>,
) -> Bool {
  every _, attempt in earned {
    attempt.term.number <= term.number and stays(attempt, entries, waiting)
  }
    and every at, entry in entries {
      if entry.term.number <= term.number
          and not waiting.has(at)
          and is_completable(entry, earned) {
        is_credited(entry, earned)
      }
    }
}

// Apart from those that were `leaving` from the start, a course waits only if it's stranded.
spec fn were_stranded(
  start: [Entry],
  leaving: [Size],
  entries: [Entry],
  waiting: [Size],
  before: Map<Text, Entry>,
  so_far: Map<Text, Entry>,
) -> Bool {
  every at, was in start {
    if waiting.has(at) or is_moved(at, start, entries) {
      leaving.has(at) or is_stranded(was, was.term, before, so_far)
    }
  }
}

spec fn none_is_stranded(
  start: [Entry],
  entries: [Entry],
  waiting: [Size],
  term: Term,
  before: Map<Text, Entry>,
  so_far: Map<Text, Entry>,
) -> Bool {
  entries.size == start.size and every at, entry in entries {
    if entry.term.number <= term.number and not waiting.has(at) {
      not is_stranded(start[at], entry.term, before, so_far)
    }
  }
}

// Those that were in the queue and are no longer waiting have moved to the term. Nothing else has.
spec fn were_placed(
  start: [Entry],
  queue: [Size],
  entries: [Entry],
  waiting: [Size],
  term: Term,
  before: Map<Text, Entry>,
  so_far: Map<Text, Entry>,
) -> Bool {
  entries.size == start.size and every at in waiting { queue.has(at) } and every at, was in start {
    if queue.has(at) and not waiting.has(at) {
      entries[at] == Entry { ..was, term }
        and was.course.offered.has(term.season())
        and not is_stranded(was, term, before, so_far)
        and every other, neighbor in entries {
          other == at or waiting.has(other) or not is_double(entries[at], neighbor)
        }
    } else {
      entries[at] == was
    }
  }
}

proof fn one_joins(
  here: [Entry],
  term: Term,
  entries: [Entry],
  waiting: [Size],
  rest: [Size],
  at: Size,
) {
  require are_here(here, term, entries, waiting), at < entries.size, waiting.has(at)
  require every other: Size { rest.has(other) == (waiting.has(other) and other != at) }

  placed = Entry { ..entries[at], term }
  claim are_here(here + [placed], term, entries.with_item_at(at, placed), rest)
}

proof fn term_is_recorded(
  entries: [Entry],
  waiting: [Size],
  here: [Entry],
  previous: Term,
  term: Term,
  recorded: Transcript,
  so_far: Transcript,
) {
  require term.number == previous.number + 1,
    is_recorded(entries, waiting, previous, recorded.earned)
  require are_here(here, term, entries, waiting),
    has_recorded(recorded.earned, so_far.earned, term, here)
  claim is_recorded(entries, waiting, term, so_far.earned)
}

proof fn strands_the_same(
  last: Term,
  before: Map<Text, Entry>,
  first: Map<Text, Entry>,
  second: Map<Text, Entry>,
) {
  require meets_the_same(last, first, second)
  claim every was: Entry {
    every term: Term {
      if term.number <= last.number {
        is_stranded(was, term, before, first) == is_stranded(was, term, before, second)
      }
    }
  }
}

// The transcript that's kept along the way is as good as one that's made afresh at the end.
proof fn ends_with_its_transcript(
  original: [Entry],
  entries: [Entry],
  cause: Cause,
  before: Map<Text, Entry>,
  so_far: Transcript,
  after: Transcript,
) {
  require are_earned_by(entries, so_far.earned), are_earned_by(entries, after.earned)
  require follows_prerequisites(original, entries, cause, before, so_far.earned)
  claim follows_prerequisites(original, entries, cause, before, after.earned)
  claim loses_no_credit(so_far.earned, after.earned)

  credits_carry_over(so_far, entries, after, calendar.last_term.number + 1)
  credits_carry_over(after, entries, so_far, calendar.last_term.number)
}

spec fn has_other_attempt(original: [Entry], position: Size, before: Map<Text, Entry>) -> Bool {
  position < original.size and any at, other in original {
    at != position
      and other.course.code == original[position].course.code
      and is_completable(other, before)
  }
}

// If the failed attempt could have been completed, then so can another attempt or the retake.
spec fn makes_up_for(
  position: Size,
  original: [Entry],
  revised: [Entry],
  before: Map<Text, Entry>,
  after: Map<Text, Entry>,
) -> Bool {
  position < original.size
    and if revised.size <= original.size {
      has_other_attempt(original, position, before)
    } else {
      not is_completable(original[position], before)
        or is_completable(revised[original.size], after)
    }
}

proof fn names_the_other_attempt(
  original: [Entry],
  marked: [Entry],
  position: Size,
  before: Transcript,
  unmoved: Transcript,
) {
  require position < original.size
  require marked == original.with_item_at(position, Entry { ..original[position], status: :failed })
  require are_earned_by(original, before.earned), are_earned_by(marked, unmoved.earned)
  require unmoved.earned.has(original[position].course.code)
  claim has_other_attempt(original, position, before.earned)

  other = unmoved.earned[original[position].course.code]
  credits_carry_over(unmoved, original, before, other.term.number)
}

// If each course has slid just when it had to, then only dependents have moved, and no credit is
// lost. `so_far` is the transcript that was kept along the way.
proof fn does_no_harm(
  original: [Entry],
  revised: [Entry],
  cause: Cause,
  today: time.Date,
  before: Transcript,
  so_far: Transcript,
) {
  require keeps_every_course(original, revised, cause),
    slides_forward(original, revised, cause, today)
  require are_earned_by(original, before.earned), are_earned_by(revised, so_far.earned)
  require follows_prerequisites(original, revised, cause, before.earned, so_far.earned)
  require if cause is :failure(position) {
    makes_up_for(position, original, revised, before.earned, so_far.earned)
  }

  claim moves_only_dependents(original, revised, cause)
  claim stays_on_track(original, revised, cause, before)

  // An attempt that could be completed still can, wherever it has gone, so its credit is kept.
  prove every at, was in original {
    if not is_failed_by(cause, at) and is_completable(was, before.earned) {
      is_completable(revised[at], so_far.earned) and is_credited(revised[at], so_far.earned)
    }
  }

  prove loses_no_credit(before.earned, so_far.earned)
  prove every after: Transcript {
    if are_earned_by(revised, after.earned) {
      follows_prerequisites(original, revised, cause, before.earned, after.earned)
        and loses_no_credit(before.earned, after.earned)
    }
  } by {
    ends_with_its_transcript(original, revised, cause, before.earned, so_far, after)
  }
}

// Noting the delay on the failed entry changes nobody's credits.
pub proof fn setback_is_harmless(
  original: [Entry],
  slid: [Entry],
  position: Size,
  noted: Entry,
  before: Transcript,
) {
  require position < slid.size, stays_on_track(original, slid, :failure(position), before)
  require noted.status is :failed,
    slid[position].status is :failed,
    noted.term == slid[position].term

  revised = slid.with_item_at(position, noted)
  claim stays_on_track(original, revised, :failure(position), before)
}
