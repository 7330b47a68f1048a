// Which of a plan's attempts earn credit, supposing that every planned course is passed.
import time
import ./calendar { Term }
import ./catalog { Prerequisite }
import ./plan { Entry }

// `earned` has the attempt that earns each course's credit, by its code, in the order of the terms.
pub type Transcript { pub readonly earned: Map<Text, Entry> }
  // No course earns credit twice, and none earns it by an attempt that was failed.
  claim every code, attempt in @earned {
    attempt.course.code == code and attempt.status is not :failed
  }
  // A planned course earns credit only if the student will really be able to take it.
  claim every _, attempt in @earned {
    if attempt.status is :planned { can_take(attempt, @earned) }
  }

spec fn can_take(attempt: Entry, earned: Map<Text, Entry>) -> Bool {
  attempt.course.offered.has(attempt.term.season()) and is_ready(attempt, earned)
}

pub spec fn is_ready(attempt: Entry, earned: Map<Text, Entry>) -> Bool {
  attempt.is_waived or every prerequisite in attempt.course.prerequisites {
    is_met(prerequisite, attempt.term, earned)
  }
}

pub spec fn is_met(prerequisite: Prerequisite, term: Term, earned: Map<Text, Entry>) -> Bool {
  any code in prerequisite.options {
    earned.get(code) is some(earlier) and earlier.term.number < term.number
  }
}

pub spec fn is_completable(attempt: Entry, earned: Map<Text, Entry>) -> Bool {
  attempt.status is :passed or (attempt.status is :planned and can_take(attempt, earned))
}

// The attempt's course has its credit, from this term or an earlier one.
pub spec fn is_credited(attempt: Entry, earned: Map<Text, Entry>) -> Bool {
  earned.get(attempt.course.code) is some(first) and first.term.number <= attempt.term.number
}

// These are the credits that the entries earn: none is made up, and none is left out.
pub spec fn are_earned_by(entries: [Entry], earned: Map<Text, Entry>) -> Bool {
  every code, attempt in earned {
    attempt.course.code == code and entries.has(attempt) and is_completable(attempt, earned)
  }
    and every entry in entries {
      if is_completable(entry, earned) { is_credited(entry, earned) }
    }
}

// If a second plan has all the attempts that earn the first its credits before some term, it earns
// those credits too, and no later.
pub proof fn credits_carry_over(first: Transcript, entries: [Entry], second: Transcript, end: Int) {
  require are_earned_by(entries, second.earned)
  require every _, attempt in first.earned {
    if attempt.term.number < end { entries.has(attempt) }
  }

  decreases end
  claim every _, attempt in first.earned {
    if attempt.term.number < end { is_credited(attempt, second.earned) }
  }

  claim every prerequisite: Prerequisite {
    every term: Term {
      if term.number <= end and is_met(prerequisite, term, first.earned) {
        is_met(prerequisite, term, second.earned)
      }
    }
  }

  if end > 0 { credits_carry_over(first, entries, second, end - 1) }
}

pub spec fn is_in_order(attempts: [Entry]) -> Bool {
  every later in 0..attempts.size {
    every earlier in 0..later { attempts[earlier].term.number <= attempts[later].term.number }
  }
}

// Why a planned course can't be taken in its term.
pub type Obstacle = not_offered | lacks(Prerequisite)

// Why an attempt earns credit. It's `assumed_passed` if it's still planned in a term that has
// ended.
pub type Basis = completed | assumed_passed | expected

pub type Standing = earns_credit(Basis) | failed | repeats(Term) | blocked(List<Obstacle>)

pub fn Transcript.new(entries: [Entry]) -> Transcript {
  // Nothing is made up, and no pass is lost.
  claim every _, attempt in result.earned { entries.has(attempt) }
  claim every entry in entries {
    if entry.status is :passed { result.earned.has(entry.course.code) }
  }

  // Every course that can be completed earns its credit, by the first attempt that can.
  claim every entry in entries {
    if is_completable(entry, result.earned) { is_credited(entry, result.earned) }
  }

  claim are_earned_by(entries, result.earned)
  claim is_in_order(result.earned.values())

  var transcript = Transcript { earned: Map() }
  sorted = entries.sorted_by(entry => entry.term.number)
  for done, entry in sorted {
    invariant every _, attempt in transcript.earned { sorted[..done].has(attempt) }
    invariant is_in_order(transcript.earned.values())
    invariant every at in 0..done {
      if is_completable(sorted[at], transcript.earned) {
        is_credited(sorted[at], transcript.earned)
      }
    }

    transcript.record(entry)
  }

  transcript
}

// Entries have to be recorded in the order of their terms.
fn Transcript.record(edit self, entry: Entry) {
  spec is_new = not (old @earned).has(entry.course.code) and is_completable(entry, old @earned)
  claim if is_new {
    @earned.values() == (old @earned).values() + [entry]
  } else {
    identical(@earned, old @earned)
  }

  claim every code: Text {
    if is_new and code == entry.course.code {
      @earned.get(code) == entry
    } else {
      @earned.get(code) == (old @earned).get(code)
    }
  }

  claim every prerequisite: Prerequisite {
    every term: Term {
      is_met(prerequisite, term, @earned)
        == (is_met(prerequisite, term, old @earned)
          or (is_new
            and entry.term.number < term.number
            and prerequisite.options.has(entry.course.code)))
    }
  }

  // It makes no difference to what can be taken in its own term, or before that.
  claim every other: Entry {
    if other.term.number <= entry.term.number {
      is_completable(other, @earned) == is_completable(other, old @earned)
    }
  }

  if @earned.has(entry.course.code) or not @can_complete(entry) { return }

  @earned[entry.course.code] = entry
}

// Records all the attempts of a term that's later than those recorded so far.
pub fn Transcript.record_term(edit self, term: Term, attempts: [Entry]) {
  proved require every _, attempt in @earned { attempt.term.number < term.number }
  proved require every attempt in attempts { attempt.term == term }
  claim has_recorded(old @earned, @earned, term, attempts)

  for done, attempt in attempts {
    invariant has_recorded(old @earned, @earned, term, attempts[..done])

    @record(attempt)
  }
}

pub spec fn has_recorded(
  before: Map<Text, Entry>,
  after: Map<Text, Entry>,
  term: Term,
  attempts: [Entry],
) -> Bool {
  every code, attempt in before { after.get(code) == attempt }
    and every code, attempt in after { before.has(code) or attempts.has(attempt) }
    and every attempt in attempts {
      if is_completable(attempt, before) { is_credited(attempt, after) }
    }
    and meets_the_same(term, before, after)
}

// The two meet the same prerequisites in this term, and in all those before it.
pub spec fn meets_the_same(last: Term, first: Map<Text, Entry>, second: Map<Text, Entry>) -> Bool {
  every prerequisite: Prerequisite {
    every term: Term {
      if term.number <= last.number {
        is_met(prerequisite, term, first) == is_met(prerequisite, term, second)
      }
    }
  }
}

// A course in the same term is too late to be a prerequisite.
pub fn Transcript.meets(self, prerequisite: Prerequisite, term: Term) -> Bool {
  claim result == is_met(prerequisite, term, @earned)

  prerequisite.options.any(code => @earned.get(code) is some(attempt) and attempt.term < term)
}

pub fn Transcript.admits(self, entry: Entry) -> Bool {
  claim result == is_ready(entry, @earned)

  entry.is_waived or entry.course.prerequisites.all(each => @meets(each, entry.term))
}

// A pass is a fact, so it stands whatever the catalog says today.
fn Transcript.can_complete(self, entry: Entry) -> Bool {
  claim result == is_completable(entry, @earned)

  match entry.status {
    :passed => true
    :failed => false
    :planned => entry.is_offered() and @admits(entry)
  }
}

pub fn Transcript.obstacles(self, entry: Entry) -> List<Obstacle> {
  var obstacles = List<Obstacle>()
  if not entry.is_offered() { obstacles.push(:not_offered) }
  for prerequisite in entry.course.prerequisites {
    if not entry.is_waived and not @meets(prerequisite, entry.term) {
      obstacles.push(:lacks(prerequisite))
    }
  }

  obstacles
}

// The entry has to be one of those that the transcript was made from.
pub fn Transcript.standing(self, entry: Entry, today: time.Date) -> Standing {
  if entry.status is :failed { return :failed }
  if not @can_complete(entry) { return :blocked(@obstacles(entry)) }

  first = @earned.get(entry.course.code) else panic("the entry is in the transcript's plan")
  if first.term == entry.term {
    :earns_credit(basis_of(entry, today))
  } else {
    :repeats(first.term)
  }
}

fn basis_of(attempt: Entry, today: time.Date) -> Basis {
  if attempt.status is :passed { return :completed }
  if attempt.term.has_ended(today) { :assumed_passed } else { :expected }
}

// Lists the attempts that are assumed passed, in the order of their terms.
pub fn Transcript.assumed_passed(self, today: time.Date) -> List<Entry> {
  @earned.values().filter(attempt => basis_of(attempt, today) is :assumed_passed)
}

pub fn Transcript.credits(self) -> Int { @earned.values().sum(entry => Int(entry.course.credits)) }
