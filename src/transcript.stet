// Which of a plan's attempts earn credit, supposing that every planned course is passed.
import ./calendar { Term }
import ./catalog { Prerequisite }
import ./plan { Entry }

// `earned` has the attempt that earns each course's credit, by its code, in the order of the terms.
pub type Transcript { pub readonly earned: Map<Text, Entry> }
  // No course earns credit twice, and none earns it by an attempt that was failed.
  claim every code, attempt in @earned {
    attempt.course.code == code and attempt.status is not :failed
  }
  // A planned course earns credit only if the student will really be able to take it.
  claim every _, attempt in @earned {
    if attempt.status is :planned { can_take(attempt, @earned) }
  }

spec fn can_take(attempt: Entry, earned: Map<Text, Entry>) -> Bool {
  attempt.course.offered.has(attempt.term.season())
    and (attempt.is_waived or every prerequisite in attempt.course.prerequisites {
      any code in prerequisite.options {
        earned.get(code) is some(earlier) and earlier.term.number < attempt.term.number
      }
    })
}

// Why a planned course can't be taken in its term.
pub type Obstacle = not_offered | lacks(Prerequisite)

pub type Standing = earns_credit | failed | repeats(Term) | blocked(List<Obstacle>)

pub fn Transcript.new(entries: [Entry]) -> Transcript {
  // Nothing is made up, and no pass is lost.
  claim every _, attempt in result.earned { entries.has(attempt) }
  claim every entry in entries {
    if entry.status is :passed { result.earned.has(entry.course.code) }
  }

  var transcript = Transcript { earned: Map() }
  for entry in entries.sorted_by(entry => entry.term.number) { transcript.record(entry) }
  transcript
}

// Entries have to be recorded in the order of their terms.
pub fn Transcript.record(edit self, entry: Entry) {
  if @earned.has(entry.course.code) or not @can_complete(entry) { return }

  spec before = @earned
  prove if entry.status is :planned { can_take(entry, before) }
  @earned[entry.course.code] = entry
  prove every attempt: Entry {
    if can_take(attempt, before) { can_take(attempt, @earned) }
  }
}

// A course in the same term is too late to be a prerequisite.
pub fn Transcript.meets(self, prerequisite: Prerequisite, term: Term) -> Bool {
  prerequisite.options.any(code => @earned.get(code) is some(attempt) and attempt.term < term)
}

pub fn Transcript.admits(self, entry: Entry) -> Bool {
  entry.is_waived or entry.course.prerequisites.all(each => @meets(each, entry.term))
}

// A pass is a fact, so it stands whatever the catalog says today.
fn Transcript.can_complete(self, entry: Entry) -> Bool {
  match entry.status {
    :passed => true
    :failed => false
    :planned => entry.is_offered() and @admits(entry)
  }
}

pub fn Transcript.obstacles(self, entry: Entry) -> List<Obstacle> {
  var obstacles = List<Obstacle>()
  if not entry.is_offered() { obstacles.push(:not_offered) }
  for prerequisite in entry.course.prerequisites {
    if not entry.is_waived and not @meets(prerequisite, entry.term) {
      obstacles.push(:lacks(prerequisite))
    }
  }

  obstacles
}

// The entry has to be one of those that the transcript was made from.
pub fn Transcript.standing(self, entry: Entry) -> Standing {
  if entry.status is :failed { return :failed }
  if not @can_complete(entry) { return :blocked(@obstacles(entry)) }

  first = @earned.get(entry.course.code) else panic("the entry is in the transcript's plan")
  if first.term == entry.term { :earns_credit } else { :repeats(first.term) }
}

pub fn Transcript.credits(self) -> Int { @earned.values().sum(entry => Int(entry.course.credits)) }
