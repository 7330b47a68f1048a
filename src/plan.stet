// A student's table of courses by term, and the workload that it puts on each term.
import ./calendar { Season, Term }
import ./catalog { Course, Credits }
import ./input { Name }
import ./outlook { Shift }

pub type Status = planned | passed | failed

// One attempt at a course.
pub data Entry {
  course: Frozen<Course>,
  term: Term,
  status: Status = :planned,
  // The student may take it without its prerequisites, as after a placement test.
  is_waived: Bool = false,
  // What failing it did to the plan at the time.
  setback: Shift? = none,
}

pub fn Entry.is_offered(self) -> Bool { @course.offered.has(@term.season()) }

const part_time_credits = 8

// The most credits that the student can carry in one term of each season.
pub data Limits {
  winter: Credits = part_time_credits,
  spring: Credits = part_time_credits,
  summer: Credits = part_time_credits,
  fall: Credits = part_time_credits,
}

pub fn Limits.of(self, season: Season) -> edit Credits {
  match season {
    :winter => @winter
    :spring => @spring
    :summer => @summer
    :fall => @fall
  }
}

// The entries are in the order that they were typed, so a position outlasts a change of term.
pub data Plan {
  student: Name? = none,
  entries: List<Entry> = [],
  limits: Limits = Limits {},
  // The terms that the student sits out. No course may be in one.
  terms_off: Set<Term> = Set(),
}

pub spec fn is_double(a: Entry, b: Entry) -> Bool {
  a.term == b.term and a.course.code == b.course.code
}

// No course is in one term twice. Both attempts would be shown as earning its credit.
pub spec fn has_no_doubles(entries: [Entry]) -> Bool {
  every at, entry in entries {
    every other in 0..at { not is_double(entry, entries[other]) }
  }
}

// No course is in one term twice, and none is in a term off.
pub spec fn is_sound(plan: Plan) -> Bool {
  has_no_doubles(plan.entries)
    and every entry in plan.entries { not plan.terms_off.has(entry.term) }
}

pub data AlreadyInTerm { code: Text, term: Term }

pub AlreadyInTerm is Shown {
  fn text(self) -> Text { "{@code} is already in {@term}" }
}

pub data TermIsOff { code: Text, term: Term }

pub TermIsOff is Shown {
  fn text(self) -> Text { "{@code} can't be in {@term}, which is a term off" }
}

pub fn Plan.has(self, code: Str, term: Term) -> Bool {
  @entries.any(entry => entry.term == term and entry.course.code == code)
}

fn Plan.check_place(self, code: Str, term: Term) {
  if @terms_off.has(term) { fail TermIsOff { code, term } }
  if @has(code, term) { fail AlreadyInTerm { code, term } }
}

pub fn Plan.add(edit self, take entry: Entry) {
  @check_place(entry.course.code, entry.term)
  @entries.push(entry)
}

pub fn Plan.move(edit self, position: Size, term: Term) {
  @check_place(@entries[position].course.code, term)
  @entries[position].term = term
}

pub fn Plan.positions_in(self, term: Term) -> List<Size> {
  claim result.all_distinct(at => at)
  claim every at: Size { result.has(at) == (@entries.get(at)?.term == term) }

  var positions = List<Size>()
  for position, entry in @entries {
    invariant positions.all_distinct(at => at)
    invariant every at: Size {
      positions.has(at) == (at < position and @entries.get(at)?.term == term)
    }

    if entry.term == term { positions.push(position) }
  }

  positions
}

// The terms that have a course or are off, in no order and with repeats.
pub fn Plan.terms_in_use(self) -> List<Term> {
  @entries.map(entry => entry.term) + @terms_off.keys()
}

pub data Workload { credits: Int, limit: Credits }

pub fn Workload.is_too_heavy(self) -> Bool { @credits > @limit }

// A course that was failed took up its share of the term too.
pub fn Plan.workload(self, term: Term) -> Workload {
  credits = @entries.sum(entry => if entry.term == term { Int(entry.course.credits) } else { 0 })
  Workload { credits, limit: @limits.of(term.season()) }
}
