// A slow, plain model of the rules for a proposal, which knows nothing of how one is found.
import ./audit { Audit }
import ./calendar { Term }
import ./catalog { Course }
import ./fixtures { World }
import ./plan { Entry, Plan }
import ./transcript { Transcript }

// Whether a course was added, though the others can fill the degree without it, and could meet in
// time every prerequisite that it meets.
pub fn adds_too_much(world: World, revised: Plan) -> Bool {
  for at in world.start.entries.size..revised.entries.size {
    code = revised.entries[at].course.code
    rest = revised.entries[..at] + revised.entries[at + 1..]
    passed = rest.map(each => if each.term < world.first {
      each
    } else {
      Entry { ..each, status: :passed }
    })

    if Audit.new(passed, world.goal).gap_count() > 0 { continue }

    soonest = soonest_credits(world, rest)
    is_wanted = rest.any(entry => {
      entry.term >= world.first and not entry.is_waived and entry.course.prerequisites.any(each => {
        each.options.has(code) and not soonest.meets(each, entry.term)
      })
    })

    if not is_wanted { return true }
  }

  false
}

// Takes each course from the first term on as soon as it can be, as if no other took up room.
fn soonest_credits(world: World, entries: [Entry]) -> Transcript {
  empty = Plan { ..world.start, entries: [] }
  last = entries.map(entry => entry.term).max() else world.first
  var taken = entries.filter(entry => entry.term < world.first)
  for number in world.first.number..=last.number {
    transcript = Transcript.new(taken)
    for entry in entries {
      if entry.term < world.first or transcript.earned.has(entry.course.code) { continue }
      attempt = Entry { ..entry, term: Term { number } }
      if has_room(attempt, empty) and transcript.obstacles(attempt).is_empty() {
        taken.push(attempt)
      }
    }
  }

  Transcript.new(taken)
}

fn has_room(entry: Entry, so_far: Plan) -> Bool {
  load = so_far.workload(entry.term)
  load.limit > 0
    and not so_far.terms_off.has(entry.term)
    and load.credits + entry.course.credits <= load.limit
    and not so_far.has(entry.course.code, entry.term)
}

// Whether an entry can join these, of which none is later.
fn can_join(entry: Entry, so_far: Plan) -> Bool {
  has_room(entry, so_far) and Transcript.new(so_far.entries).obstacles(entry).is_empty()
}

// Takes one course in a term, for as long as there's any that can be taken.
pub fn is_possible(world: World) -> Bool {
  var so_far = Plan {
    ..world.start,
    entries: world.start.entries.filter(each => each.term < world.first),
  }

  var own = world.start.entries.filter(entry => entry.term >= world.first)
  var others = world.courses.map(course => Entry { course, term: world.first })
  for distance in 0..4 * (own.size + others.size + world.start.terms_off.size) {
    term = Term { number: world.first.number + distance }
    if own.find_where(entry => can_join(Entry { ..entry, term }, so_far)) is some(at) {
      so_far.entries.push(Entry { ..own.remove(at), term })
    } else if others.find_where(entry => can_join(Entry { ..entry, term }, so_far)) is some(at) {
      so_far.entries.push(Entry { ..others.remove(at), term })
    }
  }

  own.is_empty() and Audit.new(so_far.entries, world.goal).gap_count() == 0
}

// The graduation, the added credits and the moves, of which less is better in that order.
pub type Score = (Term, Int, Int)

pub fn score(world: World, revised: Plan) -> Score? {
  :graduates(term) = Audit.new(revised.entries, world.goal).outlook else return none
  own = world.start.entries
  moves = List.filled_by(own.size, at => at).count(at => revised.entries[at].term != own[at].term)
  (term, revised.entries[own.size..].sum(entry => Int(entry.course.credits)), moves)
}

// Tries every plan that ends within this many terms.
pub fn best_score(world: World, term_count: Int) -> Score? {
  earned = Transcript.new(world.start.entries.filter(entry => entry.term < world.first)).earned
  others = world.courses.filter(course => {
    not earned.has(course.code)
      and not world.start.entries.any(entry => entry.term >= world.first and entry.course == course)
  })

  terms = List.filled_by(term_count, at => Term { number: world.first.number + at })
  var best: Score? = none
  try_all(world, Plan { ..world.start, entries: [] }, others, terms, edit best)
  best
}

fn try_all(world: World, so_far: Plan, others: [Frozen<Course>], terms: [Term], edit best: Score?) {
  if world.start.entries.get(so_far.entries.size) is some(own) {
    if own.term < world.first {
      return try_all(world, with_entry(so_far, own), others, terms, edit best)
    }

    for next in placings(own, so_far, terms) { try_all(world, next, others, terms, edit best) }
  } else if others.first() is some(course) {
    for next in [so_far] + placings(Entry { course, term: world.first }, so_far, terms) {
      try_all(world, next, others[1..], terms, edit best)
    }
  } else {
    transcript = Transcript.new(so_far.entries)
    if not so_far.entries.all(entry => entry.term < world.first or transcript.admits(entry)) {
      return
    }

    found = score(world, so_far) else return
    if best is some(rival) and rival <= found { return }
    if not adds_too_much(world, so_far) { best = found }
  }
}

fn with_entry(so_far: Plan, entry: Entry) -> Plan {
  Plan { ..so_far, entries: so_far.entries + [entry] }
}

// The plans that have the entry in each term that offers it and has room.
fn placings(entry: Entry, so_far: Plan, terms: [Term]) -> List<Plan> {
  placed = terms.map(term => Entry { ..entry, term })
  placed
    .filter(each => each.is_offered() and has_room(each, so_far))
    .map(each => with_entry(so_far, each))
}
