// A slow, plain model of the rules for a proposal, which knows nothing of how one is found.
import ./audit { Audit }
import ./calendar { Term }
import ./fixtures { World }
import ./plan { Entry, Plan }
import ./transcript { Transcript }

fn flag_count(entries: [Entry]) -> Int {
  earned = Transcript.new(entries)
  entries.count(entry => earned.standing(entry) is :blocked(_))
}

// Whether the student could do without one of the courses that were added.
pub fn adds_too_much(world: World, revised: Plan) -> Bool {
  for at in world.start.entries.size..revised.entries.size {
    rest = revised.entries[..at] + revised.entries[at + 1..]
    if flag_count(rest) == flag_count(revised.entries)
        and Audit.new(rest, world.goal).gap_count() == 0 {
      return true
    }
  }

  false
}

// Whether an entry can join these, of which none is later.
fn can_join(entry: Entry, so_far: Plan) -> Bool {
  load = so_far.workload(entry.term)
  load.limit > 0
    and load.credits + entry.course.credits <= load.limit
    and not so_far.has(entry.course.code, entry.term)
    and Transcript.new(so_far.entries).obstacles(entry).is_empty()
}

// Takes one course in a term, for as long as there's any that can be taken.
pub fn is_possible(world: World) -> Bool {
  var so_far = Plan {
    ..world.start,
    entries: world.start.entries.filter(each => each.term < world.first),
  }

  var own = world.start.entries.filter(entry => entry.term >= world.first)
  var others = world.courses.map(course => Entry { course, term: world.first })
  for distance in 0..4 * (own.size + others.size) {
    term = Term { number: world.first.number + distance }
    if own.find_where(entry => can_join(Entry { ..entry, term }, so_far)) is some(at) {
      so_far.entries.push(Entry { ..own.remove(at), term })
    } else if others.find_where(entry => can_join(Entry { ..entry, term }, so_far)) is some(at) {
      so_far.entries.push(Entry { ..others.remove(at), term })
    }
  }

  own.is_empty() and Audit.new(so_far.entries, world.goal).gap_count() == 0
}
