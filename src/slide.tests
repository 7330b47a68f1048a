import random
import ./calendar { Season }
import ./findings
import ./fixtures {
  date, plan_with_spare, plan_of, position_of, random_date, random_plan, term, usual_date,
}

// Lists the entries that have moved, each with its new term, and then any retake.
fn moves(original: Plan, revised: Plan) -> List<Text> {
  var lines = List<Text>()
  for at, entry in revised.entries {
    if original.entries.get(at)?.term != entry.term {
      lines.push("{entry.course.code} {entry.term}")
    }
  }

  lines
}

fn moves_if_failed(original: Plan, code: Str, today: time.Date = usual_date) -> List<Text> {
  moves(original, after_failing(original, position_of(code, original), today))
}

fn moves_if_off(original: Plan, off: Str, today: time.Date = usual_date) -> List<Text> {
  moves(original, after_taking_off(original, term(off), today))
}

test "missing a course that runs only in spring costs a year" {
  expect moves_if_failed(plan_with_spare(), "CS 301")
    == ["CS 370 Fall 2030", "CS 490 Spring 2031", "CS 301 Spring 2030"]
}

test "a dependent with time to spare stays, and so does an unrelated course" {
  original = plan_of(["Spring 2027: CS 101", "Summer 2027: ENG 101", "Fall 2027: CS 102"])
  expect moves_if_failed(original, "CS 101") == ["CS 101 Summer 2027"]
}

test "a course stays if it has another way to meet its prerequisite" {
  original = plan_of(["Spring 2027: MATH 120, MATH 110", "Summer 2027: STAT 200"])
  expect moves_if_failed(original, "MATH 120") == ["MATH 120 Fall 2027"]
}

test "a retake skips a term that's full, or whose limit is 0" {
  var original = plan_of(["Spring 2027: CS 101", "Fall 2027: ENG 101, MATH 110"])
  original.limits.summer = 0
  expect moves_if_failed(original, "CS 101") == ["CS 101 Spring 2028"]
}

test "neither a retake nor a dependent goes in a term off, even one that's too heavy for any" {
  var original =
    plan_of(["Spring 2027: CS 101", "Summer 2027: off", "Fall 2027: CS 102", "Spring 2028: off"])
  expect moves_if_failed(original, "CS 101") == ["CS 102 Fall 2028", "CS 101 Fall 2027"]

  original.limits = Limits { spring: 0, summer: 0, fall: 0 }
  expect moves_if_failed(original, "CS 101") == ["CS 102 Fall 2028", "CS 101 Fall 2027"]
}

test "a retake takes the room that its dependent leaves" {
  original = plan_of(["Fall 2027: CS 101", "Spring 2028: CS 102, MATH 120"])
  expect moves_if_failed(original, "CS 101") == ["CS 102 Fall 2028", "CS 101 Spring 2028"]
}

test "a course that's too heavy for any term gets one to itself" {
  var original = plan_of(["Spring 2027: CS 101", "Fall 2027: ENG 101"])
  original.limits = Limits { spring: 3, summer: 0, fall: 3 }
  expect moves_if_failed(original, "CS 101") == ["CS 101 Spring 2028"]
  expect moves_if_failed(original, "CS 101", date("2028-06-01")) == ["CS 101 Fall 2028"]
}

test "a retake that's already planned is used, and isn't added again" {
  original = plan_of(["Spring 2027: CS 101", "Fall 2027: CS 102", "Spring 2028: CS 101"])
  expect moves_if_failed(original, "CS 101") == ["CS 102 Fall 2028"]
  expect moves_if_failed(original, "CS 101", date("2029-01-01")) == ["CS 102 Spring 2029"]
}

test "failing a course that was passed before changes nothing else" {
  original = plan_of(["Fall 2027: CS 101", "Spring 2027: CS 101 passed", "Spring 2028: CS 102"])
  expect moves_if_failed(original, "CS 101").is_empty()
}

test "a pass doesn't move, and nothing slides into a term that's over" {
  original = plan_of(["Spring 2027: CS 101 passed", "Fall 2027: CS 102 passed"])
  expect moves_if_failed(original, "CS 101") == ["CS 101 Spring 2028"]
}

test "a student who was let in without the prerequisites may retake without them" {
  original = plan_of(["Fall 2027: CS 102 passed", "Spring 2028: CS 201"])
  expect moves_if_failed(original, "CS 102") == ["CS 201 Fall 2028", "CS 102 Spring 2028"]
}

test "a dependent slides even if it lacks another prerequisite" {
  original = plan_of(["Fall 2027: CS 201 waived", "Spring 2028: CS 301"])
  expect moves_if_failed(original, "CS 201") == ["CS 301 Spring 2029", "CS 201 Spring 2028"]
}

test "a slide past the end of the calendar is refused" {
  expect after_failing(plan_of(["Fall 9999: CS 101"]), 0, usual_date) fails OutOfCalendar {}
  spring_only = plan_of(["Spring 2027: PHIL 150"])
  expect after_failing(spring_only, 0, date("9999-06-01")) fails OutOfCalendar {}
}

// Whether the course with this code leads to an entry, however indirectly.
fn leads_to(code: Str, entry: Entry, entries: [Entry]) -> Bool {
  entry.course.prerequisites.any(prerequisite => {
    prerequisite.options.has(code) or entries.any(other => {
      other.term < entry.term
        and prerequisite.options.has(other.course.code)
        and leads_to(code, other, entries)
    })
  })
}

// Whether nothing would be wrong with the plan if an entry were in an earlier term.
fn could_be_in(earlier: Term, position: Size, revised: Plan, today: time.Date) -> Bool {
  entry = Entry { ..revised.entries[position], term: earlier }
  workload = revised.workload(earlier)
  entry.is_offered()
    and not earlier.has_ended(today)
    and not revised.terms_off.has(earlier)
    and Transcript.new(revised.entries).admits(entry)
    and not revised.has(entry.course.code, earlier)
    and workload.limit > 0
    and workload.credits + entry.course.credits <= workload.limit
    and revised.entries.all(other => other.status is not :passed or other.term < earlier)
}

test "a failure loses no credit, and moves only its dependents, no further than it must" (
  seed: u64,
) {
  var rng = random.new(seed)
  var revised = random_plan(edit rng)
  today = each(usual_date, random_date(edit rng))
  for _ in 0..3 {
    original = copy revised
    if original.entries.is_empty() { return }
    position = rng.below(original.entries.size)
    failed = original.entries[position]
    revised = after_failing(original, position, today)

    earned = Transcript.new(revised.entries).earned
    expect Transcript.new(original.entries).earned.keys().all(code => earned.has(code))

    for at, entry in revised.entries {
      was = original.entries.get(at)
      from = was?.term else failed.term
      if entry.term == from { continue }

      expect entry.term > from and entry.is_offered() and not entry.term.has_ended(today)
      expect not original.terms_off.has(entry.term)
      if was is some(moved) { expect leads_to(failed.course.code, moved, original.entries) }

      neighbors = revised.entries.filter(other => other.term == entry.term)
      expect neighbors.count(other => other.course.code == entry.course.code) == 1
      if revised.workload(entry.term).is_too_heavy() {
        expect neighbors.size == 1
        expect entry.course.offered.all(season => revised.limits.of(season) < entry.course.credits)
      }

      skipped = calendar.terms_between(from, entry.term, copy Season.all)
      expect not skipped.any(earlier => earlier > from and could_be_in(earlier, at, revised, today))
    }
  }
}

test "sliding courses take the room in the order that they were planned" {
  dependents = ["Spring 2028: CS 201", "Fall 2028: CS 230"]
  rows = each(dependents, [dependents[1], dependents[0]])
  var original = plan_of(["Fall 2027: CS 102 waived", rows[0], rows[1]])
  original.limits = Limits { spring: 0, summer: 0, fall: 4 }
  expect moves_if_failed(original, "CS 102").sorted()
    == ["CS 102 Fall 2028", "CS 201 Fall 2029", "CS 230 Fall 2030"]
}

test "no sliding course loses its room to one that was planned after it" (seed: u64) {
  var rng = random.new(seed)
  (original, today) = (random_plan(edit rng), random_date(edit rng))
  for position, failed in original.entries {
    revised = after_failing(original, position, today)
    turns = List.filled_by(
      revised.entries.size,
      at => (original.entries.get(at)?.term else failed.term, at),
    )
    moved = turns.filter(((from, at)) => revised.entries[at].term != from)
    for (from, at) in moved {
      entry = revised.entries[at]
      later = moved.filter(turn => turn > (from, at)).map(turn => revised.entries[turn.1])
      for rival in later.filter(other => other.term < entry.term) {
        kept = revised.entries.filter(other => other.term != rival.term or not later.has(other))
        place = kept.find(entry) else panic("it's in another term")
        expect not could_be_in(rival.term, place, Plan { ..revised, entries: kept }, today)
      }
    }
  }
}

test "a term that's blamed for having no room could take the course if it had room" (seed: u64) {
  var rng = random.new(seed)
  (original, today) = (random_plan(edit rng), random_date(edit rng))
  for position, failed in original.entries {
    revised = after_failing(original, position, today)
    roomy = Plan { ..revised, limits: Limits { winter: 999, spring: 999, summer: 999, fall: 999 } }
    for at, entry in revised.entries {
      from = original.entries.get(at)?.term else failed.term
      remark = findings.move_remark(revised, entry, from, today)
      if remark.strip_prefix("no room in ") is some(blamed) {
        expect could_be_in(term(blamed), at, roomy, today)
      }
    }
  }
}

test "a term's courses take the room in the order they were planned, ahead of their dependents" {
  original = plan_of(["Spring 2027: MATH 110, ENG 101", "Summer 2027: STAT 200, HIST 120"])
  expect moves_if_off(original, "Spring 2027")
    == ["MATH 110 Summer 2027", "ENG 101 Fall 2027", "STAT 200 Fall 2027"]
}

test "the courses of a term off pass other terms off, ended terms and completed courses" {
  (row, today) = each(
    ("Summer 2027: off", usual_date),
    ("Summer 2027: HIST 120", date("2027-09-01")),
    ("Summer 2027: STAT 200 passed", usual_date),
  )

  original = plan_of(["Spring 2027: MATH 110", row])
  expect moves_if_off(original, "Spring 2027", today) == ["MATH 110 Fall 2027"]
}

test "a flagged, waived or repeated course leaves a term off too" {
  original = plan_of(["Fall 2026: ENG 101 passed", "Spring 2027: CS 230, CS 301 waived, ENG 101"])
  expect moves_if_off(original, "Spring 2027")
    == ["CS 230 Fall 2027", "CS 301 Spring 2028", "ENG 101 Summer 2027"]
}

test "a dependent stays if its prerequisite is still in time, or is waived" {
  original = plan_of(["Spring 2027: CS 101", "Summer 2027: CS 102 waived", "Fall 2027: CS 102"])
  expect moves_if_off(original, "Spring 2027") == ["CS 101 Summer 2027"]
}

test "a term isn't taken off if it has a grade, or the calendar has no room for its courses" {
  graded = plan_of(["Spring 2027: MATH 110, CS 101 {each("passed", "failed")}"])
  expect after_taking_off(graded, term("Spring 2027"), usual_date) fails HasGrade { .. }

  last = plan_of(["Summer 9999: CS 101", "Fall 9999: off"])
  expect after_taking_off(last, term("Summer 9999"), usual_date) fails OutOfCalendar {}
}

// A plain model of a term off. It deals with one course at a time, in the order that they were
// planned, and works out every transcript afresh.
fn model_of_term_off(original: Plan, off: Term, today: time.Date) -> Plan {
  before = Transcript.new(original.entries)
  var revised = copy original
  revised.terms_off.add(off)
  var waiting = original.positions_in(off), now = off
  while not waiting.is_empty() or revised.entries.any(entry => entry.term > now) {
    now = now.next() else panic("the calendar is long enough")
    transcript = Transcript.new(without(revised, waiting).entries)
    lost = original.entries.map(was => {
      was.status is :planned and not was.is_waived and was.course.prerequisites.any(needed => {
        before.meets(needed, was.term) and not transcript.meets(needed, now)
      })
    })

    waiting.extend(original.positions_in(now).filter(at => lost[at]))
    if now.has_ended(today) or revised.terms_off.has(now) { continue }
    if original.entries.any(entry => entry.status is :passed and entry.term >= now) { continue }

    for at in waiting.sorted_by(each => (original.entries[each].term, each)) {
      (course, placed) = (original.entries[at].course, without(revised, waiting))
      load = placed.workload(now)
      has_room = (load.limit > 0 and load.credits + course.credits <= load.limit)
        or (placed.positions_in(now).is_empty()
          and course.offered.map(season => original.limits.of(season)).max() == load.limit)
      if has_room
          and course.offered.has(now.season())
          and not lost[at]
          and not placed.has(course.code, now) {
        revised.entries[at].term = now
        waiting.retain(each => each != at)
      }
    }
  }

  revised
}

fn without(whole: Plan, positions: [Size]) -> Plan {
  var rest = copy whole
  for at in positions.sorted().reversed() { _ = rest.entries.remove(at) }
  rest
}

test "a term off does what the model does, and no course goes further than it must" (seed: u64) {
  var rng = random.new(seed)
  original = random_plan(edit rng)
  today = each(usual_date, random_date(edit rng))
  for off in original.terms_in_use() {
    if original.entries.any(entry => entry.term == off and entry.status is not :planned) {
      continue
    }

    revised = after_taking_off(original, off, today)
    expect revised == model_of_term_off(original, off, today)
    for at, entry in revised.entries {
      skipped = calendar.terms_between(original.entries[at].term, entry.term, copy Season.all)
      expect not skipped[1..].any(earlier => could_be_in(earlier, at, revised, today))
    }
  }
}
