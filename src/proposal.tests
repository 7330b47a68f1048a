import random
import ./calendar { Season }
import ./catalog { Prerequisite }
import ./degree { Requirement }
import ./fixtures {
  World, date, plan_of, random_forked_world, random_world, sample_plan,
  sample_plan_with_math_failed, sample_world, term,
}
import ./plan { Entry, Limits }
import ./proposal_model { adds_too_much, best_score, is_possible, score }

fn propose_in(world: World, steps: Int = usual_steps) -> Proposal {
  propose(world.start, world.courses, world.goal, world.first, steps)
}

test "there's a proposal whenever a plan is possible, and it adds nothing needless" (seed: u64) {
  var rng = random.new(seed)
  for _ in 0..10 {
    world = random_world(edit rng, 2 + rng.below(9))
    if is_possible(world) {
      expect not adds_too_much(world, propose_in(world).plan)
    } else {
      expect propose_in(world) fails problem.DeadEnd { .. }
    }
  }
}

test "a plan that would run past the calendar isn't proposed" {
  world = sample_world(plan_of(["Fall 9997: CS 101"]), first: "Fall 9997")
  reason = {
    _ = propose_in(world)
    ""
  } catch e {
    e.reason
  }

  expect reason.ends_with("would have to be after the year 9999.")
}

fn expect_best(world: World) {
  if not is_possible(world) { return }

  found = propose_in(world)
  expect found.is_soonest and found.is_best and not adds_too_much(world, found.plan)
  own = score(world, found.plan) else panic("a proposal has no gaps")
  if best_score(world, 8 + world.start.terms_off.size) is some(best) { expect own <= best }
}

test "no plan is better than the proposal, in a world small enough to try them all" (seed: u64) {
  var rng = random.new(seed)
  expect_best(random_world(edit rng, 5))
}

test "the other side of a prerequisite is added only if it's quicker, however short the search" (
  seed: u64,
) {
  var rng = random.new(seed)
  for _ in 0..10 {
    world = random_forked_world(edit rng, 4 + rng.below(7))
    if not is_possible(world) { continue }
    for steps in [0, usual_steps] {
      found = propose_in(world, steps)
      expect not adds_too_much(world, found.plan)
    }
  }
}

test "no plan is better than the proposal, where most prerequisites have another side" (seed: u64) {
  var rng = random.new(seed)
  expect_best(random_forked_world(edit rng, 5))
}

test "a search that's cut short is valid, and doesn't say more than it knows" (seed: u64) {
  var rng = random.new(seed)
  world = random_world(edit rng, 2 + rng.below(9))
  if not is_possible(world) { return }

  found = propose_in(world, rng.below(400) * 1000)
  own = score(world, found.plan) else panic("a proposal has no gaps")
  best = score(world, propose_in(world).plan) else panic("a proposal has no gaps")
  expect best <= own and not adds_too_much(world, found.plan)
  if found.is_soonest { expect own.0 == best.0 }
  if found.is_best { expect own == best }
}

// Returns the graduation, the added credits and the moves of a proposal that's known to be best.
fn best_for(world: World) -> (Text, Int, Int) {
  found = propose_in(world)
  expect found.is_soonest and found.is_best and not adds_too_much(world, found.plan)
  (graduation, credits, moves) = score(world, found.plan) else panic("a proposal has no gaps")
  ("{graduation}", credits, moves)
}

test "the sample plan can't be bettered, and a course that's deleted from it is put back" {
  var world = sample_world(sample_plan())
  expect best_for(world) == ("Spring 2030", 0, 0)

  _ = world.start.entries.pop()
  expect best_for(world) == ("Spring 2030", 4, 0) and propose_in(world).plan == sample_plan()
}

test "after MATH 210 is failed, five moves win back a year, unless it's too late for them" {
  failed = sample_plan_with_math_failed()
  expect best_for(sample_world(failed, first: "Spring 2028")) == ("Spring 2030", 0, 5)
  expect best_for(sample_world(failed, first: "Spring 2029")) == ("Spring 2031", 0, 0)
}

test "an empty plan is filled, with summers or without" {
  var world = sample_world(Plan {})
  expect best_for(world) == ("Spring 2030", 61, 0)

  world.start.limits.summer = 0
  expect best_for(world) == ("Spring 2031", 61, 0)
  expect propose_in(world).plan.entries.all(entry => entry.term.season() is not :summer)
}

test "an empty plan is filled around a term off" {
  world = sample_world(plan_of(["Fall 2027: off"]))
  expect best_for(world) == ("Fall 2030", 61, 0)
  expect propose_in(world).plan.positions_in(term("Fall 2027")).is_empty()
}

test "a century off puts graduation back by a century, which is still known to be the soonest" {
  var world = sample_world(Plan {})
  world.start.terms_off =
    Set.of(calendar.terms_between(term("Winter 2028"), term("Fall 2127"), copy Season.all))
  expect best_for(world) == ("Spring 2130", 61, 0)
}

test "there's no proposal if every term that offers a required course is off" {
  var world = sample_world(Plan {})
  world.start.terms_off = Set.of(calendar.terms_between(world.first, calendar.last_term, [:spring]))
  expect propose_in(world) fails problem.DeadEnd { .. }
}

test "a flagged course is moved behind the prerequisites that are added for it" {
  world = sample_world(plan_of(["Fall 2027: CS 370"]))
  expect best_for(world) == ("Spring 2030", 57, 1)
  expect propose_in(world).plan.entries[0].term == term("Fall 2029")
}

test "a flagged course in a term that has ended stays there, and is added again" {
  world = sample_world(plan_of(["Fall 2026: CS 101, MATH 210"]))
  expect best_for(world) == ("Fall 2029", 57, 0)
  expect propose_in(world).plan.entries.count(entry => entry.course.code == "MATH 210") == 2
}

fn course(
  code: Str,
  credits: Int = 3,
  offered: List<Season> = [:spring, :fall],
  after: [Str] = [],
) -> Frozen<Course> {
  prerequisites =
    after.map(each => Prerequisite { options: each.split_text(" or ").map(option => Text(option)) })
  Frozen.of(Course { code, title: "A course", credits, offered, prerequisites })
}

fn requirement(options: [Str], needed: Int = 1) -> Requirement {
  Requirement { name: "A requirement", needed, options: Set.of(options.map(code => Text(code))) }
}

// Each row has a course's position and its term.
fn world_of(
  courses: [Frozen<Course>],
  credits: Int,
  needs: [Requirement],
  rows: [(Int, Str)],
) -> World {
  World {
    courses: copy courses,
    goal: Degree { name: "A degree", credits, requirements: copy needs },
    start: Plan {
      entries: rows.map(((at, when)) => Entry { course: courses[at], term: term(when) }),
    },
    first: term("Spring 2027"),
  }
}

test "a quick elective isn't added in place of the student's own slow one" {
  courses = [course("SLOW", offered: [:fall]), course("QUICK")]
  world = world_of(courses, 3, [requirement(["SLOW", "QUICK"])], [(0, "Fall 2028")])
  expect best_for(world) == ("Fall 2027", 0, 1)
}

test "a quicker way to meet a prerequisite is added, since the plan then relies on it" {
  courses = [
    course("SLOW", offered: [:fall]),
    course("QUICK"),
    course("GOAL", after: ["SLOW or QUICK"]),
  ]
  world = world_of(courses, 3, [requirement(["GOAL"])], [(0, "Fall 2027"), (2, "Spring 2028")])
  expect best_for(world) == ("Fall 2027", 3, 1)
}

test "the student's side is in time unless its seasons, limits, terms off or prerequisites stop it" {
  courses = [
    course("OWN", credits: 5, offered: [:spring, :summer], after: ["BASE"]),
    course("OTHER", offered: [:spring, :summer]),
    course("GOAL", offered: [:fall], after: ["OWN or OTHER"]),
    course("BASE", offered: [:spring]),
  ]

  rows: List<(Int, Str)> = [(0, "Summer 2028"), (2, "Fall 2028"), (3, "Spring 2028")]
  var world = world_of(courses, 3, [requirement(["GOAL"])], rows)
  expect best_for(world) == ("Fall 2027", 0, 3)

  match each(0..3) {
    0 => world.start.limits.summer = 4
    1 => { _ = world.start.terms_off.add(term("Summer 2027")) }
    else => world.first = term("Summer 2027")
  }

  expect best_for(world).0 == "Fall 2027" and best_for(world).1 == 3
  world.start.entries[0].is_waived = true
  expect best_for(world).0 == "Fall 2027" and best_for(world).1 == 0
}

test "the student's side is in time even if other courses have taken its room" {
  courses = [
    course("OWN", credits: 5, offered: [:spring]),
    course("OTHER"),
    course("GOAL", offered: [:fall], after: ["OWN or OTHER"]),
    course("CORE", credits: 5, offered: [:spring]),
  ]

  rows: List<(Int, Str)> = [(0, "Spring 2028"), (2, "Fall 2028"), (3, "Spring 2027")]
  world = world_of(courses, 3, [requirement(["GOAL"]), requirement(["CORE"])], rows)
  expect best_for(world) == ("Spring 2028", 0, 3)
}

test "the student's side isn't in time if it only gets there by the course that's added" {
  courses = [
    course("OWN", offered: [:summer], after: ["OTHER or GOAL"]),
    course("OTHER"),
    course("GOAL", after: ["OWN or OTHER"]),
  ]

  world = world_of(courses, 3, [requirement(["GOAL"])], [(0, "Summer 2027"), (2, "Fall 2027")])
  expect best_for(world) == ("Fall 2027", 3, 0)
}

test "an extra course makes way for one that's needed, and is kept after graduation" {
  courses = [course("EXTRA", credits: 8), course("GOAL")]
  world = world_of(courses, 3, [requirement(["GOAL"])], [(0, "Spring 2027"), (1, "Fall 2027")])
  expect best_for(world) == ("Spring 2027", 0, 2)
}

test "a course of no credits leaves a term whose limit is 0, unless that would delay the plan" {
  (offered, graduation) =
    each(([Season.spring, :summer], "Spring 2027"), ([Season.fall, :summer], "Summer 2027"))
  courses = [course("SEMINAR", credits: 0, offered: copy offered), course("GOAL")]
  var world =
    world_of(courses, 3, [requirement(["SEMINAR"])], [(0, "Summer 2027"), (1, "Spring 2027")])
  world.start.limits.summer = 0
  expect propose_in(world).after.outlook == :graduates(term(graduation))
}

test "forty courses are chosen from five hundred, in a small part of the time allowed" {
  courses = List.filled_by(500, at => {
    if at % 5 == 0 { course("C {at}") } else { course("C {at}", after: ["C {at - 1}"]) }
  })

  needs = [
    requirement(["C 4"]),
    requirement(["C 129"]),
    requirement(["C 254"]),
    requirement(["C 499"]),
  ]
  any_ten = requirement(courses.map(each => each.code[..]), needed: 10)
  var world = world_of(courses, 120, needs + [any_ten], [])
  world.start.limits = Limits { winter: 9, spring: 9, summer: 9, fall: 9 }
  found = propose_in(world, usual_steps / 10)
  expect found.plan.entries.size == 40 and found.after.outlook == :graduates(term("Fall 2033"))
  expect found.is_best
}

test "an accepted proposal changes only to graduate sooner, however short the search" (seed: u64) {
  var rng = random.new(seed)
  var world = random_world(edit rng, 2 + rng.below(9))
  if not is_possible(world) { return }

  found = propose_in(world)
  again = propose(found.plan, world.courses, world.goal, world.first, 0)
  expect not is_later(again.after, found.after)
  expect again.plan == found.plan or is_later(found.after, again.after)
}

test "of two courses that look alike, the one that's also a prerequisite is added" {
  courses = [
    course("A"),
    course("B"),
    course("X", after: ["B"]),
    course("Y", after: ["B"]),
    course("Z", credits: 5, offered: [:summer]),
    course("LAST", offered: [:fall]),
  ]

  needs = [requirement(["A", "B"]), requirement(["X", "Y", "Z"]), requirement(["LAST"])]
  expect best_for(world_of(courses, 3, needs, [])) == ("Fall 2027", 9, 0)
}
