import random
import ./fixtures { World, plan_of, random_world, sample_world }
import ./proposal_model { adds_too_much, best_score, is_possible, score }

fn propose_in(world: World) -> Proposal {
  propose(world.start, world.courses, world.goal, world.first)
}

test "there's a proposal whenever a plan is possible, and it adds nothing needless" (seed: u64) {
  var rng = random.new(seed)
  for _ in 0..10 {
    world = random_world(edit rng, 2 + rng.below(9))
    if is_possible(world) {
      expect not adds_too_much(world, propose_in(world).plan)
    } else {
      expect propose_in(world) fails problem.DeadEnd { .. }
    }
  }
}

test "a plan that would run past the calendar isn't proposed" {
  world = sample_world(plan_of(["Fall 9997: CS 101"]), first: "Fall 9997")
  reason = {
    _ = propose_in(world)
    ""
  } catch e {
    e.reason
  }

  expect reason.ends_with("would have to be after the year 9999.")
}

test "no plan is better than the proposal, in a world small enough to try them all" (seed: u64) {
  var rng = random.new(seed)
  world = random_world(edit rng, 5)
  if not is_possible(world) { return }

  found = propose_in(world)
  expect found.is_soonest and found.is_best and not adds_too_much(world, found.plan)
  own = score(world, found.plan) else panic("a proposal has no gaps")
  if best_score(world, 8) is some(best) { expect own <= best }
}

test "a search that's cut short is valid, and doesn't say more than it knows" (seed: u64) {
  var rng = random.new(seed)
  world = random_world(edit rng, 2 + rng.below(9))
  if not is_possible(world) { return }

  found = propose(world.start, world.courses, world.goal, world.first, rng.below(400) * 1000)
  own = score(world, found.plan) else panic("a proposal has no gaps")
  best = score(world, propose_in(world).plan) else panic("a proposal has no gaps")
  expect best <= own and not adds_too_much(world, found.plan)
  if found.is_soonest { expect own.0 == best.0 }
  if found.is_best { expect own == best }
}
