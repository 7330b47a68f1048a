import random
import ./fixtures { World, plan_of, random_world, sample_world }
import ./proposal_model { adds_too_much, is_possible }

fn propose_in(world: World) -> Proposal {
  propose(world.start, world.courses, world.goal, world.first)
}

test "there's a proposal whenever a plan is possible, and it adds nothing needless" (seed: u64) {
  var rng = random.new(seed)
  for _ in 0..10 {
    world = random_world(edit rng, 2 + rng.below(9))
    if is_possible(world) {
      expect not adds_too_much(world, propose_in(world).plan)
    } else {
      expect propose_in(world) fails problem.DeadEnd { .. }
    }
  }
}

test "a plan that would run past the calendar isn't proposed" {
  world = sample_world(plan_of(["Fall 9997: CS 101"]), first: "Fall 9997")
  reason = {
    _ = propose_in(world)
    ""
  } catch e {
    e.reason
  }

  expect reason.ends_with("would have to be after the year 9999.")
}
