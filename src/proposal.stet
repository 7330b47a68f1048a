// A plan with no gaps, offered in place of the student's own.
import ./audit { Audit }
import ./calendar { Term }
import ./catalog { Course }
import ./degree { Degree }
import ./plan { Plan }
import ./soonest/draft
import ./soonest/problem { Placement, Problem }
import ./soonest/rules { is_valid_proposal, has_no_problems }
import ./soonest/search
import ./transcript { Transcript }

pub type Proposal {
  pub readonly original: Plan,
  pub readonly plan: Plan,
  pub readonly first: Term,
  // The checks of the original plan, and of the proposed one.
  pub readonly before: Audit,
  pub readonly after: Audit,
  // It's known that no plan graduates sooner, and that none is better in any way.
  pub readonly is_soonest: Bool,
  pub readonly is_best: Bool,
}
  claim @plan == @original or is_valid_proposal(@original, @plan, @first)

// How much work the search may do, as soonest/cost.stet counts it. It takes up to about two
// seconds.
pub const usual_steps = 800_000_000

// The plan's completed and failed courses have to be before `first`.
pub fn propose(
  current: Plan,
  listed: [Frozen<Course>],
  goal: Degree,
  first: Term,
  max_steps: Int = usual_steps,
) -> Proposal {
  spec outlook = Audit.new(current.entries, goal).outlook
  spec is_clean = has_no_problems(current, Transcript.new(current.entries).earned)
  claim if succeeds { result.original == current and result.first == first }

  // It leaves no gaps, and the dates that it shows are those of the two plans.
  claim if succeeds {
    identical(result.after, Audit.new(result.plan.entries, goal))
      and result.after.gap_count() == 0
      and result.before.outlook == outlook
  }

  // It never delays a plan that has no gaps, flags or overloads.
  claim if succeeds and is_clean and outlook is :graduates(was) {
    result.after.outlook is :graduates(now) and now.number <= was.number
  }

  before = Audit.new(current.entries, goal)
  problem = Problem(current, listed, goal, first)
  problem.check_possible()
  var starts: List<List<Placement>> = [draft.place(problem)]
  if before.gap_count() == 0 and rules.is_allowed(current, current, first) {
    starts.push(problem.at_home())
  }

  found = search.improve(problem, starts, max_steps)
  revised = problem.plan_with(found.placements)
  after = Audit.new(revised.entries, goal)
  if after.gap_count() > 0 or not rules.is_allowed(current, revised, first) {
    panic("the proposal breaks a rule")
  }

  // The search moves a course of no credits out of a term whose limit is 0, though that's not an
  // overload. It mustn't delay a plan that the table finds no fault with.
  stays = is_later(after, before) and rules.is_clean(current, before.transcript)
  Proposal {
    original: current,
    plan: if stays { current } else { revised },
    first,
    before,
    after: if stays { before } else { after },
    is_soonest: found.is_soonest,
    is_best: found.is_best,
  }
}

fn is_later(after: Audit, before: Audit) -> Bool {
  after.outlook is :graduates(now) and before.outlook is :graduates(was) and was < now
}
