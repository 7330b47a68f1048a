// A plan with no gaps, offered in place of the student's own.
import ./audit { Audit }
import ./calendar { Term }
import ./catalog { Course }
import ./degree { Degree }
import ./plan { Plan, has_no_doubles }
import ./soonest/draft
import ./soonest/problem { Placement, Problem }
import ./soonest/rules { is_well_placed, keeps_the_rest }
import ./soonest/search
import ./transcript { Transcript }

pub type Proposal {
  pub readonly original: Plan,
  pub readonly plan: Plan,
  pub readonly first: Term,
  // It's known that no plan graduates sooner, and that none is better in any way.
  pub readonly is_soonest: Bool,
  pub readonly is_best: Bool,
}
  // It keeps every course, and changes nothing before its first term.
  claim keeps_the_rest(@original, @plan, @first) and has_no_doubles(@plan.entries)
  // From that term on, every course can really be taken.
  claim every entry in @plan.entries {
    if entry.term.number >= @first.number {
      is_well_placed(entry, @plan, Transcript.new(@plan.entries).earned)
    }
  }

// The search counts its work, and not the time, so that it gives the same answer on any machine.
// These take up to about two seconds.
pub const usual_steps = 800_000_000

// The plan's completed and failed courses have to be before `first`.
pub fn propose(
  current: Plan,
  listed: [Frozen<Course>],
  goal: Degree,
  first: Term,
  max_steps: Int = usual_steps,
) -> Proposal {
  claim if succeeds { result.original == current and result.first == first }
  claim if succeeds { Audit.new(result.plan.entries, goal).gap_count() == 0 }

  problem = Problem(current, listed, goal, first)
  problem.check_possible()
  var starts: List<List<Placement>> = [draft.place(problem)]
  if rules.is_allowed(current, current, first, goal) { starts.push(problem.at_home()) }
  found = search.improve(problem, starts, max_steps)
  revised = problem.plan_with(found.placements)
  if not rules.is_allowed(current, revised, first, goal) { panic("the proposal breaks a rule") }
  Proposal {
    original: current,
    plan: revised,
    first,
    is_soonest: found.is_soonest,
    is_best: found.is_best,
  }
}
