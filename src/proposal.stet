// A plan with no gaps, offered in place of the student's own.
import ./audit { Audit }
import ./calendar { Term }
import ./catalog { Course }
import ./degree { Degree }
import ./plan { Plan, has_no_doubles }
import ./soonest/draft
import ./soonest/problem { Problem }
import ./soonest/rules { is_well_placed, keeps_the_rest }
import ./transcript { Transcript }

pub type Proposal { pub readonly original: Plan, pub readonly plan: Plan, pub readonly first: Term }
  // It keeps every course, and changes nothing before its first term.
  claim keeps_the_rest(@original, @plan, @first) and has_no_doubles(@plan.entries)
  // From that term on, every course can really be taken.
  claim every entry in @plan.entries {
    if entry.term.number >= @first.number {
      is_well_placed(entry, @plan, Transcript.new(@plan.entries).earned)
    }
  }

// The plan's completed and failed courses have to be before `first`.
pub fn propose(current: Plan, listed: [Frozen<Course>], goal: Degree, first: Term) -> Proposal {
  claim if succeeds { result.original == current and result.first == first }
  claim if succeeds { Audit.new(result.plan.entries, goal).gap_count() == 0 }

  problem = Problem(current, listed, goal, first)
  problem.check_possible()
  revised = problem.plan_with(draft.place(problem))
  if not rules.is_allowed(current, revised, first, goal) { panic("the proposal breaks a rule") }
  Proposal { original: current, plan: revised, first }
}
