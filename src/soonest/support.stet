// When a course that the degree can do without may be added as a prerequisite: only if no other
// course of the plan could meet that in time, however much room there was. So it goes by where the
// others could be, and moving one of them later never makes a reason to add a course.
import ./cost
import ./task { Task, Use, earliest_terms, unreachable }
import ./time_off { TimeOff }

pub type Supports {
  tasks: List<Task>,
  off: Frozen<TimeOff>,
  // The prerequisites that each task could meet, each as a task and its need.
  needed_by: List<List<(Size, Size)>>,
}

// The tasks are all those of a plan, and are released in its first term.
pub fn Supports.new(take tasks: List<Task>, off: Frozen<TimeOff>) -> Supports {
  needed_by = task.dependents_of(tasks)
  Supports { tasks, off, needed_by }
}

// Returns the ways in which the plan could need this task. It does if any one of them holds.
pub fn Supports.uses_of(self, added: Size, edit steps_left: Int) -> List<Use> {
  needs = @needed_by[added]
  if needs.is_empty() { return [] }
  for (dependent, need) in needs {
    if @tasks[dependent].needs[need].size == 1 {
      // It has no rival.
      return [Use { task: dependent, rival_term: unreachable }]
    }
  }

  steps_left -= cost.finding_uses(@tasks.size)
  earliest = earliest_terms(@tasks, @off, without: added)
  needs.map(((dependent, need)) => {
    // The added task is among the options, but is never taken.
    options = @tasks[dependent].needs[need].map(option => earliest[option])
    Use { task: dependent, rival_term: options.min() else panic("the task is an option") }
  })
}
