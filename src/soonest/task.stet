// A course as the search sees it. Terms are known by their numbers here, and tasks by their
// positions in a list.
import ./time_off { TimeOff }

// The term of something that never happens. It's later than any real one, and safe to add to.
pub const unreachable = 1 << 40

// More than any real sum of credits, and safe to add to. A search for the least begins with it.
pub const endless_credits = 1 << 40

// Has a bit for each season, with winter's lowest.
pub type SeasonSet = Int where 0 <= it < 16

pub const all_seasons: SeasonSet = 15

// The position of a term's season in the year, from 0 for winter, as calendar.stet numbers them.
pub fn season_of(term: Int) -> Size { term & 3 }

pub fn has_term(seasons: SeasonSet, term: Int) -> Bool { ((seasons >> season_of(term)) & 1) == 1 }

// The most credits in a term of each season, with winter's first.
pub type SeasonLimits = [Int; 4]

pub data Task {
  // Two attempts at one course have the same number.
  course: Size,
  credits: Size,
  // The seasons that offer it, and whose limit it fits.
  seasons: SeasonSet,
  // It has to come after one task from each of these lists.
  needs: List<List<Size>> = [],
  // It can't be before this term.
  release: Int,
  // Where the student has it now. Any other term counts as a move.
  home: Int? = none,
  // It has to be taken by the deadline. Other tasks may come after graduation.
  is_due: Bool = false,
  // If the degree can do without it, it may be added only for one of these.
  uses: List<Use>? = none,
}

// A prerequisite of `task` that an added course could meet. `rival_term` is the soonest that any
// other course of the plan that meets it could be taken, which may be never.
pub data Use { task: Size, rival_term: Int }

// Whether the rival would be too late, if the task were in this term.
pub fn Use.holds_in(self, term: Int) -> Bool { term <= @rival_term }

pub fn Task.option_count(self) -> Int { @needs.sum(options => options.size) }

// Returns the first term from this one on that it runs in and that isn't off.
pub fn Task.first_from(self, start: Int, off: TimeOff) -> Int {
  var first = unreachable
  for term in start..start + 4 {
    if not has_term(@seasons, term) { continue }
    if not off.has(term) { return term }
    first = min(first, off.next_not_off(term))
  }

  first
}

// Returns the last term up to this one that it runs in and that isn't off. It has to run in some
// season.
pub fn Task.last_by(self, end: Int, off: TimeOff) -> Int {
  var last = Int.min_value()
  for term in end - 3..=end {
    if has_term(@seasons, term) { last = max(last, off.last_not_off(term)) }
  }

  last
}

// Returns the first term in which it would have its prerequisites, if the tasks were in these
// terms.
pub fn Task.ready_from(self, terms: [Int]) -> Int {
  var ready = @release
  for options in @needs {
    var met = unreachable
    for option in options { met = min(met, terms[option] + 1) }
    ready = max(ready, met)
  }

  ready
}

// Lists the prerequisites that each task could meet, each as a task and its need.
pub fn dependents_of(tasks: [Task]) -> List<List<(Size, Size)>> {
  var dependents = List.filled(tasks.size, List<(Size, Size)>())
  for at, task in tasks {
    for need, options in task.needs {
      for option in options { dependents[option].push((at, need)) }
    }
  }

  dependents
}

// Returns the first term that each task could be in, if terms had room for any number, and the task
// `without` were never taken.
pub fn earliest_terms(tasks: [Task], off: TimeOff, without: Size? = none) -> List<Int> {
  dependents = dependents_of(tasks)
  var queue = Heap<(Int, Size)>()
  for at, task in tasks {
    if task.needs.is_empty() {
      queue.push((task.first_from(task.release, off), at), (a, b) => a < b)
    }
  }

  var earliest = List.filled(tasks.size, unreachable)
  var is_met = tasks.map(task => List.filled(task.needs.size, false))
  while queue.pop((a, b) => a < b) is some((term, at)) and term < unreachable {
    if at == without { continue }
    earliest[at] = term
    for (dependent, need) in dependents[at] {
      if replace(edit is_met[dependent][need], true) or is_met[dependent].has(false) { continue }
      start = tasks[dependent].first_from(max(term + 1, tasks[dependent].release), off)
      queue.push((start, dependent), (a, b) => a < b)
    }
  }

  earliest
}

// Says of each task whether it's one of these, or could be a prerequisite on the way to one.
pub fn leads_to(tasks: [Task], targets: [Size]) -> List<Bool> {
  var leads = List.filled(tasks.size, false), waiting = copy targets
  while waiting.pop() is some(at) {
    if replace(edit leads[at], true) { continue }
    for options in tasks[at].needs { waiting.extend(options) }
  }

  leads
}
