// Makes a plan that follows the rules, quickly and without searching, so that there's always one to
// offer. It takes the courses that can be reached soonest, and puts each in the first term it can.
import ./problem { Placement, Problem }
import ./support { Supports }
import ./task { earliest_terms, season_of, unreachable }

// The problem has to be one that's possible.
pub fn place(problem: Problem) -> List<Placement> {
  var placements = first_fit(problem, choose(problem))
  loop {
    kept = without_needless(problem, placements)
    if kept.size == placements.size { return kept }

    // A course may now rely on a prerequisite that could be in time, but was placed too late.
    placements = if is_in_order(problem, kept) {
      kept
    } else {
      first_fit(problem, kept.map(placed => placed.task))
    }
  }
}

fn choose(problem: Problem) -> List<Size> {
  own = problem.tasks_where(task => problem.is_own(task))
  others = problem
    .tasks_where(task => not problem.is_own(task) and problem.earliest[task] != unreachable)
    .sorted_by(task => (problem.earliest[task], problem.tasks[task].credits))

  var chosen = Set.of(own)
  _ = add_prerequisites(problem, edit chosen, 0)
  used = Set.of(problem.cover(chosen.keys() + others).used.flat_map(courses => courses))
  chosen.extend(others.filter(task => used.has(problem.tasks[task].course)))
  _ = add_prerequisites(problem, edit chosen, 0)

  var short = -problem.cover(chosen.keys()).spare_credits
  for task in others {
    if short <= 0 { break }
    if chosen.add(task) {
      short -= problem.tasks[task].credits
        + add_prerequisites(problem, edit chosen, chosen.size - 1)
    }
  }

  chosen.keys()
}

// Adds the prerequisites of the chosen tasks from this position on, and returns their credits. Each
// can be taken sooner than the task that needs it, so they never go in a circle.
fn add_prerequisites(problem: Problem, edit chosen: Set<Size>, from: Size) -> Int {
  var done = from, credits = 0
  while done < chosen.size {
    task = chosen.key_at(done)
    done += 1
    for options in problem.tasks[task].needs {
      option = options
          .filter(each => problem.earliest[each] < problem.earliest[task])
          .min_by(each => (not chosen.has(each), problem.earliest[each]))
        else panic("the task can be reached")
      if chosen.add(option) { credits += problem.tasks[option].credits }
    }
  }

  credits
}

fn first_fit(problem: Problem, chosen: [Size]) -> List<Placement> {
  var terms = List.filled(problem.tasks.size, unreachable)
  var loads = Map<Int, Int>(), attempts = Set<(Size, Int)>()
  earliest = earliest_terms(problem.only(chosen), problem.off)
  for position in List.filled_by(chosen.size, at => at).sorted_by(at => earliest[at]) {
    at = chosen[position]
    task = problem.tasks[at]
    var term = task.first_from(task.ready_from(terms), problem.off)
    while (loads.get(term) else 0) + task.credits > problem.limits[season_of(term)]
        or attempts.has((task.course, term)) {
      term = task.first_from(term + 1, problem.off)
    }

    terms[at] = term
    loads.get_or_insert(term, 0) += task.credits
    attempts.add((task.course, term))
  }

  chosen.map(task => Placement { task, term: terms[task] })
}

// Deletes the added courses that neither the degree nor a prerequisite needs, the latest first.
fn without_needless(problem: Problem, placements: [Placement]) -> List<Placement> {
  var kept = placements.sorted_by(placed => placed.term)
  var unchecked = kept.size
  var steps = 0  // A draft has no limit on its work.
  loop {
    tasks = kept.map(placed => placed.task)
    is_essential = problem.cover(tasks).is_essential
    supports = Supports(problem.only(tasks), problem.off)
    unchecked = List<Size>.filled_by(unchecked, at => at).find_last_where(at => {
      not problem.is_own(tasks[at])
        and not is_essential[problem.tasks[tasks[at]].course]
        and not supports.uses_of(at, edit steps).any(each => each.holds_in(kept[each.task].term))
    }) else return kept

    _ = kept.remove(unchecked)
  }
}

fn is_in_order(problem: Problem, placements: [Placement]) -> Bool {
  var terms = List.filled(problem.tasks.size, unreachable)
  for placed in placements { terms[placed.task] = placed.term }
  placements.all(placed => problem.tasks[placed.task].ready_from(terms) <= placed.term)
}
