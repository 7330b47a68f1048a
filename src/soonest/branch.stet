// Which choice the search makes next. Each answer lists tasks of which a plan needs at least one,
// with the likeliest first.
import ./coverage { Cover }
import ./selection { Frame, Selection }
import ./task { earliest_terms, endless_credits, has_term, unreachable }

// Returns the fewest open tasks of which one has to be added, or none if nothing is missing.
// `prefers_large` is a guess about which courses will pack best when only credits are missing.
pub fn to_add(selection: Selection, frame: Frame, held: Cover, prefers_large: Bool) -> List<Size>? {
  problem = frame.problem
  open = selection.in_time(frame, :open)
  var needs = held.shortages.map(shortage => accepted_by(shortage, open, frame))
  for task in selection.tasks {
    for options in problem.tasks[task].needs {
      if not options.any(option => selection.has(option)) {
        needs.push(open_among(options, selection))
      }
    }
  }

  if needs.is_empty() and held.spare_credits >= 0 { return none }

  detours = detours_of(selection, frame)
  unfilled = flags(held.shortages.map(shortage => shortage[0]), frame)
  is_for_credits = needs.is_empty()
  if is_for_credits {
    needs.push(open.filter(task => problem.tasks[task].credits > 0))
  }

  keys = fewest(needs).map(at => {
    task = problem.tasks[at]
    size = if is_for_credits and prefers_large { -task.credits } else { Int(task.credits) }
    uses = problem.goal.accepted_by[task.course].count(requirement => unfilled[requirement])
    closed_seasons = [0, 1, 2, 3].count(season => not has_term(task.seasons, season))
    (detours[at], size, -uses, closed_seasons, problem.earliest[at], at)
  })

  keys.sorted().map(key => key.5)
}

// Returns the open tasks that could meet a prerequisite in a term when the selection's own can't.
// It has no gaps, so a plan that adds anything to it has to add one of these.
pub fn alternatives(selection: Selection, frame: Frame) -> List<Size> {
  problem = frame.problem
  chosen = problem.only(selection.tasks)
  earliest = earliest_terms(chosen, problem.off)
  var quicker = Set<Size>()
  for at, task in selection.tasks {
    for need, options in problem.tasks[task].needs {
      met = chosen[at].needs[need].map(option => earliest[option]).min() else unreachable
      for option in open_among(options, selection) {
        start = max(problem.earliest[option] + 1, problem.earliest[task])
        if chosen[at].first_from(start, problem.off) <= met { quicker.add(option) }
      }
    }
  }

  quicker.keys()
}

// Returns the fewest tasks of which one has to be due, or none if the due ones complete the degree.
pub fn to_make_due(selection: Selection, frame: Frame, due: Cover) -> List<Size>? {
  if due.is_complete() { return none }

  tasks = frame.problem.tasks
  undecided =
    selection.in_time(frame, :taken).filter(task => not due.has_course[tasks[task].course])
  var needs = due.shortages.map(shortage => accepted_by(shortage, undecided, frame))
  if needs.is_empty() {
    needs.push(undecided.filter(task => tasks[task].credits > 0))
  }

  fewest(needs).sorted_by(task => tasks[task].home else frame.problem.earliest[task])
}

fn fewest(needs: [List<Size>]) -> [Size] {
  needs.min_by(tasks => tasks.size) else panic("something is missing")
}

fn accepted_by(requirements: [Size], tasks: [Size], frame: Frame) -> List<Size> {
  problem = frame.problem
  is_wanted = flags(requirements, frame)
  tasks.filter(
    task => problem.goal.accepted_by[problem.tasks[task].course].any(each => is_wanted[each])
  )
}

// Says of each of the degree's requirements whether it's one of these.
fn flags(requirements: [Size], frame: Frame) -> List<Bool> {
  var is_listed = List.filled(frame.problem.degree.requirements.size, false)
  for requirement in requirements { is_listed[requirement] = true }
  is_listed
}

fn open_among(tasks: [Size], selection: Selection) -> List<Size> {
  tasks.filter(task => selection.choices[task] is :open)
}

// About how many credits of new prerequisites each task would bring, by its longest chain.
fn detours_of(selection: Selection, frame: Frame) -> List<Int> {
  problem = frame.problem
  var detours = List.filled(problem.tasks.size, endless_credits)
  for at in problem.by_earliest {
    if selection.choices[at] is not :open { continue }
    var longest = 0
    for options in problem.tasks[at].needs {
      var shortest = endless_credits
      for option in options {
        cost = if selection.has(option) {
          0
        } else {
          detours[option] + problem.tasks[option].credits
        }

        shortest = min(shortest, cost)
      }

      longest = max(longest, shortest)
    }

    detours[at] = longest
  }

  detours
}
