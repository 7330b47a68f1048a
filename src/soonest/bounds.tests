import ./task { Use }
import ./time_off { time_off_of }

const start = 8000

fn task_with(
  credits: Size = 3,
  seasons: SeasonSet = all_seasons,
  needs: List<List<Size>> = [],
) -> Task {
  Task { course: 0, credits, seasons, needs, release: start, is_due: true }
}

fn estimate_for(tasks: [Task], terms: Int, off: [Int] = []) -> Estimate? {
  bounds = try Bounds(copy tasks, Room(tasks, [8; 4], time_off_of(off)), start + terms - 1)
  estimate = try bounds.estimate(List.filled(tasks.size, Mark.waiting), start)
  Estimate { moves: bounds.forced_moves + estimate.moves }
}

fn fewest_terms(tasks: [Task], off: [Int] = []) -> Int {
  var terms = 1
  while estimate_for(tasks, terms, off) is none { terms += 1 }
  terms
}

test "a chain needs a term for each course, unless there's a way around it" {
  expect fewest_terms([task_with(), task_with(needs: [[0]]), task_with(needs: [[1]])]) == 3
  expect fewest_terms([task_with(), task_with(needs: [[0]]), task_with(needs: [[0, 1]])]) == 2
}

test "courses need room, by their number and by their seasons" {
  expect fewest_terms(List.filled(5, task_with())) == 3
  expect fewest_terms(List.filled(3, task_with(seasons: 0b0001)) + [task_with()]) == 5
}

test "a term off neither holds a course nor helps a chain along" {
  expect fewest_terms(List.filled(5, task_with()), off: [start + 1]) == 4
  expect fewest_terms([task_with(seasons: 0b0001), task_with(needs: [[0]])], off: [
    start,
    start + 5,
  ]) == 7
}

test "a course whose home is too early or too late is sure to move" {
  (home, moves) = each((start, 1), (start + 1, 0), (start + 2, 1))
  tasks = [task_with(), Task { ..task_with(needs: [[0]]), home }]
  expect estimate_for(tasks, 2)?.moves == moves
}

test "a course that's added only for a use needs its dependent to be early enough" {
  for (rival_term, is_possible) in [(start, false), (start + 1, true)] {
    support = Task { ..task_with(), uses: [Use { task: 1, rival_term }] }
    expect (estimate_for([support, task_with(needs: [[0]])], 9) is not none) == is_possible
  }

  expect estimate_for([Task { ..task_with(), uses: List<Use>() }, task_with()], 9) is none
}
