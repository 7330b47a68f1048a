import random
import ./support { Supports }
import ./time_off { time_off_of }

const start = 8000
const plenty = 1_000_000_000

fn random_request(edit rng: random.Rng) -> Request {
  count = 1 + rng.below(4)
  limits = [4 + rng.below(4), 4 + rng.below(4), 4 + rng.below(4), 4 + rng.below(4)]
  var tasks = List.filled_by(count, at => Task {
    course: if rng.below(6) == 0 { 0 } else { at },
    credits: rng.below(5),
    seasons: 1 + rng.below(15),
    needs: List.filled_by(
      min(rng.below(2), at),
      _ => Set<Size>.of([rng.below(at), rng.below(count)]).keys(),
    ),
    release: start + rng.below(4) / 3,
    home: if rng.below(2) == 0 { start + rng.below(6) } else { none },
    is_due: rng.below(2) == 0,
  })

  skipped = List.filled_by(rng.below(2) * rng.below(8), _ => start + rng.below(8))
  off = time_off_of(skipped.filter(term => not tasks.any(task => task.home == term)))
  supports = Supports(tasks, off)
  var steps = plenty
  for at, edit task in tasks {
    if rng.below(8) == 0 { task.uses = supports.uses_of(at, edit steps) }
  }

  Request { tasks, limits, off, deadline: start + rng.below(7), max_moves: rng.below(4) }
}

// Whether the first tasks can have these terms, leaving aside their prerequisites.
fn has_room(request: Request, terms: [Int]) -> Bool {
  var loads = Map<Int, Int>(), attempts = Set<(Size, Int)>(), moves = 0
  for at, term in terms {
    task = request.tasks[at]
    loads.get_or_insert(term, 0) += task.credits
    moves += Int(task.home is some(home) and home != term)
    if not has_term(task.seasons, term) or term < task.release or request.off.has(term) {
      return false
    }

    if (task.is_due and term > request.deadline) or not attempts.add((task.course, term)) {
      return false
    }
  }

  moves <= request.max_moves and loads.all((term, load) => load <= request.limits[term % 4])
}

fn is_in_order(request: Request, terms: [Int]) -> Bool {
  var supports = Set<Size>()
  for at, task in request.tasks {
    for options in task.needs {
      earlier = options.filter(option => terms[option] < terms[at])
      if earlier.is_empty() { return false }
      if earlier.size == 1 { supports.add(earlier[0]) }
    }
  }

  for at, task in request.tasks {
    uses = task.uses else continue
    if not supports.has(at) or not uses.any(each => terms[each.task] <= each.rival_term) {
      return false
    }
  }

  true
}

// Tries every timetable of three years.
fn can_be_finished(request: Request, terms: [Int]) -> Bool {
  if not has_room(request, terms) { return false }
  if terms.size == request.tasks.size { return is_in_order(request, terms) }
  for term in start..start + 12 {
    if can_be_finished(request, terms + [term]) { return true }
  }

  false
}

test "a timetable is valid, and is only called impossible if it is" (seed: u64) {
  var rng = random.new(seed)
  for _ in 0..40 {
    request = random_request(edit rng)
    var steps = plenty
    width = [1, 1024][rng.below(2)]
    match find(request, width, edit steps) {
      :found(terms) => expect has_room(request, terms) and is_in_order(request, terms)
      :impossible => expect not can_be_finished(request, [])
      :unknown => expect width == 1
    }
  }
}

test "a task can stay at a home that's centuries away, for little work" {
  first = Task { course: 0, credits: 3, seasons: 15, release: start }
  tasks = [first, Task { ..first, course: 1, needs: [[0]], home: 39_000 }]
  var steps = 100_000
  request = Request {
    tasks: copy tasks,
    limits: [8; 4],
    off: time_off_of(),
    deadline: start,
    max_moves: 0,
  }

  expect find(request, 1, edit steps) == :found([start, 39_000])
}

test "a task waits for as many years as its season is off, even if that's just after another's" {
  first = Task { course: 0, credits: 3, seasons: 0b0001, release: start }
  tasks = [first, Task { ..first, course: 1, needs: [[0]] }]
  (from, expected) = each((start, [start + 400, start + 404]), (start + 4, [start, start + 404]))
  off = time_off_of(List.filled_by(100, year => from + 4 * year))
  var steps = plenty
  request = Request { tasks: copy tasks, limits: [8; 4], off, deadline: start, max_moves: 0 }
  expect find(request, 1, edit steps) == :found(copy expected)
}

test "with no steps left, nothing is called impossible" {
  tasks = List.filled_by(3, course => Task { course, credits: 3, seasons: 15, release: start })
  var steps = 0
  request = Request { tasks, limits: [8; 4], off: time_off_of(), deadline: start, max_moves: 0 }
  expect find(request, 1024, edit steps) is :unknown
}

// A due task that takes a whole term.
fn whole_term(course: Size) -> Task {
  Task { course, credits: 8, seasons: 15, release: start, is_due: true }
}

fn can_be_done(tasks: [Task], max_moves: Int) -> Bool {
  var steps = plenty
  request = Request {
    tasks: copy tasks,
    limits: [8; 4],
    off: time_off_of(),
    deadline: start + 2,
    max_moves,
  }

  find(request, 1024, edit steps) is :found(_)
}

test "of two ways to place the same tasks, the one with fewer moves is kept, even if it's second" {
  tasks = [
    whole_term(0),
    Task { ..whole_term(1), credits: 3, home: start },
    Task { ..whole_term(2), credits: 3, home: start + 2 },
    Task { ..whole_term(3), release: start + 2 },
    Task { ..whole_term(4), home: start + 3, is_due: false },
    Task { ..whole_term(5), home: start + 3, is_due: false },
  ]

  expect can_be_done(tasks, 2) and not can_be_done(tasks, 1)
}

test "tasks that look alike can't trade places if they meet different prerequisites" {
  tasks = [
    whole_term(0),
    whole_term(1),
    Task { ..whole_term(2), is_due: false },
    Task { ..whole_term(3), seasons: 0b0010, needs: [[1, 2]] },
    Task { ..whole_term(4), seasons: 0b0010, needs: [[0, 1]], credits: 0 },
  ]

  expect can_be_done(tasks, 0)
}
