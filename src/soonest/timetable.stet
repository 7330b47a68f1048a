// Gives each of some tasks a term, so that the due ones meet a deadline and few leave their homes.
//
// It goes through the terms in order, keeping the ways to fill those so far. Two ways that have
// placed the same tasks have the same future, so only the one with fewer moves is kept. If there
// are more than `width`, the least promising are dropped, and then finding nothing proves nothing.
import ../calendar { last_term }
import ./bounds { Bounds, Mark }
import ./cost
import ./room { Room }
import ./task { SeasonLimits, SeasonSet, Task, has_term, season_of }
import ./time_off { TimeOff }

pub data Request {
  tasks: List<Task>,
  limits: SeasonLimits,
  off: Frozen<TimeOff>,
  deadline: Int,
  max_moves: Int,
}

// `found` has each task's term.
pub type Answer = found(List<Int>) | impossible | unknown

// How many ways to fill a term are tried for each one that can be kept.
const tries_per_place = 16

// Tries narrow searches first, since those usually do. It gives up when there are no steps left.
pub fn find(request: Request, max_width: Size, edit steps_left: Int) -> Answer {
  room = Room(request.tasks, request.limits, request.off)
  steps_left -= room.steps + cost.new_timetable(request.tasks.size)
  bounds = Bounds(request.tasks, room, request.deadline) else return :impossible
  traits = traits_of(bounds)
  var width = 1
  loop {
    var sweep = Sweep {
      bounds,
      traits,
      limits: request.limits,
      off: request.off.value,
      max_moves: request.max_moves,
      steps_left,
    }

    answer = sweep.run(width)
    steps_left = sweep.steps_left
    if answer is not :unknown or width >= max_width or steps_left <= 0 { return answer }
    width *= 4
  }
}

data Traits {
  // There's another attempt at its course, which it can't share a term with.
  is_repeated: Bool = false,
  // Tasks of one kind can trade places, once they have their prerequisites.
  kind: Size,
}

fn traits_of(bounds: Bounds) -> List<Traits> {
  var traits = List.filled_by(bounds.tasks.size, at => Traits { kind: at })
  var is_special = bounds.tasks.map(task => task.home is not none)
  var attempts = Map<Size, Int>()
  for at, task in bounds.tasks {
    attempts.increment(task.course)
    for options in task.needs {
      for option in options {
        is_special[option] = true
        if bounds.tasks[option].uses is not none { is_special[at] = true }
      }
    }
  }

  var kinds = Map<(Size, SeasonSet, Int), Size>()
  for at, task in bounds.tasks {
    traits[at].is_repeated = attempts.get(task.course) != 1
    if is_special[at] or traits[at].is_repeated { continue }
    traits[at].kind = kinds.get_or_insert((task.credits, task.seasons, bounds.latest[at]), at)
  }

  traits
}

// One way to fill the terms so far. `least_moves` adds the moves that are sure to come to `moves`.
data Partial { marks: List<Mark>, terms: List<Int>, moves: Int, least_moves: Int, pressure: Int }

type Sweep {
  bounds: read Bounds,
  traits: [Traits],
  limits: SeasonLimits,
  off: read TimeOff,
  max_moves: Int,
  steps_left: Int,
  // The ways to fill the current term and those before it, and where each is by its marks.
  partials: List<Partial> = [],
  positions: Map<List<Mark>, Size> = Map(),
  best: List<Int>? = none,
  is_exhaustive: Bool = true,
}

fn Sweep.run(edit self, width: Size) -> Answer {
  terms = useful_terms(@bounds.tasks, @off)
  count = @bounds.tasks.size
  @steps_left -= cost.listing_terms(terms.size)
  @keep(List.filled(count, Mark.waiting), @bounds.forced_moves, terms.first() else 0, () => {
    List.filled(count, 0)
  })

  for term in terms {
    if @off.has(term) { continue }
    var parents = replace(edit @partials, [])
    parents.retain(parent => parent.least_moves <= @max_moves)
    if parents.is_empty() { break }

    @positions.clear()
    parents.sort_by(parent => (parent.least_moves, parent.pressure))
    if parents.size > width { @is_exhaustive = false }
    parents.truncate(width)

    var tries = tries_per_place * width
    for done, parent in parents {
      if @steps_left <= 0 {
        @is_exhaustive = false
        break
      }

      tries -= @extend(parent, term, tries / (parents.size - done))
    }
  }

  if @best is some(found) { :found(found) } else if @is_exhaustive { :impossible } else { :unknown }
}

// A task that's neither at home nor just released gains nothing by waiting through an empty year,
// unless that year has a term off. So it's within a year for each task of a home, a release or a
// term off, however far apart they are.
fn useful_terms(tasks: [Task], off: TimeOff) -> List<Int> {
  anchors = tasks.map(task => task.release) + tasks.filter_map(task => task.home)
  var terms = List<Int>(), next = 0
  for anchor in anchors.sorted() {
    var last = anchor + 4 * tasks.size
    next = max(anchor, next)
    while next <= min(last, last_term.number) {
      if off.has(next) { last = next + 4 * tasks.size }
      terms.push(next)
      next += 1
    }
  }

  terms
}

// Keeps a partial timetable, unless it's hopeless or there's a better one with the same marks.
fn Sweep.keep(edit self, take marks: List<Mark>, moves: Int, next: Int, terms: fn() -> List<Int>) {
  @steps_left -= cost.looking_up_partial(marks.size)
  if @positions.get(marks) is some(position) {
    edit rival = @partials[position]
    if moves < rival.moves {
      rival.least_moves -= rival.moves - moves
      rival.moves = moves
      rival.terms = terms()
    }

    return
  }

  @steps_left -= @bounds.steps
  estimate = @bounds.estimate(marks, next) else return
  least_moves = moves + estimate.moves
  if least_moves > @max_moves { return }

  if marks.all(mark => mark is :placed) {
    @best = terms()
    @max_moves = moves - 1
    return
  }

  @steps_left -= cost.keeping_partial(marks.size)
  @positions[marks] = @partials.size
  @partials.push(Partial { marks, terms: terms(), moves, least_moves, pressure: estimate.pressure })
}

// The state of choosing one term's tasks.
type Filling {
  term: Int,
  // The tasks that could be taken, with the likeliest first.
  ready: List<Size>,
  chosen: List<Size> = [],
  tries_left: Int,
  // Some choice was passed over because it makes too many moves.
  wants_moves: Bool = true,
}

// Tries some of the ways to fill one more term, with those that move least first. Returns how many.
fn Sweep.extend(edit self, parent: Partial, term: Int, max_tries: Int) -> Int {
  var ready = List<Size>()
  for at, task in @bounds.tasks {
    if parent.marks[at] is :waiting
        and task.release <= term <= @bounds.latest[at]
        and has_term(task.seasons, term)
        and task.needs.all(options => options.any(each => parent.marks[each] is not :waiting)) {
      ready.push(at)
    }
  }

  @steps_left -= cost.extending_partial(parent.marks.size, ready.size)
  ready.sort_by(at => {
    task = @bounds.tasks[at]
    is_optional = @bounds.latest[at] > term
    (is_optional, task.home != term, @bounds.wanted_by[at], -task.credits, @traits[at].kind)
  })

  var filling = Filling { term, ready, tries_left: max_tries }, moves = 0
  while replace(edit filling.wants_moves, false) and parent.least_moves + moves <= @max_moves {
    @choose(parent, edit filling, 0, @limits[season_of(term)], moves, Int.max_value())
    moves += 1
  }

  max_tries - filling.tries_left
}

// Decides about the ready tasks from this position on, in each way that makes just `moves` moves.
// Those are the tasks that miss their home by being left out, or are taken before it.
//
// A task with no reason to wait loses nothing by being taken at once, so no term is left with room
// for one. `smallest` is the fewest credits of such a task that has been left out.
fn Sweep.choose(
  edit self,
  parent: Partial,
  edit filling: Filling,
  from: Size,
  room: Int,
  moves: Int,
  smallest: Int,
) {
  var moves_left = moves, smallest_left = smallest
  for position in from..filling.ready.size {
    if filling.tries_left <= 0 or @steps_left <= 0 {
      @is_exhaustive = false
      return
    }

    @steps_left -= cost.trying_task
    at = filling.ready[position]
    task = @bounds.tasks[at]
    is_early = task.home is some(home) and home > filling.term
    is_double = @traits[at].is_repeated
      and filling.chosen.any(other => @bounds.tasks[other].course == task.course)
    was_tried = position > from and @traits[filling.ready[position - 1]].kind == @traits[at].kind
    if task.credits <= room and not is_double and not was_tried {
      if is_early and moves_left == 0 {
        filling.wants_moves = true
      } else {
        filling.chosen.push(at)
        rest = moves_left - Int(is_early)
        @choose(parent, edit filling, position + 1, room - task.credits, rest, smallest_left)
        _ = filling.chosen.pop()
      }
    }

    if @bounds.latest[at] == filling.term { return }
    if task.home == filling.term { moves_left -= 1 }
    if moves_left < 0 {
      filling.wants_moves = true
      return
    }

    if not is_early and not @traits[at].is_repeated {
      smallest_left = min(smallest_left, task.credits)
    }
  }

  if moves_left > 0 { return }
  filling.tries_left -= 1
  if smallest_left > room { @take_term(parent, filling.chosen, filling.term) }
}

fn Sweep.take_term(edit self, parent: Partial, chosen: [Size], term: Int) {
  var marks = copy parent.marks, moves = parent.moves
  for at in chosen {
    task = @bounds.tasks[at]
    marks[at] = if task.uses is none { :placed } else { :unused }
    if task.home is some(home) and home != term { moves += 1 }
    for options in task.needs {
      for option in options {
        if parent.marks[option] is :unused
            and @bounds.tasks[option].uses is some(uses)
            and uses.any(each => each.task == at and each.holds_in(term)) {
          marks[option] = :placed
        }
      }
    }
  }

  @keep(marks, moves, term + 1, () => {
    var terms = copy parent.terms
    for at in chosen { terms[at] = term }
    terms
  })
}
