// Looks for a better plan than the best one so far, until it knows that there's none or runs out
// of steps. cost.stet says what each piece of its work is charged.
//
// It chooses courses one at a time, and only ever for something that's missing, so it comes to
// every set that has nothing needless. A choice is dropped as soon as the courses so far have no
// timetable. The search is made in rounds, each wider and longer than the last, so that easy gains
// come first.
import ../calendar { last_term }
import ./branch
import ./cost
import ./coverage { Cover }
import ./problem { Placement, Problem }
import ./selection { Choice, Frame, Selection }
import ./support { Supports }
import ./task { Task, leads_to }
import ./timetable { Request }

// Lower is better, and the fields are in order of importance.
data Score { graduation: Int, added_credits: Int, moves: Int }

Score is Ordered

// `is_soonest` says that no plan graduates sooner, and `is_best` that none is better in any way.
pub data Outcome { placements: List<Placement>, is_soonest: Bool, is_best: Bool }

// Each round has four times the steps and the width of the last. Like the charges, the way that the
// steps are shared out can change a proposal.
const first_round_steps = 4_000_000

// Improves on the best of `starts`, which have to follow the rules, but may run past the calendar.
pub fn improve(problem: Problem, starts: [List<Placement>], max_steps: Int) -> Outcome {
  start = starts.min_by(each => score_of(problem, each)) else panic("there's a plan to start from")
  var search = Search { problem, best: start, score: score_of(problem, start), budget: max_steps }
  var share = first_round_steps
  while not search.is_best() and search.budget > 0 and search.width < max_steps {
    // If there isn't enough left for two more rounds, this one uses it all.
    search.round(if search.budget < 6 * share { search.budget / 2 } else { share })
    search.width *= 4
    search.prefers_large = not search.prefers_large
    share = min(share * 4, max_steps)
  }

  // A plan that was found with the last steps may have many more moves than it needs.
  search.budget = max_steps / 8
  search.round(search.budget / 2)
  Outcome { placements: search.best, is_soonest: search.is_soonest, is_best: search.is_best() }
}

// A plan that runs past the calendar is worse than any that doesn't.
fn score_of(problem: Problem, placements: [Placement]) -> Score {
  sorted = placements.sorted_by(placed => placed.term)
  if sorted.last() is some(last) and last.term > last_term.number {
    return Score { graduation: last_term.number + 1, added_credits: 0, moves: 0 }
  }

  // Graduation before the first term counts as the term before it, since nothing can change that.
  dates = [problem.first.number - 1] + sorted.map(placed => placed.term)
  too_soon = dates.partition_point(date => {
    not problem.cover(sorted.filter(placed => placed.term <= date).map(placed => placed.task))
      .is_complete()
  })

  Score {
    graduation: dates[too_soon],
    added_credits: sorted.sum(placed => {
      if problem.is_own(placed.task) { 0 } else { problem.tasks[placed.task].credits }
    }),
    moves: sorted.count(
      placed => problem.tasks[placed.task].home is some(home) and home != placed.term
    ),
  }
}

// `fewer_moves` keeps the best plan's courses, and `cheaper` may change them.
type Aim = sooner | fewer_moves | cheaper

type Search {
  problem: read Problem,
  best: List<Placement>,
  score: Score,
  is_soonest: Bool = false,
  // No plan that graduates by this term adds less or moves less than the best one.
  cheapest_by: Int? = none,
  // The steps that are left for later attempts, and for the current one.
  budget: Int,
  steps_left: Int = 0,
  width: Size = 1,
  prefers_large: Bool = true,
  aim: Aim = :sooner,
  is_exhaustive: Bool = true,
}

fn Search.is_best(self) -> Bool { @is_soonest and @cheapest_by == @score.graduation }

fn Search.round(edit self, share: Int) {
  while not @is_soonest {
    was = @score
    @is_soonest = @attempt(:sooner, share)
    if @score == was { break }
  }

  graduation = @score.graduation
  if @cheapest_by != graduation {
    _ = @attempt(:fewer_moves, share / 2)
    if @attempt(:cheaper, share) { @cheapest_by = graduation }
  }
}

// Returns whether it looked everywhere.
fn Search.attempt(edit self, aim: Aim, share: Int) -> Bool {
  deadline = if aim is :sooner { @score.graduation - 1 } else { @score.graduation }
  if deadline < @problem.first.number - 1 or deadline > last_term.number { return true }

  steps = min(share, @budget)
  if steps <= 0 { return false }

  (@aim, @steps_left, @is_exhaustive) = (aim, steps, true)
  frame = Frame(@problem, deadline, edit @steps_left)
  var selection = Selection(frame)
  if aim is :fewer_moves {
    for placed in @best {
      if not @problem.is_own(placed.task) { selection.set(frame, placed.task, :taken) }
    }

    selection.ban_where(_ => true)
  }

  @visit(frame, selection)
  @budget -= steps - @steps_left
  @is_exhaustive
}

// Whether to stop, since the steps have run out or the deadline has been beaten.
fn Search.must_stop(edit self, frame: Frame) -> Bool {
  is_done = @steps_left <= 0 or (@aim is :sooner and @score.graduation <= frame.deadline)
  if is_done { @is_exhaustive = false }
  is_done
}

// The most credits that a better plan may add. One that graduates sooner has no limit.
fn Search.max_added(self) -> Int? {
  if @aim is :sooner { none } else { @score.added_credits }
}

// How many moves a plan may make, and still be better than the best one. It's `hopeless` if it
// wouldn't be better even with no moves.
type MoveLimit = unlimited | at_most(Size) | hopeless

fn Search.move_limit(self, added_credits: Int) -> MoveLimit {
  max_added = @max_added() else return :unlimited
  if added_credits < max_added { return :unlimited }
  if added_credits == max_added and @score.moves > 0 {
    :at_most(@score.moves - 1)
  } else {
    :hopeless
  }
}

// Searches every plan that a selection leads to. It makes the choices that are forced, and then
// goes on with the first of three stages that has a choice left to make.
fn Search.visit(edit self, frame: Frame, take selection: Selection) {
  if @must_stop(frame) { return }
  least_added = selection.narrow(frame, @max_added(), edit @steps_left) else return
  if @move_limit(least_added) is :hopeless { return }

  held = @problem.cover(selection.tasks)
  @steps_left -= held.steps + cost.branching(@problem.pass_steps, held.shortages.size)
  if branch.to_add(selection, frame, held, @prefers_large) is some(tasks) {
    @add_missing(frame, selection, least_added, tasks)
  } else if selection.choices.has(:open) {
    @add_quicker(frame, selection, least_added)
  } else {
    @choose_due(frame, selection, least_added, held)
  }
}

// The first stage. The degree or a prerequisite lacks a course, so one of these has to be added.
fn Search.add_missing(
  edit self,
  frame: Frame,
  take selection: Selection,
  least_added: Int,
  tasks: [Size],
) {
  if not @may_have_timetable(frame, selection, least_added) { return }
  @try_each(frame, selection, least_added, tasks, :taken, :banned)
}

// The second stage. Nothing is missing, so it tries adding no more, and then each quicker way to
// meet a prerequisite.
fn Search.add_quicker(edit self, frame: Frame, take selection: Selection, least_added: Int) {
  if not @may_have_timetable(frame, selection, least_added) { return }
  var closed = copy selection
  closed.ban_where(_ => true)
  @visit(frame, closed)
  @try_each(frame, selection, least_added, branch.alternatives(selection, frame), :taken, :banned)
}

// The third stage. The courses are settled, so it chooses those that the student graduates by. Once
// they complete the degree, all that's left is to find their terms.
fn Search.choose_due(
  edit self,
  frame: Frame,
  take selection: Selection,
  least_added: Int,
  held: Cover,
) {
  if @has_needless(selection, held) { return }
  tasks = branch.to_make_due(selection, frame, @problem.cover(selection.due_tasks()))
    else return @finish(frame, selection, held)
  if not @may_have_timetable(frame, selection, least_added) { return }
  @try_each(frame, selection, least_added, tasks, :due, :extra)
}

// Tries each task as `chosen`, with those before it as `rejected`.
fn Search.try_each(
  edit self,
  frame: Frame,
  take selection: Selection,
  least_added: Int,
  tasks: [Size],
  chosen: Choice,
  rejected: Choice,
) {
  var tried = Set<Size>()
  for task in tasks {
    // A course that's just like one that has been tried would do no better.
    if tried.add(@problem.kinds[task]) {
      var next = copy selection
      next.set(frame, task, chosen)
      was = @score
      @visit(frame, next)
      if @must_stop(frame) { return }

      // A better plan may have left nothing more to gain here.
      if @score != was and not @may_have_timetable(frame, selection, least_added) { return }
    }

    selection.set(frame, task, rejected)
  }
}

// Whether an added course is neither essential nor a way to meet any prerequisite.
fn Search.has_needless(self, selection: Selection, held: Cover) -> Bool {
  options =
    Set.of(selection.tasks.flat_map(task => @problem.tasks[task].needs.flat_map(each => each)))
  selection.tasks.any(task => @must_support(task, held) and not options.has(task))
}

fn Search.must_support(self, task: Size, held: Cover) -> Bool {
  not @problem.is_own(task) and not held.is_essential[@problem.tasks[task].course]
}

// Whether the tasks so far have a timetable that could be part of a better plan.
fn Search.may_have_timetable(
  edit self,
  frame: Frame,
  selection: Selection,
  least_added: Int,
) -> Bool {
  limit = @move_limit(least_added)
  is_wanted = leads_to(
    @problem.tasks,
    if limit is :unlimited { selection.due_tasks() } else { selection.tasks },
  )
  tasks = selection.to_timetable(frame, selection.tasks.filter(task => is_wanted[task]))
  @find(frame, tasks, limit) is not none
}

// Finds the best timetable for a selection that's complete.
fn Search.finish(edit self, frame: Frame, selection: Selection, held: Cover) {
  var tasks = selection.to_timetable(frame, selection.tasks)
  supports = Supports(@problem.only(selection.tasks), @problem.off)
  for at, task in selection.tasks {
    if @must_stop(frame) { return }
    if @must_support(task, held) { tasks[at].uses = supports.uses_of(at, edit @steps_left) }
  }

  while not @must_stop(frame) {
    terms = @find(frame, tasks, @move_limit(selection.added_credits)) else return
    placements =
      List.filled_by(terms.size, at => Placement { task: selection.tasks[at], term: terms[at] })
    score = score_of(@problem, placements)
    @steps_left -= cost.scoring(held.steps)

    // It can only be worse if this attempt has already found a plan that beats its deadline.
    if score >= @score {
      @is_exhaustive = false
      return
    }

    (@best, @score) = (placements, score)
  }
}

fn Search.find(edit self, frame: Frame, take tasks: List<Task>, limit: MoveLimit) -> List<Int>? {
  max_moves = match limit {
    :hopeless => return none
    :at_most(moves) => moves
    :unlimited => {
      // With no homes, nothing counts as a move.
      for edit task in tasks { task.home = none }
      0
    }
  }

  request = Request {
    tasks,
    limits: @problem.limits,
    off: @problem.off,
    deadline: frame.deadline,
    max_moves,
  }

  match timetable.find(request, @width, edit @steps_left) {
    :found(terms) => terms
    :impossible => none
    :unknown => {
      @is_exhaustive = false
      none
    }
  }
}
