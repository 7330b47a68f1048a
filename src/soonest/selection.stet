// A partial choice of the courses to add, and of those that the student graduates by.
import ../calendar
import ./cost
import ./coverage { Cover }
import ./problem { Problem }
import ./room { Measure, Room, least_loads }
import ./task { Task, all_seasons, leads_to, unreachable }

// A task that's `due` is taken by the deadline, and an `extra` after it. One that's just `taken`
// may be on either side.
pub type Choice = open | banned | taken | due | extra

pub type Selection {
  pub readonly choices: List<Choice>,
  // The tasks that are in the plan, with the student's own first.
  pub readonly tasks: List<Size>,
  pub readonly added_credits: Int = 0,
}

// What stays the same while selections are tried for one deadline.
pub type Frame {
  pub readonly problem: read Problem,
  pub readonly deadline: Int,
  room: Room,
  // Whether each task could be a prerequisite of one of the student's own. Any other course that's
  // added is for the degree, or leads to one that is, so it's due.
  may_be_extra: List<Bool>,
  // The tasks that could be taken by the deadline, with the fewest credits first.
  in_time: List<Size>,
}

pub fn Frame.new(problem: Problem, deadline: Int, edit steps_left: Int) -> Frame {
  in_time = problem
    .tasks_where(task => problem.earliest[task] <= deadline)
    .sorted_by(task => problem.tasks[task].credits)
  room = Room(in_time.map(task => problem.tasks[task]), problem.limits, problem.off)
  steps_left -= room.steps + cost.new_frame(problem.pass_steps)
  own = problem.tasks_where(task => problem.is_own(task))
  Frame { problem, deadline, room, may_be_extra: leads_to(problem.tasks, own), in_time }
}

// Begins with the student's own tasks, and every other that could be of use left open.
pub fn Selection.new(frame: Frame) -> Selection {
  problem = frame.problem
  choices = List<Choice>.filled_by(problem.tasks.size, task => {
    last = if frame.may_be_extra[task] { calendar.last_term.number } else { frame.deadline }
    if problem.is_own(task) {
      :taken
    } else if problem.earliest[task] <= last {
      :open
    } else {
      :banned
    }
  })

  Selection { choices, tasks: problem.tasks_where(task => problem.is_own(task)) }
}

pub fn Selection.set(edit self, frame: Frame, task: Size, choice: Choice) {
  was_open = @choices[task] is :open
  @choices[task] = if choice is :taken and not frame.may_be_extra[task] { :due } else { choice }
  if was_open and choice is not :banned {
    @tasks.push(task)
    @added_credits += frame.problem.tasks[task].credits
  }
}

pub fn Selection.ban_where(edit self, is_unwanted: fn(Size) -> Bool) {
  for task, edit choice in @choices {
    if choice is :open and is_unwanted(task) { choice = :banned }
  }
}

pub fn Selection.has(self, task: Size) -> Bool { @choices[task] is :taken | :due | :extra }

pub fn Selection.due_tasks(self) -> List<Size> { @tasks.filter(task => @choices[task] is :due) }

pub fn Selection.in_time(self, frame: Frame, choice: Choice) -> List<Size> {
  frame.in_time.filter(task => @choices[task] == choice)
}

// Makes the choices that are forced, keeping to any limit on the credits that may be added. Returns
// the fewest credits that it could end up adding, or none if it can't meet the deadline.
pub fn Selection.narrow(edit self, frame: Frame, max_added: Int?, edit steps_left: Int) -> Int? {
  problem = frame.problem
  loop {
    steps_left -= cost.narrowing(problem.pass_steps, @tasks.size)
    addable = max_added.map(most => most - @added_credits)
    if addable is some(credits) {
      if credits < 0 { return none }
      @ban_where(task => problem.tasks[task].credits > credits)
    }

    // Once there's no gap, a course can be added only as a prerequisite.
    held = problem.cover(@tasks)
    if held.is_complete() {
      is_useful = leads_to(problem.tasks, @tasks)
      @ban_where(task => not is_useful[task])
    }

    due = @due_tasks()
    undecided = frame.in_time.filter(task => @choices[task] is :open | :taken)
    possible = problem.cover(due + undecided)
    steps_left -= held.steps + possible.steps
    if not possible.is_complete() { return none }

    before = copy @choices
    max_spare = addable.map(credits => held.spare_credits + credits)
    @require_essentials(frame, undecided, possible, max_spare)
    if not @require_prerequisites(frame) { return none }
    if @choices != before { continue }

    if not has_room(frame, due, undecided, possible, edit steps_left) { return none }
    least = @added_credits + @least_to_add(frame, held, edit steps_left)
    return if max_added is some(most) and least > most { none } else { least }
  }
}

// `max_spare` is the most credits that the plan could have beyond the degree's total, if that's
// limited.
fn Selection.require_essentials(
  edit self,
  frame: Frame,
  undecided: [Size],
  possible: Cover,
  max_spare: Int?,
) {
  problem = frame.problem
  for at in undecided {
    task = problem.tasks[at]
    if problem.is_repeated[at] { continue }
    is_needed_for_credits = @has(at) and max_spare is some(most) and task.credits > most
    if possible.is_essential[task.course] or is_needed_for_credits { @set(frame, at, :due) }
  }
}

// Takes each prerequisite that has only one option left. Returns false if one has none.
fn Selection.require_prerequisites(edit self, frame: Frame) -> Bool {
  var waiting = copy @tasks
  while waiting.pop() is some(task) {
    is_due = @choices[task] is :due
    for options in frame.problem.tasks[task].needs {
      left = options.filter(option => match @choices[option] {
        :banned => false
        :extra => not is_due
        else => not is_due or frame.problem.earliest[option] < frame.deadline
      })

      if left.is_empty() { return false }
      [only] = left else continue
      if @choices[only] is :open or (is_due and @choices[only] is :taken) {
        @set(frame, only, if is_due { :due } else { :taken })
        waiting.push(only)
      }
    }
  }

  true
}

// Whether the due tasks fit by the deadline, along with the least that completes the degree.
fn has_room(
  frame: Frame,
  due: [Size],
  undecided: [Size],
  possible: Cover,
  edit steps_left: Int,
) -> Bool {
  problem = frame.problem
  rest = least_to_finish(problem, problem.cover(due), undecided, possible, edit steps_left)
  Measure.all.all(measure => {
    due.sum(task => measure.of(problem.tasks[task].credits)) + rest[Int(measure)]
      <= frame.room.between(problem.first.number, frame.deadline, all_seasons, measure)
  })
}

fn Selection.least_to_add(self, frame: Frame, held: Cover, edit steps_left: Int) -> Int {
  if held.is_complete() { return 0 }
  open = @in_time(frame, :open)
  possible = frame.problem.cover(@tasks + open)
  least_to_finish(frame.problem, held, open, possible, edit steps_left)[Int(Measure.credits)]
}

// The least load, by each measure, with which some of `others` can close the gaps in `so_far`.
// `possible` is the cover of them all, with `others` last and in order of their credits.
fn least_to_finish(
  problem: Problem,
  so_far: Cover,
  others: [Size],
  possible: Cover,
  edit steps_left: Int,
) -> List<Int> {
  steps_left -= so_far.steps + possible.steps
  credits = others.map(task => problem.tasks[task].credits)
  var least = least_loads(credits, -so_far.spare_credits, edit steps_left)
  for courses in possible.used {
    wanted = courses.filter(course => not so_far.has_course[course])
    for measure in Measure.all {
      load = wanted.sum(course => measure.of(problem.goal.credits[course]))
      least[Int(measure)] = max(least[Int(measure)], load)
    }
  }

  least
}

// Returns these tasks as a timetable needs them. A prerequisite that an open task could still meet
// is taken to be met as soon as it could be, so the timetable asks no more than the final one will.
pub fn Selection.to_timetable(self, frame: Frame, wanted: [Size]) -> List<Task> {
  problem = frame.problem
  positions = Set.of(wanted)
  wanted.map(at => {
    var task = Task { ..problem.tasks[at], needs: [], is_due: @choices[at] is :due }
    if @choices[at] is :extra { task.release = max(task.release, frame.deadline + 1) }
    for options in problem.tasks[at].needs {
      left = options.filter(option => @choices[option] is not :banned)
      if left.any(option => @choices[option] is :open) {
        met = left.map(option => problem.earliest[option]).min() else unreachable
        task.release = max(task.release, met + 1)
      } else {
        task.needs.push(
          left.map(option => Size(positions.position(option) else panic("it's wanted")))
        )
      }
    }

    task
  })
}
