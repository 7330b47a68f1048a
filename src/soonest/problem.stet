// What a proposal has to work with, and what stands in the way if there can be none.
import ../calendar { Season, Term }
import ../catalog { Course }
import ../degree { Degree }
import ../plan { Entry, Limits, Plan }
import ../transcript { Transcript }
import ./cost
import ./coverage { Goal }
import ./task { SeasonLimits, SeasonSet, Task, earliest_terms, unreachable }
import ./time_off { TimeOff }

// Why no plan is possible, in words for the adviser.
pub data DeadEnd { reason: Text }

pub data Problem {
  original: Plan,
  degree: Degree,
  first: Term,
  limits: SeasonLimits,
  off: Frozen<TimeOff>,
  courses: List<Frozen<Course>>,
  goal: Goal,
  // The student's own entries from the first term on, and then the courses that could be added.
  tasks: List<Task>,
  // Where each of the student's own tasks is in the plan.
  positions: List<Size>,
  earliest: List<Int>,
  by_earliest: List<Size>,
  // Courses to add that have the same number here are alike in every way that matters.
  kinds: List<Size>,
  // Whether each task's course has another attempt, as a task or with credit already.
  is_repeated: List<Bool>,
  // About how many steps it takes to look at every task, with its needs and its requirements.
  pass_steps: Int,
}

pub fn Problem.new(
  original: Plan,
  listed: [Frozen<Course>],
  degree: Degree,
  first: Term,
) -> Problem {
  earned = Transcript.new(original.entries.filter(entry => entry.term < first)).earned
  positions = List<Size>
    .filled_by(original.entries.size, at => at)
    .filter(at => original.entries[at].term >= first)
  own = positions.map(at => original.entries[at])
  own_codes = Set.of(own.map(entry => entry.course.code))
  others = listed.filter(course => not earned.has(course.code) and not own_codes.has(course.code))
  attempts = own + others.map(course => Entry { course, term: first })

  var attempts_at = Map<Text, List<Size>>()
  for at, entry in attempts { attempts_at.get_or_insert(entry.course.code, []).push(at) }

  numbers = Set.of(listed.map(course => course.code))
  var tasks = List<Task>()
  for at, entry in attempts {
    open = entry.course.prerequisites.filter(prerequisite => {
      not entry.is_waived and not prerequisite.options.any(code => earned.has(code))
    })

    tasks.push(Task {
      course: number_of(entry.course.code, numbers),
      credits: entry.course.credits,
      seasons: seasons_with_room(entry.course, original),
      needs: open.map(prerequisite => Set.of(prerequisite.options).keys().flat_map(code => {
        attempts_at.get(code) else panic("a prerequisite is in the catalog")
      })),
      release: first.number,
      home: if at < own.size { entry.term.number } else { none },
    })
  }

  goal = Goal.new(degree, listed, earned.keys().map(code => number_of(code, numbers)))
  off = Frozen.of(TimeOff(original.terms_off.map(term => Int(term.number))))
  earliest = earliest_terms(tasks, off)
  Problem {
    original,
    degree,
    first,
    limits: limits_of(original.limits),
    off,
    courses: copy listed,
    by_earliest: List<Size>.filled_by(tasks.size, at => at).sorted_by(at => earliest[at]),
    kinds: kinds_of(tasks, goal),
    pass_steps: tasks.sum(task => {
      cost.pass_over_task(task.option_count(), goal.accepted_by[task.course].size)
    }),
    goal,
    earliest,
    is_repeated: attempts.map(entry => {
      earned.has(entry.course.code) or attempts_at.get(entry.course.code)?.size != 1
    }),
    tasks,
    positions,
  }
}

fn kinds_of(tasks: [Task], goal: Goal) -> List<Size> {
  prerequisites = Set.of(tasks.flat_map(task => task.needs.flat_map(options => options)))
  var kinds = Map<(Size, SeasonSet, List<List<Size>>, List<Size>), Size>()
  List<Size>.filled_by(tasks.size, at => {
    task = tasks[at]
    if task.home is not none or prerequisites.has(at) { return at }
    kinds.get_or_insert((task.credits, task.seasons, task.needs, goal.accepted_by[task.course]), at)
  })
}

fn limits_of(limits: Limits) -> SeasonLimits {
  [Int(limits.winter), Int(limits.spring), Int(limits.summer), Int(limits.fall)]
}

fn number_of(code: Str, numbers: Set<Text>) -> Size {
  numbers.position(code) else panic("the plan's courses are in the catalog")
}

fn seasons_with_room(course: Course, current: Plan) -> SeasonSet {
  Season.all.sum(season => {
    limit = current.limits.of(season)
    if course.offered.has(season) and limit > 0 and course.credits <= limit {
      1 << Int(season)
    } else {
      0
    }
  })
}

pub fn Problem.is_own(self, task: Size) -> Bool { task < @positions.size }

pub fn Problem.tasks_where(self, is_wanted: fn(Size) -> Bool) -> List<Size> {
  var wanted = List<Size>()
  for task in 0..@tasks.size {
    if is_wanted(task) { wanted.push(task) }
  }

  wanted
}

// Returns these tasks, as they'd be if there were no others.
pub fn Problem.only(self, chosen: [Size]) -> List<Task> {
  positions = Set.of(chosen)
  chosen.map(at => Task {
    ..@tasks[at],
    needs: @tasks[at].needs.map(
      options => options.filter_map(option => positions.position(option))
    ),
  })
}

pub fn Problem.cover(self, tasks: [Size]) -> coverage.Cover {
  @goal.cover(tasks.map(task => @tasks[task].course))
}

// Time is unlimited, so there's a plan just if the student's own courses can each be taken some
// day, and the degree is completed by taking everything that can be.
pub fn Problem.check_possible(self) {
  blocked = @tasks_where(task => @earliest[task] == unreachable)
  if blocked.first() is some(task) and @is_own(task) { fail DeadEnd { reason: @explain(task) } }

  cover = @cover(@tasks_where(task => @earliest[task] != unreachable))
  if cover.shortages.first() is some(shortage) {
    name = @degree.requirements[shortage[0]].name
    for requirement in shortage {
      option = blocked.first_where(task => @goal.accepted_by[@tasks[task].course].has(requirement))
      if option is some(task) {
        fail DeadEnd { reason: "{name} can't be filled. {@explain(task)}" }
      }
    }

    rivals = shortage[1..].map(requirement => @degree.requirements[requirement].name).join(" and ")
    fail DeadEnd { reason: "{name} can't be filled, since its courses are needed for {rivals}." }
  }

  if cover.spare_credits < 0 {
    most = @degree.credits + cover.spare_credits
    example = blocked.first_where(task => @tasks[task].credits > 0).map(task => " {@explain(task)}")
    fail DeadEnd {
      reason: "The degree needs {@degree.credits} credits, and only {most} can be earned."
        + (example else ""),
    }
  }
}

// Follows the prerequisites of a task that can never be taken, to one that no term has room for.
fn Problem.explain(self, start: Size) -> Text {
  var causes = Set<Size>.of([start]), done = 0
  while @tasks[causes.key_at(done)].seasons != 0 {
    for options in @tasks[causes.key_at(done)].needs {
      if options.all(option => @earliest[option] == unreachable) { causes.extend(options) }
    }

    done += 1
  }

  (code, cause) = (@course_of(start).code, @course_of(causes.key_at(done)))
  subject = if done == 0 { code } else { "{code} depends on {cause.code}, which" }
  limits = Season.all
    .filter(season => cause.offered.has(season))
    .map(season => "{@original.limits.of(season)} in {season.name}")

  "{subject} has {cause.credits.with_noun("credit", "credits")} and runs only in "
    + "{calendar.describe(cause.offered)}. The limit is {limits.join(", and ")}."
}

pub fn Problem.course_of(self, task: Size) -> Frozen<Course> { @courses[@tasks[task].course] }

pub data Placement { task: Size, term: Int }

// Every one of the student's own tasks has to be placed. Added courses come last, in term order.
pub fn Problem.plan_with(self, placements: [Placement]) -> Plan {
  var revised = copy @original
  for placed in placements.sorted_by(each => (each.term, each.task)) {
    course = @course_of(placed.task)
    if placed.term > calendar.last_term.number {
      fail DeadEnd { reason: "{course.code} would have to be after the year 9999." }
    }

    term = Term { number: placed.term }
    if @is_own(placed.task) {
      revised.entries[@positions[placed.task]].term = term
    } else {
      revised.entries.push(Entry { course, term })
    }
  }

  revised
}

// The student's own tasks, where they are now.
pub fn Problem.at_home(self) -> List<Placement> {
  List.filled_by(@positions.size, task => {
    Placement { task, term: @original.entries[@positions[task]].term.number }
  })
}
