// What can be said about a timetable before it's finished: whether it can still meet the deadline,
// and how many moves it's sure to make.
import ../calendar { last_term }
import ./cost
import ./room { Measure, Room }
import ./task { SeasonLimits, SeasonSet, Task, all_seasons, earliest_terms, has_term }

// A task that's added only for some uses is `unused` from when it's placed until one of them holds.
pub type Mark = waiting | placed | unused

pub type Bounds {
  // A home that a task can't have is left out, and counted in `forced_moves`.
  pub readonly tasks: List<Task>,
  pub readonly forced_moves: Int,
  pub readonly latest: List<Int>,
  // The same, but supposing that each task needs all of its options. It's only a guide.
  pub readonly wanted_by: List<Int>,
  // The work that one estimate takes.
  pub readonly steps: Int,
  earliest: List<Int>,
  // The tasks, in order of their earliest terms.
  order: List<Size>,
  deadline: Int,
  room: Room,
  loads: List<Load>,
}

// The due tasks that run only in these seasons, with the most urgent first.
type Load { seasons: SeasonSet, measure: Measure, parts: List<LoadPart> }

// `room` is what there is from the start until the task's latest term.
type LoadPart { task: Size, size: Int, room: Int }

// Returns none if some task can't be in time, however much room there is.
pub fn Bounds.new(take tasks: List<Task>, room: Room, deadline: Int) -> Bounds? {
  earliest = earliest_terms(tasks, room.off)
  if earliest.any(term => term > last_term.number) { return none }

  order = List<Size>.filled_by(tasks.size, at => at).sorted_by(at => earliest[at])
  var latest =
    tasks.map(task => task.last_by(if task.is_due { deadline } else { last_term.number }, room.off))
  var wanted_by = copy latest
  for at in reverse order {
    if earliest[at] > latest[at] { return none }
    for options in tasks[at].needs {
      in_time = options.filter(option => earliest[option] < latest[at])
      for option in in_time {
        if in_time.size == 1 {
          latest[option] = min(latest[option], tasks[option].last_by(latest[at] - 1, room.off))
        }

        if earliest[option] < earliest[at] {
          wanted_by[option] =
            min(wanted_by[option], tasks[option].last_by(wanted_by[at] - 1, room.off))
        }
      }
    }
  }

  var forced_moves = 0
  for at, edit task in tasks {
    home = task.home else continue
    if not (has_term(task.seasons, home) and earliest[at] <= home <= latest[at]) {
      task.home = none
      forced_moves += 1
    }
  }

  due = order.filter(at => latest[at] <= deadline).sorted_by(at => latest[at])
  loads = loads_of(tasks, due, latest, room)
  steps = tasks.sum(task => cost.estimating_task(task.option_count(), task.uses?.size else 0))
    + loads.sum(load => cost.estimating_load(load.parts.size))

  Bounds { tasks, forced_moves, latest, wanted_by, steps, earliest, order, deadline, room, loads }
}

fn loads_of(tasks: [Task], due: [Size], latest: [Int], room: Room) -> List<Load> {
  var loads = List<Load>()
  for seasons in 1..=all_seasons {
    members = due.filter(at => (tasks[at].seasons & ~seasons) == 0)

    // A season that none of them runs in would only weaken the bound.
    var in_use = 0
    for at in members { in_use |= tasks[at].seasons }
    if in_use != seasons { continue }

    for measure in Measure.all {
      parts = members.map(at => LoadPart {
        task: at,
        size: measure.of(tasks[at].credits),
        room: room.between(0, latest[at], seasons, measure),
      })

      loads.push(Load { seasons, measure, parts: parts.filter(each => each.size > 0) })
    }
  }

  loads.filter(load => not load.parts.is_empty())
}

// `moves` counts the waiting tasks that can no longer be at home. `pressure` is a guide to how hard
// the deadline will be to meet.
pub data Estimate { moves: Int = 0, pressure: Int = 0 }

// A waiting task adds its size times its urgency to the pressure. The urgency is this much if it's
// wanted by the deadline, and one more for each term sooner. It only ranks partial timetables, but
// that decides which are kept, so changing it can change a proposal.
const base_urgency = 8

// Judges a timetable whose waiting tasks have to go in `next` or later. Returns none if it's sure
// that they can't.
pub fn Bounds.estimate(self, marks: [Mark], next: Int) -> Estimate? {
  if not @has_room(marks, next) { return none }

  var estimate = Estimate {}
  var terms = List.filled_by(marks.size, at => {
    if marks[at] is :waiting { max(@earliest[at], next) } else { next - 1 }
  })

  for at in @order {
    if marks[at] is not :waiting { continue }
    task = @tasks[at]
    terms[at] = task.first_from(max(terms[at], task.ready_from(terms)), @room.off)
    if terms[at] > @latest[at] { return none }
    if task.home is some(home) and home < terms[at] { estimate.moves += 1 }
    if @wanted_by[at] <= @deadline {
      estimate.pressure += (task.credits + 1) * (base_urgency + @deadline - @wanted_by[at])
    }
  }

  for at in @order {
    if not @can_support(at, marks, terms) { return none }
  }

  estimate
}

fn Bounds.has_room(self, marks: [Mark], next: Int) -> Bool {
  for load in @loads {
    var taken = @room.between(0, next - 1, load.seasons, load.measure)
    for each in load.parts {
      if marks[each.task] is not :waiting { continue }
      taken += each.size
      if taken > each.room { return false }
    }
  }

  true
}

// `terms` has the soonest that each waiting task could be.
fn Bounds.can_support(self, at: Size, marks: [Mark], terms: [Int]) -> Bool {
  uses = @tasks[at].uses else return true
  marks[at] is :placed
    or uses.any(each => marks[each.task] is :waiting and each.holds_in(terms[each.task]))
}
