import random
import ./time_off { time_off_of }

test "a term's room is the most that any set of its tasks can put in it" (seed: u64) {
  var rng = random.new(seed)
  tasks = List.filled_by(rng.below(8), course => {
    Task { course, credits: rng.below(6), seasons: rng.below(16), release: 0 }
  })

  limits = [rng.below(13), rng.below(13), rng.below(13), rng.below(13)]
  (room, term) = (Room(tasks, limits, time_off_of()), rng.below(8))
  sets =
    List.filled_by(1 << tasks.size, bits => tasks.filter(task => (bits >> task.course) % 2 == 1))
  fitting = sets.filter(set => {
    set.all(task => has_term(task.seasons, term))
      and set.sum(task => task.credits) <= limits[term % 4]
  })

  for measure in Measure.all {
    expect room.between(term, term, 15, measure)
      == fitting.map(set => set.sum(task => measure.of(task.credits))).max()
  }
}

test "the room in a run of terms is the sum for those in the given seasons" {
  room = Room(
    List.filled(4, Task { course: 0, credits: 3, seasons: 15, release: 0 }),
    [0, 8, 3, 12],
    time_off_of(),
  )
  expect room.between(1, 9, 15, :credits) == 3 * 6 + 2 * 3 + 2 * 12
  expect room.between(1, 9, 0b0010, :courses) == 3 * 2
  expect room.between(5, 4, 15, :courses) == 0
}

test "a term off has no room" {
  tasks = List.filled(4, Task { course: 0, credits: 3, seasons: 15, release: 0 })
  room = Room(tasks, [0, 8, 3, 12], time_off_of([3, 5, 13]))
  expect room.between(1, 9, 15, :credits) == 2 * 6 + 2 * 3 + 12
}

test "credits come in whole courses" {
  var steps = 0
  expect least_loads([3, 3, 4, 4, 4], 5, edit steps) == [2, 6, 4, 2, 0]
  expect least_loads([3, 3, 4, 4, 4], 12, edit steps) == [3, 12, 9, 6, 2]
}
