// How much a run of terms can hold, which lets the search give up on a date without trying it.
//
// Credits alone say too little: at a limit of 8, three courses of 3 credits need two terms. So a
// load is measured in several ways, and has to fit by every one.
import ./cost
import ./task { SeasonLimits, SeasonSet, Task, endless_credits, has_term, season_of }
import ./time_off { TimeOff }

pub type Measure = courses | credits | over_one | over_two | over_three

pub fn Measure.of(self, credits: Int) -> Int {
  match self {
    :courses => 1
    :credits => credits
    :over_one => max(credits - 1, 0)
    :over_two => max(credits - 2, 0)
    :over_three => max(credits - 3, 0)
  }
}

// The most that some tasks can put in one term, by each measure and then by season.
pub type Room {
  per_term: List<[Int; 4]>,
  pub readonly off: Frozen<TimeOff>,
  pub readonly steps: Int,
}

pub fn Room.new(tasks: [Task], limits: SeasonLimits, off: Frozen<TimeOff>) -> Room {
  var per_term = List.filled(Measure.all.size, [0; 4]), steps = 0
  for season in 0..4 {
    var counts = Map<Size, Int>()
    for task in tasks {
      if has_term(task.seasons, season) { counts.increment(task.credits) }
    }

    parcels = parcels_of(counts, limits[season])
    for measure in Measure.all {
      per_term[Int(measure)][season] = fullest(parcels, limits[season], measure)
      steps += cost.fullest_term(tasks.size, parcels.size, limits[season])
    }
  }

  Room { per_term, off, steps }
}

// Some courses that have the same number of credits.
type Parcel { count: Int, credits: Size }

// Groups courses in ones, twos, fours and so on, from which any number that fits can be made up.
fn parcels_of(counts: Map<Size, Int>, limit: Int) -> List<Parcel> {
  var parcels = List<Parcel>()
  for credits, count in counts {
    var left = if credits == 0 { count } else { min(count, limit / credits) }, size = 1
    while left > 0 {
      parcels.push(Parcel { count: min(size, left), credits })
      left -= size
      size *= 2
    }
  }

  parcels
}

// This is the knapsack problem.
fn fullest(parcels: [Parcel], limit: Int, measure: Measure) -> Int {
  var best = List.filled(limit + 1, 0)
  for parcel in parcels {
    (credits, load) = (parcel.count * parcel.credits, parcel.count * measure.of(parcel.credits))
    for room in reverse credits..limit + 1 {
      best[room] = max(best[room], best[room - credits] + load)
    }
  }

  best[limit]
}

// The room in the terms from `first` to `last`, including both, that are in these seasons.
pub fn Room.between(self, first: Int, last: Int, seasons: SeasonSet, measure: Measure) -> Int {
  var total = 0
  for term in first..min(first + 4, last + 1) {
    if has_term(seasons, term) {
      total += @per_term[Int(measure)][season_of(term)] * @off.count_not_off(term, last)
    }
  }

  total
}

// The least load with which some of these courses can earn this many credits, by each measure. The
// courses are given by their credits, and have to have enough between them.
pub fn least_loads(courses: [Size], credits: Int, edit steps_left: Int) -> List<Int> {
  if credits <= 0 { return List.filled(Measure.all.size, 0) }

  var counts = Map<Size, Int>()
  for each in courses { counts.increment(each) }
  parcels = parcels_of(counts, credits + (courses.max() else 0))
  steps_left -= cost.least_loads(courses.size, Measure.all.size, parcels.size, credits)

  Measure.all.map(measure => {
    var least = List.filled(credits + 1, endless_credits)
    least[0] = 0
    for parcel in parcels {
      (earned, load) = (parcel.count * parcel.credits, parcel.count * measure.of(parcel.credits))
      for short in reverse 1..credits + 1 {
        least[short] = min(least[short], least[max(short - earned, 0)] + load)
      }
    }

    least[credits]
  })
}
