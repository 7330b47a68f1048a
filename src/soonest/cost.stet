// What the search charges for each piece of its work, in steps.
//
// It stops when its steps run out, and not by the clock, so that it gives the same answer on any
// machine. Each charge is a rough estimate of the work's time, as a fixed part and a part for each
// thing that it loops over. They aren't exact counts. All that's asked of them is that no kind of
// problem makes `proposal.usual_steps` take more than a few seconds, which test/soonest.py checks.
//
// Changing any number here can change a proposal. The charges decide where each round of the search
// stops, and so which plan it has found by then, and whether it can call that the soonest.

// A pass over the problem looks at each task, the options of its prerequisites, and the
// requirements that accept it. Several charges below are counted in passes.
pub fn pass_over_task(options: Int, requirements: Int) -> Int { 10 + 2 * options + requirements }

// Choosing courses, in search.stet and selection.stet.
pub fn new_frame(pass: Int) -> Int { 15 * pass }
pub fn narrowing(pass: Int, chosen: Int) -> Int { 2000 + 3 * pass + 100 * chosen }
pub fn branching(pass: Int, shortages: Int) -> Int { (8 + shortages) * pass }

// Scoring a plan finds a cover for each date that its binary search tries.
pub fn scoring(cover: Int) -> Int { 8 * cover }

// Finding what an added course could be needed for, in support.stet.
pub fn finding_uses(tasks: Int) -> Int { 100 * tasks }

// Matching courses to requirements, in coverage.stet.
pub fn new_matching(listed: Int, held: Int) -> Int { listed / 16 + 4 * held }
pub fn matching_requirement(candidates: Int) -> Int { 30 + 2 * candidates }
pub const trying_candidate = 2

// The knapsacks in room.stet, each of which fills a table for every parcel and measure.
pub fn fullest_term(tasks: Int, parcels: Int, limit: Int) -> Int {
  30 + tasks + (1 + parcels) * limit
}

pub fn least_loads(courses: Int, measures: Int, parcels: Int, credits: Int) -> Int {
  10 * courses + measures * (1 + parcels) * credits
}

// One estimate in bounds.stet, which looks at each task and each load.
pub fn estimating_task(options: Int, uses: Int) -> Int { 6 + 2 * options + 4 * uses }
pub fn estimating_load(parts: Int) -> Int { 8 + parts }

// Finding a timetable, in timetable.stet.
pub fn new_timetable(tasks: Int) -> Int { 1000 + 500 * tasks }
pub fn listing_terms(terms: Int) -> Int { terms }
pub fn looking_up_partial(tasks: Int) -> Int { 60 + 4 * tasks }
pub fn keeping_partial(tasks: Int) -> Int { 200 + 4 * tasks }
pub fn extending_partial(tasks: Int, ready: Int) -> Int { 100 + 4 * tasks + 60 * ready }
pub const trying_task = 10
