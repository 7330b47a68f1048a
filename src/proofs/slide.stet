// What's true while courses slide. `start` is the plan with the failure marked, and with any retake
// still in the failed attempt's term. A course that's waiting keeps its old term until it's placed.
part of slide

spec fn only_slid(start: [Entry], entries: [Entry], term: Term, today: time.Date) -> Bool {
  entries.size == start.size and every at, entry in entries {
    entry == Entry { ..start[at], term: entry.term }
      and if entry.term != start[at].term {
        has_slid(entry, start[at].term, today)
          and entry.term.number <= term.number
          and follows_every_pass(entry.term, start)
      }
  }
}

spec fn can_slide(waiting: [Size], start: [Entry], entries: [Entry], term: Term) -> Bool {
  entries.size == start.size and waiting.all_distinct(at => at) and every at in waiting {
    at < start.size
      and entries[at] == start[at]
      and start[at].status is :planned
      and start[at].term.number <= term.number
  }
}

spec fn has_no_new_doubles(start: [Entry], entries: [Entry], waiting: [Size]) -> Bool {
  every at, entry in entries {
    every other, neighbor in entries {
      if is_moved(at, start, entries) and other != at and not waiting.has(other) {
        not is_double(entry, neighbor)
      }
    }
  }
}

// `here` has the entries that are in the term to stay, out of the first `count`.
spec fn are_here(here: [Entry], term: Term, entries: [Entry], waiting: [Size], count: Int) -> Bool {
  every at, entry in entries {
    if at < count and entry.term == term and not waiting.has(at) { here.has(entry) }
  }
}
