// The terms off, as the search sees them. It asks about them in its inner loops, so each answer is
// looked up, however many terms are off in a row.

// There's a row for each term from `first` on, in whole years, as far as the last term off.
pub type TimeOff { first: Int, rows: List<Row> }

// These look only at the terms of one season. `earlier` and `later` are the nearest that aren't
// off, which may be the row's own, and `count` is how many are off up to and including that.
type Row { earlier: Int, later: Int, count: Int }

pub fn TimeOff.new(terms: [Int]) -> TimeOff {
  first = terms.min() else return TimeOff { first: 0, rows: [] }
  size = (terms.map(term => term - first + 1).max() else 0).round_up(4)
  var is_off = List.filled(size, false)
  for term in terms { is_off[term - first] = true }

  var off = TimeOff {
    first,
    rows: List.filled_by(size, at => Row { earlier: first + at, later: first + at, count: 0 }),
  }

  for at in 0..size {
    off.rows[at].count = off.count_up_to(first + at - 4) + Int(is_off[at])
    if is_off[at] { off.rows[at].earlier = off.last_not_off(first + at - 4) }
  }

  for at in reverse 0..size {
    if is_off[at] { off.rows[at].later = off.next_not_off(first + at + 4) }
  }

  off
}

pub fn TimeOff.has(self, term: Int) -> Bool { @next_not_off(term) != term }

// Returns this term, or if it's off, the next one of its season that isn't.
pub fn TimeOff.next_not_off(self, term: Int) -> Int { @rows.get(term - @first)?.later else term }

// Returns this term, or if it's off, the last one of its season before it that isn't.
pub fn TimeOff.last_not_off(self, term: Int) -> Int { @rows.get(term - @first)?.earlier else term }

// Counts the terms of this one's season that aren't off, from it up to and including `last`.
pub fn TimeOff.count_not_off(self, term: Int, last: Int) -> Int {
  years = (last - term) / 4
  years + 1 - (@count_up_to(term + 4 * years) - @count_up_to(term - 4))
}

fn TimeOff.count_up_to(self, term: Int) -> Int {
  at = term - @first
  if at < 0 or @rows.is_empty() { 0 } else { @rows[min(at, @rows.size - 4 + at % 4)].count }
}
