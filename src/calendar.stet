// Terms, and the order that they come in.
import time

pub table Season | title: Str {
  winter         | "Winter"
  spring         | "Spring"
  summer         | "Summer"
  fall           | "Fall"
}

// The seasons in which a course runs, or in which a university teaches.
pub type Seasons = List<Season> where it.size > 0, "must name at least one season"

// Four terms are numbered in each year, and a year has four digits.
type TermNumber = Int where 4 * 1000 <= it < 4 * 10_000

pub data Term { number: TermNumber }

pub const last_term = Term { number: 4 * 10_000 - 1 }

pub Term is Ordered

pub Term is Shown {
  fn text(self) -> Text { "{@season().title} {@number / 4}" }
}

pub Term is FromText {
  misfit = "must be a term, such as Fall 2027"

  fn read(text: Str) -> Term? {
    (season, year) = text.cut(' ')
    Term.of(try Season.from_name(season.lower_ascii()), try (try year).to_int())
  }
}

pub fn Term.of(season: Season, year: Int) -> Term? {
  if not 1000 <= year <= 9999 { return none }
  Term { number: year * 4 + Int(season) }
}

// Returns the term that a date falls in, roughly, since each university has its own dates.
pub fn term_of(date: time.Date) -> Term {
  season: Season = if date.month <= 5 { :spring } else if date.month <= 8 { :summer } else { :fall }
  Term.of(season, date.year) else panic("the clock is set before the year 1000")
}

pub fn Term.season(self) -> Season {
  match @number % 4 {
    0 => :winter
    1 => :spring
    2 => :summer
    else => :fall
  }
}

// Universities' dates differ, so this is one simple rule for them all.
table last_month(season: Season) -> time.Month {
  :winter => 1
  :spring => 5
  :summer => 8
  :fall   => 12
}

pub fn Term.has_ended(self, today: time.Date) -> Bool {
  year = @number / 4
  year < today.year or (year == today.year and last_month(@season()) < today.month)
}

// The claims about sliding call `season` and `has_ended`, as the code does, so these need their
// own. Winter ends with January, spring with May, summer with August and fall with December.
pub proof fn ends_with_its_last_month(season: Season, year: Int, today: time.Date) {
  require 1000 <= year <= 9999

  months = match season {
    :winter => 1
    :spring => 5
    :summer => 8
    :fall => 12
  }

  claim Term.of(season, year) is some(term)
    and term.season() == season
    and term.has_ended(today) == (today.year * 12 + today.month > year * 12 + months)
}

// So a course that slides forward from a term that's open never reaches one that has ended.
pub proof fn terms_end_in_order(earlier: Term, later: Term, today: time.Date) {
  require earlier.number <= later.number
  claim if later.has_ended(today) { earlier.has_ended(today) }
}

pub fn Term.next(self) -> Term? { Term { number: try TermNumber.of(@number + 1) } }

pub type Direction = earlier | later

// Returns the nearest other term that's in one of these seasons, or none at the calendar's end.
pub fn Term.step(self, direction: Direction, seasons: Seasons) -> Term? {
  for distance in 1..=4 {
    number = if direction is :later { @number + distance } else { @number - distance }
    term = Term { number: try TermNumber.of(number) }
    if seasons.has(term.season()) { return term }
  }

  panic("every season comes once a year")
}

// Returns this term if it's in one of these seasons, or else the next that is.
pub fn Term.or_next_in(self, seasons: Seasons) -> Term {
  if seasons.has(@season()) { self } else { @step(:later, seasons) else self }
}

// Lists the terms from `first` to `last`, including both, that are in one of these seasons.
pub fn terms_between(first: Term, last: Term, seasons: Seasons) -> List<Term> {
  var terms = List<Term>()
  for number in first.number..=last.number {
    term = Term { number }
    if seasons.has(term.season()) { terms.push(term) }
  }

  terms
}

// Names seasons in the order of the year, as in "spring and fall".
pub fn describe(seasons: Seasons) -> Text {
  names = Season.all.filter(season => seasons.has(season)).map(season => season.name)
  if names.size == 1 { return names[0] }
  "{names[..names.size - 1].join(", ")} and {names[names.size - 1]}"
}
