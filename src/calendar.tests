import ./fixtures { date, term, usual_date }

test "a term reads back from its name" (any_term: Term) {
  expect Term.read("{any_term}") == any_term
}

test "only a season and a year of four digits make a term" {
  expect "{term("fall 2027")}" == "Fall 2027"
  expect Term.read(each("", "Fall", "Autumn 2027", "Fall 27", "Fall 10000", "2027 Fall")) is none
}

test "terms are in the order of the year" {
  expect term("Fall 2027") < term("Winter 2028") < term("Spring 2028") < term("Summer 2028")
}

test "a step skips the other seasons" {
  expect term("Spring 2027").step(:later, [:spring]) == term("Spring 2028")
  expect term("Summer 2027").step(:later, [:spring, :fall]) == term("Fall 2027")
  expect term("Spring 2027").step(:earlier, [:spring, :fall]) == term("Fall 2026")
}

test "there's no step past either end of the calendar" {
  expect term("Fall 9999").step(:later, [:spring]) is none
  expect term("Spring 1000").step(:earlier, [:fall]) is none
}

test "a range of terms includes both ends" {
  terms = terms_between(term("Fall 2027"), term("Fall 2028"), [:spring, :fall])
  expect terms == [term("Fall 2027"), term("Spring 2028"), term("Fall 2028")]
}

test "seasons are named once, in order" {
  expect describe([:spring, :spring]) == "spring"
  expect describe([:fall, :spring, :summer]) == "spring, summer and fall"
}

test "a date falls in a term" {
  expect term_of(usual_date) == term("Spring 2027")
  expect term_of(time.Date { year: 2027, month: 9, day: 1 }) == term("Fall 2027")
}

test "a term has ended on every date after its last day, and on no other" (any_date: time.Date) {
  (name, last) = each(
    ("Winter 2027", "2027-01-31"),
    ("Spring 2027", "2027-05-31"),
    ("Summer 2027", "2027-08-31"),
    ("Fall 2027", "2027-12-31"),
  )

  for today in date("2026-01-01").through(date("2028-12-31")) + [any_date] {
    expect term(name).has_ended(today) == (today > date(last))
  }
}
