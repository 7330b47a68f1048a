import ./fixtures { term }

fn described(before: Outlook, after: Outlook) -> Text {
  Shift { before, after }.describe([:spring, :fall])
}

test "a delay is counted in the terms that have classes" {
  spring = term("Spring 2030")
  expect described(:graduates(spring), :graduates(term("Spring 2031")))
    == "Graduation moves from Spring 2030 to Spring 2031, 2 terms later."
  expect described(:graduates(spring), :graduates(spring)) == "Graduation stays in Spring 2030."
}

test "a delay counts the term that it ends in, and not the one that it starts from" {
  expect described(:graduates(term("Winter 2030")), :graduates(term("Spring 2030")))
    == "Graduation moves from Winter 2030 to Spring 2030, 1 term later."
}

test "the end of a plan with gaps isn't called a graduation" {
  expect described(:has_gaps(term("Spring 2030")), :has_gaps(term("Fall 2030")))
    == "The plan's end moves from Spring 2030 to Fall 2030, 1 term later."
  expect described(:has_gaps(none), :has_gaps(none))
    == "The plan has gaps, so there's no date to move."
}

// A retake may be in a term that offers the course, when the failed attempt wasn't.
test "a failure that helps the plan isn't called a delay" {
  (spring, fall) = (term("Spring 2030"), term("Fall 2030"))
  expect described(:has_gaps(none), :graduates(fall)) == "Graduation is then in Fall 2030."
  expect described(:graduates(fall), :graduates(spring))
    == "Graduation moves from Fall 2030 to Spring 2030, 1 term sooner."
}
