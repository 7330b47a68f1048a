import ./fixtures {
  certificate, plan_of, plan_with_spare, sample_catalog, sample_degree, usual_date,
}
import ./outlook { Shift }

fn printout_of(current: Plan, goal: Degree = sample_degree()) -> Text {
  text(current, sample_catalog(), goal, usual_date)
}

fn small_degree() -> Degree {
  certificate(20, """
    \{"name": "Core", "courses": ["CS 101", "CS 102"]},
    \{"name": "Math", "choose": 2, "courses": ["MATH 1*", "PHIL 150"]},
    \{"name": "Humanities", "choose": 2, "courses": ["PHIL *", "ART *"]}
    """)
}

test "a revised plan prints with its setback, its problems and its gaps" {
  var current = plan_of([
    "Fall 2027: CS 101, CS 102, MATH 110",
    "Spring 2027: CS 101 failed, PHIL 150 passed",
    "Spring 2028: PHIL 150",
  ])
  current.student = "Maya"
  current.entries[3].setback = Shift {
    before: :has_gaps(fixtures.term("Spring 2027")),
    after: :has_gaps(fixtures.term("Fall 2027")),
  }

  expect printout_of(current, small_degree()) == """
    Maya, Certificate
    No graduation yet: 3 gaps, with 10 of 20 credits completed or planned.

    COURSES
    Spring 2027  CS 101    Introduction to Programming  4  failed
                 PHIL 150  Logic                        3  completed
    Fall 2027    CS 101    Introduction to Programming  4
                 CS 102    Object-Oriented Design       4  can't be taken
                 MATH 110  College Algebra              3
    Spring 2028  PHIL 150  Logic                        3  repeat, no credit

    FAILED COURSES
    When CS 101 was failed in Spring 2027:
      The plan's end moves from Spring 2027 to Fall 2027, 2 terms later.

    PROBLEMS
    CS 102 in Fall 2027: Needs CS 101 first.
    Fall 2027 has 11 credits, over the limit of 8.

    REQUIREMENTS
    Core CS 101  1/1  CS 101
    Core CS 102  0/1
    Math         2/2  PHIL 150, MATH 110
    Humanities   0/2

    REMAINING GAPS
    Core CS 102 needs 1 more course.
      CS 102 Object-Oriented Design runs in spring and fall.
    Humanities needs 2 more courses.
      PHIL 210 Ethics and Technology runs in summer and fall.
      ART 105 Visual Design runs in summer and fall.
      PHIL 150 would fit, but counts toward Math.
    The degree needs 10 more credits.

    """
}

test "a complete plan says that it has no gaps" {
  printed = printout_of(plan_with_spare())
  expect printed.contains("Graduates in Spring 2030, with 65 of 60 credits")
  expect printed.ends_with("REMAINING GAPS\nNone.\n") and not printed.contains("PROBLEMS")
}

test "a waiver that the plan relies on is printed" {
  printed = printout_of(plan_of(["Fall 2027: CS 102 waived"]))
  expect printed.contains("Object-Oriented Design  4  prerequisites waived")
}

test "a gap that any course fills doesn't list the whole catalog" {
  printed = printout_of(Plan {}, certificate(3, `{"name": "Free", "choose": 1, "courses": ["*"]}`))
  expect printed.count(" runs in ") == 8 and printed.contains("The catalog has 14 more.")
}

test "each term off is listed in its place, even before the first course or after the last" {
  current = plan_of([
    "Fall 2028: off",
    "Spring 2028: CS 102",
    "Fall 2027: off",
    "Summer 2027: CS 101, ENG 101",
    "Spring 2027: off",
  ])

  expect printout_of(current).contains("""
    COURSES
    Spring 2027  Term off
    Summer 2027  CS 101    Introduction to Programming  4
                 ENG 101   Composition                  3
    Fall 2027    Term off
    Spring 2028  CS 102    Object-Oriented Design       4
    Fall 2028    Term off

    """)
}
