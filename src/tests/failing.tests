// What the f key does, and the delay that it records.
import server/scenarios { run_command, write_file }
import ../fixtures { catalog_file, maya_file, plan_of, plan_with_spare, usual_date }
import ../plan { Limits }
import ./helpers/keys { escape, right, to_cs_301, to_math_210 }
import ./helpers/machine { files, press, quit, saved_plan, set_date, shown, start, with_machine }
import ./helpers/session { open }

fn catalog_with_winter() -> List<u8> {
  catalog_file.replace(`"offered": ["summer", "fall"]}`, `"offered": ["winter", "summer", "fall"]}`)
}

fn math_delay(terms: Int) -> Text {
  "Graduation moves from Spring 2030 to Spring 2031, {terms} terms later."
}

test "the cost of failing a course shows before it's failed" {
  var screen = open(plan_with_spare())
  expect screen.press(to_cs_301)
    .contains("If failed: Graduation moves from Spring 2030 to Spring 2031, 3 terms later.")
  expect screen.press(right).contains("If failed: Graduation stays in Spring 2030.")
}

test "the details say so if a failure would run past the calendar" {
  var screen = open(plan_of(["Fall 9999: CS 101"]))
  expect screen.box_has("CS 101", "If failed, the plan would run past the year 9999.")
}

test "f slides the dependents, and says how far graduation moves" {
  var screen = open(plan_with_spare())
  text = screen.press(to_cs_301 + "f")
  expect text.contains("Graduation moves from Spring 2030 to Spring 2031, 3 terms later.")
  expect text.contains("CS 301     retake      → Spring 2030")
  expect text.contains("CS 490     Spring 2030 → Spring 2031")

  table_text = screen.press(escape)
  expect table_text.contains("✗CS 301") and table_text.contains("Spring 2031*  4/8  →CS 490")
  expect table_text.contains("When failed: Graduation moves")
  expect screen.press("f").contains("That's already marked as failed.")
  expect not screen.press("c").contains("When failed")
}

test "a failure's dialog says where a lack of room held a course back" {
  var screen = open(plan_with_spare())
  text = screen.press(to_math_210 + "f")
  expect text.contains("MATH 210   retake      → Fall 2029    no room in Fall 2028")
  expect text.count("no room") == 1
}

test "a failure's dialog doesn't blame a full term that couldn't have taken the course anyway" {
  (row, retake) = each(
    ("Fall 2026: CS 101, ENG 101", "Fall 2027"),
    ("Fall 2027: CS 101 passed, ENG 101", "Fall 2028"),
    ("Fall 2027: MATH 210 failed, ENG 101", "Fall 2028"),
  )

  var screen = open(plan_of(["Spring 2025: MATH 110 passed", "Fall 2025: MATH 210", row]))
  text = screen.press("f")
  expect text.contains("MATH 210   retake      → {retake}") and not text.contains("no room")
}

test "a failure's dialog says if a retake is over the limit" {
  var start = plan_of(["Spring 2027: CS 101", "Fall 2027: ENG 101"])
  start.limits = Limits { spring: 3, summer: 0, fall: 3 }
  var screen = open(start)
  text = screen.press("f")
  expect text.contains("CS 101     retake      → Spring 2028  over the limit")
  expect text.contains("The plan's end moves from Fall 2027 to Spring 2028, 1 term later.")
}

test "the marks on the courses that slid last only until the next change" {
  var screen = open(plan_with_spare())
  expect screen.press("f\r").contains("→CS 102") and not screen.press("u").contains("→")
}

test "a failure can be undone from its dialog" {
  var screen = open(plan_with_spare())
  expect screen.press("fu").contains("Graduates in Spring 2030")
  expect screen.app.plan.value == plan_with_spare() and screen.app.dialog is none
}

test "a failure at the end of the calendar changes nothing" {
  start = plan_of(["Fall 9999: CS 101"])
  var screen = open(start)
  expect screen.press("f").contains("past the year 9999") and screen.app.plan.value == start
}

test "a recorded delay stays as it was when the catalog gains or loses a season" with scenarios {
  with_machine(() => {
    (first, second, terms) = each(
      (copy catalog_file, catalog_with_winter(), 3),
      (catalog_with_winter(), copy catalog_file, 4),
    )

    set_date(usual_date)
    write_file("plan.json", maya_file)
    write_file("catalog.json", first)
    process = start()
    press(process, to_math_210 + "f\r", "When failed: {math_delay(terms)}")
    expect quit(process) == 0

    write_file("catalog.json", second)
    press(start(), to_math_210, "When failed: {math_delay(terms)}")
    expect run_command("{files} --print").stdout.contains(math_delay(terms))
  })
}

test "a delay that an older version recorded is counted by today's catalog" with scenarios {
  with_machine(() => {
    delay = `{"before": {"graduates": "Spring 2030"}, "after": {"graduates": "Spring 2031"}}`
    row = `"course": "MATH 210", "term": "Fall 2027", "status": "failed"`
    write_file("plan.json", "\{\"limits\": \{}, \"entries\": [\{{row}, \"setback\": {delay}}]}")
    expect run_command("{files} --print").stdout.contains(math_delay(3))

    // Saving it again records no count.
    process = start()
    press(process, "acs101\r", "4 of 60 credits")
    expect quit(process) == 0
    write_file("catalog.json", catalog_with_winter())
    expect run_command("{files} --print").stdout.contains(math_delay(4))
  })
}

test "a failure may have no recorded delay, and a planned course's is dropped" with scenarios {
  with_machine(() => {
    set_date(usual_date)
    write_file(
      "plan.json",
      """
        \{"limits": \{}, "entries": [
          \{"course": "CS 101", "term": "Spring 2027", "status": "failed"},
          \{"course": "ENG 101", "term": "Spring 2027",
           "setback": \{"before": \{"graduates": "Spring 2030"}, "after": \{"graduates": "Fall 2030"}}}
        ]}
        """,
    )

    printed = run_command("{files} --print").stdout
    expect printed.contains("Introduction to Programming  4  failed\n")
    expect not printed.contains("FAILED COURSES")

    process = start()
    press(process, "", "Failed, so it earns no credit.")
    expect not shown(process).contains("When failed") and not shown(process).contains("If failed")

    press(process, "+", "7/9")
    expect quit(process) == 0 and saved_plan()?.limits.spring == 9
    expect scenarios.read_file("plan.json") is some(saved) and not saved.contains("setback")
  })
}
