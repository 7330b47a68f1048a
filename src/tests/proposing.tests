// What the s key and --soonest show, and what accepting a proposal does.
import server/scenarios { CommandResult, becomes_true, run_command, write_file }
import ../degree
import ../fixtures {
  date, degree_file, maya_file, plan_of, position_of, sample_catalog, sample_plan,
  sample_plan_with_math_failed, usual_date,
}
import ../plan { Limits, Plan }
import ../plan_file
import ./helpers/keys { down, escape, right, to_math_210 }
import ./helpers/machine {
  files, press, quit, saved_plan, saved_terms, set_clock, set_date, start, start_on, start_sample,
  with_machine,
}
import ./helpers/session { Screen, open }

fn after_failing_math() -> Screen {
  var screen = open(sample_plan())
  _ = screen.press(to_math_210 + "f\r")
  screen
}

test "s is in the help and on the status line, and a failure's dialog offers it" {
  var screen = open(sample_plan())
  expect screen.press("").contains("s plan") and screen.press("").contains("q quit")
  expect screen.press("?").contains("propose the plan that graduates soonest")
  _ = screen.press(escape)
  expect screen.press("f").contains("s propose the soonest plan")
  expect screen.press("s").contains("The first term is Summer 2027.")
}

test "Enter accepts a proposal, and one u takes it all back" {
  var screen = after_failing_math()
  failed = copy screen.app.plan.value
  text = screen.press("s")
  expect text.contains("from Spring 2031 to Spring 2030") and text.count("Move ") == 5

  accepted = screen.press("\r")
  expect accepted.contains("Graduates in Spring 2030") and accepted.contains("3 terms later")
  math = position_of("MATH 210", failed)
  expect screen.app.plan.entries[math] == failed.entries[math] and screen.app.dialog is none
  expect screen.press("u").contains("Graduates in Spring 2031") and screen.app.plan.value == failed
}

test "Escape leaves the plan untouched, and so does a proposal that changes nothing" {
  (start, key) = each((Plan {}, escape), (sample_plan(), "\r"))
  var screen = open(start)
  _ = screen.press("s")
  _ = screen.press(key)
  expect screen.app.plan.value == start and screen.press("u").contains("There's nothing to undo.")
}

test "> and < move the first term, but not back past a failure" {
  var screen = after_failing_math()
  text = screen.press("s>>>")
  expect text.contains("The first term is Spring 2029.") and text.contains("stays in Spring 2031")
  expect text.contains("There's nothing to change.") and text.contains("soonest possible")
  expect screen.press("<").contains("The first term is Fall 2028.")
  expect screen.press("<<<<").contains("The first term is Spring 2028.")
}

test "with no possible plan, the dialog gives the reason and Enter does nothing" {
  start = Plan { limits: Limits { spring: 0 } }
  var screen = open(start)
  expect screen.press("s\r").contains("No plan is possible. Core CS 301 can't be filled.")
  expect screen.app.plan.value == start and screen.box_has("Soonest", "The limit is 0 in spring.")
}

test "a long proposal scrolls, and none of it is cut off at 80 by 24" {
  source = degree_file.replace("Core", "The Core of the Bachelor of Science in Computer Science")
  var screen = open(Plan {}, goal: degree.read(source, sample_catalog()))
  _ = screen.press("s")
  some(:soonest(offer)) = copy screen.app.dialog else panic("the dialog is open")
  var unseen = offer.lines.map(line => line.text)
  expect unseen.size == 20 and not screen.box_has("Soonest", unseen[19])
  for _ in 0..30 {
    unseen.retain(line => not screen.box_has("Soonest", line))
    expect screen.press(down).contains("Esc cancel")
  }

  expect unseen.is_empty() and screen.press(">").contains("The first term is Summer 2027.")
}

test "the cursor stays in the table when its courses move away" {
  var screen = open(plan_of(["Fall 2035: CS 101, CS 102"]))
  expect screen.selection_after(right + right + "s\r") == "+" and screen.app.cursor.column == 0
}

test "s says so if the calendar has no term left" {
  var screen = open(plan_of(["Fall 9999: CS 101 failed"]))
  expect screen.press("s").contains("No term is left") and screen.app.dialog is none
}

test "an accepted proposal is saved, and so is taking it back" with scenarios {
  with_machine(() => {
    process = start_sample()
    press(process, to_math_210 + "fs", "soonest possible")
    press(process, "\r", "Graduates in Spring 2030")
    expect becomes_true(1s, () => saved_terms().last() == "Fall 2028")
    press(process, "u", "Graduates in Spring 2031")
    expect becomes_true(1s, () => saved_terms().last() == "Fall 2029")
  })
}

test "a proposal whose first term ends while it's open is worked out again" with scenarios {
  with_machine(() => {
    process = start_on(date("2027-05-31"), ["Fall 2027: CS 101"])
    press(process, "s", "The first term is Spring 2027.")
    set_clock("2027-06-01T00:00")
    if each(true, false) { process.type_text("\r") } else { scenarios.wait(1m) }
    press(process, "", "The first term is Summer 2027.")
    scenarios.wait(1s)
    expect saved_terms() == ["Fall 2027"]
  })
}

test "--print --soonest prints the proposal, and leaves the file as it was" with scenarios {
  with_machine(() => {
    set_date(usual_date)
    failed = plan_file.write(sample_plan_with_math_failed())
    write_file("plan.json", failed)
    result = run_command("{files} --print --soonest --student Sam")
    expect result.exit_code == 0 and scenarios.read_file("plan.json") == failed
    expect result.stdout.starts_with("PROPOSAL, NOT SAVED\nThe first term is Spring 2028.\n")
    expect result.stdout.count("\nMove ") == 5 and result.stdout.contains("soonest possible")
    expect result.stdout.contains("Sam, BS Computer Science\nGraduates in Spring 2030")
  })
}

test "the example in README.md still holds on the last day of Spring 2027" with scenarios {
  with_machine(() => {
    set_date(each(usual_date, date("2027-05-31")))
    write_file("plan.json", maya_file)
    process = start()
    press(process, to_math_210 + "f", "MATH 210   retake      → Fall 2029    no room in Fall 2028")
    press(process, "\r", "When failed")
    expect quit(process) == 0
    expect run_command("{files} --print --soonest").stdout.starts_with("""
      PROPOSAL, NOT SAVED
      The first term is Spring 2028.
      Graduation moves from Spring 2031 to Spring 2030, 3 terms sooner.
      That's the soonest possible.
      Move MATH 210 from Fall 2029 to Fall 2028.
      """)
  })
}

test "--print --soonest gives the reason if no plan is possible" with scenarios {
  with_machine(() => {
    write_file("plan.json", plan_file.write(Plan { limits: Limits { spring: 0 } }))
    expect run_command("{files} --print --soonest") == CommandResult {
      exit_code: 1,
      stderr: "terms: no plan is possible. Core CS 301 can't be filled. "
        + "CS 301 has 4 credits and runs only in spring. The limit is 0 in spring.\n",
    }
  })
}

test "--print --soonest says how many credits can be earned, if that's too few" with scenarios {
  with_machine(() => {
    set_date(usual_date)
    write_file("degree.json", `{"name": "BA", "credits": 40, "requirements": []}`)
    limits = Limits { winter: 3, spring: 3, summer: 3, fall: 3 }
    write_file("plan.json", plan_file.write(Plan { limits }))
    expect run_command("{files} --print --soonest") == CommandResult {
      exit_code: 1,
      stderr: "terms: no plan is possible. The degree needs 40 credits, and only 27 can be earned. "
        + "CS 101 has 4 credits and runs only in spring, summer and fall. "
        + "The limit is 3 in spring, and 3 in summer, and 3 in fall.\n",
    }
  })
}

test "--soonest is refused without --print" with scenarios {
  with_machine(() => {
    result = run_command("{files} --soonest", has_terminal: true)
    expect result.exit_code == 2 and saved_plan() is none
    expect run_command("{files} --soonest").stderr.contains("--soonest needs --print")
  })
}
