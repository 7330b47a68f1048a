// What today's date changes, and what it leaves alone.
import server/scenarios { CommandResult, run_command, write_file }
import ../fixtures { date, plan_of, usual_date }
import ../plan_file
import ./helpers/keys { up }
import ./helpers/machine {
  files, press, quit, saved_terms, set_clock, set_date, shown, start, start_on, with_machine,
}

test "an old failure is retaken in a term that hasn't ended" with scenarios {
  with_machine(() => {
    delay = "The plan's end moves from Spring 2027 to Fall 2027, 2 terms later."
    process = start_on(usual_date, ["Spring 2026: CS 101", "Spring 2027: CS 102"])
    expect shown(process).contains("If failed: {delay}")
    press(process, "f", "CS 101 failed in Spring 2026")
    expect shown(process).contains(delay)
    press(process, "\r", "When failed")
    expect quit(process) == 0 and saved_terms() == ["Spring 2026", "Fall 2027", "Spring 2027"]
    expect run_command("{files} --print").stdout.contains(delay)
  })
}

test "a term takes a retake until its last month is over" with scenarios {
  with_machine(() => {
    (day, retake) = each(("2026-08-31", "Summer 2026"), ("2026-09-01", "Fall 2026"))
    process = start_on(date(day), ["Spring 2026: CS 101", "Spring 2027: CS 102"])
    press(process, "f\r", "When failed")
    expect quit(process) == 0 and saved_terms() == ["Spring 2026", "Spring 2027", retake]
  })
}

test "a dependent leaves a term that has ended, and an unrelated course stays" with scenarios {
  with_machine(() => {
    process = start_on(usual_date, ["Spring 2026: CS 101", "Fall 2026: CS 102, ENG 101"])
    press(process, "f\r", "When failed")
    expect shown(process).contains("11 of 60 credits") and quit(process) == 0
    expect saved_terms() == ["Spring 2026", "Fall 2027", "Fall 2026", "Spring 2027"]
  })
}

test "a course that runs only in fall waits for the next fall that hasn't ended" with scenarios {
  with_machine(() => {
    process = start_on(usual_date, ["Spring 2025: MATH 110 passed", "Fall 2025: MATH 210"])
    press(process, "f", "MATH 210   retake      → Fall 2027")
    expect not shown(process).contains("no room")
  })
}

test "a completed course closes a term that hasn't ended" with scenarios {
  with_machine(() => {
    process = start_on(usual_date, ["Spring 2026: CS 101", "Spring 2027: ENG 101 passed"])
    press(process, "f", "CS 101     retake      → Summer 2027")
  })
}

test "winter takes a retake until January is over" with scenarios {
  with_machine(() => {
    course = `{"code": "W 1", "title": "W", "credits": 4, "offered": ["winter", "spring"]}`
    write_file("catalog.json", "\{\"courses\": [{course}]}")
    write_file(
      "degree.json",
      `{"name": "BA", "credits": 4, "requirements": [{"name": "Core", "courses": ["W 1"]}]}`,
    )
    write_file("plan.json", `{"limits": {}, "entries": [{"course": "W 1", "term": "Spring 2026"}]}`)

    (day, retake) = each(("2027-01-31", "Winter 2027"), ("2027-02-01", "Spring 2027"))
    set_date(date(day))
    press(start(), "f", "retake      → {retake}")
  })
}

test "years later, opening or printing a plan moves nothing and keeps its delay" with scenarios {
  with_machine(() => {
    first = start_on(date("2026-06-01"), ["Spring 2026: CS 101", "Spring 2027: CS 102"])
    press(first, "f\r", "When failed: The plan's end stays in Spring 2027.")
    expect quit(first) == 0
    (saved, printed) = (scenarios.read_file("plan.json"), run_command("{files} --print"))

    set_date(date("2031-10-01"))
    later = start()
    press(later, up, "When failed: The plan's end stays in Spring 2027.")
    expect quit(later) == 0
    now = run_command("{files} --print")
    warning = "2 courses are assumed passed, though still planned in an ended term.\n"
    expect now.stdout.contains(warning) and now.stdout.count("  assumed passed\n") == 2
    unwarned = now.stdout.replace(warning, "").replace("  assumed passed", "")
    expect (CommandResult { ..now, stdout: unwarned }) == printed
    expect scenarios.read_file("plan.json") == saved
  })
}

test "a course can be added or moved into a past term by hand, and it counts" with scenarios {
  with_machine(() => {
    process = start_on(usual_date, ["Spring 2027: CS 101"])
    press(process, "<aeng101\r", "7 of 60 credits")
    expect quit(process) == 0 and saved_terms() == ["Fall 2026", "Fall 2026"]
  })
}

test "a term that ends while the table is open takes no retake" with scenarios {
  with_machine(() => {
    process = start_on(date("2026-08-31"), ["Spring 2026: CS 101"])
    set_clock("2026-09-01T00:00")
    press(process, "f", "retake      → Fall 2026")
  })
}

test "the cost of failing follows the date, without a key being pressed" with scenarios {
  with_machine(() => {
    process = start_on(date("2026-08-31"), ["Spring 2026: CS 101"])
    expect shown(process).contains("from Spring 2026 to Summer 2026")
    set_clock("2026-09-01T00:00")
    scenarios.wait(1m)
    press(process, "", "from Spring 2026 to Fall 2026")
  })
}

test "today's date is the adviser's, and not the one in UTC" with scenarios {
  (setting, utc, retake) = each(
    ("TZ=PST8", "2026-09-01T07:59", "Summer 2026"),
    ("TZ=JST-9", "2026-08-31T15:00", "Fall 2026"),
  )

  with_machine([setting], () => {
    write_file("plan.json", plan_file.write(plan_of(["Spring 2026: CS 101"])))
    set_clock(utc)
    press(start(), "f", "retake      → {retake}")
  })
}

test "with an unknown time zone, it says that it goes by UTC" with scenarios {
  with_machine(["TZ=Nowhere/Else"], () => {
    process = start_on(date("2026-09-01"), ["Spring 2026: CS 101"])
    expect shown(process).contains("today's date is the one in UTC")
    press(process, "f", "retake      → Fall 2026")
  })
}
