// What the o key does, and how the other keys treat a term off.
import server/scenarios { CommandResult, becomes_true, run_command, write_file }
import ../fixtures { plan_of, position_of, sample_plan, term }
import ../plan { Plan }
import ./helpers/keys { down, escape, page_down, right, to_summer_2029, up }
import ./helpers/machine {
  files, press, quit, saved_plan, shown, start, start_sample, with_machine,
}
import ./helpers/session { open }

// The sample plan, with ART 105 moved on from Summer 2029.
fn with_art_in(later: Str, off: [Str] = []) -> Plan {
  var moved = sample_plan()
  moved.move(position_of("ART 105", moved), term(later))
  moved.terms_off = Set.of(off.map(name => term(name)))
  moved
}

test "o takes a term off, and its dialog lists the moves and offers s" {
  var screen = open(sample_plan())
  text = screen.press(to_summer_2029 + right + "o")
  expect screen.box_has("Summer 2029 taken off", "Graduation stays in Spring 2030.")
  expect text.contains("ART 105    Summer 2029 → Fall 2029") and text.count(" → ") == 1
  expect text.contains("s propose the soonest plan")
  expect screen.app.plan.value == with_art_in("Fall 2029", off: ["Summer 2029"])

  expect screen.press("s").contains("There's nothing to change.")
  expect screen.selection_after(escape) == "+" and screen.press("").contains("Summer 2029   off")
  expect screen.press("?").contains("o          take this term off, or open it again")
}

test "u takes a term off back, and o only opens the term, from the dialog or the table" {
  (key, row, after) = each(
    ("u", "Summer 2029   3/8   ART 105", sample_plan()),
    ("o", "Summer 2029   0/8", with_art_in("Fall 2029")),
  )

  var screen = open(sample_plan())
  _ = screen.press(to_summer_2029 + "o" + each("", "\r"))
  expect screen.press(key).contains(row) and screen.app.plan.value == after
  expect screen.app.dialog is none
}

test "a dependent follows its prerequisite out of a term off, and nothing is flagged" {
  var screen = open(plan_of(["Spring 2027: MATH 110, ENG 101", "Summer 2027: STAT 200, HIST 120"]))
  text = screen.press("o")
  expect text.contains("MATH 110   Spring 2027 → Summer 2027") and text.count(" → ") == 3
  expect text.contains("ENG 101    Spring 2027 → Fall 2027    no room in Summer 2027")
  expect text.contains("STAT 200   Summer 2027 → Fall 2027")

  table_text = screen.press("\r")
  expect table_text.contains("Summer 2027   6/8  →MATH 110  HIST 120")
  expect table_text.contains("Fall 2027     6/8  →ENG 101  →STAT 200")
  expect not table_text.contains("!")
}

test "a term that has ended can be taken off, and its delay isn't recorded" {
  var screen = open(plan_of(["Fall 2026: CS 101", "Spring 2027: CS 102"]))
  text = screen.press("o")
  expect text.contains("CS 101     Fall 2026   → Spring 2027")
  expect text.contains("CS 102     Spring 2027 → Fall 2027")
  expect text.contains("The plan's end moves from Spring 2027 to Fall 2027, 2 terms later.")

  printed = screen.app.printout()
  expect printed.contains("Fall 2026    Term off\n")
  expect not printed.contains("assumed") and not printed.contains("FAILED COURSES")
}

test "the dialog of a term off says how far graduation moves, and terms off count in that" {
  (off, arrival, delay) = each(
    (List<Str>(), "Fall 2030", "1 term"),
    (["Fall 2030", "Summer 2031"], "Fall 2031", "4 terms"),
  )

  var screen = open(Plan { ..sample_plan(), terms_off: Set.of(off.map(name => term(name))) })
  text = screen.press(to_summer_2029 + ">>o")
  expect text.contains("ART 105    Summer 2030 → {arrival}")
  expect text.contains("Graduation moves from Summer 2030 to {arrival}, {delay} later.")
}

test "the dialog of a term off scrolls, if the screen is too short for its moves" {
  var screen = open(sample_plan(), size: (80, 10))
  expect not screen.press(down + down + "o").contains("CS 490     Spring 2030 →")
  expect screen.press(page_down.repeat(3)).contains("CS 490     Spring 2030 →")
}

test "an empty term is taken off with no dialog, and no key puts a course there" {
  var screen = open(plan_of(["Spring 2027: ENG 101"]))
  expect screen.press(down + "o").contains("Summer 2027   off") and screen.app.dialog is none
  start = plan_of(["Spring 2027: ENG 101", "Summer 2027: off"])
  expect screen.press("ahist120\r").contains("which is a term off")
  _ = screen.press(escape)
  expect screen.app.plan.value == start

  _ = screen.press(up + ">")
  expect screen.app.plan.value == plan_of(["Fall 2027: ENG 101", "Summer 2027: off"])
  _ = screen.press("<")
  expect screen.app.plan.value == start
  expect screen.press("f").contains("ENG 101    retake      → Fall 2027")
}

test "a term with a completed or failed course isn't taken off, and the screen says why" {
  (keys, grade) = each(("c", "completed"), ("f\r", "failed"))
  var screen = open(sample_plan())
  _ = screen.press(keys)
  before = copy screen.app.plan.value
  expect screen.press("o")
    .contains("Spring 2027 can't be taken off, since CS 101 is marked {grade}.")
  expect screen.app.plan.value == before and screen.app.dialog is none
  _ = screen.press("u")
  expect screen.app.plan.value == sample_plan()
}

test "a term isn't taken off if its courses would run past the calendar" {
  start = plan_of(["Fall 9999: CS 101"])
  var screen = open(start)
  expect screen.press("o").contains("past the year 9999") and screen.app.plan.value == start
}

test "a term off says so in place of its credits, and is in view above the first course" {
  var screen = open(plan_of(["Spring 2027: off", "Summer 2027: ENG 101"]))
  text = screen.press(up + down)
  expect text.contains("Spring 2027   off") and text.contains("Spring 2028   0/8")
  expect screen.press(up).contains("Spring 2027 is a term off.")
}

test "a term off keeps its row, even in a season that has no classes" {
  var screen = open(plan_of(["Fall 2027: ENG 101", "Winter 2028: off"]))
  expect screen.press("").contains("Winter 2028   off")
}

test "a course isn't added to a term off, and the dialog says why" {
  start = plan_of(["Spring 2027: off"])
  var screen = open(start)
  _ = screen.press("ahist120\r")
  expect screen.box_has("Add a course", "HIST 120 can't be in Spring 2027, which is a term off.")
  expect screen.app.plan.value == start
}

test "a course that's moved passes over every term off in its way" {
  start = plan_of(["Spring 2027: CS 102", "Fall 2027: off", "Spring 2028: off"])
  var screen = open(start)
  expect screen.selection_after(">") == "!CS 102" and screen.app.cursor.term == term("Fall 2028")
  expect screen.selection_after("<") == "!CS 102" and screen.app.plan.value == start

  screen = open(plan_of(["Summer 9999: CS 101", "Fall 9999: off"]))
  expect screen.press(">").contains("The calendar ends here.")
}

test "a proposal leaves a term off empty, and it's still off afterward" {
  var screen = open(Plan {})
  expect screen.press(down + down + "os").contains("Graduation is then in Fall 2030.")
  text = screen.press("\r")
  expect text.contains("Graduates in Fall 2030") and text.contains("61 of 60 credits")
  expect text.contains("Fall 2027     off")
    and screen.app.plan.positions_in(term("Fall 2027")).is_empty()
}

test "a term off is saved, shown the next time and printed in its place" with scenarios {
  with_machine(() => {
    process = start_sample()
    press(process, to_summer_2029 + "o", "Graduation stays in Spring 2030.")
    press(process, "\r", "Summer 2029   off")
    expect quit(process) == 0 and shown(start()).contains("Summer 2029   off")

    lines = run_command("{files} --print").stdout.lines().map(line => Text(line))
    at = lines.find("Summer 2029  Term off") else panic("the term is listed")
    expect lines[at - 2].starts_with("Spring 2029")
      and lines[at + 1].starts_with("Fall 2029    ART 105")
  })
}

test "the saved plan follows when a term off is taken back" with scenarios {
  with_machine(() => {
    process = start_sample()
    press(process, to_summer_2029 + "o", "Summer 2029 taken off")
    expect becomes_true(1s, () => saved_plan()?.terms_off.size == 1)
    press(process, "u", "Summer 2029   3/8   ART 105")
    expect becomes_true(1s, () => saved_plan() == sample_plan())
  })
}

test "a file with a course in a term off is refused, and left alone" with scenarios {
  with_machine(() => {
    source = `{"limits": {}, "entries": [{"course": "CS 101", "term": "Fall 2027"}], "terms_off": ["Fall 2027"]}`
    write_file("plan.json", source)
    expect run_command(files) == CommandResult {
      exit_code: 1,
      stderr: "terms: plan.json: CS 101 can't be in Fall 2027, which is a term off\n",
    }

    expect scenarios.read_file("plan.json") == source
  })
}
