import random
import ./audit { Audit }
import ./calendar { Term }
import ./degree
import ./fixtures {
  date, degree_file, plan_of, plan_with_spare, position_of, random_date, sample_catalog,
  sample_degree, sample_plan, term,
}
import ./plan { Entry, Limits, Plan, Status }
import ./tests/helpers/keys {
  down, escape, left, page_down, right, to_math_210, to_summer_2029, up,
}
import ./tests/helpers/session { Screen, open, without_spaces }

test "the screen shows the terms, the requirements and the graduation" {
  var screen = open(plan_with_spare())
  text = screen.press("")
  expect text.contains("Graduates in Spring 2030") and text.contains("Requirements 14/14")
  expect text.contains("Spring 2027   7/8   CS 101    MATH 110")
  expect text.contains("Spring 2030*") and text.contains("65 of 60 credits")
  expect text.contains("Counts toward Core CS 101.")
  expect not text.contains("Writing intensive")
  expect screen.press(page_down).contains("Writing intensive")
}

test "each problem is marked in the table" {
  var screen =
    open(plan_of(["Fall 2027: CS 101 failed, ENG 101 passed, CS 301", "Spring 2028: ENG 101"]))
  text = screen.press(right + right)
  expect text.contains("Fall 2027    11/8! ✗CS 101   ✓ENG 101  !CS 301")
    and text.contains("=ENG 101")
  expect text.contains("Runs only in spring. Needs CS 201 first. Needs MATH 210 first.")
}

test "a waiver and a delay are shown in full on a screen of 80 columns" {
  var screen = open(plan_of(["Fall 2027: CS 370 waived"]))
  expect screen.box_has("CS 370", "Prerequisites waived.")

  screen = open(plan_of(["Spring 2027: PHIL 150"]))
  expect screen.box_has("PHIL 150", "from Spring 2027 to Spring 2028, 3 terms later.")
}

test "a requirement's long name doesn't hide the course that it lacks" {
  source = degree_file.replace("Core", "Computer Science Core")
  var screen = open(Plan {}, goal: degree.read(source, sample_catalog()))
  expect screen.box_has("Requirements", "0/1 Computer Science Core CS 101")
}

test "a requirement says which course fills it, even if its name ends with that code" {
  source = degree_file.replace("Systems", "CS 340 or CS 330")
  var screen = open(plan_with_spare(), goal: degree.read(source, sample_catalog()))
  expect screen.box_has("Requirements", "1/1 CS 340 or CS 330  CS 330")
}

// Opens part of the sample plan on a tall screen of any width, with wordy names in its degree.
fn random_screen(edit rng: random.Rng) -> Screen {
  var start = plan_with_spare(), goal = sample_degree()
  start.entries.retain(_ => rng.below(4) > 0)
  for edit entry in start.entries { entry.is_waived = rng.below(3) == 0 }
  for edit requirement in goal.requirements {
    requirement.name = "wordy ".repeat(rng.below(8)) + requirement.name
    if rng.below(3) == 0 {
      requirement.name += " of {requirement.options.keys().join(", ")}"
    }
  }

  open(start, size: (72 + rng.below(60), 120), goal)
}

test "if the screen is tall enough, nothing that the checks find is cut off" (seed: u64) {
  var rng = random.new(seed)
  var screen = random_screen(edit rng)
  _ = screen.press(down.repeat(rng.below(10)))
  app = copy screen.app
  for each in app.audit.progress {
    is_choice = each.requirement.options.size > 1
    codes = if is_choice { each.courses.map(entry => entry.course.code).join(", ") } else { "" }
    expect screen.box_has("Requirements", each.requirement.name + codes)
  }

  if app.selected_position() is some(position) {
    entry = app.if_failed(position).entries[position]
    delay = entry.setback else panic("a failure has a setback")
    for text in [
      findings.course_summary(entry.course),
      findings.standing(app.plan.entries[position], app.audit).text,
      findings.workload(entry.term, app.plan).text,
      delay.describe(app.courses.seasons),
    ] {
      expect screen.box_has(entry.course.code, text)
    }
  }

  course = app.courses.courses[rng.below(app.courses.courses.size)]
  if not app.plan.has(course.code, app.cursor.term) {
    _ = screen.press("a{course.code}")
    added = Entry { course, term: app.cursor.term }
    after = Audit.new(app.plan.entries + [added], app.goal.value)
    for finding in [findings.standing(added, after)] + findings.reassignments(app.audit, after) {
      expect screen.box_has("Add a course", finding.text)
    }
  }

  screen.app.notice = "Not printed: {"folder/".repeat(rng.below(30))}: the disk is full"
  expect without_spaces(screen.press("").replace("\n", "")).contains("thediskisfull")
}

test "the arrows move among the courses, and skip a season that has no classes" {
  var screen = open(plan_with_spare())
  expect screen.selection_after(left) == "CS 101"
  expect screen.selection_after(right + down + down + down) == "ENG 210"
  expect screen.selection_after(right + right) == "+"
  expect screen.selection_after(up.repeat(4)) == "+" and screen.app.cursor.term == term("Fall 2026")
}

test "an empty plan begins at the next term that has classes" {
  expect open(Plan {}).app.cursor.term == term("Spring 2027")
}

test "the table scrolls both ways to keep the cursor in view" {
  var screen = open(plan_with_spare(), size: (62, 14))
  expect screen.selection_after(down.repeat(9)) == "CS 490"

  screen = open(plan_of(["Fall 2027: CS 101, ENG 101, ART 105, HIST 120, MATH 110"]))
  expect screen.selection_after(right.repeat(4)) == "MATH 110"
}

test "a screen of any size can be drawn" (columns: u8, rows: u8) {
  var screen = open(plan_with_spare(), size: (Int(columns), Int(rows)))
  _ = screen.press(right + down)
}

test "a course is checked while it's typed, and added by Enter" {
  var screen = open(plan_of(["Spring 2027: CS 101, MATH 110"]))
  text = screen.press("acs102")
  expect text.contains("Needs CS 101 first.") and text.contains("11 credits, over the limit of 8.")

  _ = screen.press(escape)
  expect screen.press(down + down + "acs102").contains("Counts toward Core CS 102.")
  expect screen.selection_after("\r") == "CS 102"
  expect screen.app.plan.value == plan_of(["Spring 2027: CS 101, MATH 110", "Fall 2027: CS 102"])
}

test "the dialog says which course would be reassigned" {
  var screen = open(plan_of(["Spring 2027: PHIL 150, MATH 110"]))
  expect screen.press(down + down + "acalc").contains("PHIL 150 then counts toward Humanities.")
}

test "the arrows choose among the matches, and typing goes back to the best" {
  var screen = open(Plan {})
  _ = screen.press("amath" + down + "\r" + "ac" + down + down + "s 10\r")
  expect screen.app.plan.value == plan_of(["Spring 2027: MATH 120, CS 101"])
}

test "a course that's unknown, or already in the term, isn't added" {
  start = plan_of(["Spring 2027: CS 101"])
  (typed, reason) = each(("cs999", "No course in the catalog"), ("cs101", "CS 101 is already in"))
  var screen = open(start)
  expect screen.press("a{typed}\r").contains(reason) and screen.app.plan.value == start
}

test "c marks a course completed, and w waives its prerequisites" {
  var screen = open(plan_of(["Spring 2027: CS 102"]))
  expect screen.selection_after("c") == "✓CS 102"
  expect screen.selection_after("c") == "!CS 102"
  expect screen.selection_after("w") == "CS 102" and screen.press("").contains("waived")
  expect screen.press(right + "c").contains("Move to a course first.")
}

test "a course is moved only to a term that offers it, and the cursor follows" {
  var screen =
    open(plan_of(["Spring 2027: PHIL 150", "Spring 2028: CS 101", "Spring 2029: PHIL 150"]))
  expect screen.selection_after(">") == "PHIL 150" and screen.app.cursor.term == term("Spring 2028")
  expect screen.press(">").contains("PHIL 150 is already in Spring 2029.")
  expect screen.selection_after("<<") == "?PHIL 150"
    and screen.app.cursor.term == term("Spring 2026")
}

test "+ and - change the limit for one season" {
  var screen = open(Plan {})
  text = screen.press("+" + down + "-".repeat(9))
  expect text.contains("Spring 2028   0/9") and text.contains("Summer 2028   0/0")
  expect text.contains("Fall 2028     0/8") and text.contains("The limit can't go any further.")
  expect screen.press(down + "-").contains("Fall 2028     0/7")
}

test "? lists the keys" {
  var screen = open(Plan {})
  expect screen.press("?").contains("waive its prerequisites")
  expect not screen.press(escape).contains("waive its prerequisites")
}

test "undo takes back each change in turn" {
  start = plan_of(["Spring 2027: CS 101", "Fall 2027: CS 102"])
  var screen = open(start)
  expect screen.press("d").contains("!CS 102")
  _ = screen.press(down + "aeng101\r")
  expect screen.selection_after("uu") == "CS 101" and screen.app.plan.value == start
  expect screen.press("u").contains("There's nothing to undo.")
  expect not screen.press(down).contains("There's nothing to undo.")
}

test "whatever keys are pressed, the cursor is in the table and undo leads back" (
  choices: List<u8>,
) {
  var start = plan_of(["Spring 2027: CS 101, MATH 110", "Fall 2027: CS 102, MATH 210"])
  start.student = "Maya"
  if each(false, true) { start.terms_off.add(term("Summer 2027")) }
  var screen = open(start)
  _ = screen.draw()
  keys = choices.first_items(40)
  for choice in keys {
    events = screen.session.active_events()
    (event, terms_off) = (events[choice % events.size], copy screen.app.plan.terms_off)
    screen.session.send_event(event)
    _ = screen.draw()
    expect screen.app.plan.student == "Maya"
    expect screen.app.plan.terms_off == terms_off or event is :key(:char('o' | 'u'), _)
    expect screen.app.cursor.column <= screen.app.plan.positions_in(screen.app.cursor.term).size
    expect screen.app.plan.entries.all(entry => not screen.app.plan.terms_off.has(entry.term))
  }

  for _ in keys { screen.app.undo() }
  expect screen.app.plan.value == start
}

test "s is in the help and on the status line, and a failure's dialog offers it" {
  var screen = open(sample_plan())
  expect screen.press("").contains("s plan") and screen.press("").contains("q quit")
  expect screen.press("?").contains("propose the plan that graduates soonest")
  _ = screen.press(escape)
  expect screen.press("f").contains("s propose the soonest plan")
  expect screen.press("s").contains("The first term is Summer 2027.")
}

fn after_failing_math() -> Screen {
  var screen = open(sample_plan())
  _ = screen.press(to_math_210 + "f\r")
  screen
}

test "Enter accepts a proposal, and one u takes it all back" {
  var screen = after_failing_math()
  failed = copy screen.app.plan.value
  text = screen.press("s")
  expect text.contains("from Spring 2031 to Spring 2030") and text.count("Move ") == 5

  accepted = screen.press("\r")
  expect accepted.contains("Graduates in Spring 2030") and accepted.contains("3 terms later")
  math = position_of("MATH 210", failed)
  expect screen.app.plan.entries[math] == failed.entries[math] and screen.app.dialog is none
  expect screen.press("u").contains("Graduates in Spring 2031") and screen.app.plan.value == failed
}

test "Escape leaves the plan untouched, and so does a proposal that changes nothing" {
  (start, key) = each((Plan {}, escape), (sample_plan(), "\r"))
  var screen = open(start)
  _ = screen.press("s")
  _ = screen.press(key)
  expect screen.app.plan.value == start and screen.press("u").contains("There's nothing to undo.")
}

test "> and < move the first term, but not back past a failure" {
  var screen = after_failing_math()
  text = screen.press("s>>>")
  expect text.contains("The first term is Spring 2029.") and text.contains("stays in Spring 2031")
  expect text.contains("There's nothing to change.") and text.contains("soonest possible")
  expect screen.press("<").contains("The first term is Fall 2028.")
  expect screen.press("<<<<").contains("The first term is Spring 2028.")
}

test "with no possible plan, the dialog gives the reason and Enter does nothing" {
  start = Plan { limits: Limits { spring: 0 } }
  var screen = open(start)
  expect screen.press("s\r").contains("No plan is possible. Core CS 301 can't be filled.")
  expect screen.app.plan.value == start and screen.box_has("Soonest", "The limit is 0 in spring.")
}

test "a long proposal scrolls, and none of it is cut off at 80 by 24" {
  source = degree_file.replace("Core", "The Core of the Bachelor of Science in Computer Science")
  var screen = open(Plan {}, goal: degree.read(source, sample_catalog()))
  _ = screen.press("s")
  some(:soonest(offer)) = copy screen.app.dialog else panic("the dialog is open")
  var unseen = offer.lines.map(line => line.text)
  expect unseen.size == 20 and not screen.box_has("Soonest", unseen[19])
  for _ in 0..30 {
    unseen.retain(line => not screen.box_has("Soonest", line))
    expect screen.press(down).contains("Esc cancel")
  }

  expect unseen.is_empty() and screen.press(">").contains("The first term is Summer 2027.")
}

test "the cursor stays in the table when its courses move away" {
  var screen = open(plan_of(["Fall 2035: CS 101, CS 102"]))
  expect screen.selection_after(right + right + "s\r") == "+" and screen.app.cursor.column == 0
}

test "s says so if the calendar has no term left" {
  var screen = open(plan_of(["Fall 9999: CS 101 failed"]))
  expect screen.press("s").contains("No term is left") and screen.app.dialog is none
}

test "a term off says so in place of its credits, and is in view above the first course" {
  var screen = open(plan_of(["Spring 2027: off", "Summer 2027: ENG 101"]))
  text = screen.press(up + down)
  expect text.contains("Spring 2027   off") and text.contains("Spring 2028   0/8")
  expect screen.press(up).contains("Spring 2027 is a term off.")
}

test "a term off keeps its row, even in a season that has no classes" {
  var screen = open(plan_of(["Fall 2027: ENG 101", "Winter 2028: off"]))
  expect screen.press("").contains("Winter 2028   off")
}

test "a course isn't added to a term off, and the dialog says why" {
  start = plan_of(["Spring 2027: off"])
  var screen = open(start)
  _ = screen.press("ahist120\r")
  expect screen.box_has("Add a course", "HIST 120 can't be in Spring 2027, which is a term off.")
  expect screen.app.plan.value == start
}

test "a course that's moved passes over every term off in its way" {
  start = plan_of(["Spring 2027: CS 102", "Fall 2027: off", "Spring 2028: off"])
  var screen = open(start)
  expect screen.selection_after(">") == "!CS 102" and screen.app.cursor.term == term("Fall 2028")
  expect screen.selection_after("<") == "!CS 102" and screen.app.plan.value == start

  screen = open(plan_of(["Summer 9999: CS 101", "Fall 9999: off"]))
  expect screen.press(">").contains("The calendar ends here.")
}

// The sample plan, with ART 105 moved on from Summer 2029.
fn with_art_in(later: Str, off: [Str] = []) -> Plan {
  var moved = sample_plan()
  moved.move(position_of("ART 105", moved), term(later))
  moved.terms_off = Set.of(off.map(name => term(name)))
  moved
}

test "o takes a term off, and its dialog lists the moves and offers s" {
  var screen = open(sample_plan())
  text = screen.press(to_summer_2029 + right + "o")
  expect screen.box_has("Summer 2029 taken off", "Graduation stays in Spring 2030.")
  expect text.contains("ART 105    Summer 2029 → Fall 2029") and text.count(" → ") == 1
  expect text.contains("s propose the soonest plan")
  expect screen.app.plan.value == with_art_in("Fall 2029", off: ["Summer 2029"])

  expect screen.press("s").contains("There's nothing to change.")
  expect screen.selection_after(escape) == "+" and screen.press("").contains("Summer 2029   off")
  expect screen.press("?").contains("o          take this term off, or open it again")
}

test "u takes a term off back, and o only opens the term, from the dialog or the table" {
  (key, row, after) = each(
    ("u", "Summer 2029   3/8   ART 105", sample_plan()),
    ("o", "Summer 2029   0/8", with_art_in("Fall 2029")),
  )

  var screen = open(sample_plan())
  _ = screen.press(to_summer_2029 + "o" + each("", "\r"))
  expect screen.press(key).contains(row) and screen.app.plan.value == after
  expect screen.app.dialog is none
}

test "a dependent follows its prerequisite out of a term off, and nothing is flagged" {
  var screen = open(plan_of(["Spring 2027: MATH 110, ENG 101", "Summer 2027: STAT 200, HIST 120"]))
  text = screen.press("o")
  expect text.contains("MATH 110   Spring 2027 → Summer 2027") and text.count(" → ") == 3
  expect text.contains("ENG 101    Spring 2027 → Fall 2027    no room in Summer 2027")
  expect text.contains("STAT 200   Summer 2027 → Fall 2027")

  table_text = screen.press("\r")
  expect table_text.contains("Summer 2027   6/8  →MATH 110  HIST 120")
  expect table_text.contains("Fall 2027     6/8  →ENG 101  →STAT 200")
  expect not table_text.contains("!")
}

test "the dialog of a term off says how far graduation moves, and terms off count in that" {
  (off, arrival, delay) = each(
    (List<Str>(), "Fall 2030", "1 term"),
    (["Fall 2030", "Summer 2031"], "Fall 2031", "4 terms"),
  )

  var screen = open(Plan { ..sample_plan(), terms_off: Set.of(off.map(name => term(name))) })
  text = screen.press(to_summer_2029 + ">>o")
  expect text.contains("ART 105    Summer 2030 → {arrival}")
  expect text.contains("Graduation moves from Summer 2030 to {arrival}, {delay} later.")
}

test "an empty term is taken off with no dialog, and no key puts a course there" {
  var screen = open(plan_of(["Spring 2027: ENG 101"]))
  expect screen.press(down + "o").contains("Summer 2027   off") and screen.app.dialog is none
  start = plan_of(["Spring 2027: ENG 101", "Summer 2027: off"])
  expect screen.press("ahist120\r").contains("which is a term off")
  _ = screen.press(escape)
  expect screen.app.plan.value == start

  _ = screen.press(up + ">")
  expect screen.app.plan.value == plan_of(["Fall 2027: ENG 101", "Summer 2027: off"])
  _ = screen.press("<")
  expect screen.app.plan.value == start
  expect screen.press("f").contains("ENG 101    retake      → Fall 2027")
}

test "a term with a completed or failed course isn't taken off, and the screen says why" {
  (keys, grade) = each(("c", "completed"), ("f\r", "failed"))
  var screen = open(sample_plan())
  _ = screen.press(keys)
  before = copy screen.app.plan.value
  expect screen.press("o")
    .contains("Spring 2027 can't be taken off, since CS 101 is marked {grade}.")
  expect screen.app.plan.value == before and screen.app.dialog is none
  _ = screen.press("u")
  expect screen.app.plan.value == sample_plan()
}

test "a term isn't taken off if its courses would run past the calendar" {
  start = plan_of(["Fall 9999: CS 101"])
  var screen = open(start)
  expect screen.press("o").contains("past the year 9999") and screen.app.plan.value == start
}

test "a proposal leaves a term off empty, and it's still off afterward" {
  var screen = open(Plan {})
  expect screen.press(down + down + "os").contains("Graduation is then in Fall 2030.")
  text = screen.press("\r")
  expect text.contains("Graduates in Fall 2030") and text.contains("61 of 60 credits")
  expect text.contains("Fall 2027     off")
    and screen.app.plan.positions_in(term("Fall 2027")).is_empty()
}

test "the dialog of a term off scrolls, if the screen is too short for its moves" {
  var screen = open(sample_plan(), size: (80, 10))
  expect not screen.press(down + down + "o").contains("CS 490     Spring 2030 →")
  expect screen.press(page_down.repeat(3)).contains("CS 490     Spring 2030 →")
}

test "courses that are still planned in ended terms count, but are shown as assumed passed" {
  var start = sample_plan()
  for edit entry in start.entries { entry.term.number -= 4 * 10 }
  var screen = open(start)
  text = screen.press("")
  expect text.contains("Graduates in Spring 2020") and screen.box_has("CS 101", "assumed passed")
  expect start.entries.all(entry => text.contains("?{entry.course.code}"))
  expect screen.app.printout().count("  assumed passed\n") == 17
  expect screen.app.printout().lines()[1..3] == [
    "Graduates in Spring 2020, with 61 of 60 credits completed or planned.",
    "17 courses are assumed passed, though still planned in an ended term.",
  ]

  expect screen.selection_after("c") == "✓CS 101" and not screen.box_has("CS 101", "assumed")
  expect screen.app.printout().count("  assumed passed\n") == 16
  expect screen.app.printout().contains("\n16 courses are assumed passed")
  expect screen.press("?").contains("? assumed passed") and screen.box_has("Keys", "close")
}

test "nothing in the sample plan is assumed passed" {
  var screen = open(sample_plan())
  expect not screen.press("").contains("assumed") and not screen.app.printout().contains("assumed")
}

test "a failure's dialog says if there's no retake because another attempt is assumed passed" {
  start = plan_of([
    "Spring 2026: CS 101",
    "Summer 2026: CS 101",
    "Fall 2026: MATH 210, ENG 101 passed",
    "Spring 2027: CS 102",
  ])

  var screen = open(start)
  text = screen.press("")
  expect text.contains("Spring 2026   4/8  ?CS 101") and text.contains("Summer 2026   4/8  =CS 101")
  expect text.contains("!MATH 210 ✓ENG 101") and text.contains("Spring 2027   4/8   CS 102")

  expect screen.press("f").contains("Nothing has to move.")
  expect screen.box_has("CS 101 failed", "CS 101 in Summer 2026 is assumed passed")
  expect screen.press("\r").contains("Summer 2026   4/8  ?CS 101")
  expect screen.app.plan.entries.map(entry => entry.term) == start.entries.map(entry => entry.term)
}

// Whether the plan has credit for this entry, though its term is over and it has no grade.
fn is_taken_on_trust(entry: Entry, app: App) -> Bool {
  app.audit.transcript.earned.values().has(entry)
    and entry.status is :planned
    and entry.term.has_ended(app.today)
}

test "on any date, just the credit that's taken on trust is shown as assumed passed" (seed: u64) {
  var rng = random.new(seed)
  var start = plan_with_spare()
  start.entries.retain(_ => rng.below(6) > 0)
  for entry in copy start.entries {
    again = Entry { ..entry, term: Term { number: entry.term.number + 4 } }
    if rng.below(3) == 0 { start.add(again) }
  }

  for edit entry in start.entries {
    entry.status = [Status.passed, :failed, :planned, :planned, :planned][rng.below(5)]
    entry.is_waived = rng.below(3) == 0
  }

  var screen = open(start, size: (120, 60))
  screen.app.today = random_date(edit rng)
  trusted = start.entries.filter(entry => is_taken_on_trust(entry, screen.app))
  printed = screen.app.printout().lines().map(line => Text(line))
  expect printed[2].starts_with("{trusted.size} course") == not trusted.is_empty()

  rows = printed[(printed.find("COURSES") else panic("there are courses")) + 1..]
  for at, entry in start.entries.sorted_by(each => each.term.number) {
    expect rows[at].contains("assumed passed") == trusted.has(entry)
    if trusted.has(entry) {
      expect rows[at].contains("prerequisites waived") == entry.is_waived
    }
  }

  for _ in 0..20 { screen.app.select_term(:earlier) }
  expect screen.press("").replace("? help", "").count("?") == trusted.size

  position = rng.below(start.entries.size)
  entry = start.entries[position]
  while screen.app.cursor.term < entry.term { screen.app.select_term(:later) }
  while screen.app.selected_position() != position { screen.app.select_right() }
  expect screen.selection_after("").starts_with("?") == trusted.has(entry)
  expect screen.box_has(entry.course.code, "assumed passed") == trusted.has(entry)

  if entry.status is :failed { return }
  _ = screen.press("f")
  others = screen.app.plan.entries.filter(other => other.course == entry.course)
  expect screen.box_has("{entry.course.code} failed", "is assumed passed")
    == others.any(other => is_taken_on_trust(other, screen.app))
}

test "a retake isn't denied by its dialog, if its term ends while that's open" {
  var screen = open(plan_of(["Spring 2026: CS 101"]))
  expect screen.press("f").contains("retake      → Spring 2027")
  screen.app.today = date("2027-06-01")
  expect not screen.press("").contains("no retake")
}
