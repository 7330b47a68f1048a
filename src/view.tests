import random
import ./audit { Audit }
import ./degree
import ./fixtures { degree_file, plan_of, plan_with_spare, sample_catalog, sample_degree, term }
import ./plan { Entry, Plan }
import ./tests/helpers/keys { down, escape, left, page_down, right, up }
import ./tests/helpers/session { Screen, open, without_spaces }

test "the screen shows the terms, the requirements and the graduation" {
  var screen = open(plan_with_spare())
  text = screen.press("")
  expect text.contains("Graduates in Spring 2030") and text.contains("Requirements 14/14")
  expect text.contains("Spring 2027   7/8   CS 101    MATH 110")
  expect text.contains("Spring 2030*") and text.contains("65 of 60 credits")
  expect text.contains("Counts toward Core CS 101.")
  expect not text.contains("Writing intensive")
  expect screen.press(page_down).contains("Writing intensive")
}

test "each problem is marked in the table" {
  var screen =
    open(plan_of(["Fall 2027: CS 101 failed, ENG 101 passed, CS 301", "Spring 2028: ENG 101"]))
  text = screen.press(right + right)
  expect text.contains("Fall 2027    11/8! ✗CS 101   ✓ENG 101  !CS 301")
    and text.contains("=ENG 101")
  expect text.contains("Runs only in spring. Needs CS 201 first. Needs MATH 210 first.")
}

test "a waiver and a delay are shown in full on a screen of 80 columns" {
  var screen = open(plan_of(["Fall 2027: CS 370 waived"]))
  expect screen.box_has("CS 370", "Prerequisites waived.")

  screen = open(plan_of(["Spring 2027: PHIL 150"]))
  expect screen.box_has("PHIL 150", "from Spring 2027 to Spring 2028, 3 terms later.")
}

test "a requirement's long name doesn't hide the course that it lacks" {
  source = degree_file.replace("Core", "Computer Science Core")
  var screen = open(Plan {}, goal: degree.read(source, sample_catalog()))
  expect screen.box_has("Requirements", "0/1 Computer Science Core CS 101")
}

test "a requirement says which course fills it, even if its name ends with that code" {
  source = degree_file.replace("Systems", "CS 340 or CS 330")
  var screen = open(plan_with_spare(), goal: degree.read(source, sample_catalog()))
  expect screen.box_has("Requirements", "1/1 CS 340 or CS 330  CS 330")
}

// Opens part of the sample plan on a tall screen of any width, with wordy names in its degree.
fn random_screen(edit rng: random.Rng) -> Screen {
  var start = plan_with_spare(), goal = sample_degree()
  start.entries.retain(_ => rng.below(4) > 0)
  for edit entry in start.entries { entry.is_waived = rng.below(3) == 0 }
  for edit requirement in goal.requirements {
    requirement.name = "wordy ".repeat(rng.below(8)) + requirement.name
    if rng.below(3) == 0 {
      requirement.name += " of {requirement.options.keys().join(", ")}"
    }
  }

  open(start, size: (72 + rng.below(60), 120), goal)
}

test "if the screen is tall enough, nothing that the checks find is cut off" (seed: u64) {
  var rng = random.new(seed)
  var screen = random_screen(edit rng)
  _ = screen.press(down.repeat(rng.below(10)))
  app = copy screen.app
  for each in app.audit.progress {
    is_choice = each.requirement.options.size > 1
    codes = if is_choice { each.courses.map(entry => entry.course.code).join(", ") } else { "" }
    expect screen.box_has("Requirements", each.requirement.name + codes)
  }

  if app.selected_position() is some(position) {
    entry = app.if_failed(position).entries[position]
    delay = entry.setback else panic("a failure has a setback")
    for text in [
      findings.course_summary(entry.course),
      findings.standing(app.plan.entries[position], app.audit).text,
      findings.workload(entry.term, app.plan).text,
      delay.describe(app.courses.seasons),
    ] {
      expect screen.box_has(entry.course.code, text)
    }
  }

  course = app.courses.courses[rng.below(app.courses.courses.size)]
  if not app.plan.has(course.code, app.cursor.term) {
    _ = screen.press("a{course.code}")
    added = Entry { course, term: app.cursor.term }
    after = Audit.new(app.plan.entries + [added], app.goal.value)
    for finding in [findings.standing(added, after)] + findings.reassignments(app.audit, after) {
      expect screen.box_has("Add a course", finding.text)
    }
  }

  screen.app.notice = "Not printed: {"folder/".repeat(rng.below(30))}: the disk is full"
  expect without_spaces(screen.press("").replace("\n", "")).contains("thediskisfull")
}

test "the arrows move among the courses, and skip a season that has no classes" {
  var screen = open(plan_with_spare())
  expect screen.selection_after(left) == "CS 101"
  expect screen.selection_after(right + down + down + down) == "ENG 210"
  expect screen.selection_after(right + right) == "+"
  expect screen.selection_after(up.repeat(4)) == "+" and screen.app.cursor.term == term("Fall 2026")
}

test "an empty plan begins at the next term that has classes" {
  expect open(Plan {}).app.cursor.term == term("Spring 2027")
}

test "the table scrolls both ways to keep the cursor in view" {
  var screen = open(plan_with_spare(), size: (62, 14))
  expect screen.selection_after(down.repeat(9)) == "CS 490"

  screen = open(plan_of(["Fall 2027: CS 101, ENG 101, ART 105, HIST 120, MATH 110"]))
  expect screen.selection_after(right.repeat(4)) == "MATH 110"
}

test "a screen of any size can be drawn" (columns: u8, rows: u8) {
  var screen = open(plan_with_spare(), size: (Int(columns), Int(rows)))
  _ = screen.press(right + down)
}

test "a course is checked while it's typed, and added by Enter" {
  var screen = open(plan_of(["Spring 2027: CS 101, MATH 110"]))
  text = screen.press("acs102")
  expect text.contains("Needs CS 101 first.") and text.contains("11 credits, over the limit of 8.")

  _ = screen.press(escape)
  expect screen.press(down + down + "acs102").contains("Counts toward Core CS 102.")
  expect screen.selection_after("\r") == "CS 102"
  expect screen.app.plan.value == plan_of(["Spring 2027: CS 101, MATH 110", "Fall 2027: CS 102"])
}

test "the dialog says which course would be reassigned" {
  var screen = open(plan_of(["Spring 2027: PHIL 150, MATH 110"]))
  expect screen.press(down + down + "acalc").contains("PHIL 150 then counts toward Humanities.")
}

test "the arrows choose among the matches, and typing goes back to the best" {
  var screen = open(Plan {})
  _ = screen.press("amath" + down + "\r" + "ac" + down + down + "s 10\r")
  expect screen.app.plan.value == plan_of(["Spring 2027: MATH 120, CS 101"])
}

test "a course that's unknown, or already in the term, isn't added" {
  start = plan_of(["Spring 2027: CS 101"])
  (typed, reason) = each(("cs999", "No course in the catalog"), ("cs101", "CS 101 is already in"))
  var screen = open(start)
  expect screen.press("a{typed}\r").contains(reason) and screen.app.plan.value == start
}

test "c marks a course completed, and w waives its prerequisites" {
  var screen = open(plan_of(["Spring 2027: CS 102"]))
  expect screen.selection_after("c") == "✓CS 102"
  expect screen.selection_after("c") == "!CS 102"
  expect screen.selection_after("w") == "CS 102" and screen.press("").contains("waived")
  expect screen.press(right + "c").contains("Move to a course first.")
}

test "a course is moved only to a term that offers it, and the cursor follows" {
  var screen =
    open(plan_of(["Spring 2027: PHIL 150", "Spring 2028: CS 101", "Spring 2029: PHIL 150"]))
  expect screen.selection_after(">") == "PHIL 150" and screen.app.cursor.term == term("Spring 2028")
  expect screen.press(">").contains("PHIL 150 is already in Spring 2029.")
  expect screen.selection_after("<<") == "?PHIL 150"
    and screen.app.cursor.term == term("Spring 2026")
}

test "+ and - change the limit for one season" {
  var screen = open(Plan {})
  text = screen.press("+" + down + "-".repeat(9))
  expect text.contains("Spring 2028   0/9") and text.contains("Summer 2028   0/0")
  expect text.contains("Fall 2028     0/8") and text.contains("The limit can't go any further.")
  expect screen.press(down + "-").contains("Fall 2028     0/7")
}

test "? lists the keys" {
  var screen = open(Plan {})
  expect screen.press("?").contains("waive its prerequisites")
  expect not screen.press(escape).contains("waive its prerequisites")
}

test "undo takes back each change in turn" {
  start = plan_of(["Spring 2027: CS 101", "Fall 2027: CS 102"])
  var screen = open(start)
  expect screen.press("d").contains("!CS 102")
  _ = screen.press(down + "aeng101\r")
  expect screen.selection_after("uu") == "CS 101" and screen.app.plan.value == start
  expect screen.press("u").contains("There's nothing to undo.")
  expect not screen.press(down).contains("There's nothing to undo.")
}

test "whatever keys are pressed, the cursor is in the table and undo leads back" (
  choices: List<u8>,
) {
  var start = plan_of(["Spring 2027: CS 101, MATH 110", "Fall 2027: CS 102, MATH 210"])
  start.student = "Maya"
  if each(false, true) { start.terms_off.add(term("Summer 2027")) }
  var screen = open(start)
  _ = screen.draw()
  keys = choices.first_items(40)
  for choice in keys {
    events = screen.session.active_events()
    (event, terms_off) = (events[choice % events.size], copy screen.app.plan.terms_off)
    screen.session.send_event(event)
    _ = screen.draw()
    expect screen.app.plan.student == "Maya"
    expect screen.app.plan.terms_off == terms_off or event is :key(:char('o' | 'u'), _)
    expect screen.app.cursor.column <= screen.app.plan.positions_in(screen.app.cursor.term).size
    expect screen.app.plan.entries.all(entry => not screen.app.plan.terms_off.has(entry.term))
  }

  for _ in keys { screen.app.undo() }
  expect screen.app.plan.value == start
}
