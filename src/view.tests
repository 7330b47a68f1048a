// What the screen shows, and how the cursor moves. The other keys have their tests in tests/.
import random
import ./audit { Audit }
import ./degree
import ./fixtures { degree_file, plan_of, plan_with_spare, sample_catalog, sample_degree, term }
import ./plan { Entry, Plan }
import ./tests/helpers/keys { down, escape, left, page_down, right, up }
import ./tests/helpers/session { Screen, open, without_spaces }

// Opens part of the sample plan on a tall screen of any width, with wordy names in its degree.
fn random_screen(edit rng: random.Rng) -> Screen {
  var start = plan_with_spare(), goal = sample_degree()
  start.entries.retain(_ => rng.below(4) > 0)
  for edit entry in start.entries { entry.is_waived = rng.below(3) == 0 }
  for edit requirement in goal.requirements {
    requirement.name = "wordy ".repeat(rng.below(8)) + requirement.name
    if rng.below(3) == 0 {
      requirement.name += " of {requirement.options.keys().join(", ")}"
    }
  }

  open(start, size: (72 + rng.below(60), 120), goal)
}

test "the screen shows the terms, the requirements and the graduation" {
  var screen = open(plan_with_spare())
  text = screen.press("")
  expect text.contains("Graduates in Spring 2030") and text.contains("Requirements 14/14")
  expect text.contains("Spring 2027   7/8   CS 101    MATH 110")
  expect text.contains("Spring 2030*") and text.contains("65 of 60 credits")
  expect text.contains("Counts toward Core CS 101.")
  expect not text.contains("Writing intensive")
  expect screen.press(page_down).contains("Writing intensive")
}

test "each problem is marked in the table" {
  var screen =
    open(plan_of(["Fall 2027: CS 101 failed, ENG 101 passed, CS 301", "Spring 2028: ENG 101"]))
  text = screen.press(right + right)
  expect text.contains("Fall 2027    11/8! ✗CS 101   ✓ENG 101  !CS 301")
    and text.contains("=ENG 101")
  expect text.contains("Runs only in spring. Needs CS 201 first. Needs MATH 210 first.")
}

test "a waiver and a delay are shown in full on a screen of 80 columns" {
  var screen = open(plan_of(["Fall 2027: CS 370 waived"]))
  expect screen.box_has("CS 370", "Prerequisites waived.")

  screen = open(plan_of(["Spring 2027: PHIL 150"]))
  expect screen.box_has("PHIL 150", "from Spring 2027 to Spring 2028, 3 terms later.")
}

test "a requirement's long name doesn't hide the course that it lacks" {
  source = degree_file.replace("Core", "Computer Science Core")
  var screen = open(Plan {}, goal: degree.read(source, sample_catalog()))
  expect screen.box_has("Requirements", "0/1 Computer Science Core CS 101")
}

test "a requirement says which course fills it, even if its name ends with that code" {
  source = degree_file.replace("Systems", "CS 340 or CS 330")
  var screen = open(plan_with_spare(), goal: degree.read(source, sample_catalog()))
  expect screen.box_has("Requirements", "1/1 CS 340 or CS 330  CS 330")
}

test "if the screen is tall enough, nothing that the checks find is cut off" (seed: u64) {
  var rng = random.new(seed)
  var screen = random_screen(edit rng)
  _ = screen.press(down.repeat(rng.below(10)))
  app = copy screen.app
  for each in app.audit.progress {
    is_choice = each.requirement.options.size > 1
    codes = if is_choice { each.courses.map(entry => entry.course.code).join(", ") } else { "" }
    expect screen.box_has("Requirements", each.requirement.name + codes)
  }

  if app.selected_position() is some(position) {
    entry = app.if_failed(position).entries[position]
    delay = entry.setback else panic("a failure has a setback")
    for text in [
      findings.course_summary(entry.course),
      findings.detail(app.plan.entries[position], app.audit, app.today).text,
      findings.workload(entry.term, app.plan).text,
      delay.describe(app.courses.seasons),
    ] {
      expect screen.box_has(entry.course.code, text)
    }
  }

  course = app.courses.courses[rng.below(app.courses.courses.size)]
  if not app.plan.has(course.code, app.cursor.term) {
    _ = screen.press("a{course.code}")
    added = Entry { course, term: app.cursor.term }
    after = Audit.new(app.plan.entries + [added], app.goal.value)
    effect = findings.effect(added, after, app.today)
    for finding in [effect] + findings.reassignments(app.audit, after) {
      expect screen.box_has("Add a course", finding.text)
    }
  }

  screen.app.notice = "Not printed: {"folder/".repeat(rng.below(30))}: the disk is full"
  expect without_spaces(screen.press("").replace("\n", "")).contains("thediskisfull")
}

test "the arrows move among the courses, and skip a season that has no classes" {
  var screen = open(plan_with_spare())
  expect screen.selection_after(left) == "CS 101"
  expect screen.selection_after(right + down + down + down) == "ENG 210"
  expect screen.selection_after(right + right) == "+"
  expect screen.selection_after(up.repeat(4)) == "+" and screen.app.cursor.term == term("Fall 2026")
}

test "an empty plan begins at the next term that has classes" {
  expect open(Plan {}).app.cursor.term == term("Spring 2027")
}

test "the table scrolls both ways to keep the cursor in view" {
  var screen = open(plan_with_spare(), size: (62, 14))
  expect screen.selection_after(down.repeat(9)) == "CS 490"

  screen = open(plan_of(["Fall 2027: CS 101, ENG 101, ART 105, HIST 120, MATH 110"]))
  expect screen.selection_after(right.repeat(4)) == "MATH 110"
}

test "a screen of any size can be drawn" (columns: u8, rows: u8) {
  var screen = open(plan_with_spare(), size: (Int(columns), Int(rows)))
  _ = screen.press(right + down)
}

test "? lists the keys" {
  var screen = open(Plan {})
  expect screen.press("?").contains("waive its prerequisites")
  expect not screen.press(escape).contains("waive its prerequisites")
}
