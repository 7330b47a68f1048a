// Adding, changing and deleting courses by hand, and undoing that.
import ../fixtures { plan_of, sample_plan, term }
import ../plan { Limits, Plan }
import ./helpers/keys { delete, down, escape, right }
import ./helpers/session { open }

test "a course is checked while it's typed, and added by Enter" {
  var screen = open(plan_of(["Spring 2027: CS 101, MATH 110"]))
  text = screen.press("acs102")
  expect text.contains("Needs CS 101 first.") and text.contains("11 credits, over the limit of 8.")

  _ = screen.press(escape)
  expect screen.press(down + down + "acs102").contains("Counts toward Core CS 102.")
  expect screen.selection_after("\r") == "CS 102"
  expect screen.app.plan.value == plan_of(["Spring 2027: CS 101, MATH 110", "Fall 2027: CS 102"])
}

test "the dialog says which course would be reassigned" {
  var screen = open(plan_of(["Spring 2027: PHIL 150, MATH 110"]))
  expect screen.press(down + down + "acalc").contains("PHIL 150 then counts toward Humanities.")
}

test "the arrows choose among the matches, and typing goes back to the best" {
  var screen = open(Plan {})
  _ = screen.press("amath" + down + "\r" + "ac" + down + down + "s 10\r")
  expect screen.app.plan.value == plan_of(["Spring 2027: MATH 120, CS 101"])
}

test "a course that's unknown, or already in the term, isn't added" {
  start = plan_of(["Spring 2027: CS 101"])
  (typed, reason) = each(("cs999", "No course in the catalog"), ("cs101", "CS 101 is already in"))
  var screen = open(start)
  expect screen.press("a{typed}\r").contains(reason) and screen.app.plan.value == start
}

test "c marks a course completed, and w waives its prerequisites" {
  var screen = open(plan_of(["Spring 2027: CS 102"]))
  expect screen.selection_after("c") == "✓CS 102"
  expect screen.selection_after("c") == "!CS 102"
  expect screen.selection_after("w") == "CS 102" and screen.press("").contains("waived")
  expect screen.press(right + "c").contains("Move to a course first.")
}

test "a course is moved only to a term that offers it, and the cursor follows" {
  var screen =
    open(plan_of(["Spring 2027: PHIL 150", "Spring 2028: CS 101", "Spring 2029: PHIL 150"]))
  expect screen.selection_after(">") == "PHIL 150" and screen.app.cursor.term == term("Spring 2028")
  expect screen.press(">").contains("PHIL 150 is already in Spring 2029.")
  expect screen.selection_after("<<") == "?PHIL 150"
    and screen.app.cursor.term == term("Spring 2026")
}

test "+ and - change the limit for one season" {
  var screen = open(Plan {})
  text = screen.press("+" + down + "-".repeat(9))
  expect text.contains("Spring 2028   0/9") and text.contains("Summer 2028   0/0")
  expect text.contains("Fall 2028     0/8") and text.contains("The limit can't go any further.")
  expect screen.press(down + "-").contains("Fall 2028     0/7")
}

test "=, Delete and Enter do what +, d and a do" {
  var screen = open(sample_plan())
  raised = screen.press("=")
  expect raised.contains("Spring 2027   7/9") and raised.contains("Spring 2028   7/9")
  expect screen.app.plan.limits == Limits { spring: 9 }

  deleted = screen.press(delete)
  expect not screen.app.plan.has("CS 101", term("Spring 2027"))
  expect deleted.contains("21 of 60 credits") and deleted.contains("No graduation yet: 10 gaps")

  listed = screen.press("\r")
  expect listed.contains("Add a course to Spring 2027")
  expect screen.box_has("Add a course", "!CS 102") and screen.box_has("Add a course", "CS 101")
  expect not screen.box_has("Add a course", "!CS 101")

  _ = screen.press(escape)
  _ = screen.press("uu")
  expect screen.app.plan.value == sample_plan()
}

test "undo takes back each change in turn" {
  start = plan_of(["Spring 2027: CS 101", "Fall 2027: CS 102"])
  var screen = open(start)
  expect screen.press("d").contains("!CS 102")
  _ = screen.press(down + "aeng101\r")
  expect screen.selection_after("uu") == "CS 101" and screen.app.plan.value == start
  expect screen.press("u").contains("There's nothing to undo.")
  expect not screen.press(down).contains("There's nothing to undo.")
}

test "whatever keys are pressed, the cursor is in the table and undo leads back" (
  choices: List<u8>,
) {
  var start = plan_of(["Spring 2027: CS 101, MATH 110", "Fall 2027: CS 102, MATH 210"])
  start.student = "Maya"
  if each(false, true) { start.terms_off.add(term("Summer 2027")) }
  var screen = open(start)
  _ = screen.draw()
  keys = choices.first_items(40)
  for choice in keys {
    events = screen.session.active_events()
    (event, terms_off) = (events[choice % events.size], copy screen.app.plan.terms_off)
    screen.session.send_event(event)
    _ = screen.draw()
    expect screen.app.plan.student == "Maya"
    expect screen.app.plan.terms_off == terms_off or event is :key(:char('o' | 'u'), _)
    expect screen.app.cursor.column <= screen.app.plan.positions_in(screen.app.cursor.term).size
    expect screen.app.plan.entries.all(entry => not screen.app.plan.terms_off.has(entry.term))
  }

  for _ in keys { screen.app.undo() }
  expect screen.app.plan.value == start
}
