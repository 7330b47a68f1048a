// A Session runs the view with no terminal.
import extra/tui { Frame }
import ./fixtures { full_plan, plan_of, sample_catalog, sample_degree, term }
import ./plan { Plan }

const up = "\x1b[A"
const down = "\x1b[B"
const right = "\x1b[C"
const left = "\x1b[D"
const page_down = "\x1b[6~"

type Screen { app: App, session: ui.Session }

fn open(start: Plan, size: (Int, Int) = (80, 24)) -> Screen {
  Screen {
    app: App.new(sample_catalog(), sample_degree(), start, term("Winter 2027")),
    session: ui.Session.new(size),
  }
}

fn Screen.draw(edit self) -> Frame {
  @session.render((edit provider) => with ui.View = edit provider { show(edit @app) })
}

// Returns the text on the screen after these keys.
fn Screen.press(edit self, keys: Str) -> Text {
  @session.send_keys(keys)
  @draw().text()
}

fn Screen.selection_after(edit self, keys: Str) -> Text {
  @session.send_keys(keys)
  ui.highlighted_text(@draw()).trim()
}

test "the screen shows the terms, the requirements and the graduation" {
  var screen = open(full_plan())
  text = screen.press("")
  expect text.contains("Graduates in Spring 2030") and text.contains("Requirements 14/14")
  expect text.contains("Spring 2027   7/8   CS 101    MATH 110")
  expect text.contains("Spring 2030*") and text.contains("65 of 60 credits")
  expect text.contains("Counts toward Core CS 101.")
  expect not text.contains("Writing intensive")
  expect screen.press(page_down).contains("Writing intensive")
}

test "each problem is marked in the table" {
  var screen =
    open(plan_of(["Fall 2027: CS 101 failed, ENG 101 passed, CS 301", "Spring 2028: ENG 101"]))
  text = screen.press(right + right)
  expect text.contains("Fall 2027    11/8! ✗CS 101   ✓ENG 101  !CS 301")
    and text.contains("=ENG 101")
  expect text.contains("Runs only in spring. Needs CS 201 first. Needs MATH 210 first.")
}

test "the arrows move among the courses, and skip a season that has no classes" {
  var screen = open(full_plan())
  expect screen.selection_after(left) == "CS 101"
  expect screen.selection_after(right + down + down + down) == "ENG 210"
  expect screen.selection_after(right + right) == "+"
  expect screen.selection_after(up.repeat(4)) == "+" and screen.app.cursor.term == term("Fall 2026")
}

test "an empty plan begins at the next term that has classes" {
  expect open(Plan {}).app.cursor.term == term("Spring 2027")
}

test "the table scrolls both ways to keep the cursor in view" {
  var screen = open(full_plan(), size: (62, 14))
  expect screen.selection_after(down.repeat(9)) == "CS 490"

  screen = open(plan_of(["Fall 2027: CS 101, ENG 101, ART 105, HIST 120, MATH 110"]))
  expect screen.selection_after(right.repeat(4)) == "MATH 110"
}

test "a screen of any size can be drawn" (columns: u8, rows: u8) {
  var screen = open(full_plan(), size: (Int(columns), Int(rows)))
  _ = screen.press(right + down)
}
