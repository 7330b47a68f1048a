// Runs the view with no terminal, no clock and no files.
import extra/term_ui as ui
import extra/tui { Frame }
import /src/app { App }
import /src/degree { Degree }
import /src/fixtures { sample_catalog, sample_degree, usual_date }
import /src/plan { Plan }
import /src/view

pub data Screen { app: App, session: ui.Session }

pub fn open(start: Plan, size: (Int, Int) = (80, 24), goal: Degree = sample_degree()) -> Screen {
  Screen { app: App.new(sample_catalog(), goal, start, usual_date), session: ui.Session.new(size) }
}

pub fn Screen.draw(edit self) -> Frame {
  @session.render((edit provider) => with ui.View = edit provider { view.show(edit @app) })
}

// Returns the text on the screen after these keys.
pub fn Screen.press(edit self, keys: Str) -> Text {
  @session.send_keys(keys)
  @draw().text()
}

pub fn Screen.selection_after(edit self, keys: Str) -> Text {
  @session.send_keys(keys)
  ui.highlighted_text(@draw()).trim()
}

pub fn without_spaces(text: Str) -> Text { text.replace(" ", "") }

// Whether the box whose title begins this way has the text, however it's broken into lines.
pub fn Screen.box_has(edit self, title: Str, text: Str) -> Bool {
  lines = @press("").lines()
  top = lines.find_where(line => line.contains("╭ {title}")) else panic("there's no {title} box")
  first = lines[top].cut_text("╭ {title}").0.char_count() + 1
  width = lines[top].char_list()[first..].find('╮') else panic("the box has a corner")
  var contents = ""
  for line in lines[top + 1..] {
    cells = line.char_list()
    if cells[first - 1] == '╰' { break }
    for cell in cells[first..first + width] {
      if cell != '┃' { contents.push_char(cell) }
    }
  }

  without_spaces(contents).contains(without_spaces(text))
}
