// A Session runs the view with no terminal.
import ./calendar { Term }

const up = "\x1b[A"
const down = "\x1b[B"

fn selected_after(keys: Str) -> Text {
  var app = App.new(Term.of(:fall, 2027) else panic("it's a term"))
  var session = ui.Session.new((40, 10))
  session.send_keys(keys)
  frame = session.render((edit provider) => with ui.View = edit provider { show(edit app) })
  ui.highlighted_text(frame).trim()
}

test "the arrows move from term to term" {
  expect selected_after("") == "Fall 2027"
  expect selected_after(down) == "Winter 2028"
  expect selected_after(up) == "Summer 2027"
}
