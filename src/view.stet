// What the screen shows, and what each key does.
import extra/term_ui as ui
import extra/tui { Style }
import ./app { App }
import ./calendar { Season }

pub fn show(edit app: App) {
  ui.panel("Terms", height: :fill, () => ui.with_size((_, height) => {
    var term = app.term
    for _ in 0..height {
      ui.label("{term}", style: Style { reverse: term == app.term })
      term = term.step(:later, copy Season.all) else break
    }
  }))

  if ui.is_pressed(:up) { app.select_term(:earlier) }
  if ui.is_pressed(:down) { app.select_term(:later) }
  if ui.is_pressed(:char('q'), help: "quit") { ui.quit() }
  ui.key_help()
}
