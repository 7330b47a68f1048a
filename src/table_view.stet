// The table, which has a row for each term and a cell for each course.
import extra/term_ui as ui
import extra/tui { Run, Style }
import ./app { App }
import ./calendar { Term }
import ./styles { muted, style_of }

const min_code_width = 8

pub fn show(app: App) {
  ui.with_size((width, height) => {
    for term in visible_terms(app, height) { ui.styled_text(row(app, term, width), wraps: false) }
  })
}

// Shows the plan from its first term, and scrolls only once the cursor would be near the bottom.
fn visible_terms(app: App, height: Size) -> List<Term> {
  seasons = app.seasons()
  first = app.plan.terms_in_use().min() else app.cursor.term
  var top = app.cursor.term
  for _ in 0..height * 3 / 4 {
    if top <= first { break }
    top = top.step(:earlier, seasons) else break
  }

  var terms = List<Term>()
  while terms.size < height {
    terms.push(top)
    top = top.step(:later, seasons) else break
  }

  terms
}

fn row(app: App, term: Term, width: Size) -> List<Run> {
  var runs = heading(app, term)
  var cells = app.plan.positions_in(term).map(position => cell(app, position))
  if term != app.cursor.term { return runs + cells }

  cells.push(Run { text: "  + ", style: muted })
  selected = app.cursor.column
  cells[selected].style = Style { ..cells[selected].style, reverse: true, dim: false }

  // Leaves out the first cells of a crowded term, so that the selected one is in view.
  room = width - tui.row_width(runs) - 2
  var first = 0
  while first < selected and tui.row_width(cells[first..selected + 1]) > room { first += 1 }
  if first > 0 { runs.push(Run { text: "…", style: muted }) }
  runs + cells[first..]
}

fn heading(app: App, term: Term) -> List<Run> {
  is_graduation = app.audit.outlook == :graduates(term)
  name = Run {
    text: "{term}".pad_end(11) + if is_graduation { "*" } else { " " },
    style: Style {
      color: if is_graduation { :green } else { :usual },
      bold: term == app.cursor.term,
    },
  }

  load = app.plan.workload(term)
  credits =
    (if app.plan.terms_off.has(term) { "off" } else { "{load.credits}/{load.limit}" }).pad_start(5)
  if load.is_too_heavy() {
    return [name, Run { text: "{credits}!", style: style_of(:warning) }]
  }

  [name, Run { text: "{credits} ", style: muted }]
}

fn cell(app: App, position: Size) -> Run {
  entry = app.plan.entries[position]
  has_slid = app.moves.any(move => move.position == position)
  (mark, style) = match app.audit.transcript.standing(entry, app.today) {
    :earns_credit(:completed) => ("✓", style_of(:good))
    :earns_credit(:assumed_passed) => ("?", style_of(:warning))
    :earns_credit(:expected) if has_slid => ("→", Style { color: :cyan })
    :earns_credit(:expected) => (" ", Style {})
    :failed => ("✗", style_of(:bad))
    :repeats(_) => ("=", muted)
    :blocked(_) => ("!", style_of(:warning))
  }

  Run { text: " {mark}{entry.course.code.pad_end(min_code_width)}", style }
}
