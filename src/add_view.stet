// The dialog in which a course is typed into a term. It checks the course before it's added.
import extra/term_ui as ui
import extra/tui { Run }
import ./app { App, Draft }
import ./audit { Audit }
import ./calendar
import ./findings { Finding }
import ./plan { Entry }
import ./styles { at_least, muted, show_finding, style_of }

pub fn show(edit app: App, take draft: Draft) {
  term = app.cursor.term
  ui.dialog("add", "Add a course to {term}", width: :fixed(72), () => {
    is_entered = ui.text_input("course", edit draft.typed, placeholder: "Type a code or a title")
    if ui.has_changed("typed", draft.typed) { draft.choice = 0 }
    matches = app.courses.search(draft.typed).map(course => Entry { course, term })
    ui.separator()
    draft.choice = ui.list(
      "matches",
      matches.size,
      draft.choice,
      takes_focus: false,
      height: :fixed(7),
      at => { match_line(app, matches[at]) },
    )
    app.dialog = :add(draft)

    ui.separator()
    chosen = matches.get(draft.choice)
    at_least(6, () => {
      if chosen is some(entry) {
        for finding in preview(app, entry) { show_finding(finding) }
      } else {
        ui.label("No course in the catalog matches that.", style: style_of(:warning))
      }
    })

    ui.label("↑↓ choose  Enter add  Esc cancel", style: muted)
    if is_entered and chosen is some(entry) { app.add(entry) }
    if ui.is_pressed(:escape) { app.dialog = none }
  })
}

fn match_line(app: App, entry: Entry) {
  is_blocked = not app.audit.transcript.obstacles(entry).is_empty()
  is_in_plan = app.audit.transcript.earned.has(entry.course.code)
  mark = if is_blocked { "!" } else if is_in_plan { "=" } else { " " }
  ui.styled_text(
    runs: [
      Run {
        text: "{mark}{entry.course.code.pad_end(9)} {entry.course.title}",
        style: if is_blocked or is_in_plan { muted } else { style_of(:neutral) },
      },
      Run { text: "  {calendar.describe(entry.course.offered)}", style: muted },
    ],
    wraps: false,
  )
}

// What the checks would find if the entry were added.
fn preview(app: App, entry: Entry) -> List<Finding> {
  var trial = copy app.plan.value
  trial.add(entry) catch e { return [Finding { tone: :bad, text: "{e}." }] }

  result = Audit.new(trial.entries, app.goal.value)
  summary = Finding { tone: :neutral, text: findings.course_summary(entry.course) }
  checks: List<Finding> = [
    summary,
    findings.effect(entry, result, app.today),
    findings.workload(entry.term, trial),
  ]
  checks + findings.reassignments(app.audit.value, result)
}
