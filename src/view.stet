// What the screen shows, and what each key does.
import extra/term_ui as ui
import extra/tui { Run, Style }
import ./add_view
import ./app { App, Draft }
import ./audit { Progress }
import ./findings
import ./outlook { Shift }
import ./proposal_view
import ./styles { at_least, muted, show_finding, style_of }
import ./table_view

const help_text: Text = """
  arrows     move around the table
  a, Enter   add a course to this term
  d, Delete  delete this course
  f          mark it failed, and slide what depends on it
  o          take this term off, or open it again
  s          propose the plan that graduates soonest
  c          mark it completed, or planned again
  w          waive its prerequisites, or stop waiving them
  < >        move it to an earlier or later term that offers it
  + -        change the limit on credits for this season
  PgUp PgDn  scroll the requirements
  u          undo
  p          print the plan and its gaps
  q          quit

  ✓ completed   ✗ failed   → just slid   = repeated
  ! can't be taken then, or too many credits   * graduation
  ? {findings.assumed_passed}
  """

pub fn show(edit app: App) {
  title_line(app)
  if app.save_problem is some(problem) { ui.text("Not saved: {problem}", style: style_of(:bad)) }
  ui.row(height: :fill, () => {
    ui.panel("Terms", width: :fill, height: :fill, () => table_view.show(app))
    requirements(app)
  })

  details(app)
  status_line(edit app)
  handle_keys(edit app)
  match app.dialog {
    none => {}
    some(:add(draft)) => add_view.show(edit app, draft)
    some(:failure) => failure_dialog(edit app)
    some(:term_off(shift)) => term_off_dialog(edit app, shift)
    some(:printout(lines)) => printout_dialog(edit app, lines)
    some(:soonest(offer)) => proposal_view.show(edit app, copy offer)
    some(:help) => help_dialog(edit app)
  }
}

fn status_line(edit app: App) {
  if app.notice.is_empty() { ui.key_help() } else { ui.text(app.notice, style: style_of(:warning)) }

  // Any key clears the notice, and then does its own job.
  ui.intercept_keys(_ => {
    app.notice.clear()
    false
  })
}

fn handle_keys(edit app: App) {
  if ui.is_pressed(:up) { app.select_term(:earlier) }
  if ui.is_pressed(:down) { app.select_term(:later) }
  if ui.is_pressed(:left) { app.select_left() }
  if ui.is_pressed(:right) { app.select_right() }
  if ui.is_pressed(:char('a'), help: "add") or ui.is_pressed(:enter) { app.dialog = :add(Draft {}) }
  if ui.is_pressed(:char('f'), help: "failed") { app.mark_failed() }
  if ui.is_pressed(:char('s'), help: "plan") { app.propose() }
  if ui.is_pressed(:char('c'), help: "completed") { app.toggle_passed() }
  if ui.is_pressed(:char('o')) { app.toggle_term_off() }
  if ui.is_pressed(:char('w')) { app.toggle_waiver() }
  if ui.is_pressed(:char('<')) { app.move(:earlier) }
  if ui.is_pressed(:char('>')) { app.move(:later) }
  if ui.is_pressed(:char('+')) or ui.is_pressed(:char('=')) { app.change_limit(1) }
  if ui.is_pressed(:char('-')) { app.change_limit(-1) }
  if ui.is_pressed(:char('d'), help: "delete") or ui.is_pressed(:delete) { app.remove() }
  if ui.is_pressed(:char('u'), help: "undo") { app.undo() }
  if ui.is_pressed(:char('p'), help: "print") {
    app.dialog = :printout(app.printout().lines().map(line => Text(line)))
  }

  if ui.is_pressed(:char('?'), help: "help") { app.dialog = :help }
  if ui.is_pressed(:char('q'), help: "quit") { ui.quit() }
}

fn title_line(app: App) {
  outlook = findings.outlook(app.audit)
  ui.row(gap: 2, padding: (1, 0), () => {
    ui.label(findings.title(app.plan, app.goal), style: Style { bold: true }, width: :fill)
    ui.label(outlook.text, style: Style { ..style_of(outlook.tone), bold: true })
  })
}

// The gaps come first, so that they're in view however long the list is.
fn requirements(app: App) {
  progress = app.audit.progress.sorted_by(each => each.is_filled())
  filled = progress.count(each => each.is_filled())
  ui.panel("Requirements {filled}/{progress.size}", width: :percent(35), height: :fill, () => {
    ui.label(
      "{app.audit.transcript.credits()} of {app.audit.credits_needed} credits",
      style: style_of(if app.audit.credits_short() == 0 { :good } else { :warning }),
    )
    ui.scroll_list("requirements", progress.size, takes_focus: false, at => {
      requirement_line(progress[at])
    })
  })
}

fn requirement_line(progress: Progress) {
  // A requirement for one named course has no need to name it again.
  is_choice = progress.requirement.options.size > 1
  codes = progress.courses
    .map(entry => entry.course.code)
    .filter(code => is_choice or not progress.requirement.name.ends_with(code))

  name = Run { text: progress.requirement.name }
  ui.row(gap: 1, () => {
    ui.label(
      "{progress.courses.size}/{progress.requirement.needed}",
      style: style_of(if progress.is_filled() { :good } else { :warning }),
    )
    ui.styled_text([name, Run { text: "  {codes.join(", ")}", style: muted }], width: :fill)
  })
}

fn details(app: App) {
  entry = app.selected()
  title = if entry?.course is some(course) {
    "{course.code} {course.title}"
  } else {
    "{app.cursor.term}"
  }

  ui.panel(title, () => at_least(4, () => {
    if entry is some(selected) {
      waiver = if selected.is_waived { " Prerequisites waived." } else { "" }
      ui.text(findings.course_summary(selected.course) + waiver)
      show_finding(findings.detail(selected, app.audit, app.today))
    }

    show_finding(findings.workload(app.cursor.term, app.plan))
    if app.selected_position() is some(position) { setback_line(app, position) }
  }))
}

// Says what failing an entry has cost, or what it would cost.
fn setback_line(app: App, position: Size) {
  entry = app.plan.entries[position]
  if entry.setback is some(setback) {
    ui.text("When failed: {setback.describe(app.courses.seasons)}", style: style_of(:bad))
  } else if entry.status is :planned {
    revised = app.if_failed(position) catch e { return ui.text("If failed, {e}.", style: muted) }
    setback = revised.entries[position].setback else panic("a failure has a setback")
    ui.text("If failed: {setback.describe(app.courses.seasons)}", style: muted)
  }
}

fn failure_dialog(edit app: App) {
  entry = app.selected() else panic("the failed course is selected")
  setback = entry.setback else panic("a failure has a setback")
  ui.dialog("failure", "{entry.course.code} failed in {entry.term}", width: :fixed(72), () => {
    if app.stand_in_for(entry) is some(other) { show_finding(findings.stand_in(other)) }
    slide_report(edit app, setback)
  })
}

fn term_off_dialog(edit app: App, shift: Shift) {
  ui.dialog("term off", "{app.cursor.term} taken off", width: :fixed(72), () => {
    slide_report(edit app, shift)
    if ui.is_pressed(:char('o')) {
      app.toggle_term_off()
      app.dialog = none
    }
  })
}

// Lists what has just slid, because of a change to the cursor's term.
fn slide_report(edit app: App, shift: Shift) {
  ui.text(shift.describe(app.courses.seasons), style: Style { bold: true })
  ui.separator()
  if app.moves.is_empty() { ui.label("Nothing has to move.") }
  for move in app.moves {
    moved = app.plan.entries[move.position]
    from = if move.from is some(term) { "{term}" } else { "retake" }
    remark = findings.move_remark(app.plan, moved, move.from else app.cursor.term, app.today)
    ui.label(
      "{moved.course.code.pad_end(10)} {from.pad_end(11)} → {"{moved.term}".pad_end(12)} {remark}"
    )
  }

  close_key(edit app)
  if ui.is_pressed(:char('u'), help: "undo") {
    app.undo()
    app.dialog = none
  }

  if ui.is_pressed(:char('s'), help: "propose the soonest plan") { app.propose() }
}

fn printout_dialog(edit app: App, lines: [Text]) {
  ui.dialog("printout", "Printout", width: :fill, height: :fill, () => {
    ui.scroll_list("lines", lines.size, at => {
      if lines[at].is_empty() { ui.label("") } else { ui.text(lines[at]) }
    })

    if ui.is_pressed(:enter, help: "write it to a file") {
      app.wants_printout = true
      app.dialog = none
    }

    close_key(edit app)
  })
}

fn help_dialog(edit app: App) {
  ui.dialog("help", "Keys", width: :fixed(68), () => {
    for line in help_text.lines() { ui.label(line) }
    close_key(edit app)
  })
}

fn close_key(edit app: App) {
  ui.separator()
  if ui.is_pressed(:escape, help: "close") or ui.is_pressed(:enter) { app.dialog = none }
  ui.key_help()
}
