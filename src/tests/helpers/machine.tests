// Runs the real main on a simulated machine, which has the sample catalog and degree.
import time
import extra/tui
import server/scenarios { HostProcess, becomes_true, start_command, write_file }
import /src/fixtures { catalog_file, degree_file, maya_file, plan_of, sample_catalog, usual_date }
import /src/main
import /src/plan { Plan }
import /src/plan_file

pub const files = "catalog.json degree.json plan.json"

pub fn with_machine(settings: [Str] = [], scene: fn()) {
  inputs: List<(Str, [u8])> = [("catalog.json", catalog_file), ("degree.json", degree_file)]
  scenarios.run(main.main, autostart: false, settings, files: inputs, scene)
}

// Sets the machine's clock to a time in UTC, such as "2026-09-01T07:59".
pub fn set_clock(to: Str) {
  moment = time.parse("{to}:00Z") else panic("{to} isn't a time")
  scenarios.move_clock(moment - Moment.from_ms(scenarios.checkpoint().at))
}

pub fn set_date(day: time.Date) { set_clock("{day}T12:00") }

pub fn shown(process: HostProcess) -> Text {
  var pane = tui.Pane.new(80, 24, 0)
  _ = pane.push(process.terminal_output().bytes)
  pane.frame(0).text()
}

// Types the keys, and waits for the screen to show the text.
pub fn press(process: HostProcess, keys: Str, expected: Str) {
  process.type_text(keys)
  expect becomes_true(1s, () => shown(process).contains(expected))
}

pub fn start(arguments: Str = files) -> HostProcess {
  process = start_command(arguments, has_terminal: true)
  press(process, "", "Requirements")
  process
}

// Opens a plan at noon on a date. The cursor is on its first planned course.
pub fn start_on(day: time.Date, rows: [Str]) -> HostProcess {
  set_date(day)
  write_file("plan.json", plan_file.write(plan_of(rows)))
  start()
}

pub fn start_sample() -> HostProcess {
  set_date(usual_date)
  write_file("plan.json", maya_file)
  start()
}

pub fn quit(process: HostProcess) -> Int? {
  process.type_text("q")
  process.wait_for_exit(1m)
}

pub fn saved_plan() -> Plan? {
  plan_file.read(try scenarios.read_file("plan.json"), sample_catalog())
}

pub fn saved_codes() -> List<Text> {
  (saved_plan() else Plan {}).entries.map(entry => entry.course.code)
}

// The saved entries' terms, in the order that they were typed, with any retake last.
pub fn saved_terms() -> List<Text> {
  (saved_plan() else Plan {}).entries.map(entry => "{entry.term}")
}
