// terms CATALOG DEGREE PLAN
//
// Plans a student's courses term by term, on the terminal.
import cli
import io
import screen_io { ScreenIo }
import system
import terminal
import time
import zone { Zone }
import extra/term_ui as ui
import ./app { App }
import ./catalog
import ./degree
import ./input { Invalid, Name }
import ./plan { Plan }
import ./plan_file
import ./printout_file { Paths }
import ./soonest/problem { DeadEnd }
import ./storage { Stored }
import ./view

claim never uses files except [files.read, Stored.save, printout_file.write]

// Plans a student's courses term by term.
data Options {
  catalog: cli.File,  // the university's courses
  degree: cli.File,   // the degree's requirements
  plan: cli.File,     // the student's plan, which is created if it's missing
  print: Bool,        // print the plan and its gaps, without opening the table
  soonest: Bool,      // with --print, print the plan that graduates soonest, and save nothing
  out: cli.File?,     // where the p key writes, in place of printout.txt
  student: Name?,     // put this name on a plan that has none, or on what --print prints
} where print or not soonest, "--soonest needs --print"

Options is cli.Cli {
  catalog as "CATALOG", degree as "DEGREE", plan as "PLAN", student as "--student NAME"
}

// How long the program has to finish after a signal such as SIGTERM.
const time_to_stop = 5s

// How soon a change is saved, and how often a save that failed is tried again.
const save_delay = 250ms

// How often an idle screen is redrawn, in case the date has changed.
const date_check_period = 1m

type Failure { message: LogLine }
type State { app: App, stored: Stored, local_zone: Zone }

fn invalid_file(file: cli.File, problem: Invalid) -> Failure {
  Failure { message: "{file}: {system.unquoted_line(problem.reason)}" }
}

fn today(local_zone: Zone) -> time.Date { local_zone.to_local(Clock.now()).date }

fn load(options: Options) -> State {
  // A plan that may be saved opens as its file has it, except that one with no name may get one.
  claim if succeeds and not options.print {
    saved = result.stored.plan.value
    result.app.plan.value == Plan { ..saved, student: saved.student else options.student }
  }

  courses = catalog.read(io.read(options.catalog.path())) catch Invalid(problem) {
    fail invalid_file(options.catalog, problem)
  }

  goal = degree.read(io.read(options.degree.path()), courses) catch Invalid(problem) {
    fail invalid_file(options.degree, problem)
  }

  stored = storage.load(options.plan.path(), courses) catch Invalid(problem) {
    fail invalid_file(options.plan, problem)
  }

  if not options.print
      and stored.plan.student is some(owner)
      and options.student is some(given)
      and given != owner {
    reason = "the plan belongs to {owner}, and not to {given}. To correct the name, edit the file."
    fail invalid_file(options.plan, Invalid { reason })
  }

  start = Plan { ..stored.plan.value, student: options.student else stored.plan.student }

  // A bad time zone is no reason to keep the adviser out of a plan.
  var notice = ""
  local_zone = zone.local(system.time_zone()) catch _ {
    notice = "The time zone isn't known, so today's date is the one in UTC."
    Zone.new_utc()
  }

  var app = App.new(courses, goal, start, today(local_zone))
  app.notice = notice
  State { app, stored, local_zone }
}

// After a failed save the file may hold either plan, so even an undone change is saved again.
fn State.is_saved(self) -> Bool { @app.plan == @stored.plan and @app.save_problem is none }

fn State.save(edit self, path: Path) {
  @app.save_problem = none
  @stored.save(path, @app.plan) catch e {
    @app.save_problem = if e.reason is :changed {
      "someone else has changed the file"
    } else {
      "{e}"
    }
  }
}

fn show(paths: Paths, edit state: State) {
  // A term may end while the table is open.
  state.app.today = today(state.local_zone)
  _ = ui.every("date", date_check_period)

  view.show(edit state.app)
  if not state.is_saved() and ui.every("save", save_delay) { state.save(paths.plan) }
  if replace(edit state.app.wants_printout, false) {
    state.app.notice = printout_file.write(paths, state.app.printout())
  }
}

// Takes over the terminal, runs the view until it ends, and then puts the terminal back.
fn run_on_screen(paths: Paths, edit state: State) -> u8 {
  (ending, received) = terminal.full_screen(time_to_stop, screen => with ScreenIo = screen.io() {
    ui.run(edit state, ui.Options { uses_mouse: false }, (edit draft, edit provider) => {
      with ui.View = edit provider { show(paths, edit draft) }
    })
  }) catch e {
    return io.report(1, "terms: can't use the terminal: {e}")
  }

  // If a signal stopped the program, it exits by that signal once main has returned.
  if received is some(signal) { Signals.exit_with_signal(signal) }
  match ending {
    :quit => 0
    :interrupted => 130  // as a shell reports Ctrl-C
  }
}

fn run(options: Options) -> u8 {
  var state = load(options)
  if options.print {
    // Printing an empty plan would hide a mistyped name.
    if not io.exists(options.plan.path()) { fail io.error(options.plan.path(), :missing) }
    io.write_stdout(
      if options.soonest { state.app.proposal_printout() } else { state.app.printout() }
    )
    return 0
  }

  paths = Paths {
    catalog: options.catalog.path(),
    degree: options.degree.path(),
    plan: options.plan.path(),
    printout: options.out?.path() else "printout.txt",
  }

  code = run_on_screen(paths, edit state)

  // The adviser's work is kept however the screen ended.
  if not state.is_saved() { state.save(paths.plan) }
  if state.app.save_problem is some(problem) {
    io.write_stdout(plan_file.write(state.app.plan))
    fail Failure {
      message: "the plan isn't saved, so it's printed above: {system.unquoted_line(problem)}",
    }
  }

  code
}

fn main() -> u8 {
  options = cli.read<Options>("terms") catch e { return cli.report(e) }
  run(options) catch e {
    match e {
      Failure(failure) => io.report(1, "terms: {failure.message}")
      DeadEnd(end) => io.report(1, "terms: no plan is possible. {system.unquoted_line(end.reason)}")
      io.Error(reason) => io.report(1, "terms: {reason}")
    }
  }
}
