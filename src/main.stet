// terms CATALOG DEGREE
//
// Plans a student's courses term by term, on the terminal.
import cli
import io
import screen_io { ScreenIo }
import system
import terminal
import time
import extra/term_ui as ui
import ./app { App }
import ./calendar
import ./catalog
import ./degree
import ./input { Invalid }
import ./plan { Plan }
import ./view

// Plans a student's courses term by term.
data Options {
  catalog: cli.File,  // the university's courses
  degree: cli.File,   // the degree's requirements
}

Options is cli.Cli { catalog as "CATALOG", degree as "DEGREE" }

// How long the program has to finish after a signal such as SIGTERM.
const time_to_stop = 5s

type Failure { message: LogLine }

fn invalid_file(file: cli.File, problem: Invalid) -> Failure {
  Failure { message: "{file}: {system.unquoted_line(problem.reason)}" }
}

fn load(options: Options) -> App {
  courses = catalog.read(io.read(options.catalog.path())) catch Invalid(problem) {
    fail invalid_file(options.catalog, problem)
  }

  goal = degree.read(io.read(options.degree.path()), courses) catch Invalid(problem) {
    fail invalid_file(options.degree, problem)
  }

  App.new(courses, goal, Plan {}, calendar.term_of(time.date(Clock.now())))
}

// Takes over the terminal, runs the view until it ends, and then puts the terminal back.
fn run_on_screen(edit app: App) -> ui.Ending {
  (ending, received) = terminal.full_screen(time_to_stop, screen => with ScreenIo = screen.io() {
    ui.run(edit app, ui.Options { uses_mouse: false }, (edit draft, edit provider) => {
      with ui.View = edit provider { view.show(edit draft) }
    })
  }) catch e {
    fail Failure { message: "can't use the terminal: {e}" }
  }

  // If a signal stopped the program, it exits by that signal once main has returned.
  if received is some(signal) { Signals.exit_with_signal(signal) }
  ending
}

fn run(options: Options) -> u8 {
  var app = load(options)
  match run_on_screen(edit app) {
    :quit => 0
    :interrupted => 130  // as a shell reports Ctrl-C
  }
}

fn main() -> u8 {
  options = cli.read<Options>("terms") catch e { return cli.report(e) }
  run(options) catch e {
    match e {
      Failure(failure) => io.report(1, "terms: {failure.message}")
      io.Error(problem) => io.report(1, "terms: {problem}")
    }
  }
}
