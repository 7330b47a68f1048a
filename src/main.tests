// These tests run the real main on a simulated machine.
import extra/tui
import server/scenarios {
  CommandResult, HostProcess, becomes_true, run_command, start_command, write_file,
}
import ./fixtures { catalog_file, degree_file }

const files = "catalog.json degree.json"

fn with_machine(scene: fn()) {
  inputs: List<(Str, [u8])> = [("catalog.json", catalog_file), ("degree.json", degree_file)]
  scenarios.run(main, autostart: false, files: inputs, scene)
}

fn screen(process: HostProcess) -> Text {
  var pane = tui.Pane.new(80, 24, 0)
  _ = pane.push(process.terminal_output().bytes)
  pane.frame(0).text()
}

// Types the keys, and waits for the screen to show the text.
fn press(process: HostProcess, keys: Str, expected: Str) {
  process.type_text(keys)
  expect becomes_true(1s, () => screen(process).contains(expected))
}

fn start(arguments: Str = files) -> HostProcess {
  process = start_command(arguments, has_terminal: true)
  press(process, "", "Requirements")
  process
}

test "q quits, and Ctrl-C isn't a success" with scenarios {
  with_machine(() => {
    (key, code) = each(("q", 0), ("\x03", 130))
    process = start()
    process.type_text(key)
    expect process.wait_for_exit(1s) == code
    expect not screen(process).contains("Requirements")
  })
}

test "the terminal is put back after SIGTERM" with scenarios {
  with_machine(() => {
    process = start()
    process.signal(:term)
    expect process.wait_for_exit(1s) == 143
    expect not screen(process).contains("Requirements")
  })
}

test "it says so if there's no terminal" with scenarios {
  with_machine(() => {
    result = run_command(files)
    expect result.exit_code == 1 and result.stderr.contains("can't use the terminal")
  })
}

test "it names the file that's missing or wrong" with scenarios {
  with_machine(() => {
    write_file("degree.json", degree_file.replace("CS 490", "CS 499"))
    expect run_command(files) == CommandResult {
      exit_code: 1,
      stderr: "terms: degree.json: Core names CS 499, which isn't in the catalog\n",
    }

    scenarios.remove_file("catalog.json")
    expect run_command(files)
      == CommandResult { exit_code: 1, stderr: "terms: \"catalog.json\": no such file or folder\n" }
  })
}
