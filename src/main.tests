// How the program starts and stops. The other tests of the whole program are in tests/.
import server/scenarios { CommandResult, run_command, write_file }
import ./fixtures { degree_file, plan_of }
import ./tests/helpers/keys { ctrl_c }
import ./tests/helpers/machine { files, saved_codes, shown, start, with_machine }

test "q quits, and Ctrl-C isn't a success" with scenarios {
  with_machine(() => {
    (key, code) = each(("q", 0), (ctrl_c, 130))
    process = start()
    process.type_text(key)
    expect process.wait_for_exit(1s) == code
    expect not shown(process).contains("Requirements")
  })
}

test "the terminal is put back after SIGTERM" with scenarios {
  with_machine(() => {
    process = start()
    process.signal(:term)
    expect process.wait_for_exit(1s) == 143
    expect not shown(process).contains("Requirements")
  })
}

test "it says so if there's no terminal" with scenarios {
  with_machine(() => {
    result = run_command(files)
    expect result.exit_code == 1 and result.stderr.contains("can't use the terminal")
  })
}

test "it names the file that's missing or wrong" with scenarios {
  with_machine(() => {
    write_file("degree.json", degree_file.replace("CS 490", "CS 499"))
    expect run_command(files) == CommandResult {
      exit_code: 1,
      stderr: "terms: degree.json: Core names CS 499, which isn't in the catalog\n",
    }

    scenarios.remove_file("catalog.json")
    expect run_command(files)
      == CommandResult { exit_code: 1, stderr: "terms: \"catalog.json\": no such file or folder\n" }
  })
}

test "the last change is saved, however the program is stopped" with scenarios {
  with_machine(() => {
    process = start()
    process.type_text("acs101\r")

    // The shorter wait leaves the save to the end of the run.
    scenarios.wait(each(save_delay / 5, save_delay * 2))
    expect shown(process).contains("4 of 60 credits")
    match each(0..4) {
      0 => process.type_text("q")
      1 => process.type_text(ctrl_c)
      2 => process.signal(:term)
      else => process.signal(:hup)
    }

    expect process.wait_for_exit(1m) is not none and saved_codes() == ["CS 101"]
  })
}

test "--print needs no terminal, but does need a plan" with scenarios {
  with_machine(() => {
    expect run_command("{files} --print")
      == CommandResult { exit_code: 1, stderr: "terms: \"plan.json\": no such file or folder\n" }

    write_file("plan.json", plan_file.write(plan_of(["Fall 2027: CS 101"])))
    result = run_command("{files} --print")
    expect result.exit_code == 0 and result.stdout.contains("Core CS 102 needs 1 more course.")
  })
}
