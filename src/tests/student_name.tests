// What --student may do to a plan.
import server/scenarios { CommandResult, run_command, start_command, write_file }
import ../fixtures { maya_file, sample_plan }
import ../plan { Plan }
import ../plan_file
import ./helpers/machine { files, quit, saved_plan, shown, start, with_machine }

test "--student is refused if the plan has another name, with a terminal or not" with scenarios {
  with_machine(() => {
    write_file("plan.json", maya_file)
    process = start_command("{files} --student Sam", has_terminal: each(false, true))
    expect process.wait_for_exit(1s) == 1
    expect scenarios.read_file("plan.json") == maya_file.utf8()
    expect run_command("{files} --student Sam") == CommandResult {
      exit_code: 1,
      stderr: "terms: plan.json: the plan belongs to Maya Okafor, and not to Sam. "
        + "To correct the name, edit the file.\n",
    }
  })
}

test "--student is refused even if only its capitals differ" with scenarios {
  with_machine(() => {
    write_file("plan.json", maya_file)
    result = run_command("{files} --student \"maya okafor\"")
    expect result.exit_code == 1 and scenarios.read_file("plan.json") == maya_file.utf8()
    expect result.stderr.contains("belongs to Maya Okafor, and not to maya okafor.")
  })
}

test "--student may repeat the saved name, or put another on the printout alone" with scenarios {
  with_machine(() => {
    write_file("plan.json", maya_file)
    process = start("{files} --student \"Maya Okafor\"")
    expect shown(process).contains("Maya Okafor, BS") and quit(process) == 0
    expect run_command("{files} --student Sam --print").stdout.starts_with("Sam, BS")
    expect scenarios.read_file("plan.json") == maya_file.utf8()
  })
}

test "--student names a saved plan that has no name" with scenarios {
  with_machine(() => {
    write_file("plan.json", plan_file.write(Plan { ..sample_plan(), student: none }))
    expect quit(start("{files} --student Sam")) == 0
    expect saved_plan() == Plan { ..sample_plan(), student: "Sam" }
  })
}

test "--student names a plan even if there's no terminal to open it on" with scenarios {
  with_machine(() => {
    write_file("plan.json", plan_file.write(Plan { ..sample_plan(), student: none }))
    result = run_command("{files} --student Sam")
    expect result.exit_code == 1 and result.stderr.contains("can't use the terminal")
    expect saved_plan() == Plan { ..sample_plan(), student: "Sam" }
  })
}
