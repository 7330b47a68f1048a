// The plan is saved as it changes, despite failing disks and other advisers.
import server/scenarios { becomes_true, run_command, start_command, write_file }
import ../fixtures { plan_of }
import ../plan_file
import ./helpers/machine { files, press, quit, saved_codes, saved_plan, shown, start, with_machine }

test "a change is saved by itself, and is there the next time" with scenarios {
  with_machine(() => {
    first = start("{files} --student Maya")
    press(first, "acs101\r", "4 of 60 credits")
    expect becomes_true(1s, () => saved_codes() == ["CS 101"])
    first.signal(:kill)

    text = shown(start())
    expect text.contains("Maya, BS Computer Science") and text.contains("4 of 60 credits")
  })
}

test "just looking writes nothing" with scenarios {
  with_machine(() => { expect quit(start()) == 0 and saved_plan() is none })
}

test "a file that isn't a plan is left alone" with scenarios {
  with_machine(() => {
    write_file("plan.json", "shopping list")
    expect run_command(files, has_terminal: true).exit_code == 1
    expect scenarios.read_file("plan.json") == "shopping list"
  })
}

test "of two advisers with one plan, the second is told, and loses nothing" with scenarios {
  with_machine(() => {
    (first, second) = (start(), start())
    first.type_text("acs101\r")
    second.type_text("aeng101\r")
    warning = "Not saved: someone else has changed the file"
    expect becomes_true(2s, () => shown(first).contains(warning) or shown(second).contains(warning))

    (winner, kept, loser, printed) = if shown(second).contains(warning) {
      (first, "CS 101", second, "ENG 101")
    } else {
      (second, "ENG 101", first, "CS 101")
    }

    expect quit(winner) == 0 and quit(loser) == 1 and saved_codes() == [kept]
    expect loser.stdout().contains("\"course\": \"{printed}\"")
  })
}

test "a save that fails at any step is tried again" (steps: u8) with scenarios {
  with_machine(() => {
    process = start()
    scenarios.set_disk_fault(:error_after(steps % 24), optional: true)
    press(process, "acs101\r", "4 of 60 credits")
    expect becomes_true(
      1s,
      () => shown(process).contains("Not saved") or saved_codes() == ["CS 101"],
    )

    scenarios.set_disk_fault(:ok)
    press(process, "aeng101\r", "7 of 60 credits")
    expect quit(process) == 0 and saved_codes() == ["CS 101", "ENG 101"]
  })
}

test "a change that's undone doesn't stay in the file after a save that failed" with scenarios {
  with_machine(() => {
    write_file("plan.json", plan_file.write(plan_of(["Fall 2027: CS 101"])))
    process = start()

    // The file is replaced, and then its folder can't be synced.
    scenarios.set_disk_fault(:error_after(1))
    press(process, "d", "Not saved")
    expect saved_codes().is_empty()
    press(process, "u", "4 of 60 credits")

    scenarios.set_disk_fault(:ok)
    expect quit(process) == 0 and saved_codes() == ["CS 101"]
  })
}

test "saving goes on after the disk drops out partway through a save" with scenarios {
  with_machine(() => {
    process = start()
    outage = [each(0..40)] + List.filled(400, 0)
    scenarios.main_host().edit_disk(disk => { disk.failing_calls = outage })
    press(process, "acs101\r", "4 of 60 credits")
    scenarios.wait(1s)

    scenarios.main_host().edit_disk(disk => { disk.failing_calls = [] })
    press(process, "aeng101\r", "7 of 60 credits")
    expect quit(process) == 0 and saved_codes() == ["CS 101", "ENG 101"]
  })
}

test "whatever fails during a save, the file has the old plan or the new one" with scenarios {
  with_machine(() => {
    write_file("plan.json", plan_file.write(plan_of(["Fall 2027: CS 101"])))
    simulate(() => {
      process = start_command(files, has_terminal: true)
      process.type_text("aeng101\rq")
      _ = process.wait_for_exit(1m)
    })

    scenarios.power_loss()
    expect saved_codes() == ["CS 101"] or saved_codes() == ["CS 101", "ENG 101"]
  })
}
