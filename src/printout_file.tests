// Which files the p key may replace.
import random
import system { FakeDisk }
import server/scenarios { run_command, write_file }
import ./fixtures { maya_file, sample_catalog, sample_plan }
import ./plan { Plan }
import ./plan_file
import ./storage
import ./tests/helpers/machine { files, press, quit, saved_codes, start, with_machine }

// Makes a JSON value of any kind, with repeated names, huge numbers and deep nesting.
fn random_json(edit rng: random.Rng, depth: Int, is_object: Bool) -> Text {
  parts = List.filled_by(rng.below(depth), _ => random_json(edit rng, depth - 1, rng.below(2) == 0))
  if is_object {
    return "\{{parts.map(each => "\"é{rng.below(3)}\": {each}").join(",")}}"
  }

  match rng.below(6) {
    0 => "null"
    1 => "1e999"
    2 => `"{}"`
    3 => "[".repeat(20_000) + "]".repeat(20_000)
    else => "[{parts.join(",")}]"
  }
}

fn paths_with(printout: Path) -> Paths {
  Paths { catalog: "catalog.json", degree: "degree.json", plan: "plan.json", printout }
}

test "p shows the printout, and Enter writes it" with scenarios {
  with_machine(() => {
    (option, name) = each(("", "printout.txt"), (" --out maya.txt", "maya.txt"))
    process = start(files + option)
    press(process, "acs101\rf\rp", "FAILED COURSES")
    press(process, "\r", "Printed to {name}.")
    expect quit(process) == 0
    expect scenarios.read_file(name) == run_command("{files} --print").stdout
  })
}

test "the printout never replaces an input" with scenarios {
  with_machine(() => {
    write_file("plan.json", plan_file.write(Plan {}))
    name = each("catalog.json", "degree.json", "plan.json")
    before = scenarios.read_file(name)
    press(start("{files} --out ./{name}"), "p\r", "is one of the inputs")
    expect scenarios.read_file(name) == before
  })
}

test "the printout never takes the place of a plan that's yet to be saved" with scenarios {
  with_machine(() => {
    process = start("{files} --out {each("plan.json", "./plan.json", "/here/plan.json")}")
    press(process, "p\r", "is one of the inputs")
    press(process, "acs101\r", "4 of 60 credits")
    expect quit(process) == 0 and saved_codes() == ["CS 101"]
  })
}

test "the printout doesn't replace another student's plan, whatever its catalog" with scenarios {
  with_machine(() => {
    other = maya_file.replace("CS 490", each("CS 490", "LAW 490"))
    write_file("plan.json", maya_file)
    write_file("other.json", other)
    press(start("{files} --out other.json"), "p\r", "Not printed: other.json holds a JSON object")
    expect scenarios.read_file_bytes("other.json") == other
  })
}

test "the printout replaces an earlier one" with scenarios {
  with_machine(() => {
    write_file("plan.json", maya_file)
    write_file("maya.txt", run_command("{files} --print --student \{Sam}").stdout)
    press(start("{files} --out maya.txt"), "p\r", "Printed to maya.txt.")
    expect scenarios.read_file("maya.txt") == run_command("{files} --print").stdout
  })
}

test "the printout replaces a plan that's too damaged to be JSON" with scenarios {
  with_machine(() => {
    write_file("plan.json", maya_file)
    write_file("cut.json", maya_file[..100])
    press(start("{files} --out cut.json"), "p\r", "Printed to cut.json.")
    expect scenarios.read_file("cut.json") == run_command("{files} --print").stdout
  })
}

test "the screen says so if the printout's name is a folder's" with scenarios {
  with_machine(() => {
    write_file("plan.json", maya_file)
    write_file("reports/maya.txt", "An earlier printout")
    press(start("{files} --out reports"), "p\r", `Not printed: "reports": it's a folder`)
  })
}

test "the printout isn't written through a link to a plan that's yet to be saved" with scenarios {
  with_machine(() => {
    file_details.make_symlink("plan.json", "link")
    process = start("{files} --out link")
    press(process, "p\r", "Not printed: link is a link that leads to no file.")
    press(process, "acs101\r", "4 of 60 credits")
    expect quit(process) == 0 and saved_codes() == ["CS 101"]
  })
}

test "a file is kept from the printout just if it holds a JSON object" (seed: u64)
    with Fs, Disk, FileInfo, FileControl = FakeDisk.new() {
  var rng = random.new(seed)
  is_object = rng.below(3) > 0
  mark = ["", "\u{feff}"][rng.below(2)]
  margin = " \t\r\n".repeat([0, 1, 50_000][rng.below(3)])
  ending = ["", "\n", ", BS Computer Science"][rng.below(3)]
  text = mark + margin + random_json(edit rng, 4, is_object) + ending

  // An editor may have saved it in Latin-1.
  contents = if rng.below(4) == 0 { text.bytes.replace("é", [0xe9]) } else { copy text.bytes }
  io.save("file", contents)
  file_details.make_symlink("file", "link")

  notice = write(paths_with(if rng.below(2) == 0 { "file" } else { "link" }), "A printout")
  if is_object and ending.is_blank() {
    expect notice.starts_with("Not printed") and io.read("file") == contents
  } else {
    expect notice.starts_with("Printed") and io.read_text("file") == "A printout"
  }
}

test "wherever links lead, a new plan can be saved after the printout" (seed: u64)
    with Fs, Disk, FileInfo, FileControl = FakeDisk.new() {
  var rng = random.new(seed)
  names: List<Path> = ["plan.json", "a", "b", "c"]
  detours: List<Path> = ["here/plan.json", "here/a", "here/b", "here/c"]
  file_details.make_symlink(".", "here")

  // Says which name each one finally leads to. No link goes in a circle.
  var ends = [0, 1, 2, 3]
  var order = [0, 1, 2, 3]
  rng.shuffle(edit order)
  for done in 1..order.size {
    if rng.below(2) == 0 { continue }
    (from, to) = (order[done], order[rng.below(done)])
    file_details.make_symlink([names, detours][rng.below(2)][to], names[from])
    ends[from] = ends[to]
  }

  var stored = storage.load("plan.json", sample_catalog())
  out = rng.below(names.size)
  notice = write(paths_with(names[out]), "A printout")
  expect notice.starts_with("Printed") == (ends[out] == out and out != ends[0])

  stored.save("plan.json", Frozen.of(sample_plan()))
  expect storage.load("plan.json", sample_catalog()).plan.value == sample_plan()
}
