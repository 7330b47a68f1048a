import io
import system { FakeDisk }
import ./fixtures { plan_of, sample_catalog }

with Fs, Disk, FileInfo, FileControl = FakeDisk.new()

// The disk answers some calls, and then fails the next few.
data Outage { after: Int where 0 <= it < 32, length: Int where 1 <= it <= 8 }

// Each choice is of one of a few plans, so that a plan is often saved twice.
type Choice = Int where 0 <= it < 3
type Step = save(Choice) | save_during(Choice, Outage) | other_adviser_saves

fn our_plan(choice: Choice) -> Frozen<Plan> { Frozen.of(plan_of(["Fall {2027 + choice}: CS 101"])) }

fn try_saving(edit stored: Stored, choice: Choice) -> io.Error? {
  stored.save("plan.json", our_plan(choice)) catch io.Error(e) { return e }
  none
}

test "whatever failed before, a save is refused if someone else has saved, and only then" (
  steps: List<Step>,
) {
  theirs = plan_file.write(plan_of(["Fall 2027: ENG 101"]))
  var stored = load("plan.json", sample_catalog()), is_theirs = false
  for step in steps.first_items(12) {
    match step {
      :other_adviser_saves => {
        io.save("plan.json", theirs)
        is_theirs = true
      }
      :save_during(choice, outage) => {
        Fs.failing_calls = [outage.after] + List.filled(outage.length - 1, 0)
        problem = try_saving(edit stored, choice)
        Fs.failing_calls = []
        expect is_theirs or problem?.reason is not some(:changed)
      }
      :save(choice) => {
        problem = try_saving(edit stored, choice)
        if is_theirs {
          expect problem?.reason is some(:changed)
        } else {
          expect problem is none
          expect load("plan.json", sample_catalog()).plan == our_plan(choice)
        }
      }
    }

    if is_theirs { expect io.read_text("plan.json") == theirs }
  }
}
