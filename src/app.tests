import random
import ./degree { Requirement }
import ./fixtures { random_date, random_plan, sample_catalog }

// Makes a degree from the plan's own courses, so that the plan often completes it.
fn degree_for(start: Plan, edit rng: random.Rng) -> Degree {
  codes = Transcript.new(start.entries).earned.keys()
  requirements = List.filled_by(1 + rng.below(2), _ => Requirement {
    name: "A requirement",
    needed: 1 + rng.below(2),
    options: Set.of(codes.filter(_ => rng.below(4) > 0)),
    shares: rng.below(3) == 0,
  })

  Degree { name: "A degree", credits: 1 + rng.below(8), requirements }
}

test "a failure is never refused, records the delay that the screen shows, and lists what moved" (
  seed: u64,
) {
  var rng = random.new(seed)
  start = random_plan(edit rng)
  var app = App.new(sample_catalog(), degree_for(start, edit rng), start, random_date(edit rng))
  for position, entry in start.entries {
    if entry.status is :failed { continue }
    app.select(position)
    was = copy app
    app.mark_failed()

    expect app.dialog is some(:failure) and app.selected_position() == position
    expect app.plan.entries[position].setback
      == Setback.record(was.audit.outlook, app.audit.outlook, app.courses.seasons)

    // A failure can put graduation off, but never takes it away.
    if was.audit.outlook is :graduates(_) { expect app.audit.outlook is :graduates(_) }

    for at, now in app.plan.entries {
      from = was.plan.entries.get(at)?.term
      listed = app.moves.filter(move => move.position == at)
      if from == now.term {
        expect listed.is_empty()
      } else {
        expect listed == [Move { position: at, from }]
      }
    }
  }

  for _ in start.entries { app.undo() }
  expect app.plan.value == start
}
