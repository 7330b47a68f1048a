import random
import ./fixtures { Mix, random_date, random_degree, random_plan, sample_catalog }

// Makes a degree from the plan's own courses, so that the plan often completes it.
fn degree_for(start: Plan, edit rng: random.Rng) -> Degree {
  mix = Mix { fewest: 1, most: 2, accepts: 3.0 / 4.0, shares: 1.0 / 3.0 }
  random_degree(edit rng, Transcript.new(start.entries).earned.keys(), mix)
}

test "a failure is never refused, records the delay that the screen shows, and lists what moved" (
  seed: u64,
) {
  var rng = random.new(seed)
  start = random_plan(edit rng)
  var app = App.new(sample_catalog(), degree_for(start, edit rng), start, random_date(edit rng))
  for position, entry in start.entries {
    if entry.status is :failed { continue }
    app.select(position)
    was = copy app
    app.mark_failed()

    expect app.dialog is some(:failure) and app.selected_position() == position
    expect app.plan.entries[position].setback
      == Shift.record(was.audit.outlook, app.audit.outlook, app.courses.seasons)

    // A failure can put graduation off, but never takes it away.
    if was.audit.outlook is :graduates(_) { expect app.audit.outlook is :graduates(_) }

    for at, now in app.plan.entries {
      from = was.plan.entries.get(at)?.term
      listed = app.moves.filter(move => move.position == at)
      if from == now.term {
        expect listed.is_empty()
      } else {
        expect listed == [Move { position: at, from }]
      }
    }
  }

  for _ in start.entries { app.undo() }
  expect app.plan.value == start
}
