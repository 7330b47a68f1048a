// The state of the interface, and what the adviser can do to it. There are no ports here.
import time
import ./audit { Audit }
import ./calendar { Direction, Season, Seasons, Term }
import ./catalog { Catalog, Credits }
import ./degree { Degree }
import ./findings { Finding }
import ./outlook { Shift }
import ./plan { Entry, Plan, is_sound }
import ./printout
import ./proposal { Proposal }
import ./proposal_text
import ./slide
import ./soonest/problem { DeadEnd }
import ./soonest/rules
import ./transcript { Transcript }

// The cursor is on a course of `term`, or on the empty cell after its last one.
pub data Cursor { term: Term, column: Size = 0 }

// What's been typed in the dialog for a new entry, and which of its matches is chosen.
pub data Draft { typed: Text = "", choice: Size = 0 }

// A proposal from this first term, if a plan is possible, and what its dialog said on this date.
pub data Offer { first: Term, proposal: Proposal?, lines: List<Finding>, date: time.Date }

// `failure` reports on the course that was just failed, which is the selected one, and `term_off`
// on the cursor's term.
pub type Dialog =
  | add(Draft)
  | help
  | failure
  | term_off(Shift)
  | printout(List<Text>)
  | soonest(Frozen<Offer>)

// An entry that slid. A retake is new, so it has no term that it came from.
pub data Move { position: Size, from: Term? }

type Version { plan: Frozen<Plan>, cursor: Cursor }

pub type App {
  pub readonly courses: Frozen<Catalog>,
  pub readonly goal: Frozen<Degree>,
  pub readonly plan: Frozen<Plan>,
  pub readonly audit: Frozen<Audit>,
  pub readonly cursor: Cursor,
  // Kept up to date by whoever has the clock. A new date changes nothing in the plan.
  pub today: time.Date,
  // These last until the plan's next change.
  pub readonly moves: List<Move> = [],
  pub dialog: Dialog? = none,
  // Says what the last key did, if that doesn't show, or why it did nothing.
  pub notice: Text = "",
  // Stays on the screen until a save succeeds.
  pub save_problem: Text? = none,
  // Set by the view, and cleared by whoever writes the printout's file.
  pub wants_printout: Bool = false,
  earlier_versions: List<Version> = [],
}
  // The checks on the screen are never out of date.
  claim identical(@audit.value, Audit.new(@plan.entries, @goal.value))
  claim identical(@audit.transcript, Transcript.new(@plan.entries))
  // No key puts a course in one term twice or in a term off, and nor does undo.
  claim is_sound(@plan.value)
  claim every version in @earlier_versions { is_sound(version.plan.value) }

// The cursor begins at the first course that's still to come.
pub fn App.new(
  take courses: Catalog,
  take goal: Degree,
  take start: Plan,
  today: time.Date,
) -> App {
  proved require is_sound(start)

  planned = start.entries.filter(entry => entry.status is :planned)
  term =
    planned.map(entry => entry.term).min() else calendar.term_of(today).or_next_in(courses.seasons)
  App {
    audit: Frozen.of(Audit.new(start.entries, goal)),
    courses: Frozen.of(courses),
    goal: Frozen.of(goal),
    plan: Frozen.of(start),
    cursor: Cursor { term },
    today,
  }
}

// The table has rows for the seasons that the university teaches in, and any other that's in use.
fn App.usual_seasons(self) -> Seasons {
  in_use = @plan.terms_in_use()
  Season.all.filter(season => {
    @courses.seasons.has(season) or in_use.any(term => term.season() == season)
  })
}

// A season that has just been emptied keeps its rows while the cursor is in one.
pub fn App.seasons(self) -> Seasons {
  usual = @usual_seasons()
  Season.all.filter(season => usual.has(season) or @cursor.term.season() == season)
}

pub fn App.selected_position(self) -> Size? { @plan.positions_in(@cursor.term).get(@cursor.column) }
pub fn App.selected(self) -> Entry? { @plan.entries[try @selected_position()] }

pub fn App.select_term(edit self, direction: Direction) {
  term = @cursor.term.step(direction, @seasons()) else return
  @cursor = Cursor { term, column: min(@cursor.column, @plan.positions_in(term).size) }
}

pub fn App.select_left(edit self) {
  if @cursor.column > 0 { @cursor.column -= 1 }
}

pub fn App.select_right(edit self) {
  if @selected_position() is not none { @cursor.column += 1 }
}

fn App.select(edit self, position: Size) {
  term = @plan.entries[position].term
  @cursor = Cursor { term, column: @plan.entries[..position].count(entry => entry.term == term) }
}

fn App.show(edit self, take shown: Frozen<Plan>) {
  proved require is_sound(shown.value)

  @audit = Frozen.of(Audit.new(shown.entries, @goal.value))
  @plan = shown
  @moves.clear()
}

// Every change to the plan goes through here, so that it can be undone.
fn App.change_to(edit self, take revised: Plan) {
  proved require is_sound(revised)

  @earlier_versions.push(Version { plan: @plan, cursor: @cursor })
  @show(Frozen.of(revised))
}

pub fn App.undo(edit self) {
  version = @earlier_versions.pop() else return @refuse("There's nothing to undo.")
  @show(version.plan)
  @cursor = version.cursor
}

fn App.refuse(edit self, reason: Str) { @notice = reason }

pub fn App.add(edit self, entry: Entry) {
  var revised = copy @plan.value
  revised.add(entry) catch e { return @refuse("{e}.") }
  @change_to(revised)
  @select(@plan.entries.size - 1)
  @dialog = none
}

fn App.edit_selected(edit self, change: fn(edit Plan, Size)) {
  position = @selected_position() else return @refuse("Move to a course first.")
  var revised = copy @plan.value
  change(edit revised, position)
  @change_to(revised)
}

pub fn App.remove(edit self) {
  @edit_selected((edit revised, position) => { _ = revised.entries.remove(position) })
}

pub fn App.toggle_passed(edit self) {
  @edit_selected((edit revised, position) => {
    edit entry = revised.entries[position]
    entry.status = if entry.status is :passed { :planned } else { :passed }
    entry.setback = none
  })
}

pub fn App.toggle_waiver(edit self) {
  @edit_selected((edit revised, position) => {
    edit entry = revised.entries[position]
    entry.is_waived = not entry.is_waived
  })
}

// Moves the selected course, and nothing else, to the nearest term that offers it and isn't off.
pub fn App.move(edit self, direction: Direction) {
  position = @selected_position() else return @refuse("Move to a course first.")
  var revised = copy @plan.value
  var term = @cursor.term
  loop {
    term = term.step(direction, revised.entries[position].course.offered)
      else return @refuse("The calendar ends here.")
    if not revised.terms_off.has(term) { break }
  }

  revised.move(position, term) catch e { return @refuse("{e}.") }
  @change_to(revised)
  @select(position)
}

// Changes the limit for every term of the cursor's season.
pub fn App.change_limit(edit self, credits: Int) {
  var revised = copy @plan.value
  edit limit = revised.limits.of(@cursor.term.season())
  limit = Credits.of(limit + credits) else return @refuse("The limit can't go any further.")
  @change_to(revised)
}

// Returns the plan as it would be if this entry were failed, with the setback noted on the entry.
pub fn App.if_failed(self, position: Size) -> Plan {
  claim if succeeds {
    slide.is_valid_slide(@plan.entries, result.entries, :failure(position), @today)
  }

  claim if succeeds {
    slide.stays_on_track(@plan.entries, result.entries, :failure(position), @audit.transcript)
  }

  claim if succeeds {
    result.limits == @plan.limits and result.student == @plan.student
  }

  claim if succeeds { result.terms_off == @plan.terms_off and is_sound(result) }

  // The delay is from the outlook on the screen to that of the plan after the slide.
  claim if slide.after_failing(@plan.value, position, @today) returns slid {
    succeeds
      and result.entries[position].setback is some(setback)
      and setback.before == @audit.outlook
      and setback.after == Audit.new(slid.entries, @goal.value).outlook
      and result.entries.without(position) == slid.entries.without(position)
  }

  // Whatever seasons a later catalog has, the delay reads as it does with this one.
  claim if succeeds and result.entries[position].setback is some(setback) {
    every later: Seasons {
      setback.describe(later)
        == Shift { before: setback.before, after: setback.after }.describe(@courses.seasons)
    }
  }

  var revised = slide.after_failing(@plan.value, position, @today)
  after = Audit.new(revised.entries, @goal.value).outlook
  spec unnoted = revised.entries
  revised.entries[position].setback = Shift.record(@audit.outlook, after, @courses.seasons)
  proof slide.setback_is_harmless(
    @plan.entries,
    unnoted,
    position,
    revised.entries[position],
    @audit.transcript,
  )
  revised
}

pub fn App.mark_failed(edit self) {
  claim slide.avoids_ended_terms((old @plan).entries, @plan.entries, old @today)

  // If the plan changes at all, it's by a failure of the selected course.
  spec was = old self
  claim @plan == was.plan
    or (was.selected_position() is some(selected)
      and slide.is_valid_slide(was.plan.entries, @plan.entries, :failure(selected), was.today)
      and slide.follows_prerequisites(
        was.plan.entries,
        @plan.entries,
        :failure(selected),
        was.audit.transcript.earned,
        @audit.transcript.earned,
      ))

  claim slide.loses_no_credit(was.audit.transcript.earned, @audit.transcript.earned)

  // It does just what the "If failed" line foretold.
  claim if was.selected_position() is some(selected)
      and was.plan.entries[selected].status is not :failed
      and was.if_failed(selected) returns foretold {
    @plan.value == foretold
  }

  position = @selected_position() else return @refuse("Move to a course first.")
  if @plan.entries[position].status is :failed {
    return @refuse("That's already marked as failed.")
  }

  revised = @if_failed(position) catch e { return @refuse("It can't be retaken, since {e}.") }

  @slide_to(revised)
  @dialog = :failure
}

// Returns the attempt that's assumed passed, if that's why the failure just now added no retake.
pub fn App.stand_in_for(self, failed: Entry) -> Entry? {
  has_retake = @moves.any(move => move.from is none)
  if has_retake { return none }

  @audit.transcript.assumed_passed(@today).first_where(other => other.course == failed.course)
}

// Takes the cursor's term off, or opens it again.
pub fn App.toggle_term_off(edit self) {
  spec was = old self
  claim if was.plan.terms_off.has(was.cursor.term) {
    // Opening a term moves nothing.
    @plan.entries == was.plan.entries and not @plan.terms_off.has(was.cursor.term)
  } else if slide.after_taking_off(was.plan.value, was.cursor.term, was.today) returns slid {
    @plan.value == slid
  } else {
    @plan == was.plan
  }

  claim every other: Term {
    other == was.cursor.term or @plan.terms_off.has(other) == was.plan.terms_off.has(other)
  }

  term = @cursor.term
  if @plan.terms_off.has(term) {
    var opened = copy @plan.value
    opened.terms_off.swap_remove(term)
    return @change_to(opened)
  }

  revised = slide.after_taking_off(@plan.value, term, @today) catch e {
    return @refuse("{term} can't be taken off, since {e}.")
  }

  before = @audit.outlook
  @slide_to(revised)
  @cursor.column = 0
  if not @moves.is_empty() { @dialog = :term_off(Shift { before, after: @audit.outlook }) }
}

// Changes the plan to one whose entries have kept their positions, and notes which of them slid.
fn App.slide_to(edit self, take revised: Plan) {
  proved require is_sound(revised)

  var moves = List<Move>()
  for at, entry in revised.entries {
    from = @plan.entries.get(at)?.term
    if from != entry.term { moves.push(Move { position: at, from }) }
  }

  @change_to(revised)
  @moves = moves.sorted_by(move => @plan.entries[move.position].term.number)
}

pub fn App.printout(self) -> Text {
  printout.text(@plan.value, @courses.value, @goal.value, @today)
}

// The earliest term from which a proposal may change the plan.
fn App.earliest_first_term(self) -> Term {
  rules.earliest_first_term(@plan.entries, @usual_seasons(), @today)
    else fail DeadEnd { reason: "No term is left before the calendar ends." }
}

fn App.proposal_from(self, first: Term) -> Proposal {
  proposal.propose(@plan.value, @courses.courses, @goal.value, first)
}

pub fn App.proposal_printout(self) -> Text {
  proposed = @proposal_from(@earliest_first_term())
  said = proposal_text.lines(proposed, @courses.seasons, @today).map(line => line.text)
  "PROPOSAL, NOT SAVED\n{said.join("\n")}\n\n"
    + printout.text(proposed.plan, @courses.value, @goal.value, @today)
}

// Opens the dialog of a proposal, from the earliest first term unless a later one is wanted.
pub fn App.propose(edit self, wanted: Term? = none) {
  earliest = @earliest_first_term() catch e {
    @dialog = none
    return @refuse(e.reason)
  }

  first = max(earliest, wanted else earliest)
  var offer = Offer { first, proposal: none, lines: [], date: @today }
  {
    proposed = @proposal_from(first)
    offer.lines = proposal_text.lines(proposed, @courses.seasons, @today)
    offer.proposal = proposed
  } catch e {
    offer.lines = proposal_text.dead_end_lines(first, e.reason)
  }

  @dialog = :soonest(Frozen.of(offer))
}

pub fn App.move_first_term(edit self, from: Term, direction: Direction) {
  first = from.step(direction, @usual_seasons()) else return
  if rules.can_be_first(first, @plan.entries, @today) { @propose(first) }
}

pub fn App.accept(edit self, offer: Offer) {
  // If the plan changes at all, it's to the proposed one, from a first term that hasn't ended.
  claim @plan.value == (old @plan).value
    or (offer.proposal is some(accepted)
      and @plan.value == accepted.plan
      and rules.is_valid_proposal((old @plan).value, @plan.value, accepted.first)
      and not accepted.first.has_ended(old @today))

  claim slide.avoids_ended_terms((old @plan).entries, @plan.entries, old @today)

  proposed = offer.proposal else return
  if proposed.original != @plan.value { panic("the plan can't change behind a dialog") }
  if proposed.first.has_ended(@today) { return @propose(proposed.first) }

  @dialog = none
  if proposed.plan == proposed.original { return }
  @change_to(proposed.plan)
  @cursor.column = min(@cursor.column, @plan.positions_in(@cursor.term).size)
}
