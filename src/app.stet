// The state of the interface, and what the adviser can do to it. There are no ports here.
import ./calendar { Direction, Season, Term }

pub data App { term: Term }

pub fn App.new(today: Term) -> App { App { term: today } }

pub fn App.select_term(edit self, direction: Direction) {
  if @term.step(direction, copy Season.all) is some(next) { @term = next }
}
