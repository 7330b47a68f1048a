// The dialog that shows a proposal, or why there can be none.
import extra/term_ui as ui
import ./app { App, Offer }
import ./styles { muted, show_finding }

pub fn show(edit app: App, offer: Frozen<Offer>) {
  ui.dialog("soonest", "Soonest graduation", width: :fill, height: :fill, () => {
    // The name changes with the first term, so that a new list is shown from its top.
    ui.scroll_list("from {offer.first}", offer.lines.size, at => show_finding(offer.lines[at]))
    ui.separator()
    enter = if offer.proposal is none { "" } else { "Enter accept  " }
    ui.label("{enter}< > first term  ↑↓ scroll  Esc cancel", style: muted)

    if ui.is_pressed(:char('<')) { app.move_first_term(offer.first, :earlier) }
    if ui.is_pressed(:char('>')) { app.move_first_term(offer.first, :later) }
    if ui.is_pressed(:enter) { app.accept(offer) }
    if ui.is_pressed(:escape) { app.dialog = none }

    // A term may end while this is open. Doing this in every pass would let Enter accept a new
    // proposal before it had been shown.
    if ui.every("date", 1m) and offer.date != app.today { app.propose(offer.first) }
  })
}
