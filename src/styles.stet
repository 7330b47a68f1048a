// How findings look on the screen. Color is never the only sign, since a terminal may have none.
import extra/term_ui as ui
import extra/tui { Style }
import ./findings { Finding, Tone }

pub const muted = Style { dim: true }

pub table style_of(tone: Tone) -> Style {
  :good    => Style { color: :green }
  :neutral => Style {}
  :warning => Style { color: :yellow }
  :bad     => Style { color: :red }
}

pub fn show_finding(finding: Finding) { ui.text(finding.text, style: style_of(finding.tone)) }

// Keeps room for this many rows, so that the screen holds still, but grows to show any more.
pub fn at_least(rows: Size, children: fn()) {
  ui.row(() => {
    ui.column(width: :fixed(0), height: :fixed(rows), () => {})
    ui.column(width: :fill, children)
  })
}
