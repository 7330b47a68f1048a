// How findings look on the screen. Color is never the only sign, since a terminal may have none.
import extra/term_ui as ui
import extra/tui { Style }
import ./findings { Finding, Tone }

pub const muted = Style { dim: true }

pub table style_of(tone: Tone) -> Style {
  :good    => Style { color: :green }
  :neutral => Style {}
  :warning => Style { color: :yellow }
  :bad     => Style { color: :red }
}

pub fn show_finding(finding: Finding) { ui.text(finding.text, style: style_of(finding.tone)) }
