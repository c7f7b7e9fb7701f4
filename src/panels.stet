// The panels below the table.
import extra/term_ui as ui
import extra/tui { Style }
import ./board { Board }
import ./verdict { Standing }

table color_of(standing: Standing) -> tui.Color {
  :unfinished => :usual
  :unfair     => :yellow
  :fair       => :green
}

table next_step(standing: Standing) -> Str {
  :unfinished => "Each person or couple enters what every room would be worth to them for the whole stay."
  :unfair     => "Press s to make these swaps."
  :fair       => "Press q when everyone is ready."
}

pub fn verdict_panel(current: Board) {
  standing = verdict.standing(current)
  border = Style { color: color_of(standing), bold: true }
  ui.panel(
    standing.title,
    width: :fill,
    height: :fill,
    padding: (1, 0),
    border_style: border,
    () => {
      for line in verdict.reasons(current) { ui.text(line) }
      ui.text(next_step(standing), style: ui.theme().muted)
    },
  )
}
