// The panels below the table.
import unicode
import extra/term_ui as ui
import extra/tui { Style }
import ./board { Board }
import ./cursor { Cursor }
import ./deals
import ./house { House }
import ./split { Split }
import ./verdict { Standing }

table color_of(standing: Standing) -> tui.Color {
  :unfinished => :usual
  :unfair     => :yellow
  :fair       => :green
}

table next_step(standing: Standing, is_on_name: Bool) -> Str {
  :unfinished | _     => "Each person or couple enters what every room would be worth to them for the whole stay."
  :unfair     | false => "Press s to make these swaps."
  :unfair     | true  => "On an amount, s makes the swaps."
  :fair       | false => "Press q to print the shares."
  :fair       | true  => "On an amount, q prints the shares."
}

pub fn verdict_panel(current: Board, at: Cursor) {
  standing = verdict.standing(current)
  border = Style { color: color_of(standing), bold: true }
  ui.panel(
    standing.title,
    width: :weighted(9),
    height: :fill,
    padding: (1, 0),
    border_style: border,
    () => {
      for line in verdict.reasons(current) { ui.text(line) }
      ui.text(next_step(standing, at.is_on_name()), style: ui.theme().muted)
    },
  )
}

// Shows every room as one guest sees it, with the best deal first.
pub fn deals_panel(home: House, answer: Split, guest: Size) {
  proved require answer.offers.are_from(home)

  ui.panel(
    "Deals for {home.guests[guest].name}",
    width: :weighted(11),
    height: :fill,
    padding: (1, 0),
    () => {
      own = deals.own(answer, guest)
      ranked = deals.ranked(answer, guest)
      var figures: List<List<Text>> = [["worth", "price", "ahead"]]
      for deal in ranked { figures.push(deal.figures()) }

      aligned = unicode.format_table(figures, [:right, :right, :right])
      lines = aligned.lines()
      deal_row("", lines[0], ui.theme().muted)
      for rank, deal in ranked {
        name = home.rooms[deal.room]
        if deal.room == own.room {
          deal_row("[{name}]", lines[rank + 1], Style { color: :cyan, bold: true })
        } else {
          is_envied = deal.ahead - own.ahead > split.rounding_cents
          deal_row(name, lines[rank + 1], Style { color: if is_envied { :red } else { :usual } })
        }
      }
    },
  )
}

fn deal_row(room: Str, figures: Str, style: Style) {
  ui.row(gap: 1, style: style, () => {
    ui.label(room, width: :fill)
    ui.label(figures)
  })
}
