// The panels below the table.
import unicode
import extra/term_ui as ui
import extra/tui { Style }
import ./app { App }
import ./board { Board }
import ./cursor { Cursor }
import ./deals
import ./house { House }
import ./split { Split }
import ./verdict { Standing }

// A panel's border and padding.
const edge_columns = 4

const least_verdict_columns = 32
const least_name_columns = 12

table color_of(standing: Standing) -> tui.Color {
  :unfinished => :usual
  :unfair     => :yellow
  :fair       => :green
}

table next_step(standing: Standing, is_on_name: Bool) -> Str {
  :unfinished | _     => "Each person or couple enters what every room would be worth to them for the whole stay."
  :unfair     | false => "Press s to make these swaps."
  :unfair     | true  => "On an amount, s makes the swaps."
  :fair       | false => "Press q to print the shares."
  :fair       | true  => "On an amount, q prints the shares."
}

// Shows the verdict, and beside it the selected guest's deals if there's room for their figures.
pub fn show(state: App, columns: Size) {
  ui.row(height: :fill, () => {
    verdict_panel(state.current, state.at)
    answer = state.current.answer else return
    guest = state.selected_guest() else return
    needed = edge_columns + least_name_columns + figure_lines(answer, guest)[0].size
    width = max(needed, columns * 55 / 100)
    if columns - width >= least_verdict_columns {
      deals_panel(state.current.home, answer, guest, width)
    }
  })
}

fn verdict_panel(current: Board, at: Cursor) {
  standing = verdict.standing(current)
  border = Style { color: color_of(standing), bold: true }
  ui.panel(
    standing.title,
    width: :fill,
    height: :fill,
    padding: (1, 0),
    border_style: border,
    () => {
      for line in verdict.reasons(current) { ui.text(line) }
      ui.text(next_step(standing, at.is_on_name()), style: ui.theme().muted)
    },
  )
}

// Shows every room as one guest sees it, with the best deal first.
fn deals_panel(home: House, answer: Split, guest: Size, columns: Size) {
  proved require answer.offers.are_from(home)

  ui.panel(
    "Deals for {home.guests[guest].name}",
    width: :fixed(columns),
    height: :fill,
    padding: (1, 0),
    () => {
      own = deals.own(answer, guest)
      lines = figure_lines(answer, guest)
      deal_row("", lines[0], ui.theme().muted)
      for rank, deal in deals.ranked(answer, guest) {
        name = home.rooms[deal.room]
        if deal.room == own.room {
          deal_row("[{name}]", lines[rank + 1], Style { color: :cyan, bold: true })
        } else {
          is_envied = deal.ahead - own.ahead > split.rounding_cents
          deal_row(name, lines[rank + 1], Style { color: if is_envied { :red } else { :usual } })
        }
      }
    },
  )
}

// A heading and then each deal's figures, all of one width.
fn figure_lines(answer: Split, guest: Size) -> List<Text> {
  var figures: List<List<Text>> = [["worth", "price", "ahead"]]
  for deal in deals.ranked(answer, guest) { figures.push(deal.figures()) }
  unicode.format_table(figures, [:right, :right, :right]).lines().map(line => copy line)
}

fn deal_row(room: Str, figures: Str, style: Style) {
  ui.row(gap: 1, style: style, () => {
    ui.label(room, width: :fill)
    ui.label(figures)
  })
}
