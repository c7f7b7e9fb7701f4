// The panels below the table.
import unicode
import extra/term_ui as ui
import extra/tui { Style }
import ./app { App }
import ./board { Board }
import ./deals
import ./house { House }
import ./split { Split }
import ./verdict { Standing }

// A panel's border and padding.
const edge_columns = 4
const edge_rows = 2

const least_verdict_columns = 32
const least_name_columns = 12

table color_of(standing: Standing) -> tui.Color {
  :unfinished => :usual
  :unfair     => :yellow
  :fair       => :green
}

table next_step(standing: Standing, is_on_name: Bool) -> Str {
  :unfinished | _     => "Each person or couple enters what every room would be worth to them for the whole stay."
  :unfair     | false => "Press s to make these swaps."
  :unfair     | true  => "On an amount, s makes the swaps."
  :fair       | false => "Press q to print the shares."
  :fair       | true  => "On an amount, q prints the shares."
}

const unpin_step = "To allow these swaps, press p on a value of each pinned guest in them."

// Shows the verdict, and beside it the selected guest's deals if there's room for both.
pub fn show(state: App, columns: Size, rows: Size) {
  ui.row(height: :fill, () => {
    if state.current.answer is some(answer)
        and state.selected_guest() is some(guest)
        and Size.of(columns - deals_columns(answer, guest, columns)) is some(left)
        and verdict_fits(state.current, left, rows) {
      verdict_panel(state, left, rows)
      deals_panel(state.current.home, answer, guest)
    } else {
      verdict_panel(state, columns, rows)
    }
  })
}

fn deals_columns(answer: Split, guest: Size, screen_columns: Size) -> Int {
  needed = edge_columns + least_name_columns + figure_lines(answer, guest)[0].size
  max(needed, screen_columns * 55 / 100)
}

fn verdict_fits(current: Board, columns: Size, rows: Size) -> Bool {
  columns >= least_verdict_columns and verdict_rows(current, columns) <= rows
}

// How tall a panel has to be for the whole verdict.
pub fn verdict_rows(current: Board, columns: Size) -> Int {
  wrapped(verdict.reasons(current), columns).size + edge_rows
}

fn verdict_panel(state: App, columns: Size, rows: Size) {
  standing = verdict.standing(state.current)
  reasons = wrapped(verdict.reasons(state.current), columns)
  advice = if state.current.is_blocked() {
    unpin_step
  } else {
    next_step(standing, state.at.is_on_name())
  }

  step = wrapped([advice], columns)
  ui.panel(
    standing.title,
    width: :fixed(columns),
    height: :fill,
    padding: (1, 0),
    border_style: Style { color: color_of(standing), bold: true },
    () => {
      for line in reasons { ui.label(line) }
      if reasons.size + step.size <= rows - edge_rows {
        for line in step { ui.label(line, style: ui.theme().muted) }
      }
    },
  )
}

// Breaks lines to fit in a panel that's `columns` wide.
fn wrapped(lines: [Text], columns: Size) -> List<Text> {
  rows = tui.wrap([tui.Run { text: lines.join("\n") }], columns - edge_columns)
  rows.map(row => copy row.map(run => run.text).join("").trim_end())
}

// Shows every room as one guest sees it, with the best deal first.
fn deals_panel(home: House, answer: Split, guest: Size) {
  proved require answer.offers.are_from(home)

  ui.panel(
    "Deals for {home.guests[guest].name}",
    width: :fill,
    height: :fill,
    padding: (1, 0),
    () => {
      own = deals.own(answer, guest)
      lines = figure_lines(answer, guest)
      deal_row("", lines[0], ui.theme().muted)
      for rank, deal in deals.ranked(answer, guest) {
        name = home.room_label(deal.room)
        if deal.room == own.room {
          deal_row("[{name}]", lines[rank + 1], Style { color: :cyan, bold: true })
        } else {
          is_envied = deal.ahead - own.ahead > split.rounding_cents
          deal_row(name, lines[rank + 1], Style { color: if is_envied { :red } else { :usual } })
        }
      }
    },
  )
}

// A heading and then each deal's figures, all of one width.
fn figure_lines(answer: Split, guest: Size) -> List<Text> {
  var figures: List<List<Text>> = [["worth", "price", "ahead"]]
  for deal in deals.ranked(answer, guest) { figures.push(deal.figures()) }
  unicode.format_table(figures, [:right, :right, :right]).lines().map(line => copy line)
}

fn deal_row(room: Str, figures: Str, style: Style) {
  ui.row(gap: 1, style: style, () => {
    ui.label(room, width: :fill)
    ui.label(figures)
  })
}
