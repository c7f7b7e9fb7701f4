// The printout: the rooms and shares, the verdict, and an explanation for each guest. It repeats
// every value that was entered, since the board isn't saved.
import unicode
import ./board { Board }
import ./house { House }
import ./money
import ./split { Split }
import ./verdict

pub fn write(current: Board) -> Text {
  home = current.home
  standing = "{verdict.standing(current).title}. {verdict.reasons(current).join("\n")}\n"
  var sections: List<Text> = ["Vacation House Room Split\n"]
  if current.answer is some(answer) {
    sections.append([share_table(home, answer), standing])
    for guest in 0..home.size() { sections.push(explanation(home, answer, guest)) }
  } else {
    sections.append([standing, entries_so_far(home)])
  }

  sections.join("\n")
}

fn share_table(home: House, answer: Split) -> Text {
  var rows: List<List<Text>> = [["Room", "Guest", "Share"]]
  for room, name in home.rooms {
    guest = home.placement.guest_in(room)
    rows.push([name, home.guests[guest].name, money.format(answer.shares[guest])])
  }

  rows.push(["Rent", "", money.format(answer.offers.rent)])
  unicode.format_table(rows, [:left, :left, :right])
}

fn explanation(home: House, answer: Split, guest: Size) -> Text {
  holders = answer.holders_by_deal(guest)
  var text = "For {home.guests[guest].name}\n  {own_deal(home, answer, guest)}\n"
  if holders.first_where(holder => holder != guest) is some(rival) {
    text.add("  {comparison(home, answer, guest, rival)}\n")
  }

  var rows: List<List<Text>> = [["Room", "Worth to you", "Price", "Ahead by"]]
  for holder in holders {
    name = home.room_name_of(holder)
    rows.push([
      if holder == guest { "{name} (yours)" } else { name },
      money.format(answer.offers.worth(guest, holder)),
      money.format(answer.shares[holder]),
      money.format_signed(answer.deal(guest, holder)),
    ])
  }

  aligned = unicode.format_table(rows, [:left, :right, :right, :right])
  for line in aligned.lines() { text.add("    {line}\n") }
  text
}

fn own_deal(home: House, answer: Split, guest: Size) -> Text {
  share = answer.shares[guest]
  payment = if share < 0 { "are paid {money.format(-share)}" } else { "pay {money.format(share)}" }
  worth = money.format(answer.offers.worth(guest, guest))
  deal = answer.deal(guest, guest)
  outcome = match deal.sign() {
    1 => "You come out {money.format(deal)} ahead."
    0 => "You break even."
    else => "You come out {money.format(-deal)} behind."
  }

  "You have {home.room_name_of(guest)} and {payment}. It's worth {worth} to you.\n  {outcome}"
}

// Compares a guest's own deal with the best of the others, which is the room of `rival`.
fn comparison(home: House, answer: Split, guest: Size, rival: Size) -> Text {
  room = home.room_name_of(rival)
  envy = answer.envy(guest, rival)
  if envy < 0 {
    "Your next best choice, {room}, would leave you {money.format(-envy)} worse off."
  } else if envy == 0 {
    "{room} would suit you just as well at its price, but no better."
  } else if answer.is_fair() {
    "{room} would suit you better by one cent, which comes from rounding the shares."
  } else {
    "You'd rather have {room}, which would leave you {money.format(envy)} better off."
  }
}

fn entries_so_far(home: House) -> Text {
  var rows: List<List<Text>> = [["Rent {money.format_or_blank(home.rent)}"] + home.rooms]
  for guest, entered in home.guests {
    var row: List<Text> = [entered.name]
    for room, value in entered.values {
      amount = money.format_or_blank(value)
      row.push(if home.placement.room_of[guest] == room { "[{amount}]" } else { amount })
    }

    rows.push(row)
  }

  unicode.format_table(rows, [unicode.Align.left] + List.filled(home.size(), unicode.Align.right))
}
