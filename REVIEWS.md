# Reviews

## 2027-01-08, after pins (b27165c)
Two small bugs, and neither comes from pins. For the amounts on the board, no share, verdict or pin
was wrong.

### What was tried
All of it was typed into the built program, on a terminal.
- 3,000 random sittings of up to six guests, with pins, moves, trades, shrinking, additions, removals
  and undo, and amounts from a few cents to the largest. Each printout's rooms, pins, sum, envy,
  deals, verdict and suggestion agreed with a separate model that tries every placement.
- 1,200 houses with values in round hundreds, for which suggestion comes first (bug 1).
- Odd and pasted amounts (bug 2), long and wide names, windows down to 1 by 1, a full disk, Ctrl-C,
  SIGTERM and SIGHUP.
- 300 guests in rooms of 20, ten of them pinned, with random, tied and ordered values. Typing it all
  in and taking every suggestion took 20 to 60 s, in under 50 MB.

### Bugs
1. **When two placements tie for best, the suggestion that gains most may not come first.**
   - Input: four guests in four single rooms, each in the room of their number, and a rent of 1,600.
     Guest 1 gives 300, 500, 300, 300; Guest 2 500, 300, 500, 300; Guest 3 300, 300, 300, 500; and
     Guest 4 500, 300, 500, 300.
   - Right: the circle in which each guest takes the next room, which adds 800.00 and is fair after
     one `s`. NOTES.md says "Of those that lead to a best placement, the one that gains most comes
     first."
   - Seen: Guests 1 and 2 trade, which adds 400.00, and then Guests 3 and 4. That's the same total,
     with as many guests moved, so the harm is one more step. A smaller gain came first in 58 of the
     1,200 houses, and in 43 of those it spared nobody a move.
2. **An amount that starts with a comma loses the comma, and is accepted.**
   - Input: press `x`, `s` and `s`, go to Theo's value for Sea view, and type `,50` and Enter.
   - Right: it's refused, as it is if Enter is pressed first. NOTES.md says that a comma that doesn't
     mark thousands is refused.
   - Seen: the value becomes 50.00, with no notice. The rent does the same. So does `−50` with a
     typographic minus (U+2212), though `-50` is meant to be refused.

### For the owner to decide
Each of these was seen, may be deliberate, and could hurt a user.
- **A pin can leave a worse room costing more than a better one.** Load the example, pin Theo and
  press `s` twice. Closet costs 440.00 and Attic 380.00, and Garden 830.00 and Sea view 800.00, though
  every guest values Attic above Closet, and Sea view above Garden. It's marked "Not fair", but a
  group that keeps the pin has no other shares to go by. Only the greatest envy is kept small, and the
  pinned guest's counts, since a pin may change no share. Should the others get prices that are fair
  among themselves?
- **A "Not fair" verdict has no warnings,** and with pins it can be the last one. With a rent of 300,
  values of 900, 100 and 1,000, 0, and the second guest pinned, the shares are 600.00 and -300.00.
  The verdict doesn't say that someone is paid to stay, as a fair one would.
- **Tab and the arrows don't end an entry.** `700`, Tab, `300` and Enter, as in a spreadsheet, enters
  700,300.00 in one cell.
- **Ctrl-C, SIGTERM or SIGHUP loses all that was entered,** with no question and no printout.
- **Enter on a row's last value goes on to the next guest's name.** There, `q` and Enter renames that
  guest "q" and doesn't print. `p` starts a name too.
- **Names can look alike.** An unpinned "\*Ann" looks just like a pinned "Ann". At 80 columns, six
  rooms called "Bedroom no. 1" and so on can all read "Bedroom n…".
- **A circle of seven is cut short at 80 by 24.** Only a `…` in the border says so, and `s` also moves
  the guest who isn't listed. Long names also cut the end off a pin's refusal below the prompt.
- **Rounding can make a payment that another choice would spare.** With a rent of 1.00 and two
  guests who both give 1.01, 0, one is paid 0.01 to stay. Also, an odd cent skips a first guest whose
  share is held at 0.00, which NOTES.md doesn't say.

## 2027-01-08, a second look (a6c54bf)
Two more small bugs. Neither changes a share or loses an entry. The code is the same as above, so
that review's two bugs are still open.

### What was tried
The first review mostly checked printouts. This one looked at the screen, the keyboard and the shell
around the built program.
- 1,600 screens read back from tmux, for 200 random houses of 3 to 25 guests, with shared rooms and
  pins, in windows of 22 to 160 columns and 9 to 50 rows. 67 asked for a larger window. In the rest,
  the values, brackets, arrows, places, shares, deals and highlighted cell agreed with what was typed
  and printed. Up to six guests always had their whole verdict at 80 by 24.
- 300 sittings of 500 random keys, with editing keys, pastes, broken UTF-8 and resizing. None
  panicked.
- Scrolling and reopening the preview, trading twice, and resizing while choosing with whom to trade.
- Several spreadsheet cells pasted into one, which is refused. Names with accents, emoji or
  right-to-left text, and names like the printout's own words, such as "Rent" and "(empty)".
- Ctrl-Z in the middle of an entry, pagers (bug 1), piping the program into itself, a closed or
  read-only output, input that isn't a terminal, and no `TERM`.
- Many rooms, which all the guests rank alike: 100 guests in 100 single rooms or in 50 rooms of 20,
  and six in 300 rooms of 20. A change took well under a second, in about 100 MB at most.

### Bugs
1. **Piping the printout into a pager usually leaves the terminal broken.**
   - Input: in bash, run `tmp/main | less`. Press `x`, `s`, `s`, `q` and Enter, and then leave `less`.
   - Right: the pager works, and the shell is then as it was. README.md shows that the printout can
     be redirected, and even the example's takes three screens.
   - Seen: in 13 of 15 runs, `less` didn't act on Space or `q` until Enter was pressed. The shell
     then no longer showed what was typed, and `stty -a` had `-echo -icanon -opost`. `more` did that
     in 11 of 15. It never happened with `tmp/main | cat`, or with `less` on a saved printout.
2. **The verdict can say that someone is envious at any prices, beside prices at which nobody is.**
   - Input: the rent is 1,000.01, with Twin (2 places) and Loft. Ann gives 600, 400 and is in Twin.
     Bob gives 500.01, 500 and is in Loft.
   - Right: the verdict and the explanations agree, since by rule 8 in NOTES.md all that they tell a
     guest is true.
   - Seen: "Not fair" and "Without swaps, someone is envious at any prices." But Ann, at 500.01,
     prefers her own room, and Bob, at 500.00, reads "Twin would suit you just as well at its price,
     but no better." NOTES.md allows Twin to be shown with that odd cent. The suggestion is right,
     and only a cent is at stake.

### For the owner to decide
Each of these was seen, may be deliberate, and could hurt a user.
- **Typing on past the table's last value spoils it, or leaves the program.** The board starts with
  three guests, so six friends may well do this. Fill it in with Enter, and go on with a fourth guest.
  `Dee`, `400`, `300` and `100`, each with Enter, replace the third guest's last value with 100.00,
  and the board gives shares for that with no notice. The `u` of `Paul` undoes the last value.
  `Monique` and Enter prints and leaves, and the board is gone.
- **`+` on a name leaves the cursor on that name.** In the example, `+`, `Sam` and Enter on Theo's
  name renames Theo, so Sam has Theo's values. The house is full, but the first letter also clears
  the notice that says so.
- **Undo gives no notice, and there's no redo.** Holding `u` down empties the board for good.
- **A spare bed in the best room makes a pinned guest pay as much for the worst.** The rent is 1,000,
  with Master (2 places) and Closet. Ann gives 800, 200 and is in Master. Bob gives 600, 300 and is
  pinned in Closet. Both pay 500.00, and "someone is envious at any prices". Yet at 700.00 and 300.00
  nobody would be. The rule that a room with a free place costs the lowest share forbids those, but
  neither the screen nor the printout gives that rule for a room that's partly filled.
- **Spacing counts in a name when the space is left out.** "Ann B" and "AnnB" can both be guests,
  though NOTES.md says that no two names differ only in spacing. But "Jo Ann" and "Joann" could well
  be two people.
