# Notes

## Open questions about the spec
None.

## Rules that must always hold
1. Roommates pay the same, to a cent, and the shares add up to the rent exactly.
2. A split is called fair only if nobody prefers another room at its price, even an empty one, apart
   from one cent of rounding.
3. Once everything is entered, we get either fair prices or a suggestion, and every suggestion raises
   the total stated value.
4. Everyone has a place, and no room ever holds more guests than it has places. Moving names never
   changes what anyone said a room is worth.
5. The prices that we see are for the board as it is now, and a blank is never taken for a zero.
6. An entry, an addition or a removal leaves everyone else's values as they were, and their rooms
   too unless it takes their place away. One undo takes back just that change.
7. The screen and the printout put each share with its own room and guest, and all that they tell a
   guest is true. So the verdict says that someone is envious only if someone is, at the prices shown.
8. A pinned guest stays in their room until they're unpinned or removed. Pinning or unpinning changes
   nobody's room, values or share.
9. An amount that's typed straight onto a cell is accepted or refused just as it is after Enter,
   unless it starts with one of the board's keys.
10. What we type after Tab, Up or Down has ended an entry never joins that entry, and a name that
    we type right after `+` on a name never replaces an old one.

## Other rules
**Places**
- A house has at least one room and one guest, and there's no largest. A new room or guest starts
  with blanks, and a new guest is unpinned.
- When a room shrinks, its guests who are first in the table stay, whoever is pinned. Guests who lose
  their place, by that or by their room's removal, go in table order, each to the first room with a
  free place. A notice says who moved.
- A refusal gives its reason: too few places, or else the first pinned guest in the table who'd move.

**Prices**
- An amount is from 0 to 9,999,999,999.99, in any currency. It's never rounded: a third decimal is
  refused, and so is a comma that doesn't mark thousands.
- A guest's values needn't add up to the rent. A fair verdict says who pays more than their room is
  worth to them, and who is paid to stay, which is shown as a share below zero.
- The cent of rounding isn't used to spare a payment or a swap. So if two guests both value a room at
  1.01 more than the other and the rent is 1.00, they get 1.01 and -0.01.
- Odd cents go to the guests who are first in the table, even where that leaves a cent of envy that
  another choice wouldn't. But one can skip a guest whose share is held at the least that they may
  pay, such as 0.00.
- A split that isn't fair keeps only the greatest envy small. Other guests may be left just as
  envious, even of each other.
- A "Not fair" verdict ends by saying that someone is envious at any prices. If some room has both a
  guest and a free place, it says instead that such a room costs the lowest share, to a cent.

**Suggestions**
- A suggestion is a circle of swaps, or a move or a chain of moves that ends in a free place. It
  passes through each room once, so two swaps between two twins come one at a time.
- One is made even if it gains a single cent. Suggestions lead to a best placement that moves the
  fewest guests, and of those that lead there, the one that gains most comes first. When placements
  tie for best, just one is aimed for, so a suggestion that gains less may come first.
- Every way to string the moves together is tried if at most 12 guests have to move, or if no two of
  them leave the same room. Otherwise we suggest the best that a search of fixed length finds, which
  still leads to a best placement.
- A chain is listed from the guest who takes the free place, so it can be followed line by line.

**Pins**
- If only moving a pinned guest would gain, the verdict is "Not fair", says that the pins block every
  useful swap, and gives the suggestion that there would be with no pins, with its pinned guests
  marked.
- Space doesn't ask a pinned guest with whom to trade, but is refused at once. Anyone else is asked,
  even if all in that room are pinned. Choosing a pinned guest goes back to the board.

**Names**
- A name can't be blank, be all invisible characters or hold control characters. No two guests, or
  two rooms, have names that differ only in case, in invisible characters, or in the kind or number
  of spaces between their words. "Ann B" and "AnnB" are different names.
- A guest's name is refused if its first visible character is `*`. Spaces and characters with no
  width aren't visible. A room's name may start with one.
- If Enter or Tab goes on from an entry to the name of a room or guest that has no values yet, it's
  asked for at once. An arrow just moves there.

**Keys**
- Any character starts an entry, except Space, `+`, `-` on a name, and `p`, `s`, `u`, `x` and `q`
  elsewhere. Those, and anything that's pasted, go only into an entry that's already open.
- An empty entry leaves its cell as it was, whichever key ends it. A key that changes nothing isn't
  a step to undo.
- After `+` on a name, the cursor goes to the new name, or to the rent if there's no place. After a
  removal it goes to the rent, where `u` undoes it.
- The arrows, and Tab on the board, stop at the table's edges. An entry there is still accepted.
- Enter never leads into the row of places. Within that row, it goes on to the next room. The
  cursor can stand on the row's label, which takes no entry.

**The screen and the printout**
- The screen cuts names short to show as many rooms as it can, even if two then look alike. The deals
  are left out unless their figures fit beside the whole verdict. A window that's too small for one
  guest and one room asks to be larger.
- Roommates get a line each below their room, and share lines if the verdict needs the space. Those
  lines are cut like any name, so in a crowded room only the brackets may show some guests.
- A room shows the lowest share that's paid in it, and an empty one shows none. Its name or places
  show the deals of its first guest.
- A guest's deals list every room, best first, and their explanation compares their own with the best
  of the others. Their own is at their own share, and any other that has guests at the lowest that's
  paid in it. In a partly filled room, that can be an odd cent more than the lowest share.
- The program touches no file. The printout has a line for each guest and each empty room, by room.
  It repeats every value that was entered, and the places of each room that has several.
- Leaving an unfinished board prints what was entered, and no shares. One that's untouched, or all
  undone, closes at once and prints nothing.
- The exit code is 0 after `q`, 130 after Ctrl-C, 1 if there's no terminal or the printout can't be
  written, and 2 for a wrong argument.
