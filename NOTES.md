# Notes

## Open questions about the spec
- **May a bedroom stay empty, or be shared by strangers?** We assume not. There's one guest for
  each room, and a couple is one guest with one share. Leave a spare room off the board.
- **Many sets of prices leave nobody envious. Which is wanted?** We take the one that does the most
  for the guest with the worst deal, where a deal is a room's worth to its guest less its price.
- **What if the only fair prices pay someone to take a room?** We show them, as a share below zero,
  and say so. Nobody is paid if some prices leave no envy at all without that.
- **Should the cent of rounding be used to spare a payment or a swap?** We assume not. Fair prices
  are ones with no envy at all, which are then rounded. So if two guests both value a room at 1.01
  more than the other and the rent is 1.00, they get 1.01 and -0.01, though 1.00 and 0.00 would
  leave the same cent of envy. With six guests, such a payment can be more than a cent.
- **Should an odd cent go where it causes no envy?** We assume that it needn't. So a rent of
  1,000.00 can leave the first guest a cent of envy, where the third could have paid that cent and
  envied nobody.
- **What if the group keeps rooms that have no fair prices?** They get the prices with the least
  envy, which are plainly marked as not fair.
- **On a name, is `s`, `u` or `q` a letter or a command?** We assume a letter, so that typing "uma"
  or "quinn" can't undo an entry or end the sitting. That costs an arrow key before those commands.
  The alternative is to move them to keys that aren't letters.
- **Should the table keep similar names apart?** We assume that seeing every room matters more. With
  six rooms in 80 columns, "Upstairs front" and "Upstairs back" are both "Upstairs …". The hint
  below a value and the printout have the whole name. The alternative is fewer rooms on a page.
- **Is there a largest house?** We assume not. A change to an unfair board takes about 0.1 s with 60
  rooms, and 10 to 20 s with 300.
- **Should the board be saved?** The spec doesn't say so, and the program touches no file. The
  printout repeats every value that was entered.

## Rules that must always hold
1. The shares add up to the rent exactly, to the cent.
2. A split is called fair only if nobody prefers another room at its price, apart from one cent of
   rounding.
3. Every suggested circle of swaps raises the total stated value.
4. Everyone has a room of their own, and moving names never changes what anyone said a room is
   worth.
5. Once everything is entered, we get either fair prices or a circle of swaps.
6. The prices that we see are for the board as it is now, and a blank is never taken for a zero.
7. An entry, a new room or a removal leaves everyone else's values and rooms as they were, and one
   undo takes back just that change.
8. The screen and the printout put each share with its own room and guest, and all that they tell a
   guest is true.

## Other rules
- An amount is from 0 to 9,999,999,999.99, in any currency. It's never rounded: a third decimal is
  refused, and so is a comma that doesn't mark thousands.
- A guest's values needn't add up to the rent. If they're low, a fair share can be more than the
  room is worth to its guest, and the verdict says who that happens to.
- Odd cents go to the guests who are first in the table.
- If someone has to be paid to stay, the largest payment is as small as it can be.
- A circle is suggested even if it gains a single cent. Of the circles that lead to a best
  placement, the one that gains most comes first.
- A name can't be blank, be all invisible characters or hold control characters. No two guests, or
  two rooms, have names that differ only in case, spacing or invisible characters.
- A key that changes nothing isn't a step to undo.
- A name that starts with `+` or `-` needs Enter first, and so does anything that's pasted.
- After a removal the cursor goes to the rent, where `u` undoes it.
- The screen cuts names short, and never amounts. The deals are left out unless their figures fit
  beside the whole verdict. A window that's too small for one guest and one room asks to be larger.
- The board starts with three rooms, and always has at least one.
- After an entry, the name of a room or guest that has no values yet is asked for at once.
- Leaving an unfinished board prints what was entered, and no shares. An untouched one prints
  nothing.
- A printout that can't be written goes to standard error, so that it isn't lost.
- The exit code is 0 after `q`, 130 after Ctrl-C, 1 if there's no terminal or the printout can't be
  written, and 2 for a wrong argument.
