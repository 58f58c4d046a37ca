# Notes

## Open questions
None.

## Rules that must always hold
1. After each move, every ring turns by the whole number of places that the engaged gears give it,
   and carries everything aboard.
2. The engaged gears never contradict each other. A lever refuses only if they would, and the reason
   that it shows is true.
3. Figures on the same ring keep their order unless they step.
4. I never end up in a gap, a pole or a horse, and a move that's refused costs me nothing.
5. I win if, and only if, I have every plume and pass the lead horse on the tune's last beat.
6. Every ride can be won, and its par is exact: following the hints from the start scores it, and no
   win scores less.
7. A hint never leads me astray. One on screen is for the position on screen, and the number of
   presses that it asks for is exact.
8. Short of quitting, only undo ever discards a move that I made. What I do on one ride never changes
   another.
9. Undo only ever brings back a position that I was in, with the score that I had there. One press
   takes back either waits alone, or a single step, pull or restart. When a message says what u will
   take back, u takes back just that.
10. No key changes a ride while the window is too small to show it, or any ride's position or moves
    while I'm choosing a ride.
11. A number gives the same ride on every run and every machine, and that ride fits its grade.
12. While the window can show a ride, no single key but Ctrl-C takes me from playing to a quit that
    loses a move or a star. Choosing to stay changes nothing.
13. A refusal for a gap offers Space if, and only if, waiting alone would let her take that same step,
    on the tune's last beat or sooner, whether or not she could then win. Otherwise it says that
    waiting won't help.

## Other rules

### The carousel
- Each ring has 16 places. Rings are numbered from 1 at the hub. Only the ostrich steps.
- She passes the lead horse if she's level with him or behind him, and the last beat's turn carries
  her ahead. Drawing level isn't passing, and the step before that turn doesn't count. Passing him
  earlier does no harm. "Ahead" is always forward, so meeting backward horses head on is passing.
- Two engaged gears contradict each other when they ask different amounts of one ring, and two that
  agree may run together. Releasing a gear is refused too, if that would set two others at odds.
- The beat that a pull takes already turns by the new gears.

### Undo, restarts and hints
- Undo has no limit, works after the tune has ended, and stays on the ride that's shown. It goes back
  through any number of restarts, and the moves that led to each. With nothing to take back, it
  leaves the message.
- Only a step, a pull or a restart divides two runs of waits, and not once it has been taken back.
- For a run of two waits or more, u says "Took back 3 waits.", and then describes any lever that she's
  on. A loss after such a run ends "Press u to take back 14 waits, Backspace for one, or r to ride
  again." Any other loss offers "a move", and any other undo isn't announced.
- r says "Back to the start. Press u to undo that." If no beat has been played, it does nothing.
- The score counts only the steps and pulls that led from the ride's start to the position on screen.
- A hint is the first move of a win with the lowest score. If there's no win, it gives the fewest
  presses of u that bring one back in reach, and the moves that those take back. So it goes to the
  start of a run of waits, even if part would do.

### Messages
- Each ride keeps its own message, so a hint that was showing is there when I come back.
- A ride's opening advice is shown only while its levers stand as they did at the start.
- A refusal or a hint replaces the description of the lever that she's on.
- A win ends with what to press. On rides 100 to 399 that's n. On the seven it's the next one that
  isn't won, or g once they all are.

### Choosing a ride
- A digit, n, p and g each close the help. For n and p, 100 follows 7, and 1 follows 399.
- g asks "Ride (1-7 or 100-399):" in place of the message, and takes up to three digits. Backspace
  erases one. Esc, or Enter with no digits, cancels. Other keys but q and Ctrl-C are dropped.
- For a number that's no ride, it asks afresh, with "There's no ride 400." above the question until
  the next answer.
- `--ride` skips the help. For anything but a ride's digits, or for no value, it gives the valid
  numbers on standard error and exits with 2. Both it and g ignore leading zeros.

### Quitting
- q asks if any ride has a star or anything to take back, also from the help and from g's question.
  The screen then has only "Quit and lose every ride's moves and stars? Press y to quit, or n to
  stay." Esc stays too, and other keys are dropped, even q. Ctrl-C never asks.

### Slow arrows
- A terminal sends an arrow as Esc, then `[` or `O`, then a capital from A to D. If those come more
  than 50 ms apart, from a slow connection or by hand, they make no move, however long the pause. The
  Esc may still close the help or a question.
- A longer code, such as Ctrl-← or a click, can be read as separate keys if it's split.

### Small windows
- Under 80 by 24 the wheel is left out. Under 60 by 23 the help gives the rules in short, but still
  lists every key, and says how u and Backspace differ.
- From 40 by 14 up, a ride always shows the beats left, the plumes, every ring and its amount, every
  lever's state, what the two gears of a jam ask, the whole message, and the keys for help and quitting.
- A short screen may leave out the legend, the map's heading, the tune's notes, the stars and the
  numbers of rides 1 to 7. Under 18 rows the levers may share a row, and then a lever says what it
  does only when she stands on it.
- With fewer than 40 columns or 14 rows, the screen has only "Make the window at least 40 by 14, or
  press q to quit.", wrapped, and cut off where it still doesn't fit. There q quits without asking, and
  other keys but Ctrl-C are dropped. The ride, the help or either question then comes back as it was.

### Rides 100 to 399
| Numbers | Grade | Beats | Plumes | Levers | Pulls in any win | Par |
|-|-|-|-|-|-|-|
| 100 to 199 | Gentle | 12 to 16 | 2 | 0 | 0 | 6 or more |
| 200 to 299 | Geared | 16 to 20 | 3 | 1 or 2 | 1 or more | 10 or more |
| 300 to 399 | Grand | 20 to 28 | 3 or 4 | 3 to 5 | 2 or more | 14 or more |

- She starts on plain floor, with every lever off. On each Grand ride she can reach a jam.
- No two rides, the seven included, have the same pattern of gaps, poles and benches, however each
  ring is turned. Each grade has its lead horse on at least three different rings.
- The title is like "237. Geared", with its number at every size. The advice is like "Par is 11 steps
  and pulls. Waiting is free."
- Each shows its own star in place of the seven, and doesn't count toward "All seven won!"
