# Notes

## Open questions
None.

## Rules that must always hold
1. After each step, every ring turns by the whole number of places that the engaged gears give it,
   and carries everything aboard.
2. The engaged gears never contradict each other. A lever refuses only if they would, and the reason
   that it shows is true.
3. Figures on the same ring keep their order unless they step.
4. I never end up in a gap, a pole or a horse, and a move that's refused costs me nothing.
5. I win if, and only if, I have every plume and pass the lead horse on the tune's last beat.
6. Every ride can be won, and a hint never leads me astray.
7. Short of quitting, only undo ever discards a move that I made. What I do on one ride never changes
   another.
8. A hint on screen is for the position on screen, and the number of presses that it asks for is
   exact.
9. No key changes a ride while the window is too small to show it.
10. A number gives the same ride on every run and every machine, and that ride fits its grade.
11. Par is exact: following the hints from the start scores it, and no win scores less.
12. Nothing that I press while choosing a ride changes any ride's position or moves.
13. Taking back only ever brings back a position that I was in, with the score that I had there.
14. One press takes back either waits alone, or a single step, pull or restart.
15. While the window can show a ride, no single key but Ctrl-C takes me from playing to a quit that
    loses a move or a star. Choosing to stay changes nothing.
16. A refusal for a gap offers Space if, and only if, waiting would let her take that step.
17. When a message says what u will take back, u takes back just that.

## Other rules
- Each ring has 16 places. Rings are numbered from 1 at the hub.
- She passes the lead horse if, on the tune's last beat, she rides a ring beside his, level with him
  or behind him, and that beat's turn carries her ahead of him. Passing him earlier does no harm and
  wins nothing.
- "Ahead" is always forward, so meeting backward-running horses head on is passing.
- She can't stand in a gap or on a pole. She swings round a pole to the place beyond it, and from a
  bench she leaps gaps.
- A refusal for a gap offers Space if waiting alone would let her take that same step, on the tune's
  last beat or sooner, whether or not she could then win. Otherwise it says "She'd land in a gap, and
  waiting won't help. Go another way."
- Only the ostrich steps. The horses are bolted down.
- Two engaged gears contradict each other when they ask different amounts of one ring. Two that ask
  the same amount may run together.
- Pulling a lever takes a beat, and that beat already turns by the new gears.
- Releasing a gear is refused too, if that would set two others against each other.
- Drawing level isn't passing, and only the last turn counts, not the step before it.
- The tune is silent and moves only when she does, so there's no hurry.
- Undo has no limit, and works after the tune has ended. It never changes which ride is shown.
- Each ride keeps its own position, moves and message until the program ends, so a hint that was
  showing is there when I come back. A digit shows that ride as I left it, whether under way, won or
  lost, and closes the help.
- r starts the ride on screen again, and says "Back to the start. Press u to undo that." If no beat
  has been played, it does nothing.
- Undo takes back a restart as it does a move, and then the moves that led there, for any number of
  restarts.
- If the ride's latest move is a wait, u takes back that wait and every wait straight before it.
  Backspace takes back just one. With either key, a step, a pull or a restart takes a press of its own.
- Only a step, a pull or a restart divides two runs of waits, and not once it has been taken back.
- When u takes back two waits or more, the message is like "Took back 3 waits." If that leaves her on
  a lever, its usual description follows, at every size. Any other undo brings the position's usual
  message. With nothing to take back, the message stays.
- If u would take back two waits or more, a loss ends like "Press u to take back 14 waits, Backspace
  for one, or r to ride again." Otherwise it ends "Press u to take back a move, or r to ride again."
- All rides are open from the start. A ride's star lasts until the program ends, as nothing is saved.
- Each letter key does the same as a capital, on every screen.
- If any ride has a star or anything to take back, q asks first, also from the help and from g's
  question. The screen has only "Quit and lose every ride's moves and stars? Press y to quit, or n to
  stay." y quits, and n or Esc brings back just what was showing. Other keys are dropped, q too.
- With nothing to lose, or under 40 by 14, q quits at once. Ctrl-C always does. A small window keeps
  the question about quitting, and drops y.
- A ride's opening advice is shown only while its levers stand as they did at the start.
- A hint is the first move of a win that takes the fewest steps and pulls.
- If there's no win, a hint gives the fewest presses of u that bring one back in reach, and the number
  of moves that those take back. So it goes to the start of a run of waits, even if part would do.
- Under 80 by 24 the wheel is left out, and the unrolled map remains.
- From 40 by 14 up, the screen always has the beats left, the plumes, every ring and its amount, every
  lever's state, what the two gears of a jam ask, the whole message, and the keys for help and quitting.
- With fewer than 40 columns or 14 rows, the screen has only "Make the window at least 40 by 14, or
  press q to quit.", wrapped to the window and cut off where it still doesn't fit. Only q and Ctrl-C
  act on the game, and other keys are dropped. The ride or the help then comes back as it was.
- A short screen may leave out the legend, the map's heading, the tune's notes, the stars and the
  numbers of rides 1 to 7. Under 18 rows the levers may share a row, and then a lever says what it
  does only when she stands on it. No key lists them.
- Under 60 by 23 the poster gives the rules in short. It lists the same keys at every size, and says
  how u and Backspace differ.
- Starting the program, opening a ride and getting a hint each take under a second.

### Rides 100 to 399
| Numbers | Grade | Beats | Plumes | Levers | Pulls in any win | Par |
|-|-|-|-|-|-|-|
| 100 to 199 | Gentle | 12 to 16 | 2 | 0 | 0 | 6 or more |
| 200 to 299 | Geared | 16 to 20 | 3 | 1 or 2 | 1 or more | 10 or more |
| 300 to 399 | Grand | 20 to 28 | 3 or 4 | 3 to 5 | 2 or more | 14 or more |

- She starts on plain floor, with every lever off. On each Grand ride she can reach a jam.
- No two rides, the seven included, have the same pattern of gaps, poles and benches, however each
  ring is turned. Each grade has its lead horse on at least three different rings.
- The title is like "237. Geared", with its number at every size. The advice is like "Par is 11 steps
  and pulls. Waiting is free."
- Each shows its own star in place of the seven, and doesn't count toward "All seven won!"

### Choosing a ride
- n shows the next ride and p the one before, as a digit would. 100 follows 7, and 1 follows 399.
- g closes the help, and asks "Ride (1-7 or 100-399):" in place of the message. It shows up to three
  digits, and drops any more. Backspace erases one, and u doesn't.
- Enter shows that ride as I left it, ignoring leading zeros. For a number that's no ride, it says
  "There's no ride 400." and asks afresh. That line stays above the question until the next answer.
- Esc, or Enter with no digits, cancels and brings the message back. While it asks, q and Ctrl-C
  work as usual, and other keys are dropped. A small window keeps the question and its digits.
- `--ride 237` starts on that ride, without the poster. It takes only digits, and ignores leading
  zeros. For anything else, or no value, it gives the valid numbers on standard error and exits with 2.

### The score
- My score is the number of steps and pulls that led from the ride's start to the position on screen.
  Waits, refused moves, undone moves and moves before a restart don't count. Undoing a restart brings
  the earlier score back.
- A ride's par is the fewest steps and pulls that win it.
- A win gives both, as "Score 7, par 6.", and then what to press. On rides 100 to 399 that's n. On the
  seven it's the next one that isn't won, or g once they all are.
