# Reviews

## 2027-01-08, at 50d9d69
I found no bug in the program.

### What I tried
All of it was typed into the built program, in tmux.
- About 45,000 keys over all 307 rides, compared after each one with a model and a solver written for
  this review: the map, the gold, the beats, refusals, "Took back 3 waits.", a hint's presses and moves,
  and a win's score and par. Each ride was won by its hints, given 80 random moves, restarts, hints and
  undos of both kinds, some as capitals, and then won again.
- Every jam that can be reached, 609 in all, at 40 by 14. Each reason was true and whole.
- 20,000 waits and restarts on ride 7, and undo back to the start. A hint there took 0.25 s.
- u after a win and after a loss, the help at five sizes, a 1 by 1 window, Ctrl-Z with a resize, a
  paste, unknown keys, Esc just before another key, and odd values of `--ride`.
- 16 colors, 256 and none. No mark had the color of its background.
- Space held down in windows up to 480 by 135, with no lag. At 1000 by 300 it fell 2.5 s behind.

### For the owner to decide
1. **A stray q loses everything.** It quits at once, even while g asks for a number, and it's next to
   w, a, 1 and 2. You chose that, with nothing saved, when there were seven rides. It can now cost
   the moves and stars of 307.
2. **A loss understates what u does.** `1 s s s` and Space 11 times says "Press u to take back a move".
   u then takes back 11, as the ticket asks. It's Backspace that takes back one, and only the help names
   it. Nothing but waits is lost.
3. **A short screen can hide what her lever does.** At 40 by 14, `5 d d d d s s`, Space twice and `u`
   leave her on lever A, with "Took back 2 waits." in place of its description. Nothing on screen says
   that she's on a lever, or what it does. Space and then Backspace bring that back.

### In the documents
2642ad0 cut the start off a rule in NOTES.md, which now begins " by 24 the wheel is left out" and runs
on from the rule about hints. It was "- Under 80 by 24 the wheel is left out", and the program still
does that.
