# Reviews

## 2027-01-08, at 50d9d69
I found no bug in the program.

### What I tried
All of it was typed into the built program, in tmux.
- About 45,000 keys over all 307 rides, compared after each one with a model and a solver written for
  this review: the map, the gold, the beats, refusals, "Took back 3 waits.", a hint's presses and moves,
  and a win's score and par. Each ride was won by its hints, given 80 random moves, restarts, hints and
  undos of both kinds, some as capitals, and then won again.
- Every jam that can be reached, 609 in all, at 40 by 14. Each reason was true and whole.
- 20,000 waits and restarts on ride 7, and undo back to the start. A hint there took 0.25 s.
- u after a win and after a loss, the help at five sizes, a 1 by 1 window, Ctrl-Z with a resize, a
  paste, unknown keys, Esc just before another key, and odd values of `--ride`.
- 16 colors, 256 and none. No mark had the color of its background.
- Space held down in windows up to 480 by 135, with no lag. At 1000 by 300 it fell 2.5 s behind.

### For the owner to decide
1. **A stray q loses everything.** It quits at once, even while g asks for a number, and it's next to
   w, a, 1 and 2. You chose that, with nothing saved, when there were seven rides. It can now cost
   the moves and stars of 307.
2. **A loss understates what u does.** `1 s s s` and Space 11 times says "Press u to take back a move".
   u then takes back 11, as the ticket asks. It's Backspace that takes back one, and only the help names
   it. Nothing but waits is lost.
3. **A short screen can hide what her lever does.** At 40 by 14, `5 d d d d s s`, Space twice and `u`
   leave her on lever A, with "Took back 2 waits." in place of its description. Nothing on screen says
   that she's on a lever, or what it does. Space and then Backspace bring that back.

### In the documents
2642ad0 cut the start off a rule in NOTES.md, which now begins " by 24 the wheel is left out" and runs
on from the rule about hints. It was "- Under 80 by 24 the wheel is left out", and the program still
does that.

## 2027-01-08, at cd39842
I looked where the review above didn't, and found no bug in the program.

### What I tried
All of it was done to the built program, through a pseudo-terminal.
- The grades. I read all 307 rides off the screen, and went through their 10 million positions with a
  model of my own. Rides 100 to 399 have their grades' beats, plumes, levers, pulls, pars and jams.
  No two rides share a pattern, and every lever can be reached.
- One session that won every ride at par without hints, then restarted it, lost it and asked for a
  hint. Every star stayed lit, the slowest hint took 0.12 s, and memory peaked at 30 MB.
- The wheel's marks and gold, partway through each ride, at five random sizes up to 220 by 70.
- The help and seven messages, among them the last win and a refused number, at 930 sizes each from
  40 by 14 to 160 by 28. None was cut short.
- Clicks, the mouse wheel, function and keypad keys, Ctrl-S, text that isn't UTF-8, and a terminal's
  reply. None made a move, and Enter sent as CR LF pulled a lever once.
- Four signals among hints, and closing the terminal. Each ended the program, and the signals put the
  terminal back. It also starts with no TERM or no window size, and uses no CPU while idle.

### For the owner to decide
The three above are still open, and NOTES.md still has its broken line.

4. **A refusal suggests waiting when that can't help.** `1 s s s`, Space 3 times, `s s a a` says "She'd
   land in a gap. Go another way, or press Space to let the rings turn." That gap is on her own ring, and
   turns with her. Space and `a` get the same words until the tune ends.
5. **An arrow that arrives in two parts can step the wrong way.** On ride 1, I sent ← as Esc and, 80 ms
   later, `[D`. She stepped forward, as for a capital D. Sent that way, ↑ steps back, and ↓ and → do
   nothing. With 30 ms between the parts, ← was right. The limit of 50 ms is the terminal library's, only
   a poor connection should meet it, and u takes the step back.
6. **Two levers never change a ring's amount.** They're B on ride 356 (Space 5 times, `s`, Enter) and A
   on ride 368 (`a a`, Enter). Each says "Clunk!" and costs a beat, but no pull of either that can be
   reached changes any amount. Both rides still fit their grade.
