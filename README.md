# The Ostrich Overtakes

A puzzle for the terminal. A wooden ostrich has come loose on a carousel of seven geared rings, and
after each of her moves every ring turns by its own amount. Gather her plumes, and pass the lead
horse on the tune's last beat, from a ring beside his. There are seven rides to learn on, and three
hundred more: Gentle from 100, Geared from 200 and Grand from 300 to 399.

Your score is the number of steps and pulls that you took, and waiting is free. A ride's par is the
lowest score that wins it. A win earns that ride's star, and every ride is open from the start. The
tune is silent and moves on a beat with each step, wait or pull, so there's no hurry.

    stet build
    tmp/main
    tmp/main --ride 237

It's best at 80 by 24 or larger, with 256 colors or more. Under 40 by 14 it asks for a larger window,
and waits. The wheel shows the carousel from above. The map beside it shows the same rings unrolled
around her, and that's the way the arrows point. Capitals work as small letters do.

| Key | What it does |
|-|-|
| ↑ ↓, or w s | Step inward or outward |
| ← →, or a d | Step back or forward along the ring |
| Space | Wait a beat |
| Enter | Pull the lever that she's standing on |
| r | Start the ride again |
| u | Take back a step, a pull, a restart or a whole run of waits |
| Backspace | The same, but one wait at a time |
| h | Show a winning move, or how many times to press u |
| 1 to 7 | Show that ride, as you left it |
| n, p | Show the next ride, or the one before |
| g | Go to any ride. Type its number and press Enter, or Esc to cancel |
| ? | Show the help |
| q | Quit. Nothing is saved between runs, so if that would lose a move or a star, it asks first: y quits, and n or Esc stays. Under 40 by 14 it doesn't ask, and Ctrl-C never does |

| Mark | What it is |
|-|-|
| `@` `§` | The ostrich, and a plume |
| `♞` `♘` | The lead horse and the others, which are all in her way |
| `·`, or nothing | Floor, or a gap |
| `║` | A brass pole. She swings past it, and past any others in line |
| `Π` | A bench. A step from one leaps every gap in its way |
| `A` to `E` | A lever. Its gear reverses a ring, or links it to turn with or against an inner one |
| `◆` `◇` | A gold place, which will pass the lead horse on the last beat if no lever moves. `◇` is in a gap, and any other mark on gold is underlined |

## What's proved
These are proved of the game's moves and other actions. That each key sets off the right action and no
other, and that the screen shows and words the result correctly, are only tested.

- A move takes one beat, and turns each ring by just the whole number of places that the engaged
  gears give it, with everything aboard. A ring that no gear holds keeps its own pace.
- The engaged gears never contradict each other. A lever refuses only if the rings would have no way
  to turn, and the two gears and amounts that it blames do conflict.
- A turn keeps the figures on a ring in their order, and only a step moves the ostrich among them.
- A step goes straight in its direction, past poles, and past gaps if it starts on a bench. She
  lands on the first footing, and is refused only if a horse, the hub, the rim or a gap that she
  can't leap comes first. She never jumps a horse.
- She's never in a gap, a pole or a horse, and a move that's refused changes nothing in the ride.
- The plumes that start out missing are just those on the carousel, and she gathers just those that
  she lands on. She wins if, and only if, none is missing and the last beat's turn carries her past
  the lead horse from a ring beside his. "Past" means forward, even when the horses run backward.
- Once she has every plume, waiting out the tune wins from a gold place, and from no other. The gold
  rides on its ring until a lever is pulled.
- Undo brings back a position that she was in, keeps every move before it, and stays on that ride.
- Backspace takes back one wait, step, pull or restart. So does u, except that after a wait it takes
  back the whole run of waits, and nothing else. That a loss gives that number is only tested.
- Only undo discards a move. Showing a ride or asking for a hint changes no position. A restart does
  nothing if no beat has been played.
- Each step and pull adds one to the score, and a wait or a refused move adds nothing. A restart sets
  it to 0, and undo brings back the score along with the position.
- Nothing that's done on one ride changes another.
- While g asks for a number, no key changes any ride's position, moves, score, hint or star.
- Each of the numbers 1 to 7 and 100 to 399 stands for one ride, and no other number does. An answer
  to g has at most three digits, and is read as the number that they spell. Typing it, and going to
  the right ride with g, n or p, are only tested.
- A move earns a star just when it wins, and undoing, restarting or changing rides takes none away.
- A hint stays with its ride, is cleared as soon as that ride's position changes, and isn't searched
  for again while it shows.
- When a hint asks for presses of u, they take back just as many moves as it says. That they're the
  fewest to bring a win back in reach, and that a hinted move leads to a win, are only tested.
- Under 40 by 14, no key changes a ride, which ride is shown or whether the help is up. Learning the
  window's size is only tested.
- From 40 by 14 up, if any ride has a star or anything to take back, the game quits only at a y to its
  question. Ctrl-C and signals are the terminal library's, and end it regardless. Asking, and choosing
  to stay, change nothing else. That q asks, y quits and n or Esc stays is only tested.
- The game finds that waiting would help a step just when some number of waits would let her take it,
  on the last beat or sooner. That a refusal for a gap offers Space just then is only tested.

## What's only tested
- That each ride opens as it was designed, with a score of 0, no star and nothing to undo.
- That every ride can be won, and that those with levers need them.
- That each of rides 100 to 399 fits its grade and has its own pattern. Its pulls and jams are found by
  going through every position that can be reached.
- That a number always gives the same ride. They're fixed when the program is built, and a test holds
  a fingerprint of all three hundred.
- That par is exact. On all 307 rides, following the hints scores it, and a plain search of every
  position finds no win that scores less.
- That a hint begins a win with the fewest steps and pulls. The search is compared with a plain one
  at every position that can be reached on all 307 rides, and on small random rides. How far a
  hint says to go back is checked after random moves, on both, and on the first three rides after
  restarts and visits to another ride.
- That each key does the right thing to the right ride. Random moves, restarts, u, Backspace, digits,
  n, p and answers to g are compared with a plain model, scores included.
- That the swings, leaps, pulls, jams and winning sides that a ride's advice speaks of can happen.
- The map and the wheel. At 80 by 24, each place's mark and its gold are compared with a plain
  sketch after every move of a win on each ride, and after random moves off those routes.
- That a small terminal loses nothing that she plays by. Nine rides' starts, two jams, a win, four
  losses, a hint and g's question are drawn at every size from 40 by 14 to 82 by 26. The other rides'
  starts, and a jam on each Grand ride, are drawn at three sizes. The rows that the panel is given are
  proved to fit, but not that each part keeps to its rows.
- That an undo that leaves her on a lever, while the tune plays, says what the lever does.
- That an arrow makes no move if it's split in any way, on a ride, the help or either question, and
  that other capitals still step.
- That a smaller window shows only the request for a larger one, at every such size up to 82 by 26.
- That the game keeps up with a key that's held down, and undoes 300 restarts with u and with
  Backspace, on the last ride.
- That starting, opening each of rides 100 to 399 and getting its first hint each take under a second.
- `--ride`, the keys, the wording and the rest of the screen.

Indexes and arithmetic that aren't proved safe are checked at run time.
