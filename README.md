# The Ostrich Overtakes

This is a puzzle for the terminal. A wooden ostrich has come loose on a carousel of seven geared
rings, and after each of her moves every ring turns by its own amount. To win a ride, gather her
plumes, and pass the lead horse on the tune's last beat, from a ring beside his.

The tune is silent, and moves on a beat only when you step, wait or pull a lever, so there's no hurry.
Your score is the number of steps and pulls that you took, and waiting is free. A ride's par is the
lowest score that wins it. A win shows your score and the par, and earns that ride's star.

There are seven rides to learn on, and three hundred more: Gentle from 100, Geared from 200 and Grand
from 300 to 399. All of them are open from the start. Nothing is saved between runs.

## Building it
With Stet installed, run these commands in this folder.

    stet build
    tmp/main

The game opens on its help. To start on a ride instead, give its number, as in `tmp/main --ride 237`.
It looks best in a window of 80 by 24 or larger, with 256 colors or more, and needs at least 40 by 14.

## A first win
Start the game, and press these keys to win ride 1.

1. Press `1` to show the ride.
2. Press `s` three times. She steps outward, and gathers her first plume on the way.
3. Press Space three times, to let the rings turn.
4. Press `s`, `s` and `a`. She gathers the other plume, and reaches a gold place.
5. Press Space five times, to wait out the tune.

The game then says:

> On the very last note, in all her plumes, the ostrich overtakes! Score 6, par 6. Press 2 for another
> ride.

## Playing
The wheel shows the carousel from above. The map beside it shows the same rings unrolled around her,
and the arrows move her the way that they point on the map. Capitals work as small letters do.

| Key | What it does |
|-|-|
| ↑ ↓, or w s | Step inward or outward |
| ← →, or a d | Step back or forward along the ring |
| Space | Wait a beat |
| Enter | Pull the lever that she's standing on |
| r | Start the ride again |
| u | Take back a step, a pull, a restart or a whole run of waits |
| Backspace | Do the same, but take back one wait at a time |
| h | Show a winning move, or how many times to press u |
| 1 to 7 | Show that ride, as you left it |
| n, p | Show the next ride, or the one before |
| g | Go to any ride. Type its number and press Enter, or press Esc to cancel |
| ? | Show the help |
| q | Quit. If that would lose a move or a star, the game asks first, unless the window is too small |

| Mark | What it is |
|-|-|
| `@` `§` | The ostrich, and a plume |
| `♞` `♘` | The lead horse and the others, which are all in her way |
| `·`, or nothing | Floor, or a gap |
| `║` | A brass pole. She swings past it, and past any others in line |
| `Π` | A bench. A step from one leaps every gap in its way |
| `A` to `E` | A lever. Its gear reverses a ring, or links it to turn with or against an inner one |
| `◆` `◇` | A gold place, which will pass the lead horse on the last beat if no lever moves. `◇` is in a gap, and any other mark on gold is underlined |

NOTES.md has the finer rules, and AGENTS.md says where things are in the code.

## What's proved
`stet prove` shows that these hold for every position and every action that doesn't crash the game.

- Each move takes one beat, and turns every ring by just the amount that the gears give it. Figures on
  a ring keep their order unless they step.
- The engaged gears never contradict each other. A lever refuses only if they would, and the two gears
  that it blames do conflict.
- A step follows the rules for poles, benches, gaps and horses, and she never stands in a gap, a pole
  or a horse. A move that's refused costs nothing.
- She wins if, and only if, she has landed on every plume and passes the lead horse on the last beat.
  Once she has them all, waiting out the tune wins from a gold place, and from no other.
- Each step and pull adds one to the score, waits add nothing, and a restart after a move sets it to 0.
- Only undo discards a move. It brings back an earlier position with its score, and takes back either
  waits alone, or one step, pull or restart.
- Nothing that's done on one ride changes another.
- A move earns a star just when it wins, and undoing, restarting or changing rides takes none away.
- A hint is gone once its position changes, and the presses of u that it asks for take back just as
  many moves as it says.
- No key changes a ride while g asks for a number, or while the window is under 40 by 14.
- From 40 by 14 up, a quit that would lose a move or a star needs a y to the game's question, unless
  it comes from Ctrl-C or a signal. Choosing to stay changes nothing.

## What's only tested
`stet test --scripts` checks these on examples, on random play and against plain models.

- Each key sets off the right action on the right ride, and an arrow that arrives in parts makes no
  move. `--ride`, Ctrl-C, SIGTERM and a change of the window's size work too.
- The map, the wheel and the messages are right, including what they say of gaps and of undo. A window
  of 40 by 14 or more shows all that you need to play.
- All 307 rides can be won, and each par is exact.
- A hint begins a win with the lowest score, or asks for the fewest presses of u that bring a win back
  in reach.
- Each ride opens as it was designed. Rides 100 to 399 fit their grades, differ from each other, and
  are always the same for the same number.
- Starting the game, opening one of rides 100 to 399 and getting its first hint each take under a
  second, and the game keeps up with a key that's held down.

Indexes and arithmetic that aren't proved safe are checked as the game runs.
