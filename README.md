# The Ostrich Overtakes

A puzzle for the terminal. A wooden ostrich has come loose on a carousel of seven geared rings, and
after each of her moves every ring turns by its own amount. Gather her plumes, and pass the lead
horse on the tune's last beat, from a ring beside his. There are seven rides.

    stet build
    tmp/main

It's best at 80 by 24 or larger, with 256 colors or more. The wheel shows the carousel from above.
The map beside it shows the same rings unrolled around her, and that's the way the arrows point.

| Key | What it does |
|-|-|
| ↑ ↓, or w s | Step inward or outward |
| ← →, or a d | Step back or forward along the ring |
| Space | Wait a beat |
| Enter | Pull the lever that she's standing on |
| u or Backspace, r | Take back a move, or start the ride again |
| h | Show a winning move, or how many moves to take back |
| 1 to 7, ?, q | Choose a ride, show the help, quit |

| Mark | What it is |
|-|-|
| `@` `§` | The ostrich, and a plume |
| `♞` `♘` | The lead horse and the others, which are all in her way |
| `·`, or nothing | Floor, or a gap |
| `║` | A brass pole. She swings past it, and past any others in line |
| `Π` | A bench. A step from one leaps every gap in its way |
| `A` to `E` | A lever. Its gear reverses a ring, or links it to turn with or against an inner one |
| `◆` `◇` | A gold place, which will pass the lead horse on the last beat if no lever moves. `◇` is in a gap |

## What's proved
- A move takes one beat, and turns each ring by just the whole number of places that the engaged
  gears give it, with everything aboard. A ring that no gear holds keeps its own pace.
- The engaged gears never contradict each other. A lever refuses only if the rings would have no way
  to turn, and the two gears and amounts that it blames do conflict. Putting that into words is only
  tested.
- A turn keeps the figures on a ring in their order, and only a step moves the ostrich among them.
- She's never in a gap, a pole or a horse, and a move that's refused changes nothing in the ride.
- She gathers just the plumes that she lands on. She wins if, and only if, none is missing and the
  last beat's turn carries her past the lead horse from a ring beside his.

## What's only tested
- Where a step, a swing or a leap lands, and reading each ride's plan and its plumes.
- That every ride can be won, and that those with levers need them.
- The hints, which are compared with a plain search on a small ride, and followed to a win on all
  seven.
- The gold places, undo, the keys and everything on the screen.

Indexes and arithmetic that aren't proved safe are checked at run time.
