# The Sagging Marble Loop

A marble sculpture that you can squeeze while it runs. Its track is one soft spring wire, which dips under every marble, so a steel one digs a hollow that gathers the glass ones. Left alone they come to rest. It takes a hand on the wire to keep them looping, and to get them up to the bell.

It's a page of HTML and SVG, written in Stet. Stet's pages are experimental, and this one has been tried only in Chromium.

    stet run --watch    # serves the page, with Node 22.15 or later
    stet test           # runs the tests
    stet prove          # proves the claims

## How to play

- **Drag the wire** anywhere. Lift a valley as marbles sweep through it, and they speed up. Pull it down and let go, and they're tossed. A tap flicks it, and two fingers squeeze a loop.
- **Drag a post's knob,** or give it the focus and use the arrow keys.
- **Drag a marble** out of the tray and drop it, or press **Send a marble** (D) for the lift. A hint points to the tray while there's a marble in it.
- **Pump** (A) and **Pluck** (S) pull for you, under the heaviest group of marbles. An arrow lights when it's time to pump, and a dashed line shows roughly how high that group could climb. If they've stalled, Pump rocks them sideways.
- **Play itself** sends, pumps and plucks, and **Slow** gives you more time. There are three tracks. Choosing one starts over, and nothing is saved.

## The rules

The physics only proposes moves. [rules.stet](site/src/rules.stet) decides what comes of them, 960 times a second, so its proofs hold whatever the physics says.

| Rule | Proved | Only tested |
|-|-|-|
| A marble leaves the wire exactly when staying on would need a pull. | A marble on the wire takes to the air if the force that would keep it on is a pull, and otherwise stays on. Sending, carrying and dropping never take one off. | Working out that force. Tests read it back from a marble's own motion, and compare where a marble leaves a hoop with the textbook's answer. |
| Marbles on the same stretch never swap order without leaving it. | Any two marbles on the same side of the wire are in the same order after a step, if both are still on it. | That they collide, and don't stay overlapped. |
| Every fallen marble returns to the tray, so the count stays fixed. | Each of the twelve marbles has exactly one place, by its type. A flight ends only on the wire or the floor, and can't go on below the drain. A marble on the floor counts down at most three seconds of steps, and is then in the tray. | That flights do end, and that no marble falls through the wire. |
| A marble counts as on when the wire carries it, directly or through the marbles that it lies on. | One that's riding the wire is on. One in the tray, the lift or a hand, or on the floor, is neither on nor tossed. No marble is on unless some marble is riding the wire. None is both on and tossed, by its type. | Which marbles lie on which, that all the settled ones count, and adding them up for the feat. |

Marbles can come to rest in a heap, with some not touching the wire. A marble lies on another if it touches it from above, and isn't just glancing off. So the whole heap is on, and its top isn't tossed, however high it is. "Put all twelve on" shows the most that were on at one time, until the game starts over.

The sag, the hollow, pumping, plucking, the rest of the score and all that's drawn are only tested. One test has two hands yank at random, and watches every step. No test listens to the sounds.

## What the brief left open

- The wire has a stop at each end, so a marble can't leave just by rolling off. It falls to the floor if it's tossed past an end, or dropped where there's no wire below it.
- The picture is flat, but a loop's two strands pass one behind the other. So marbles on different strands don't collide, and a tossed marble goes past the wire's underside. One that lands there can overlap another for a moment.
- The wire is springy enough that marbles make many hops too small to see. Each is a real departure. The score counts a marble as tossed only when it's well clear of the wire and isn't on, however it got there. In a low hop it's neither.
- The wire always springs back to its curls, and a hand or a post moves it only so far. Gravity is gentle, to leave time to act.
- The dashed line's caption has two spots on each track, one for a high line and one for a low one. They're clear once play settles, if the posts haven't been moved. On an upright phone it takes two lines.
- Touching the sculpture ends a pause. The page starts paused for anyone who prefers reduced motion.

## The code

It's all in site/src.

| Part | Files |
|-|-|
| The rules | `rules`, `place`, `marble`, `cabinet` |
| The physics | `sculpture`, `physics`, `body`, `wire`, `track`, `curve`, `plane` |
| Hands | `grip`, `pointers`, `stroke`, `procession` |
| The game | `play`, `score`, `standing`, `wake`, `sound` |
| The views | `app`, `stage`, `controls`, `scoreboard`, `svg` and the `_view` files |

Of Stet's own parts, it uses the look, the icons and widgets/shortcuts.
