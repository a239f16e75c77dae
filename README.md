# The Sagging Marble Loop

A marble sculpture that you can squeeze while it runs. Its track is one soft spring wire, which dips under every marble, so a steel one digs a hollow that gathers the glass ones. Left alone they come to rest. It takes a hand on the wire to keep them looping, and to get them up to the bell.

It's a page of HTML and SVG, written in Stet. Stet's pages are experimental, and this one has been tried only in Chromium.

    stet run --watch    # serves the page, with Node 22.15 or later
    stet test           # runs the tests, and with --scripts times the built page too
    stet prove          # proves the claims

## What the owner has settled

- **However the posts are moved, the wire starts at the lift,** within 2 units of its place. So sent marbles land on it, and Save, Copy link and Bend don't have to refuse a track over its start.
- **A marble that crosses a tight corner has left the wire.** In a pinched corner or a squeezed loop, one can go from wall to wall past another, and come out ahead of it.
- **A marble that's dropped by hand counts as tossed,** so "Toss six at once" doesn't strictly need a toss.
- **During play, the keyboard needn't squeeze a loop or place a marble.** It has Pump, Pluck, Send and the posts.
- **Pluck stays gentle.** It follows the marbles no faster than one rolls.
- **Hands may pull one stretch of the wire through another,** and the pull stays as long as it is. On a track of your own, two walls can be close enough for that to carry a marble under the wire, from where it may fall and return to the tray. That happened in 3 of 500 rough games on tracks with deep, narrow valleys, and in none of 300 with only the buttons.

## How to play

- **Drag the wire** anywhere. Lift a valley as marbles sweep through it, and they speed up. Pull it down and let go, and they're tossed. A tap flicks it, and two fingers squeeze a loop.
- **Drag a post's knob,** or give it the focus and use the arrow keys. A post stops short of burying its knob, pushing the bell out of the picture or putting a notch in the wire. On a track of your own, it also stops short of making the track unsound, or of bending its start into a shape that couldn't be kept.
- **Drag a marble** out of the tray and drop it, or press **Send a marble** (D) for the lift. A hint points to the tray while there's a marble in it.
- **Pump** (A) and **Pluck** (S) pull for you, under the heaviest group of marbles. Pluck follows that group, no faster than a marble rolls. An arrow lights when it's time to pump, and a dashed line shows roughly how high that group could climb. If they've stalled, Pump rocks them sideways.
- **Play itself** sends, pumps and plucks. If the marbles give it no cue for eight seconds, as in a heap against the bell, it plucks them. **Slow** gives you more time. Three tracks are built in. Choosing a track starts over, and scores aren't saved.

## Tracks of your own

**Bend** freezes the game, and opens its track on the workbench, with no marbles. There you can drag the wire, slide the posts along it, and add, resize or remove up to three loops. Undo takes back each change, and one drag is one change. **Cancel** goes back to the game as it was. **Run** starts over on the new shape, which is listed as "Unsaved" until you save it, run another or reload.

A ring on the wire marks where a loop would go, and a click or a tap puts it there. With the keyboard, Left and Right move the ring, as do Page Up, Page Down, Home and End. Up and Down bend the wire at the ring, and Shift with Left or Right bends it sideways. The arrows slide a post that has the focus. A run of arrow keys counts as one drag, and Ctrl+Z or ⌘Z is Undo. Wherever a drag of 40 units would move the wire, four presses move it that way too. Where there's no room, the page says so.

A drag stops short of an unsound shape, and a loop that won't fit is refused in words. A track is **sound** when:

- The wire, bell and knobs are inside the picture and above the floor.
- The wire starts downhill from the lift, runs left to right except in loops, and bends no tighter than a post may bend it.
- It crosses itself once for each loop and nowhere else. Away from those crossings, a steel marble fits between any two stretches.

**Save** keeps the current track in this browser. A name has 1 to 24 characters once trimmed, and can't be "Unsaved" or a built-in track's, whatever its capitals. Eight can be kept. Replacing or deleting one asks first, and Delete starts Big Dipper only if the track is marked as chosen when you say yes. Otherwise the game goes on.

**Copy link** gives an address that opens the same shape as "Unsaved" in any browser. A link or saved track that's unreadable or unsound is never run. The page says so, starts Big Dipper and keeps the other saved tracks. Any link or saved track is opened or refused within a second, however long or tangled its wire is.

**A link asks first** if it would drop changes on the workbench, or replace an "Unsaved" track of another shape. No leaves the game, the workbench, Undo and "Unsaved" as they were. While the workbench is open, a bad link only says that it couldn't be opened.

**Bend, Save and Copy link take the track as it stands,** built in or not, with the posts where you've moved them and the wire as they've shaped it. The wire comes back within 2 units of that, and each knob within 8. A post that's still sliding counts as where it's heading. Sag, a hand on the wire and a pluck don't count.

- After Save, Start over gives the shape that was saved. Otherwise it puts the posts back. Moving a post never changes a built-in track for the next game, nor a saved one until it's replaced.
- If the posts have left a shape that can't be kept as a sound track, the page says why, and nothing changes. After random drags on the built-in tracks, that was 10 shapes in 2,000, all tipped past upright. On tracks that were bent at random, it was 12 in 2,000, at the very edge of sound.

Where the tickets left room:

- The wire slopes down for its first 120 units, which is under the opening marbles. It keeps a steel marble's width from the picture's top and left.
- A loop curls upward and has one top. It's at least 255 units round, its strands cross at 20 degrees or more, and the wire goes on past it. Otherwise marbles couldn't run it. It's dragged as one piece.
- On a track of your own, the lift holds the wire's first 15 units where they are, and the posts bend only what's beyond. So a post that's slid all the way to the lift can't be moved during a game. The start still quivers while a post slides, as it does under a marble.
- A key moves the wire 10 units. If there's no room there but some within 40, the wire leaps to it, and the next presses that way only catch up. A key can miss the last unit or two of room that a drag finds.
- A post passes over wire that's too low for its knob. One that stood on a loop that's removed moves to the nearest spot with room.
- In a kept track, each post's range is measured from where it was kept. A built-in track that's kept with a post moved becomes a track of your own, from the next game on.
- Saving and copying a link don't interrupt the game. Saved tracks are listed by name, each with its own Delete. A name's characters are counted as a reader sees them, so a flag is one.
- A damaged track stays listed, and counts among the eight, until it's deleted or replaced.
- If another tab replaces or deletes the track that's running, the game goes on, with no track marked as chosen.
- The workbench has changes whenever Undo can be pressed. Escape, Back and another link all count as a no to a link's question, and the game goes on while it's asked.
- A link is taken out of the address as it arrives, whatever comes of it, so a reload gives Big Dipper. A link is about 800 characters, and [link.stet](site/src/link.stet) describes it. If the browser won't copy it, the page shows it.
- A track that's exactly a built-in one plays as that one does, under any name.

## The rules

The game moves in steps, 960 to a second. In each, the physics proposes a move for every marble, and [rules.stet](site/src/rules.stet) decides what comes of it. The compiler checks that no other code hands the rules a move, or sets marbles out except for the opening. So what's proved of the first four rules holds on any track, whatever the physics says. Whether the physics is right is only tested, and the [referee](#the-referee) has found rare faults in it.

| Rule | Proved | Only tested |
|-|-|-|
| A marble leaves the wire exactly when staying on would need a pull. | A marble takes to the air if the physics says that staying on would need a pull. Otherwise it stays on, on the same side. Sending, carrying or dropping a marble never moves one that's on the wire, in the air or on the floor. | Working out that force. The referee reads it back from each marble's motion, and another test compares where a marble leaves a hoop with the textbook's answer. |
| Marbles on the same stretch never swap order without leaving it. | If one marble is behind another on the same side of the wire, and both are still on it after a step, it's still behind. As a last resort the rules see to that by stopping a marble dead, but never one whose way is clear. | The order across hops too low to notice, that marbles collide and don't stay overlapped, and that the last resort is hardly ever needed. |
| Every fallen marble returns to the tray, so the count stays fixed. | Each of the twelve marbles is always in exactly one place. A flight ends just when the physics says that the marble has landed on the wire, or reached the floor. One on the floor is in the tray within three seconds of the game's time, and never leaves it by itself. No press, drag or release leaves a marble hanging with no hand on it. | That every loose marble ends up on or back in the tray, after a game or a drop anywhere. That marbles don't fall through the wire, and that the tray's can all be sent out again. |
| A marble counts as on when the wire carries it, directly or through the marbles that it lies on. | One that's riding the wire is on. One in the tray, the lift or a hand, or on the floor, is neither on nor tossed. No marble is on unless some marble is riding the wire, and none is both on and tossed. The score keeps the most that were on, and tossed, at once, and no feat loses progress during a game. With twelve on, "Put all twelve on" reads 12. | Which marbles lie on which, how high a toss is, and that all the settled ones count. |
| Every track that the page runs or saves is sound. | A game starts only on a track that has passed the check in [soundness.stet](site/src/soundness.stet), and only such a track is saved. It's inside the picture and above the floor, and has four posts in order. A loop or an arrow key that's refused leaves the shape as it was. **This doesn't cover posts that are moved during the game** (see below). | That the check means what "sound" does above, which is compared with a slow model. That drags follow the hand, that the keys go where a drag does, that loops fit where there's room, and Undo. |
| A saved track comes back as it was saved, until it's replaced or deleted. | Only Save and Delete change the saved tracks. Delete, and a save under a name that's found to be taken, go ahead only after a yes. A new name is saved only if fewer than eight tracks were just found. Save fails if the browser refuses. A name has 1 to 24 characters, and isn't "Unsaved" or a built-in track's. | Finding the saved tracks, and that one reads back exactly. That Save and Delete touch only the track that's named, and that the question names the right one. That good names are accepted, and all about links. |
| A track that's saved or shared comes back with its posts where they were left. | Save, Copy link and Bend all get their shape from [tuning.stet](site/src/tuning.stet). With no post moved, it's exactly the shape that the game started with. Otherwise each post is checked on every call, and the shape is refused unless all are within 8 units of where they were heading. | That the wire is within 2 units, which is checked on every call too. That the shape is taken from the game that's running, that it's seldom refused, and that a refusal says why and changes nothing. |
| Moving a post never changes a built-in track, nor a saved one until it's replaced. | Nothing can change a built-in track, and only Save and Delete can change a saved one. Save passes the moved posts on to Start over only once it has saved that very shape. | What Start over and choosing a track then show. |
| Deleting a track that isn't marked as chosen never disturbs the game. | Delete starts the game over only if the check that marks a track as chosen has just passed for that track. | That check itself, and that deleting the chosen track does start Big Dipper. |
| No link costs "Unsaved" or the workbench's changes without a yes. | A link's track is opened only after a yes, or once the page has looked and found nothing to lose. Nothing else about a link closes the workbench or replaces "Unsaved". | Finding what there is to lose, and that a no or a bad link leaves the rest as it was. |
| However the posts are moved, the wire starts at the lift. | On a track of your own, moving a post never changes the spot that the wire's start springs back to. | That a built-in track's start stays within 2 units, that the wire does spring back, that sent marbles land on it, and that no track is refused over its start. |

Moving a built-in track's posts during a game can leave the running wire unsound. On a track of your own they stop short of that, which is only tested.

The proofs don't rule out a crash or a freeze, and say nothing of what's drawn. [test/long_wires.py](test/long_wires.py) times the longest and most tangled links and saved tracks in Chromium. That the page takes and scores each step, notices each release and draws marbles where they are is only tested.

Marbles can come to rest in a heap, with some not touching the wire, and to the physics those stay in the air for good. A marble lies on another if it touches it from above, and isn't just glancing off. So the whole heap is on, and its top isn't tossed, however high it is. "Put all twelve on" shows the most that were on at one time, until the game starts over.

The sag, the hollow, pumping, plucking, the posts' limits, the counts of loops and bells and all that's drawn are only tested. No test listens to the sounds.

### The referee

[referee.tests](site/src/testing/referee.tests) watches every step of some 190 games, on the built-in tracks and on others that are bent at random, kept with their posts moved, or go to the limits. In most, a drawn player uses the buttons and three fingers at once. It checks that:

- Every force on a marble, beyond falling, is a push from something that it touches. One that leaves the wire got no push from the spot that it left, and doesn't overlap it. One that stays on wasn't falling away.
- Two marbles that stay within 8 units of the same stretch never pass each other, or overlap by 3 for more than a quarter of a second. A hop that low over the running side never changes strand. A glass marble is 25 across.
- No marble is stopped dead, and none gets from over the wire to under it, except round an end.

A search of 1,800 such games on the built-in tracks found no fault, and nor did one of 610 on the others. In 500 more, on tracks that were bent into deep, narrow valleys, it found the three marbles that hands carried under the wire, and one marble that a stretched loop nudged as it flew past. A later search found faults in 4 of 600 games on bent tracks, and in 3 of 300 on tracks that were kept with their posts moved. Five were a marble that got under the wire, and two a push that the referee couldn't account for. In the three on kept tracks, hands were pulling the wire about, and the other four weren't traced. To search further, run `stet eval site/src/games.tests --for 9m 'game_on(Shape.twins.track, each(30..600))'`, or `stet eval site/src/own_tracks.tests --for 9m 'game_on(drawn_track(each(10..200)).track, 1)'`.

It doesn't judge the force on a marble that's inside another, and it's lenient at **kinks**, where hands or a pluck bend the wire about as tightly as a marble. A marble rides one spot of the wire, and one more can prop it up, such as a corner's far wall. So at a kink the rules can look broken for a moment:

- A kink can knock a marble off, or onto another strand.
- If the far wall lifts a marble off its own, it counts as in the air, though it's touching the wire.
- A corner can squeeze two marbles into each other, or one into the wire. In 6 of those 1,800 games, which are much rougher than most, a rider sank in by more than 4, for about a frame.

## Limits

- A built-in track's posts can tip its wire over backward, and Save, Copy link and Bend then refuse that shape in words.
- A few shapes that the posts leave are refused though they're sound.
- Very rarely, even with no hand on the wire, a marble that's most of the way past the wire's back is knocked onto its running side.
- A name can look blank, as a zero-width space does, or look like a built-in track's, as "Big Dipper" does with two spaces in it.
- Delete doesn't ask again if another tab replaces the track while it's asking, so a yes deletes the new shape.
- Marbles on different strands can come to rest inside each other at a loop's crossing.
- Two posts that stand side by side can squeeze the wire between them to almost nothing, and a marble there can get a push that the referee can't account for.
- Chromium itself takes over a second on an address of a million characters, whatever the page does with it.

## What the brief left open

- The wire has a stop at each end, so a marble can't leave just by rolling off. It falls to the floor if it's tossed past an end, or dropped where there's no wire below it.
- The picture is flat, but a loop's two strands pass one behind the other. So marbles on different strands don't collide, and a tossed marble goes past the wire's underside. One that lands there can overlap another for a moment, and they part along the wire, in the order that they're in.
- The wire is springy enough that marbles make many hops too small to see. Each is a real departure. The score counts a marble as tossed only when it's well clear of the wire and isn't on, however it got there. In a low hop it's neither.
- A loop counts when a marble runs up its side and over its top, in either direction. One that's only thrown against the top doesn't count. The bell rings once for each marble that comes to it.
- The wire always springs back to its curls, and a hand or a post moves it only so far. Gravity is gentle, to leave time to act.
- The dashed line's caption has two spots on each built-in track, one for a high line and one for a low one. They're clear once play settles, if the posts haven't been moved. On any other track it keeps its spot while that's clear, and otherwise moves to the widest gap, or is left out. On an upright phone it takes two lines.
- A press is a tap if it slides no more than 8 of the screen's pixels.
- Touching the sculpture ends a pause. The page starts paused for anyone who prefers reduced motion.

## The code

It's all in site/src.

| Part | Files |
|-|-|
| The rules | `rules`, `place`, `marble`, `cabinet` |
| The physics | `sculpture`, `physics`, `body`, `spot`, `lookout`, `wire`, `track`, `curve`, `plane` |
| Hands | `grip`, `pointers`, `stroke`, `procession` |
| The game | `play`, `score`, `standing`, `wake`, `sound` |
| The workbench | `workshop`, `bench`, `bending`, `looping`, `splice`, `soundness`, `loops` |
| Keeping tracks | `tuning`, `coaxing`, `library`, `shelf`, `name`, `link` |
| The views | `app`, `stage`, `controls`, `scoreboard`, `caption`, `svg` and the `_view` files |
| Shared by the tests | `player`, `referee`, `reading`, `bender`, `extremes`, `inspector` |

Of Stet's own parts, it uses the look, the icons, extra/undo, and the widgets dialog, toasts and shortcuts. It leaves these:

- `storage.slot`, since one damaged track would make them all unreadable, and `storage.records`, which lists a track before it knows that the browser has saved it.
- widgets/range_slider, since the posts slide along a curve, and widgets/list_keys, which gave the ring no Page Up or Page Down along a row.
