# The Sagging Marble Loop

This is a marble sculpture that you can squeeze while it runs. Its track is one soft spring wire, which dips under every marble, so a steel one digs a hollow that gathers the glass ones. Left alone, they come to rest. It takes a hand on the wire to keep them looping, and to get them up to the bell. You can also bend tracks of your own, save them and share them.

It's a page of HTML and SVG, written in Stet. Stet's pages are experimental, and this one has been tried only in Chromium.

## Play a first game

You need Stet, and Node 22.15 or later. Run this in the project's folder:

    stet run --watch

1. Open http://127.0.0.1:8080. Four marbles set off along Big Dipper, the first of three built-in tracks. After about five seconds they've been round the loop, and Loops reads 4.
2. Each time that the arrow under the wire lights, press **Pump**. The marbles climb higher, until one rings the bell.
3. Press **Send a marble** to add a fifth, and **Pluck** to toss them into the air.
4. Press **Bend**, drag the wire into a new shape, and press **Run** to try it.

Below, lengths are in the picture's units, in which a glass marble is 25 across.

## Playing

### The controls

- **Drag the wire** anywhere. Lift a valley as marbles sweep through it, and they speed up. Pull it down and let go, and they're tossed. Two fingers squeeze a loop, and three can hold on at once. A tap, which slides no more than 8 of the screen's pixels, flicks the wire.
- **Drag a post's knob,** or give it the focus and use the arrow keys.
- **Drag a marble** out of the tray and drop it, or press **Send a marble** (D) for the lift. A hint points to the tray while there's a marble in it.
- **Pump** (A) and **Pluck** (S) pull for you, under the heaviest group of marbles. If they've stalled, Pump rocks them sideways. Pluck follows them no faster than a marble rolls.
- **Play itself** sends, pumps and plucks. If the marbles give it no cue for eight seconds, as in a heap against the bell, it plucks them.
- **Slow** gives you more time, and **Pause** stops the game until you press Play or work the sculpture. The page starts paused for anyone who prefers reduced motion.
- **Start over** begins a new game, and so does choosing a track.

During a game, the keyboard can't squeeze a loop or place a marble.

### The marbles

- **A marble leaves the wire exactly when staying on would need a pull.** The wire is so springy that marbles make many hops too small to see, and each is a real departure.
- **Marbles on the same stretch never swap order without leaving it.** One that crosses a pinched corner or a squeezed loop from wall to wall has left the wire, so it can come out ahead of another.
- **Every fallen marble returns to the tray,** so there are always twelve. A stop at each end keeps marbles from rolling off, but one falls if it's tossed past an end, or dropped with no wire below it.
- The picture is flat, but a loop's two strands pass one behind the other. So marbles on different strands don't collide, and a tossed marble goes past the wire's underside. One that lands there can overlap another for a moment, and they part along the wire, in the order that they're in.
- Gravity is gentle, to leave time to act.

### The wire and its posts

- The wire always springs back to its curls, and a hand or a post moves it only so far. Hands may pull one stretch through another, and that doesn't shorten the pull.
- A post stops short of burying its knob, pushing the bell out of the picture or putting a notch in the wire. On a track of your own, it also stops short of making the track [unsound](#sound-tracks), or of bending its start into a shape that couldn't be kept.
- However the posts are moved, the wire starts at the lift, so sent marbles land on it, and no track is refused over its start. At rest, the start is within 2 units of its place. It can quiver a little further while a post slides, as it does under a marble.
- On a track of your own, the lift holds the wire's first 15 units, and the posts bend only what's beyond. So a post that stands right at the lift can't be moved during a game.
- A track that's exactly a built-in one plays as that one does, under any name.

### The score

- A **loop** counts when a marble runs up its side and over its top, in either direction. One that's only thrown against the top doesn't count. The **bell** rings once for each marble that comes to it.
- A marble is **on** when the wire carries it, directly or through the marbles that it lies on. It lies on another if it touches it from above, and isn't just glancing off. So a whole heap is on, however high it is. "Put all twelve on" shows the most that were on at one time.
- A marble is **tossed** when it's well clear of the wire and isn't on, however it got there. So one that's dropped by hand counts toward "Toss six at once". In a low hop, a marble is neither on nor tossed.
- The score lasts until the game starts over, and isn't saved.

A dashed line shows roughly how high the heaviest group could climb. On a built-in track, its caption has a high spot and a low one, which are clear once play settles if no post has moved. Elsewhere it keeps its spot while that's clear, and then takes the widest gap or is left out. On an upright phone it takes two lines.

## Tracks of your own

### The workbench

**Bend** freezes the game, and opens its track on the workbench, with no marbles. **Cancel** goes back to the game as it was. **Run** starts over on the new shape, which is listed as "Unsaved" until you save it, run another or reload.

- Drag the wire to bend it. A drag stops short of an unsound shape, and a loop moves as one piece.
- Slide the posts along the wire. A post passes over wire that's too low for its knob.
- Add, resize or remove up to three loops. A ring marks where a new one would go, and a click or a tap puts the ring there. A loop that won't fit is refused in words. A post that stood on a loop that's removed moves to the nearest spot with room.
- **Undo**, Ctrl+Z or ⌘Z takes back each change. One drag is one change, and so is a run of arrow keys.

With the keyboard, Left and Right move the ring, as do Page Up, Page Down, Home and End. Up and Down bend the wire at the ring, and Shift with Left or Right bends it sideways. The arrows slide a post that has the focus.

A key moves the wire 10 units. If there's no room there but some within 40, the wire leaps to it, and the next presses that way only catch up. So wherever a drag of 40 units would move the wire, four presses move it that way too. Where there's no room, the page says so.

### Sound tracks

The page starts and saves only **sound** tracks, of which all this is true:

- The wire, bell and knobs are inside the picture and above the floor. The wire keeps a steel marble's width from the picture's top and left.
- The wire slopes down from the lift for its first 120 units. It runs left to right except in loops, and bends no tighter than a post may bend it.
- It crosses itself once for each loop and nowhere else. Away from those crossings, a steel marble fits between any two stretches.
- Each loop curls upward and has one top. It's at least 255 units round, its strands cross at 20 degrees or more, and the wire goes on past it.

If a link or a saved track is unreadable or unsound, the page says so, starts Big Dipper and keeps the other saved tracks. While the workbench is open, a bad link only says that it couldn't be opened. Any link or saved track is opened or refused within a second, however long or tangled its wire is.

### Moved posts

Bend, Save and Copy link take the track as it stands, built in or not, with the posts where you've moved them. The wire comes back within 2 units of that shape, and each knob within 8. A post that's still sliding counts as where it's heading. Sag, a hand on the wire and a pluck don't count. If the shape can't be kept as a sound track, the page says why, and nothing changes.

After Save, Start over gives the shape that was saved. Otherwise it puts the posts back. So moving a post never changes a built-in track for the next game, nor a saved one until it's replaced.

In a kept track, each post's range is measured from where it was kept. A built-in track that's kept with a post moved becomes a track of your own, from the next game on.

### Saving and deleting

- **Save** keeps the current track in this browser, until it's replaced or deleted. Eight can be kept, and they're listed by name. Saving doesn't interrupt the game.
- A name has 1 to 24 characters once it's trimmed. They're counted as a reader sees them, so a flag is one. It can't be "Unsaved" or a built-in track's, whatever its capitals.
- Each saved track has its own **Delete**. Replacing or deleting one asks first. Delete starts Big Dipper only if the track is marked as chosen when you say yes, and otherwise the game goes on.
- A damaged track stays listed, and counts among the eight, until it's deleted or replaced.
- If another tab replaces or deletes the track that's running, the game goes on, with no track marked as chosen.

### Links

- **Copy link** gives an address that opens the same shape as "Unsaved" in any browser, and doesn't interrupt the game. If the browser won't copy it, the page shows it. It's about 800 characters long, and [link.stet](site/src/link.stet) describes it.
- A link asks first if it would replace an "Unsaved" track of another shape, or drop changes on the workbench. The workbench has changes whenever Undo can be pressed. The game goes on while the link asks.
- A no leaves the game, the workbench, Undo and "Unsaved" as they were. Escape, Back and another link all count as a no.
- A link is taken out of the address as it arrives, whatever comes of it, so a reload gives Big Dipper.

## What's proved, and what's only tested

    stet prove             # proves the claims
    stet test --scripts    # runs the tests, and times long links and tracks in Chromium

The game moves in steps, 960 to a second. In each, the physics proposes a move for every marble, and [rules.stet](site/src/rules.stet) decides what comes of it. The compiler checks that no other code hands the rules a move, or sets marbles out except for the opening. So what's proved of the marbles holds on any track, whatever the physics says. Whether the physics is right is only tested.

| Subject | What's proved | What's only tested |
|-|-|-|
| Leaving the wire | A marble takes to the air just when the physics says that staying on would need a pull, and otherwise keeps its side. Sending, carrying or dropping a marble never moves one that's on the wire, in the air or on the floor. | The physics gets that force right. |
| Order | Two marbles that stay on the same side of the wire through a step keep their order. As a last resort the rules stop a marble dead, but never one whose way is clear. | The order holds across low hops. Marbles collide and part, so the last resort is hardly ever needed. |
| Fallen marbles | Each marble is in exactly one place. A flight ends just when the physics says that it has met the wire or the floor. A marble on the floor is in the tray within three seconds of game time, and never leaves the tray by itself. No press, drag or release leaves one hanging with no hand on it. | Every loose marble ends up on or in the tray. None falls through the wire, and all can be sent out again. |
| On and tossed | A marble that's riding the wire is on, and none is on unless one is riding it. One in the tray, the lift or a hand, or on the floor, is neither on nor tossed, and none is both. The score keeps the most that were on, and tossed, at once, and no feat loses progress. With twelve on, "Put all twelve on" reads 12. | The page finds which marbles lie on which, and how high a toss is. All the settled ones count. |
| The wire's start | On a track of your own, no post changes the spot that the start springs back to. | The rest of that rule holds, on built-in tracks too. |
| Sound tracks | A track is started or saved only if it has passed the check in [soundness.stet](site/src/soundness.stet). It's inside the picture and above the floor, with four posts in order. A refused loop or arrow key leaves the shape as it was. **This doesn't cover posts that are moved during a game.** | The check agrees with a slow model. Posts stop at their limits. The workbench's drags, keys, loops and Undo work. |
| Moved posts | Save, Copy link and Bend all get their shape from [tuning.stet](site/src/tuning.stet). With no post moved, it's exactly the shape that the game started with. Otherwise the posts' 8 units are checked on every call. Nothing changes a built-in track, and Save passes a shape on to Start over only once it's saved. | The wire is within its 2 units, which is checked on every call too. The shape is the running game's, and it's seldom refused. Refusals, Start over and choosing a track work. |
| Saved tracks | Only Save and Delete change them. Delete, and a save under a name that's found to be taken, need a yes. A new name is saved only if fewer than eight tracks were just found. Save fails if the browser refuses. No name is empty, too long or reserved. Delete ends the game only if the check that marks that track as chosen has just passed. | Tracks are found, marked and read back correctly. Save and Delete ask about and touch only the one that's named. Good names are accepted, and deleting the chosen track starts Big Dipper. |
| Links | A link's track opens only after a yes, or once the page has looked and found nothing to lose. Nothing else about a link closes the workbench or replaces "Unsaved". | The page finds what there is to lose, and everything else about links holds. |

The proofs don't rule out a crash or a freeze, and say nothing of what's drawn. Whatever the table leaves out is only tested, such as the sag, pumping, the counts of loops and bells, and whether the page takes each step and notices each release. No test listens to the sounds.

### The referee

[The referee](site/src/testing/referee.tests) tests the physics by watching every step of some 200 rough games, on built-in tracks and on others. It checks these things:

- Every force on a marble, beyond falling, is a push from something that it touches. One that leaves the wire got no push from the spot that it left, and doesn't overlap it. One that stays on wasn't falling away.
- Two marbles that stay within 8 units of the same stretch never pass each other, or overlap by 3 for more than a quarter of a second. A hop that low over the running side never changes strand.
- No marble is stopped dead, leaps its own width in a step or leaves the cabinet. None gets from over the wire to under it, except round an end.

It doesn't judge the force on a marble that's inside another, or the leap of one that's let go under the floor, and it's lenient at kinks. To search further, run one of these:

    stet eval site/src/games.tests --for 9m 'game_on(BuiltIn.twins.track, each(30..600))'
    stet eval site/src/own_tracks.tests --for 9m 'game_on(drawn_track(each(10..200)).track, 1)'

## Limits

**The physics has rare faults,** which have been found on tracks of your own.

- A marble can get under the wire, and fall from there to the tray. Hands can do that by pulling one wall of a deep, narrow valley through the other, and not every case has been traced.
- A marble can get a push that the referee can't account for. A stretched loop can nudge one that flies past. Two posts that stand side by side can squeeze the wire under one to almost nothing. Even with no hand on the wire, one that's most of the way past the wire's back can be knocked onto its running side.
- Marbles on different strands can come to rest inside each other at a loop's crossing.

**At a kink, the rules can look broken for a moment.** That's where hands or a pluck bend the wire about as tightly as a marble. A marble rides one spot of the wire, and only one more can prop it up, such as a corner's far wall.

- A kink can knock a marble off, or onto another strand.
- If the far wall lifts a marble off its own, it counts as in the air, though it's touching the wire.
- A corner can squeeze two marbles into each other, or one into the wire by more than 4 units, for about a frame.

**Tracks, names and links have these limits.**

- A built-in track's posts can leave the running wire unsound, as by tipping it over backward. Save, Copy link and Bend then refuse that shape in words.
- A few shapes that the posts leave are refused though they're sound.
- On the workbench, a key can miss the last unit or two of room that a drag finds.
- A name can look blank, as a zero-width space does, or look like a built-in track's, as "Big Dipper" does with two spaces in it.
- Delete doesn't ask again if another tab replaces the track while it's asking, so a yes deletes the new shape.
- Chromium itself takes over a second on an address of a million characters, whatever the page does with it.

## The code

It's all in site/src, and the page starts in `app.stet`.

| Part | Files |
|-|-|
| The marbles' rules | `rules`, `place`, `marble`, `cabinet` |
| The wire | `wire`, `strand`, `posts`, `track`, `origin` |
| The physics | `sculpture`, `physics`, `body`, `spot`, `lookout` |
| Hands | `pointers`, `pointing`, `grip`, `stroke`, `procession` |
| The game | `play`, `score`, `standing`, `wake`, `sound` |
| The workbench | `workshop`, `bench`, `bending`, `looping`, `splice` |
| Sound tracks, and keeping moved posts | `soundness`, `loops`, `tuning`, `coaxing` |
| The list of tracks | `library`, `saving`, `deleting`, `shelf`, `name` |
| Links | `link`, `sharing`, `opening_links` |
| The views | `app`, `stage`, `controls`, `scoreboard`, `caption`, `svg` and the `_view` files |
| Geometry | `plane`, `curve`, `room` |

Each .tests file there has the cases on one subject. Their shared helpers are in site/src/testing, where `visitor` works the page and `reading` reads it back.

Some code is written twice on purpose, so that one slip can't change both. Keep the spec functions, the referee, the slow model in `inspector` and the packing of a link in `forger` apart from the code that they check.

Of Stet's own parts, the page uses the look, the icons, extra/undo, and the widgets dialog, toasts and shortcuts. It leaves these:

- With `storage.slot`, one damaged track would make them all unreadable. `storage.records` lists a track before it knows that the browser has saved it.
- widgets/range_slider doesn't fit, since the posts slide along a curve. widgets/list_keys gives the ring no Page Up or Page Down along a row.
