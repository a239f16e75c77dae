# Reviews

The four bugs below are fixed. So are two of the gaps: a link now asks before it drops unsaved work, and no track is refused over its start. README.md gives the other gaps as limits.

## 2027-01-08, at 85ae271

Three bugs, each seen in the built page in Chromium. None of them harms a saved track.

### Bugs, worst first

**1. A post can pull the wire off the lift, and then every marble that's sent falls to the floor.**

- **Input:** On Big Dipper, press Bend, drag Post 1's knob along the wire to the lift (or press Left on it 23 times), and press Run. Wait 3 seconds. Drag that knob up and to the right as far as it goes (or press Up six times and Right four times). Press Send a marble eight times.
- **Right answer:** The post stops while the wire still starts at the lift, and the marbles land on it. README.md says that on a track of your own a post "stops short of making the track unsound", and that a sound wire "starts downhill from the lift". Its question for the owner tells only of such a shape being refused by Save.
- **What it did:** The wire's start moved 20 units to the right. All eight marbles missed it and fell to the floor. After 15 seconds, Out was 4 and In the tray was 8, and nothing on the page said why.

**2. A long, unsound link freezes the tab for over a minute, and then crashes it.**

- **Input:** A link in the format of link.stet, with posts 10, 12, 14 and 16, and 32,000 nodes, which is 171,000 characters. The first node is at (58, 48), and each is 15 from the last. The first 31 steps head right and 42 degrees down. Each later one turns 0.3 radians further to the left, so the wire goes round and round one circle. Copy link never makes this, so it would have to come from someone who meant harm.
- **Right answer:** The page says that it couldn't open the track and starts Big Dipper, as README.md promises for any unsound link.
- **What it did:** The tab froze for 84 seconds and crashed. So did 65,535 nodes, the most that a link holds, after 81. It refused 16,000 nodes after 12 seconds, and 4,000 after 1.

**3. Deleting a track that isn't the chosen one can end the game.**

- **Input:** In one tab, press Down three times on Post 2, and save it as "A". In a second tab, press Up four times on Post 3, save it as "a", and agree to replace it. The first tab plays on in its own shape, with no track marked as chosen. There, delete "a" and agree.
- **Right answer:** The game goes on. README.md says that deleting the *current* track starts Big Dipper, and "a" is neither marked as chosen nor the shape that's running.
- **What it did:** Big Dipper started. That lost the score, and the running shape, of which there was no other copy.

### Known gaps, for the owner to decide

- **Should a built-in track's posts stop short of an unsound shape too?** On Big Dipper, press Right four times on Post 3 and Left four times on Post 4. The page runs a wire that's tipped over backward, and Save, Copy link and Bend refuse it in words. With each post left alone or keyed to an end or a corner of its range, that's 648 of Big Dipper's 6,561 shapes, and none of the other tracks'. README.md's 10 in 2,000 is for random drags.
- **README.md's open question can be met without the workbench.** On Camelback, press Up six times on Post 1, save, and press Start over. The third time round, Save says that the first post has pulled the wire's start away from the lift, though the start has moved less than a unit. Twin Loops does the same.
- **Some sound shapes are refused.** On built-in tracks with their posts slid at random and then moved, 24 of 3,000 shapes were refused though the tests' slow model finds no fault in them. Most were called too tight. Another 260 were refused for the open question.
- **A push that the referee can't account for doesn't need hands.** With only Play itself's moves on `drawn_track(146)`, a marble that was most of the way past the wire's back was knocked onto its running side, once in 76 games. With hands, there's `game_on(tuned_track(165).track, 165)`. I didn't get a marble under the wire.
- **A name can look blank, or like a built-in track's.** A zero-width space is accepted, and gives a button with nothing on it. "Big Dipper" with two spaces in it is accepted, and is drawn with one.

### What else I tried, and found right

- **In Chromium:** saving moved posts and reloading, odd names, the eighth and ninth saves from two tabs, and a change in another tab while Save was asking. A saved track cut short, storage turned off, a refused clipboard, and killing the browser just after a save, a replacement and a delete. Empty and garbled links, drags that end outside the picture, Undo, and touch at 390 by 800.
- **The workbench:** 600 random sessions of 60 changes each. There was no panic, every shape came back exactly from its link, the last one passed the slow model, and Undo led back to the first.
- **Moved posts:** over 27,000 shapes. There was no panic, and each of the 22,683 that I checked further was either refused, or sound and exact in its link. After a save, each post could be moved back to where it began.
- **The marbles' rules:** about 1,370 refereed games on bent, tuned and extreme tracks, 480 of them with only the buttons. The two pushes above were the only faults.

## 2027-01-08, a second look, at e292f61

One new bug, a small one, seen in the built page in Chromium. The code hasn't changed since the review above, so its three bugs stand.

### Bug

**4. On the workbench, the arrow keys can stop moving a loop that has room all round it.**

- **Input:** On Big Dipper, press Bend. Press Home, Page Up 3 times and Down 30 times. Press Home, Page Up 5 times and Shift+Right 20 times. Press Home and Page Up 8 times, which puts the ring on the loop. Now press Up, Down, Shift+Left or Shift+Right, ten times each.
- **Right answer:** The loop moves. README.md says that those keys bend the wire at the ring, and the page says that the wire "goes as far as there's room". The workbench's ticket asks that all of it work by keyboard. There is room, since a mouse drag of 40 units from that spot moves the loop, in any of eight directions.
- **What it did:** Nothing moved, and the page said nothing. The keys were dead at 32 ring positions in a row, which take in the whole loop. A mouse drag of 20 units straight down or straight left did nothing either.
- **How often:** 7 of 5,000 random keyboard sessions, of two or four changes each, left 12 or more dead positions. `drawn_track(35)` and `drawn_track(90)` have such a stretch too.

### Known gaps, for the owner to decide

- **Should a link that's opened in the same tab ask before it drops unsaved work?** Bend a track and press Run, and then paste a link into the address bar. It takes the place of "Unsaved", and Back doesn't bring that back. If the workbench is open, its changes are dropped too, even by a link that can't be read.
- **Should Delete ask again if the track has changed meanwhile?** While one tab is asking "Delete “A”?", replace A from a second tab, and then say yes in the first. The new shape is deleted, though it was saved after the question was put.
- **Marbles can come to rest inside each other at a loop's crossing.** README.md says that marbles on different strands don't collide, but not that they can stay that way. With all twelve sent and left for 70 seconds, 13 of 200 bent tracks ended so. On `drawn_track(140)`, a glass marble overlaps a steel one by 22 of its 25 units.
- **Two posts that stand side by side can squeeze the wire between them to almost nothing.** On `Extreme.level`, with the last two at the wire's end and pushed together, a link of 15 units became 0.04. In three games with no hand on the wire, the referee then found one push that it couldn't account for. That's the same kind of fault as in the review above.

### What else I tried, and found right

- **Doing it twice, in Chromium:** a double click on Cancel, which lies over Start over, and on Save track, which lies over "Yes, replace it". Enter held down on a taken name, the same link opened twice, and Back.
- **Storage:** a reload or a closed tab straight after Delete, coming back to a page after another tab had changed the tracks, and replacing and deleting with the storage full.
- **Odd input:** links with a query, with `index.html`, with escapes or with a full stop after them. Very wide, right-to-left and `__proto__` names on a phone. Shortcuts while a dialog is open, and a dialog that opens while a marble is held.
- **Speed:** `Extreme.comb`, about the longest wire, kept to 60 frames a second in play, in post drags and on the workbench. Memory didn't grow in three minutes of Play itself with sound.
- **Settling,** through `stet eval`: 200 bent tracks left alone, and 456 rough games followed by a rest. Every marble ended on or in the tray, the bell fell silent, and after the games the wire sprang back.
- **Falling through,** likewise: 300 games with all four posts bunched and pushed together or apart, and eight marbles poured from one spot, all along the built-in tracks and onto the loops of 120 bent ones. None got under the wire, swapped or was stopped dead. Heaps that leaned on the bell for four minutes stayed on.
- **Loops,** likewise: in 4,800 tries at adding and resizing one on a built-in track, each that fitted could be resized back and removed.
