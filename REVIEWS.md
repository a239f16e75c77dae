# Reviews

## 2027-01-08, at 85ae271

Three bugs, each seen in the built page in Chromium. None of them harms a saved track.

### Bugs, worst first

**1. A post can pull the wire off the lift, and then every marble that's sent falls to the floor.**

- **Input:** On Big Dipper, press Bend, drag Post 1's knob along the wire to the lift (or press Left on it 23 times), and press Run. Wait 3 seconds. Drag that knob up and to the right as far as it goes (or press Up six times and Right four times). Press Send a marble eight times.
- **Right answer:** The post stops while the wire still starts at the lift, and the marbles land on it. README.md says that on a track of your own a post "stops short of making the track unsound", and that a sound wire "starts downhill from the lift". Its question for the owner tells only of such a shape being refused by Save.
- **What it did:** The wire's start moved 20 units to the right. All eight marbles missed it and fell to the floor. After 15 seconds, Out was 4 and In the tray was 8, and nothing on the page said why.

**2. A long, unsound link freezes the tab for over a minute, and then crashes it.**

- **Input:** A link in the format of link.stet, with posts 10, 12, 14 and 16, and 32,000 nodes, which is 171,000 characters. The first node is at (58, 48), and each is 15 from the last. The first 31 steps head right and 42 degrees down. Each later one turns 0.3 radians further to the left, so the wire goes round and round one circle. Copy link never makes this, so it would have to come from someone who meant harm.
- **Right answer:** The page says that it couldn't open the track and starts Big Dipper, as README.md promises for any unsound link.
- **What it did:** The tab froze for 84 seconds and crashed. So did 65,535 nodes, the most that a link holds, after 81. It refused 16,000 nodes after 12 seconds, and 4,000 after 1.

**3. Deleting a track that isn't the chosen one can end the game.**

- **Input:** In one tab, press Down three times on Post 2, and save it as "A". In a second tab, press Up four times on Post 3, save it as "a", and agree to replace it. The first tab plays on in its own shape, with no track marked as chosen. There, delete "a" and agree.
- **Right answer:** The game goes on. README.md says that deleting the *current* track starts Big Dipper, and "a" is neither marked as chosen nor the shape that's running.
- **What it did:** Big Dipper started. That lost the score, and the running shape, of which there was no other copy.

### Known gaps, for the owner to decide

- **Should a built-in track's posts stop short of an unsound shape too?** On Big Dipper, press Right four times on Post 3 and Left four times on Post 4. The page runs a wire that's tipped over backward, and Save, Copy link and Bend refuse it in words. With each post left alone or keyed to an end or a corner of its range, that's 648 of Big Dipper's 6,561 shapes, and none of the other tracks'. README.md's 10 in 2,000 is for random drags.
- **README.md's open question can be met without the workbench.** On Camelback, press Up six times on Post 1, save, and press Start over. The third time round, Save says that the first post has pulled the wire's start away from the lift, though the start has moved less than a unit. Twin Loops does the same.
- **Some sound shapes are refused.** On built-in tracks with their posts slid at random and then moved, 24 of 3,000 shapes were refused though the tests' slow model finds no fault in them. Most were called too tight. Another 260 were refused for the open question.
- **A push that the referee can't account for doesn't need hands.** With only Play itself's moves on `drawn_track(146)`, a marble that was most of the way past the wire's back was knocked onto its running side, once in 76 games. With hands, there's `game_on(tuned_track(165).track, 165)`. I didn't get a marble under the wire.
- **A name can look blank, or like a built-in track's.** A zero-width space is accepted, and gives a button with nothing on it. "Big Dipper" with two spaces in it is accepted, and is drawn with one.

### What else I tried, and found right

- **In Chromium:** saving moved posts and reloading, odd names, the eighth and ninth saves from two tabs, and a change in another tab while Save was asking. A saved track cut short, storage turned off, a refused clipboard, and killing the browser just after a save, a replacement and a delete. Empty and garbled links, drags that end outside the picture, Undo, and touch at 390 by 800.
- **The workbench:** 600 random sessions of 60 changes each. There was no panic, every shape came back exactly from its link, the last one passed the slow model, and Undo led back to the first.
- **Moved posts:** over 27,000 shapes. There was no panic, and each of the 22,683 that I checked further was either refused, or sound and exact in its link. After a save, each post could be moved back to where it began.
- **The marbles' rules:** about 1,370 refereed games on bent, tuned and extreme tracks, 480 of them with only the buttons. The two pushes above were the only faults.
