# Reviews

## 2027-01-07, at 100ae35
One small bug, in what the screen says at a knot. I found none in the braid, the slack, the score, the treats, the pauses or Backspace.

The cases below are at 80 by 24. Keys come before the first step unless a step is named.

### Bugs
1. **A knot under a tree is announced as a bump that never happened.**
   - Input: `--seed 217`, Space, A eight times, and no more keys. The walker goes under a tree at height 1, and its tag says "1-3 ok" through step 77. At step 78, Pip and Otis cross and tie the knot.
   - Right answer: the score card, with no "BONK!". The walker is drawn clear of the branches, sinking lower can't hit them, and no dog is startled. A swerve ended the walk.
   - What it did: the built program shows "BONK! The tree startles the dogs." above the score card, so it blames the player's height for the knot. The score is right. A piano counts as bumped in the same way: `--seed 59`, Space and no more keys, at step 141.

### For the owner to decide
Each of these follows NOTES.md, and can hurt a player.

1. **Backspace can add a crossing, or end the walk, once the dogs have moved.** This is the open question in NOTES.md. Should it do nothing in these cases?
   - `--seed 7`, Space, A and T. After step 18 the dogs have undone the slip, and there are no crossings, just as before the pass. Backspace then crosses Pip and Otis, though the ticket says "just what it was before that pass".
   - `--seed 7`, Space, D eight times and C. Backspace after step 20 gives "WHAT A KNOT!", though there was no knot before the pass or after it.
2. **Obeying a tag's ↓ can cause the bump.** On `--seed 18`, reach step 502 at height 3 with no crossings, and press A six times and →. After step 503 it's "Height 3 of 3", and the taxi stand's tag says "3-4 ↓". With no more keys, the walker gets by. One ↓ takes the height that was asked for from 9 to 2, skipping both heights that get by, and the walker bumps at step 504. A shady bench's ↓ does the same at a limit of 2. Should the first ↓ stop at the limit there?

### What I tried
- 30,000 random keys and steps through a `Session`, on 12 seeds and three window sizes. Each pass, and 686 passes taken back, agreed with a separate model. On every screen, the drawn crossings, each leash's slack, the highlight and the limit agreed with one another.
- A walk to block 41 through the keys, with no bump.
- On the built program: the least, the greatest and malformed seeds, and the walk after each end of the range; both codes for Backspace; keypad Enter, Alt and control keys, a paste and invalid UTF-8; SIGTERM, SIGHUP and SIGINT; and Ctrl-Z at heel, with a resize or `bg` before `fg`.
- Windows from 1 by 1 to 1000 by 300. The first block's steps kept their pace at that size, at 400 by 120 with 30 keys a second, and at 80 by 24 with 2,000. I didn't time the later blocks.
- The gap that NOTES.md names about three-leash slides. A, S, A, X, Z and X leave six crossings that real leashes would shake out. SPEC.md's rule for canceling asks for that.

## 2027-01-07, a second review, at 397e66e
I found no new bug. The code hasn't changed since the review above, so its bug and its two questions stand.

The cases below are at 80 by 24. Keys come before the first step unless a step is named.

### For the owner to decide
An owner could fairly want each of these, but each can hurt a player.

1. **A walk goes on unseen while the terminal is stalled,** as it might be on a bad connection. With `--seed 7`, Space and →, I read no output for 40 seconds, and came back to "WHAT A KNOT!". A Space that gets through does pause it. Should a stall pause the walk, as a small window does?
2. **A tag can say ok up to the very step of the bump.** `--seed 31`, Space and →: the bus shelter's tag says "6+ ok" through step 137, at "Height 6 of 6". At step 138 a swerve pulls the walker down into the shelter, and it's "Height 2 of 2". NOTES.md allows this. Should a tag warn when there's no slack to spare?
3. **One slip from A to Q ends the sitting while the screen says "Stopping",** even if it was Space that asked for the pause: `--seed 7`, Space four times, and Q. NOTES.md allows this, but the player is still passing leashes then. Should only a second Q quit there?
4. **Pip and Mabel have the same color on a terminal with 16 colors.** With TERM set to xterm, screen or linux, both dogs, their names and their leashes are bright red. README.md says only that the game looks best in 256. Should all five differ in 16 too?
5. **The pause card can hide the next obstacle's tag.** `--seed 7`, Space and →, and Space after step 20: the tree's "1-3 ↓" is gone until the walk goes on. NOTES.md says that a tag stays whole, though its ticket asked for that only while walking. Should it show in a pause, when the player is planning?
6. **A tag can hide a treat's number as it comes near.** `--seed 114`, Space and →: the second treat's 7 can't be seen from step 143 to 156, and the treat arrives at 166. NOTES.md puts treats behind tags, and their ticket asks that the row be plain to see.

### What I tried
- A walk of 46 blocks on the built program, by a player that only read the screen, with no bump. In every block, the mean time for a step was within 0.1 ms of the one that's set, from 100 ms down to 30. It used under 4 MB, and printed the right best score.
- Slow terminals. The game writes from 120 KB a second at first to 450 at full speed. A terminal that takes less slows the walk: at 60 KB a second, the first block took 22 seconds and not 12. Quitting during a stall still put the terminal back.
- NO_COLOR, six values of TERM, the C locale, and input or output that isn't a terminal, which is refused.
- Esc just before another key, function keys, arrows with Shift or Ctrl, and mouse and focus reports. None passed a leash. An ↑ whose bytes arrive 60 ms apart does pass one, as an A, since the library waits 50 ms.
- SIGSTOP and SIGTSTP from outside. The walk goes on from where it was, with no burst of steps. Unlike Ctrl-Z, SIGTSTP neither pauses it nor puts the terminal back.
- 400 resizes during a walk, and 150 knots and new walks in one burst of keys.
- A simulated player at five keys a second, with no slips and its own way of using treats, on 300 seeds. Every walk ended in a knot, after 29 to 87 blocks.
- The streets of 1,000 seeds. No two were the same, and the treats' rows and the obstacles that are left to chance came up evenly.
