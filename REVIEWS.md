# Reviews

## 2027-01-07, at 100ae35
One small bug, in what the screen says at a knot. I found none in the braid, the slack, the score, the treats, the pauses or Backspace.

The cases below are at 80 by 24. Keys come before the first step unless a step is named.

### Bugs
1. **A knot under a tree is announced as a bump that never happened.**
   - Input: `--seed 217`, Space, A eight times, and no more keys. The walker goes under a tree at height 1, and its tag says "1-3 ok" through step 77. At step 78, Pip and Otis cross and tie the knot.
   - Right answer: the score card, with no "BONK!". The walker is drawn clear of the branches, sinking lower can't hit them, and no dog is startled. A swerve ended the walk.
   - What it did: the built program shows "BONK! The tree startles the dogs." above the score card, so it blames the player's height for the knot. The score is right. A piano counts as bumped in the same way: `--seed 59`, Space and no more keys, at step 141.

### For the owner to decide
Each of these follows NOTES.md, and can hurt a player.

1. **Backspace can add a crossing, or end the walk, once the dogs have moved.** This is the open question in NOTES.md. Should it do nothing in these cases?
   - `--seed 7`, Space, A and T. After step 18 the dogs have undone the slip, and there are no crossings, just as before the pass. Backspace then crosses Pip and Otis, though the ticket says "just what it was before that pass".
   - `--seed 7`, Space, D eight times and C. Backspace after step 20 gives "WHAT A KNOT!", though there was no knot before the pass or after it.
2. **Obeying a tag's ↓ can cause the bump.** On `--seed 18`, reach step 502 at height 3 with no crossings, and press A six times and →. After step 503 it's "Height 3 of 3", and the taxi stand's tag says "3-4 ↓". With no more keys, the walker gets by. One ↓ takes the height that was asked for from 9 to 2, skipping both heights that get by, and the walker bumps at step 504. A shady bench's ↓ does the same at a limit of 2. Should the first ↓ stop at the limit there?

### What I tried
- 30,000 random keys and steps through a `Session`, on 12 seeds and three window sizes. Each pass, and 686 passes taken back, agreed with a separate model. On every screen, the drawn crossings, each leash's slack, the highlight and the limit agreed with one another.
- A walk to block 41 through the keys, with no bump.
- On the built program: the least, the greatest and malformed seeds, and the walk after each end of the range; both codes for Backspace; keypad Enter, Alt and control keys, a paste and invalid UTF-8; SIGTERM, SIGHUP and SIGINT; and Ctrl-Z at heel, with a resize or `bg` before `fg`.
- Windows from 1 by 1 to 1000 by 300. The first block's steps kept their pace at that size, at 400 by 120 with 30 keys a second, and at 80 by 24 with 2,000. I didn't time the later blocks.
- The gap that NOTES.md names about three-leash slides. A, S, A, X, Z and X leave six crossings that real leashes would shake out. SPEC.md's rule for canceling asks for that.
