# Notes

## Rules that must always hold

### The braid
1. Every crossing is kept, in order, until it cancels. It cancels only against its opposite, with no blocking crossing between them, and then it always does.
2. A leash loses one slack for each crossing that it's in, and gets it back when that crossing is undone. The leash with the least slack is always highlighted.
3. Any tangle short of a knot can be undone with my keys, and passing leashes never moves a dog.
4. Backspace takes a pass back once at most, and never in a later walk. It never moves a dog, or changes my score, my pouch or the height that I asked for.

### Height, obstacles and tags
5. I'm never taller than the leash with the least slack allows, and I can always get that tall.
6. The street is fair: every obstacle can be passed at some height, and there's time to get there from the last one. That time is counted in steps, since the speed is meant to end a good player's walk.
7. I can trust a tag. While it says ok, untangling never takes me to a height that bumps its obstacle. If I've asked for too great a height, and it doesn't say "untangle!", one ↓ never asks for too small a height.

### Treats
8. My pouch holds exactly the treat that I started with, plus those caught, less those given, and never more than three.
9. Dogs at heel never tighten a leash, unless I bump something.

### Pauses
10. Between going on from a pause and the next pause by Space, Esc or Q, I walk at least 20 steps.
11. A pause never hides a tag or a treat's number.

### The knot
12. The walk ends when a leash runs out of slack, and only then. I never bump anything after that.
13. My score is the whole blocks covered by then, and its card stays until I press Enter or quit.

## Other rules that a player would notice
These are the ones that neither SPEC.md nor README.md gives.

### The braid
- The dogs cross the leashes at their end, and I pass them at the hand, so the oldest crossings come undone first.
- A crossing is blocked by any that shares a lane with it. No other braid move is made, so a tangle that only a three-leash slide would undo has to be unpicked, with one pass for each crossing.
- Short of a knot, a pass is always made. A wrong one adds a crossing, and can tie the knot.
- In a tie, just one leash is highlighted: the one that's uppermost at the hand.
- Backspace, or the Ctrl-H that some terminals send for it, adds or removes one crossing that the hand can reach, and the others stay in order. One that it brings back appears in its place, without sliding. Steps, treats, changes of height and pauses neither count as passes nor forget the last one.

### The street and the dogs
- A block is 120 steps. A step takes 100 ms at first and 30 ms from block 40, and that time never grows. Each beat of the timer is one step, though a flood of hundreds of keys a second may slow them.
- Smells go from 4 a block to 15, and harder obstacles join in up to block 6. Every other block ends at a bus shelter. At least 12 clear steps come before each obstacle.
- Only the nearest smell is chased, once it's within 14 steps. At every third step its dog moves one lane toward it, until it's in that lane, going over or under by chance.

### Height, obstacles and tags
- I can ask for any height from 1 to 9. The legs move two rows toward it at each step, so they need 4 steps at most. A lower limit pulls me down at once, even on top of an obstacle.
- I bump an obstacle when I'm at it, at a height that doesn't get by, and only once. The height that counts is the one after that step's move by the dogs.
- The walk goes on after a bump. A bump's crossings never cancel one that's there, and they stop at a knot.
- A tag says "untangle!" if the limit is too low for its obstacle. Otherwise its arrow corrects the height that I asked for, and one press of it never skips the heights that get by. If that height gets by, the arrow corrects my present one, so it says ↓ while the legs are still coming down.
- A tag may say ok with no slack to spare. I then stay at a height that gets by, unless I ask for another or the limit falls too low.
- Once a tag has scrolled into view, it stays whole until I'm past its obstacle's last column. It stops beside the leashes, the next tag waits to its right, and it moves up a row while it would cover a treat's bone.

### Treats
- Each block's treat is at its step 46, on a row from 5 to 9, and the first is on row 6. It's my height at the end of that step that catches it.
- A treat passes in front of the walker, and behind the leashes. From when it scrolls into view until it reaches the leashes, its number can be read in its own row and column.
- A caught treat leaves the street, and "Caught a treat!" shows for 20 steps. One that's missed, or that there's no room for, floats past and does no harm.
- Only T brings the dogs to heel. It spends a treat even with no crossings, and does nothing at heel or with an empty pouch. A knot ends the heel as a bump does, and neither gives the treat back.
- Dogs that step back really change lanes. They do so before any bump in that step, and the legs take up the slack from the next step.
- A player who uses treats well gets further than one who doesn't, and five keys a second still end in a knot.

### Keys and pauses
- Only Space or Enter starts a walk or ends a pause. Esc pauses too, and Caps Lock makes no difference.
- The arrows, the passes, Backspace and T work only while walking, which includes while the screen says "Stopping". Nothing moves on the title, in a pause or after a knot, and a pause holds the count at heel.
- A walk's first pause never waits. After that, the 20 steps count from going on after any pause.
- While the screen says "Stopping", Space, Esc and Enter change nothing, and Q quits, whichever key asked for the pause. A knot, or a pause for another reason, ends the wait.
- Ctrl-Z, or a window under 80 by 24, pauses the walk at once, so it comes back paused and just as it was. While the window is that small, the keys can only quit.

### The screen
- The pause card is whole, above the ruler's rows and clear of the walker and the leashes. It may cover scenery, pictures and the notices of a bump or a catch. Only the title and score cards may cover tags and treats.
- The five dogs differ in 16 colors as well as in 256, and each one's name, leash and smells have its color.
- A crosswalk's stripes are yellow and lie across the lanes. Only the tightest leash has a band along its lane.
- For the first three blocks, a crossing that can be undone has its key beside it.

### A sitting
- No key changes the distance or the score, or starts another walk before the knot. Each new walk uses the next seed.
- The best score never falls. It lasts for the sitting and is printed at the end, and nothing is saved.
