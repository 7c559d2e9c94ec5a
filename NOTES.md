# Notes

## Open questions about the spec
None.

## Rules that must always hold
1. Every crossing is kept, in order, until it cancels. It cancels only against its opposite, with no blocking crossing between them, and then it always does.
2. A leash loses one slack for each crossing that it's in, and gets it back when that crossing is undone.
3. I'm never taller than the leash with the least slack allows, and I can always get that tall.
4. The leash with the least slack is always highlighted.
5. Any tangle short of a knot can be undone with my keys, and passing leashes, or taking a pass back, never moves a dog.
6. The walk ends when a leash runs out of slack, and only then. My score is the whole blocks covered by then.
7. The street is fair: every obstacle can be passed at some height, and there's time to get there from the last one. That time is counted in steps, since the speed is meant to end a good player's walk.
8. While a tag says ok, untangling never takes me to a height that bumps its obstacle.
9. My score card stays until I press Enter or quit.
10. Between going on from a pause and the next pause by Space, Esc or Q, I walk at least 20 steps.
11. Dogs at heel never tighten a leash, unless I bump something.
12. My pouch holds exactly the treat that I started with, plus those caught, less those given, and never more than three.
13. A walk in which I never press T or Backspace, or ↓ while the height that I asked for is above the limit, goes just as it did before there were treats, crossing for crossing.
14. A pass is taken back once at most, and never in a later walk.
15. Backspace never changes my score, my pouch or the height that I asked for.
16. If I've asked for too great a height for an obstacle, and its tag doesn't say "untangle!", one ↓ never asks for too small a height.
17. A pause never hides a tag or a treat's number.
18. I never bump anything once the knot is tied.

## Other rules that a player would notice
- The dogs cross the leashes at their end, and the player passes them at the hand, so the oldest crossings come undone first.
- A crossing is blocked by any that shares a lane with it, and crossings of two separate pairs slide past each other. No other braid move is made, so a tangle that only a three-leash slide would undo has to be unpicked one crossing at a time.
- In a tie, just one leash is highlighted: the one that's uppermost at the hand.
- Some obstacles hang overhead, so the walker has to come down too. At least 12 clear steps come before each obstacle, and the legs need 4.
- The legs remember the height that was asked for. If the leashes hold them down, they spring back up as slack returns.
- A tag says "untangle!" if the limit is too low for its obstacle. Otherwise its arrow corrects the height that was asked for, or if that gets by, the present height. It may say ok with no slack to spare.
- Once a tag has scrolled into view, it stays whole until the walker is past its obstacle's last column. It stops beside the leashes, and the next tag waits to its right.
- A crossing that lowers the limit pulls the walker down at once, even on top of an obstacle.
- A bump startles the dogs into more crossings, and the walk goes on. An obstacle is bumped at most once. A bump's crossings never cancel one that's there, and they stop at a knot.
- A wrong pass adds a crossing, and can tie the knot.
- Backspace takes back only my pass. What the dogs did since stays, even if that crosses two leashes again or ties the knot.
- Backspace works just when passes do, which includes while the screen says "Stopping". A crossing that it brings back appears in its place, without sliding.
- Only the nearest smell is chased, and none while the dogs are at heel. Its dog changes one lane at a time from wherever it is, going over or under by chance.
- A caught treat leaves the street, and "Caught a treat!" shows for 20 steps. One that's missed, or that there's no room for, floats past and does no harm.
- A hanging treat passes in front of the walker, and behind the leashes. From when it scrolls into view until it reaches the leashes, its number can be read in its own row and column, and a tag that would cover its bone moves up a row. Only the title and the score card cover it.
- T spends a treat even with no crossings, and does nothing while legs and leashes can't be moved. A pause holds the count at heel, and a treat isn't given back if a bump or a knot ends it.
- Dogs that step back really change lanes, and the legs take up that slack from the next step.
- A player who uses treats well gets further than one who doesn't, and five keys a second still end in a knot.
- A block is 120 steps. A step takes 100 ms at first, and 30 ms from block 40. Smells go from 4 a block to 15, and harder obstacles join in up to block 6. Every other block ends at a bus shelter.
- A flood of hundreds of keys a second may slow the steps.
- The five dogs differ in 16 colors as well as in 256, and each one's name, leash and smells have its color.
- A crosswalk's stripes are yellow and lie across the lanes. Only the tightest leash has a band along its lane.
- For the first three blocks, a crossing that can be undone has its key beside it.
- Legs and leashes can't be moved during a pause, but the braid stays in view. Esc pauses too, Enter goes on too, and Caps Lock makes no difference.
- The pause card is whole, above the ruler's rows and clear of the walker and the leashes. It may cover scenery, pictures and the notices of a bump or a catch.
- While the screen says "Stopping", legs, leashes and T still work, Space, Esc and Enter change nothing, and Q quits, whichever key asked for the pause. A knot, or a pause for another reason, ends the wait.
- The 20 steps count from going on after any pause. A walk's first pause never waits.
- A window under 80 by 24 pauses the walk at once. Until it's large again, the keys can only quit.
- Ctrl-Z pauses the walk at once too, so it comes back paused after `fg`.
- Each new walk uses the next seed. The best score lasts for the sitting and is printed at the end, and nothing is saved.
