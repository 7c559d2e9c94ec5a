# The Very Tall Dog Walker

A game for the terminal. Stride over street obstacles on telescopic legs, and undo the braid that your five dogs keep making of their leashes. Your score is the blocks that you cover before it all winds up in a knot.

    stet build
    tmp/main              # a new street each time
    tmp/main --seed 7     # the same streets each time

It needs a terminal of at least 80 columns and 24 rows, and looks best in 256 colors. A stalled terminal doesn't pause the walk, which goes on unseen, and a slow one slows it.

## How to play
Each leash starts with 9 slack, and loses one for each crossing that it's in. The leash with the least slack is highlighted, and its slack is as tall as you can get. A bus shelter needs 6. If you bump into something, the startled dogs make three more crossings. A leash with no slack is a knot.

The ◄ beside the ruler marks the height that you asked for, which your legs spring back to as slack returns. An obstacle's tag gives the heights that get by, and says ok when both that height and your present one do.

In every block a treat hangs from a balloon, with the number of its row on it. You catch it if it's level with your coat, face or hat, 1 to 3 rows above your height, so `●═6═●` needs a height of 3 to 5. Your pouch holds three, and each walk starts with one. Give a treat, and the dogs are at heel for 18 steps: they chase no smells, and at every third step they undo the crossing nearest them. A bump ends that at once. The curb shows the pouch and the steps that are left.

| Key | What it does |
|-|-|
| ↑ ↓ | One row taller or shorter. If the ◄ is above the limit, ↓ brings it to the limit |
| → ← | As tall as the leashes allow, or all the way down |
| A S D F | Pass the first, second, third or fourth leash **over** the one below it |
| Z X C V | Pass it **under** |
| Backspace | Take back your last pass |
| T | Give the dogs a treat |
| Space | Start, pause or go on |
| Enter | Start another walk after a knot |
| Q | Pause, and then quit |

Backspace works once for each pass, however long ago that was, and only for the last one. It puts the crossings, the slack and the order in your hand back as they were. If the dogs have moved since, what they did stays done, so it's like making the opposite pass, and can even tie the knot.

Pauses are 20 steps apart. If you ask for one sooner, the screen says "Stopping", and the walk pauses just after the 20th step.

The stroke in the middle of a crossing is the leash that's on top. Find the same stroke at the left of that row, and press its key. Here S undoes the first crossing, and then Z undoes the second:

     Pip   8 ││┃│╰──────╲ ╱━━━━━
      A╲ Z╱  ││┃│        ╱
     Otis  8 ││┃╰──╲ ╱━━╱ ╲─────
      S╲ X╱  ││┃    ╲S
     Mabel 7 ││┗━━━╱ ╲──────────

Z first would only add a crossing, since the first one shares a lane with the second and blocks it. Crossings of two separate pairs of leashes don't block each other.

## What's proved
These hold on every street and for every tangle. They're about the game's state, and about what a key may do. That each key does its job and nothing more, that steps come on time and that the screen shows the state are only tested.

**The braid**
- A new crossing, from the dogs or the hand, cancels exactly when its opposite is there with no blocking crossing between them. All the others stay, in order, and no pair that could cancel is ever left.
- A leash's slack is 9 less the crossings that it's in. A move changes the slack of just the two leashes in it, by one.
- Short of a knot, a pass is always made, and never moves a dog. Any such tangle comes undone with one pass for each crossing, if the dogs add no more.

**Taking a pass back**
- Short of a knot, taking back the last pass always puts the leashes back in their old order in the hand. If the dogs haven't moved since, the crossings and the slack are just what they were too.
- Whatever the dogs have done, it moves no dog. It adds or removes one crossing that the hand can reach, and all the others stay, in order. If the dogs have moved, that crossing's place and which leash is on top are only tested.
- A pass is taken back once at most, and a new walk has none to take back. Steps, treats and changes of height neither count as passes nor forget the last one, and nor does a pause.
- It never changes the distance, the score, the pouch or the height that you asked for. A lower limit pulls the walker down at once.
- Only Backspace takes a pass back, or Ctrl-H, which some terminals send for it.

**A step**
- Unless the dogs are at heel, at every third step the dog whose smell is nearest moves one lane toward it, if that's within 14 steps and it isn't in that lane yet.
- If that ties the knot, nothing is bumped. Otherwise the walker bumps an obstacle exactly when they're at it, at a height that doesn't get by, and haven't bumped it already. The height that counts is the one after that dog's move, which can pull the walker down. No obstacle is bumped twice.
- A bump adds three crossings, none of which cancels, and stops early only at a knot. A step does nothing else to the crossings.

**Treats and the heel**
- Each block has a treat at its step 46, on a row from 5 to 9, and the first is on row 6. It's caught exactly when that step ends with it 1 to 3 rows above the walker's height, and there's room in the pouch.
- The pouch starts each walk with one treat, gains one for each catch and loses one for each that's given. Nothing else changes it, and it never holds more than three.
- Giving a treat puts the dogs at heel for 18 steps. With an empty pouch, at heel or after a knot, it does nothing. Each step counts one off, and only a bump or a knot ends it sooner.
- At heel no smell is chased, and every third step undoes the crossing nearest the dogs, before any bump. With no bump, and no pass made or taken back, one treat undoes six crossings, or all of them if there are fewer.
- Dogs at heel never tighten a leash, unless the walker bumps something.
- Only T brings the dogs to heel. Without it, every step follows the rules under "A step", whatever you catch.

**Height**
- The leash that's picked as the tightest has the least slack, and the walker is never taller than that.
- At each step the legs move two rows toward the height that you want, unless they get there or that leash holds them back. So four steps are enough to get as tall as it allows, if its slack stays the same.
- Asking to be shorter asks for the limit if you had asked for more than that, and otherwise for one row less, down to 1.
- If the height that you asked for doesn't get by an obstacle, and the game doesn't advise untangling, one move the way that it advises asks for a nearer height, and never skips past those that get by.
- Once the game judges your height ok for an obstacle, you stay at a height that gets by it, unless you ask for another or the tightest leash gets too short for it. The dogs, a wrong pass or Backspace can all shorten that leash. What the tag shows, whether ok, an arrow or "untangle!", is only tested.

**The end and the score**
- The walk goes on until a leash has no slack. After that, no step or pass changes it, no pass can be taken back, and the next walk has the next seed.
- The score is the whole blocks of 120 steps. No key changes it or starts another walk before the knot, and the best score never falls. Nothing moves during a pause.
- The time that's set for a step is 100 ms at first and 30 ms from block 40, and never grows. A step is only taken at a beat of that timer, and only one.
- After a knot, the walk and its score stay as they are until Enter is pressed.

**Pauses**
- Only Space or Enter starts a walk or ends a pause.
- Ctrl-Z, or a window under 80 by 24, stops the walk just as it was, and no key changes it while the window is that small. That the game notices either is only tested.
- No other pause comes within 20 steps of going on from the last one.
- A pause that's been asked for isn't forgotten while the walk goes on, and doesn't wait past the 20th step. A walk's first pause never waits.

**A fair street**
- Every obstacle has a height that gets by it, and at least 12 clear steps before it. If you ask for that height as soon as the last obstacle is behind you, you get by, as long as every leash keeps more slack than that height.
- A player who makes at most one change of one row and one pass at each step can walk any distance with no bump and no knot. This counts steps, and doesn't say that a person is quick enough.

It isn't proved that the game never hits an internal error. Indexes and arithmetic that aren't proved safe are checked as it runs.

## What's only tested
- **The screen.** The tests read whole screens as a player would. They compare the drawn crossings with the braid, at every length and while one slides, and follow each leash from the hand to its dog, checking its color, its label and the highlight. They also check the hints, the key instructions, the top bar, the height limit, the ruler's mark, the smells' lanes and colors, where an obstacle is drawn, and that its tag and picture show the heights that get by. They check that a tag stays whole until its obstacle is past, and that nothing but the highlight makes a band along a lane. They check the pouch, the count at heel, a treat's row and column, the notice of a catch, that a treat hides no tag or leash, and that its number can be read until it reaches the leashes. They check that a pause hides no tag, treat's number or leash, in windows of many sizes. They check that the dogs differ in 16 colors and in 256. The skyline isn't checked.
- **The keys and the clock.** Which key does what, that steps are really taken at their times, and that a resize or Ctrl-Z reaches the game. The pauses and their cards are compared with a small model of the rules.
- **What's left to chance.** Which obstacles and smells turn up, the rows of the later treats, which way a dog goes, and where startled dogs cross. Streets, and walks without T, Backspace or ↓, are compared with ones that were recorded before there were treats. The least height that each obstacle needs is checked against its picture.
- **The difficulty,** with simulated players of different speeds, with and without treats.
- **The program itself:** `--seed`, the best score that's printed, suspending at Ctrl-Z, and putting the terminal back. test/run.stet plays a short walk on the built program.

## The code
| In src/ | What it has |
|-|-|
| crossing, braid | Crossings, how they cancel, and slack |
| leash_spec, walk_spec | What following a leash and taking a step mean, for the proofs |
| fairness | Proofs that play the game, to show that it can be played |
| dog, street | The dogs, and the obstacles, smells and treats that a seed gives |
| walk, game | One walk, and a sitting of several |
| keys, controls | What each key does |
| view, the `_view` files, obstacle_art, canvas | The screen |
| main | The command line and the terminal |
