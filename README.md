# The Very Tall Dog Walker

A game for the terminal. Stride over street obstacles on telescopic legs, and undo the braid that your five dogs keep making of their leashes. Your score is the blocks that you cover before it all winds up in a knot.

    stet build
    tmp/main              # a new street each time
    tmp/main --seed 7     # the same streets each time

It needs a terminal of at least 80 columns and 24 rows, and looks best in 256 colors.

## How to play
Each leash starts with 9 slack, and loses one for each crossing that it's in. The leash with the least slack is highlighted, and its slack is as tall as you can get. A bus shelter needs 6. If you bump into something, the startled dogs make three more crossings. A leash with no slack is a knot.

| Key | What it does |
|-|-|
| ↑ ↓ | One row taller or shorter |
| → ← | As tall as the leashes allow, or all the way down |
| A S D F | Pass the first, second, third or fourth leash **over** the one below it |
| Z X C V | Pass it **under** |
| Space | Start, pause or go on |
| Q | Pause, and then quit |

The stroke in the middle of a crossing is the leash that's on top. Find the same stroke at the left of that row, and press its key. Here S undoes the first crossing, and then Z undoes the second:

     Pip   8 ││┃│╰──────╲ ╱━━━━━
      A╲ Z╱  ││┃│        ╱
     Otis  8 ││┃╰──╲ ╱━━╱ ╲─────
      S╲ X╱  ││┃    ╲S
     Mabel 7 ││┗━━━╱ ╲──────────

Z first would only add a crossing, since the first one shares a lane with the second and blocks it. Crossings of two separate pairs of leashes don't block each other.

## What's proved
- A new crossing, from the dogs or the hand, cancels exactly when its opposite is there with no blocking crossing between them. All the others stay, in order, and no pair that could cancel is ever left.
- A leash's slack is 9 less the crossings that it's in. A move changes the slack of just the two leashes in it, by one.
- A pass never moves a dog, and the right pass always undoes the crossing nearest the hand.
- The leash that's picked as the tightest has the least slack, and the walker is never taller than that. At each step the legs move two rows toward the height that you want, unless they get there or that leash holds them back.
- The walk goes on until a leash has no slack. After that, no step or pass changes it. A bump never loosens the tightest leash.
- Every obstacle has a height that gets by it with loose leashes, and enough clear street before it to go from any height to any other.

## What's only tested
The keys, the score, the dogs' chasing, when a bump happens, and everything that's drawn, including the highlight. Simulated players of different speeds check the difficulty, and test/run.stet plays a short walk on the built program. Indexes and arithmetic that aren't proved safe are checked as the game runs.

## The code
| In src/ | What it has |
|-|-|
| crossing, braid | Crossings, how they cancel, and slack |
| leash_spec | What following a leash means, for the proofs |
| dog, street | The dogs, and the obstacles and smells that a seed gives |
| walk, game | One walk, and a sitting of several |
| keys, controls | What each key does |
| view, the `_view` files, obstacle_art, canvas | The screen |
| main | The command line and the terminal |
