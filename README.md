# The Very Tall Dog Walker

This is a game for the terminal, in which you walk five dogs on telescopic legs. The dogs keep braiding their leashes, and the tighter the braid gets, the less tall you can be. You have to undo it in time to stride over whatever stands in the street. Your score is the number of blocks that you cover before it all winds up in a knot.

## Running it
Build the game with the Stet toolchain, from this folder, and then run it:

    stet build
    tmp/main              # a new street each time
    tmp/main --seed 7     # the same streets each time

It needs a terminal of at least 80 columns and 24 rows, and looks best in 256 colors. A stalled terminal doesn't pause the walk, which goes on unseen, and a slow one slows it.

## A first walk
Run `tmp/main --seed 7`. This walk takes about 12 seconds, so read it through first, or press Space to pause and again to go on.

1. Press **Space** to leave the title, and **↑** twice. The top bar says "Height 3 of 9". The tag under the tree says "1-3 ok", so you'll fit below its branches.
2. After two seconds, two dogs cross their leashes. The bar says "Height 3 of 8" and "Tightest leash: Mabel", and the crossing has a C beside it.
3. Press **C** before the balloon reaches you. The crossing comes undone, and the bar says "Height 3 of 9" again.
4. Walk into the treat that hangs from the balloon. The screen says "Caught a treat!" and "Treats 2".
5. When the tree is behind you, press **T** and **→**. The curb says "Heel! 18" and counts down while the dogs undo their new crossings. You shoot up, and the bus shelter's tag says "6+ ok" by the time you reach it.
6. Past the shelter, the bar says "Blocks 1". Press **Q**, and a card says "SIT. STAY.". Press **Q** again, and the game prints "Best walk: 1 block".

## How to play
Each leash starts with 9 slack, and loses one for each crossing that it's in. The leash with the least slack is highlighted, and its slack is as tall as you can get. A bus shelter needs 6. If you bump into something, the startled dogs make three more crossings. A leash with no slack is a knot, which ends the walk.

The ◄ beside the ruler marks the height that you asked for, which your legs spring back to as slack returns. An obstacle's tag gives the heights that get by, and says ok when both that height and your present one do.

In every block a treat hangs from a balloon, with the number of its row on it. You catch it if it's level with your coat, face or hat, 1 to 3 rows above your height, so `●═6═●` needs a height of 3 to 5. Your pouch holds three, and each walk starts with one. Give a treat, and the dogs are at heel for 18 steps: they chase no smells, and at every third step they undo the crossing nearest them. A bump ends that at once. The curb shows the pouch and the steps that are left.

| Key | What it does |
|-|-|
| ↑ ↓ | One row taller or shorter. If the ◄ is above the limit, ↓ brings it to the limit |
| → ← | As tall as the leashes allow, or all the way down |
| A S D F | Pass the first, second, third or fourth leash **over** the one below it |
| Z X C V | Pass it **under** |
| Backspace | Take back your last pass |
| T | Give the dogs a treat |
| Space | Start, pause or go on |
| Enter | Start another walk after a knot |
| Q | Pause, and then quit |

Backspace works once for each pass, however long ago that was, and only for the last one. It puts the crossings, the slack and the order in your hand back as they were. If the dogs have moved since, what they did stays done, so it's like making the opposite pass, and can even tie the knot.

Pauses are 20 steps apart. If you ask for one sooner, the screen says "Stopping", and the walk pauses just after the 20th step.

The stroke in the middle of a crossing is the leash that's on top. Find the same stroke at the left of that row, and press its key. Here S undoes the first crossing, and then Z undoes the second:

     Pip   8 ││┃│╰──────╲ ╱━━━━━
      A╲ Z╱  ││┃│        ╱
     Otis  8 ││┃╰──╲ ╱━━╱ ╲─────
      S╲ X╱  ││┃    ╲S
     Mabel 7 ││┗━━━╱ ╲──────────

Z first would only add a crossing, since the first one shares a lane with the second and blocks it. Crossings of two separate pairs of leashes don't block each other.

## What's proved
`stet prove --thorough` proves these things about the game's state, on every street and for every tangle. NOTES.md gives the rules in more detail.

- **The braid.** Crossings stay in order, and a new one cancels exactly when nothing blocks it from its opposite. Each costs its two leashes one slack. Passes can undo any tangle short of a knot, and never move a dog.
- **Taking a pass back.** Short of a knot, it works once, and changes one crossing. It moves no dog, and leaves the score, the pouch and the height that you asked for alone. If the dogs haven't moved since the pass, it restores the braid exactly.
- **Height.** You're never taller than the least slack, and can always get that tall. If you've asked for the wrong height, and the game advises going up or down, one move that way never skips the heights that get by.
- **A step.** The dogs swerve or step back, the legs move, and you bump an obstacle or catch a treat just when the rules say. No obstacle is bumped twice, and none after a knot.
- **Treats.** The pouch changes only when a treat is caught or given, and holds three at most. Dogs at heel never tighten a leash, unless you bump something.
- **The end and the score.** A walk ends only at a knot, and then stays as it is until you press Enter. The score is the whole blocks covered, and the best never falls.
- **Pauses.** Nothing moves during a pause, and only Space or Enter ends one. That walk's next pause is at least 20 steps later, unless Ctrl-Z or a small window causes it.
- **A fair street.** One change of a row and one pass at each step are enough to walk any distance with no bump and no knot. This counts steps, and doesn't say that a person is quick enough.

## What's only tested
`stet test --thorough --scripts` checks the rest, on examples and on generated input.

- **The screen.** The tests read whole screens as a player would, and check the leashes, the highlight, the tags, the treats, the bars and the cards. They don't check the skyline.
- **The keys and the clock.** They check that each key does its job, that steps come on time, and that the game notices a resize or Ctrl-Z.
- **Backspace after the dogs have moved.** They check where its crossing goes, and which leash is on top.
- **Chance and difficulty.** They compare streets and walks with recorded ones, and check how far simulated players get at different speeds.
- **The program.** They check `--seed`, the printed score, the exit codes, the first walk above, and that the terminal is put back.

It isn't proved that the game never hits an internal error. Indexes and arithmetic that aren't proved safe are checked as it runs.

## The code
| In src/ | What it has |
|-|-|
| crossing, braid | Crossings, how they cancel, and slack |
| dog, street | The dogs, and the obstacles, smells and treats that a seed gives |
| walk, game | One walk, and a sitting of several |
| advice | What a tag tells the player to do |
| keys, controls | What each key does |
| view | The whole screen, and when keys and steps are taken |
| layout, palette | Where things go on the screen, and the colors that they share |
| the `_view` files, obstacle_art, canvas | How each thing is drawn |
| main | The command line and the terminal |
| leash_spec, braid_spec, walk_spec | What following a leash, canceling and taking a step mean, for the proofs |
| take_back_spec | The proofs that only Backspace needs |
| fairness | Proofs that play the game, to show that it can be played |
| player.tests, onlooker.tests, seeds.tests | What the other `.tests` files share, to press keys, read the screen and choose a street |

test/run.stet plays a short walk on the built program.
