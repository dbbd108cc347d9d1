# Notes

## Rules that must always hold
1. Frames play in order, and never come from a branch that the player didn't choose.
2. A wait for the disc never eats into the player's reaction time.
3. Reading ahead never displaces a frame that the current scene still needs.
4. The buffer never holds more than its fixed size.
5. Every scene is on the disc once, whole, and no two overlap.
6. No player meets a longer pause than the one that's reported, nor, when every limit is said to be met, a pause or stall over its limit.
7. Arranging never leaves more excess than the written order, nor, with equal excess, a larger total.
8. Wherever it lies on the disc, the scene that's written first begins the game.
9. When `fit` says that a buffer is enough, its plan meets every limit and, without `--keep-order`, has every pin in place.

## Other rules
These are the ones that neither SPEC.md nor README.md gives.

### Reading a story
- Names use ASCII letters, digits, `_` and `-`, and don't begin with `-`. No button can be called `wait`.
- A story is refused if a scene can't be reached, a frame is larger than its own buffer (even by `fit`), or the disc's tracks would take the head over 10¹⁰ seconds to cross.
- A bad place is a mistake on its heading's line, and a shared one on the later heading's, even with `--keep-order`.
- `fit` reports a story with no limit as a mistake on line 1. `max_pause_ms` is a limit even in a story with no branch.

### Playing
- The tick that shows the cue is the first of the reaction time. If a choice outlasts its scene, the last picture is held and the timer runs on. That isn't a pause.
- The first press decides, even during a freeze, and takes effect at the end of its tick. One that's too late is ignored. The scene still plays to its last frame, and the chosen one follows.
- Once its first frame has arrived, a scene begins when the rest of it would arrive in time if the buffer never filled, or when the buffer is full. It also begins when, if it played from then, the head would find no room for one of its frames while all those before that one arrive in time. Room is judged when the head is ready for that frame. So a scene can still stall later on.
- `play` stops at an ending, at a choice for which no move is left, or when a loop has no choice in it. Moves that are left over are ignored.

### The disc and the buffer
- The disc turns at a steady speed, locked to the picture, with the same number of sectors on every turn.
- A frame takes its room from when the head sets off for it until it goes on screen. The screen's own copy isn't counted.
- Once the current scene is all read, the head visits its branches, nearest first, and reads enough of each to cover two turns and a seek back from the start of any later one, within its share of the buffer. That covers a usual trip back, and not the worst, so a pause can remain with room and time to spare, and a larger buffer can even add one.
- Room is kept for every branch's first frame, and they share the rest of the buffer equally. If the first frames can't all fit, they share all of it, and the head stops at the first frame that has no room.
- After a press the head reads only the chosen branch, though it finishes any read that it has begun. It looks no further than the next scene.

### Arranging, and the verdict
- The wait for the first picture doesn't count when orders are compared.
- The same story always gets the same layout. When every order is tried and several are best, the scene written earlier wins at their first difference.
- A limit never leaves a story with a worse layout, by excess and then total, than the one it gets with no limits.
- Misses with the same excess are listed branches first, by their first rows in the table, even if that row's line has no limit, and then stalls, in the written order.
