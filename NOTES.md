# Notes

## Open questions
None.

## Rules that must always hold
1. Frames play in order, and never come from a branch that I didn't choose.
2. A wait for the disc never eats into my reaction time.
3. Reading ahead never displaces a frame that the current scene still needs.
4. The buffer never holds more than its fixed size.
5. Every scene is on the disc once, whole, and no two overlap.
6. No player meets a longer pause than the one that's reported.
7. Arranging never leaves more excess than my own order, nor, with equal excess, a larger total.
8. When I'm told that every limit is met, no player meets a pause or stall over its limit.
9. Wherever it lies on the disc, the scene that I wrote first begins the game.
10. When `fit` says that a buffer is enough, its plan meets every limit and, without `--keep-order`, has every pin in place.

## Other rules
- The disc turns at a steady speed, locked to the picture, with the same number of sectors on every turn.
- A press doesn't cut a scene short. It plays to its last frame, and the chosen one follows.
- A reaction time is rounded up to whole ticks, and the tick that shows the cue is the first. Printed times are rounded up to whole milliseconds.
- The first press decides, even during a freeze, and takes effect at the end of its tick. One that's too late is ignored.
- If a choice outlasts its scene, the last picture is held and the timer runs on. That isn't a pause.
- A frame takes its room from when the head sets off for it until it goes on screen. The screen's own copy isn't counted.
- Once its first frame has arrived, a scene begins when the rest of it would arrive in time if the buffer never filled, or when the buffer is full. It also begins when, if it played from then, the head would find no room for one of its frames while all those before that one arrive in time. Room is judged when the head is ready for that frame. So a scene can still stall later on.
- Once the current scene is all read, the head visits its branches, nearest first, and reads enough of each to cover two turns and a seek back from the start of any later one, within its share of the buffer. After a press it reads only the chosen one. It looks no further than the next scene.
- That covers a usual trip back, and not the worst. So a pause can remain with room and time to spare, and a larger buffer can even add one.
- Room is kept for every branch's first frame, and they share the rest of the buffer equally. If the first frames can't all fit, they share all of it, and the head stops at the first frame that has no room.
- The head finishes a read that it has begun, even for a branch that has just been ruled out.
- A layout is judged by its total excess over the limits, in ticks, and then by the total of each branch's longest pause and each scene's longest stall. The wait for the first picture isn't counted, and has no limit.
- Lines of one scene that lead to the same scene are one branch, with the tightest of their limits. A line's own limit replaces `max_pause_ms`, even if it's looser. That setting is a limit even in a story with no branch.
- `scene NAME place N` pins a scene as the Nth on the disc. `plan` and `play` put it there, unless every order that's tried with the pins breaks rule 7, or `--keep-order` is given. A pin isn't a limit.
- A place is from 1 to the number of scenes, and only one scene can have it. Anything else is a mistake on that heading's line, or the later one's, even with `--keep-order`.
- A story with a limit or a pin, and at most five scenes, gets the best order that has its pins in place. Among equals, the scene written earlier wins at the first difference. Any other story gets a search, which moves the scenes that aren't pinned, and may miss the best.
- Misses are listed by greatest excess. Ties go branches first, by their first rows in the table, even if that row's line has no limit, and then stalls, in the story's order.
- A limit never leaves a story with a worse layout, by excess and then total, than the one it gets with no limits.
- `fit` gives a size that serves, where one sector less doesn't serve or can't hold the largest frame. It reports a story with no limit as a mistake on line 1.
- The story's own order is kept unless a better one is found, or one as good that puts a pin in its place. The same story always gets the same layout.
- A story is refused if a scene can't be reached, a frame is larger than its own buffer (even by `fit`), or the disc's tracks would take the head over 10¹⁰ seconds to cross.
- Names use ASCII letters, digits, `_` and `-`, and don't begin with `-`. No button can be called `wait`.
- `play` stops at an ending, at a choice for which no move is left, or when a loop has no choice in it. Moves that are left over are ignored.
