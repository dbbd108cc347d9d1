# Notes

## Open questions
SPEC.md is a short brief. These readings were chosen without the owner.

- **Does a press cut the scene short?** No. The scene plays to its last frame, and the chosen one follows. A designer who wants a quick cut puts the choice near the end.
- **Which pause is "the pause" at a branch?** It depends on the route so far and on when the player presses, so the shortest and the longest that any player can meet are both given.
- **What disc is it?** One that turns at a steady speed, locked to the picture, with the same number of sectors on every turn. The story can set its measurements.
- **How much of each branch should be read ahead?** Enough for a usual trip back, and not for the worst one. So a pause can remain with room and time to spare, and a larger buffer can even add one. It's always reported. Covering the worst trip cures that, but the head then gets to later branches later: when it was tried, a 400-scene story's total rose from 6.7 to 9.8 seconds, and a 2,000-scene one's from 0 to 84 ms.
- **Must a small story get the best order?** No. The search missed it for 9 of 25 six-scene stories on a cramped buffer, once by 48%. Trying every order would cure that, but only up to about six scenes.
- **Should a story that's costly to survey be refused, or only estimated?** No, every figure is exact. So an awkward disc speed can take gigabytes (README.md has an example), and a large story gets a shorter search for its order, without being told.

## Rules that must always hold
1. Frames play in order, and never come from a branch that I didn't choose.
2. A wait for the disc never eats into my reaction time.
3. Reading ahead never displaces a frame that the current scene still needs.
4. The buffer never holds more than its fixed size.
5. Every scene is on the disc once, whole, and no two overlap.
6. No player meets a longer pause than the one that's reported.
7. Arranging the scenes never makes the total of the longest freezes worse than my own order does.

## Other rules
- A reaction time is rounded up to whole ticks, and the tick that shows the cue is the first. Printed times are rounded up to whole milliseconds.
- The first press decides, even during a freeze, and takes effect at the end of its tick. One that's too late is ignored.
- If a choice outlasts its scene, the last picture is held and the timer runs on. That isn't a pause.
- A frame takes its room from when the head sets off for it until it goes on screen. The screen's own copy isn't counted.
- A scene begins when the rest of it would arrive in time if the buffer never filled, or else once the buffer is full. So it can still stall later on.
- Once the current scene is all read, the head visits its branches, nearest first, and reads enough of each to cover two turns and a seek back from the start of any later one, within its share of the buffer. After a press it reads only the chosen one. It looks no further than the next scene.
- Room is kept for every branch's first frame, and they share the rest of the buffer equally. If the first frames can't all fit, they share all of it, and the head stops at the first frame that has no room.
- The head finishes a read that it has begun, even for a branch that has just been ruled out.
- A layout is judged by the total of each branch's longest pause and each scene's longest stall. Buttons of one choice that lead to the same scene are one branch. The wait for the first picture isn't counted.
- The story's own order is kept unless a better one is found, and the same story always gets the same layout.
- A story is refused if a scene can't be reached, a frame is larger than the buffer, or the disc's tracks would take the head over 10¹⁰ seconds to cross.
- Names use ASCII letters, digits, `_` and `-`, and don't begin with `-`. No button can be called `wait`.
- `play` stops at an ending, at a choice for which no move is left, or when a loop has no choice in it. Moves that are left over are ignored.
