# Notes

## Open questions
SPEC.md is a short brief. These readings were chosen without the owner.

- **Does a press cut the scene short?** No. The scene plays to its last frame, and the chosen one follows. A designer who wants a quick cut puts the choice near the end.
- **Which pause is "the pause" at a branch?** It depends on the route so far and on when the player presses, so the shortest and the longest that any player can meet are both given.
- **What disc is it?** One that turns at a steady speed, locked to the picture, with the same number of sectors on every turn. The story can set its measurements.

## Rules that must always hold
1. Frames play in order, and never come from a branch that I didn't choose.
2. A wait for the disc never eats into my reaction time.
3. Reading ahead never displaces a frame that the current scene still needs.
4. The buffer never holds more than its fixed size.
5. Every scene is on the disc once, whole, and no two overlap.
6. No player meets a longer pause than the one that's reported.
7. Arranging the scenes never makes the total of the longest freezes worse than my own order does.
