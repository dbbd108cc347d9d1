# Reviews

## 2027-01-08, after pins (47d4620)
One bug, which is about speed. No wrong figure, wrong verdict or panic was found.

### What was tried
- 2,144 random stories of up to seven scenes, with pins, limits and names such as `place` and
  `within`, against a separate simulator that visits every state. It was written after reading the
  code, so it could share a misreading of the rules. The figures, verdicts, exit codes, best orders,
  ties, pin warnings and the times of choices in `play` all agreed. Each size that `fit` found
  served, and one sector less didn't.
- 248 random stories without pins, and one of 2,000 scenes, against the build from before pins. The
  bytes were the same.
- Bad and odd places, a byte order mark, CRLF, odd spaces, empty input, and a plan read as a story.
- Ten million frames, a choice of 10⁹ ms, the slowest seeks, buffers of up to a million sectors,
  choices that stay open for a whole scene, and far pins in stories of up to 2,000 scenes.

### Bug: a limit that's already met makes a five-scene story take minutes of work
This is a menu that's open for its whole two minutes, and four cartoons. It has 14,442 frames.

    buffer_sectors 16384
    max_pause_ms 100
    scene menu
      frames 1-2880 12000
      choice at 1 for 120000 ms
      on b0 s0
      on b1 s1
      on b2 s2
      on b3 s3
      then menu
    scene s0
      frames 1-2880 12000
      then menu
    scene s1
      frames 1-2887 12000
      then menu
    scene s2
      frames 1-2894 12000
      then menu
    scene s3
      frames 1-2901 12000
      then menu

**Right:** the plan, in a few seconds. The story's own order has no pause, no stall and no excess, so
no order can beat it, and it wins every tie. `plan --keep-order` prints that plan in 3 s. README.md
does say "however long that takes", but its example is 46 s for 700 times as many frames.

**What it did:** `plan` printed the same bytes after 84 s on four cores (5 minutes of processor time,
and 1.9 GB). `fit` took 106 s. Without the limit, `plan` takes 3 s, and with a sixth scene like the
others, 5 s. With `scene menu place 1` in place of the limit, it takes 18 s.

### For the owner to decide
README.md or NOTES.md allows each of these, but they could hurt. The first two use this story:

    track_us 6000
    buffer_sectors 96
    scene gate
      frames 1-48 12000
      choice at 37 for 500 ms
      on dive drain
      on jump hall
      then moat
    scene moat
      frames 1-24 12000
      then gate
    scene drain
      frames 1-48 12000
      then gate
    scene hall place 2
      frames 1-72 12000

1. **Pins are often dropped, and the exit code is 0.** `plan` and `play` put hall fourth, since the
   best pinned order adds up to 209 ms and the story's own to 84. Only standard error says so, so a
   saved plan doesn't. The ticket says that they "put each pinned scene in its place", and that a
   small story "gets the best order that has its pins in place". Rule 7 says the opposite here, and
   the program follows rule 7. This is NOTES.md's open question, and it isn't rare. Of this story's
   12 single pins that move a scene, 10 are dropped. So were the pins of 401 of the 1,032 random
   stories whose pins moved a scene. If the ticket was meant to win, this is the worst bug.
2. **`fit` gives up the pins to save buffer.** Add `max_pause_ms 42`, and make the buffer 256.
   `plan` puts hall second and meets every limit. `fit` says `A buffer of 90 sectors is enough.`,
   exits 0, and puts hall fourth, with the warning. With 90 sectors, no order that has hall second
   meets the limit. With 102, one does. Should a size serve if the pins are lost with it?
3. **A large story loses a pin that would have cost nothing.** Take 400 scenes, s0 to s399, each
   with `frames 1-240 24000 9000 9000` and a `then` to the next, and write `scene s0 place 400`.
   The pin is dropped, with the warning. Yet the reverse order has it in place and adds up to 0 ms,
   as pinning all 400 that way shows, so rule 7 doesn't stand in the way. With 300 scenes it holds.
4. **One far pin can leave minutes of needless pauses, with no warning.** In the first story of
   test/large.sh, `scene room0 place 2000` gives a total of 135,542 ms. An order with room0 last
   adds up to 292 ms: it's the order that's found with no pin, reversed, with room0 moved to the end.
5. **README.md's way to make sure of a pin can change the game.** It says to write the scene in that
   position. For `place 1`, or a pin on the opening, that makes another scene begin the game, with
   no complaint if every scene can still be reached. So those pins can't be made sure of.

## 2027-01-08, a second look at the same code (b4412db)
No new bug was found. The program hasn't changed, so the bug and the five points above still stand.
This review looked at larger stories, `play`, damaged input, and the gaps that the first didn't try.

### What was tried
- 400 random stories of 6 to 14 scenes, on discs from 1 to 1,000 frames a second. Naming the scenes
  after keywords, renumbering the frames and giving each its own line changed no order or total.
- In 370 of them, pinning every scene where `plan` had put it gave the same bytes. So did running on
  one core (31 stories), and a limit never left a worse layout than no limit did (187 stories). The
  other 30 stopped at the difference in point 4.
- 4,440 games of up to 40 scenes on those discs, arranged and as written. Each took the route that
  was pressed, even at a choice's first or last millisecond, with its frames in order and its clock
  adding up. Every pause and stall was within the plan's figures.
- The example cut short at every byte, and with 10,000 random slips. None panicked, and each refusal
  of a slip named a line. A cut that leaves a valid story is planned as that story.
- A story given twice, one after another, UTF-16, CR line ends, and every Unicode space and control
  character. Links, folders, pipes, odd file names, closed input and output, and malformed moves.
- `fit` on five stories from four starting sizes, which agreed on the size. For the example with
  `max_pause_ms 0` it says 203, and of the sizes from 150 to 229, just those from 203 serve.
- Menus of up to 300 clips, mazes, loops, a shared game-over scene, and a chain of a million scenes.

### For the owner to decide
README.md or NOTES.md allows each of these, and the ticket on limits accepted a search that misses
the best order, and exact figures for costly stories. What's new is how much they can cost.

1. **A scene can wait seconds to begin, and gain nothing by it.** Here `plan` exits 4, with
   `gate to storm pauses 2500 ms, over its limit of 250 ms.`

       buffer_sectors 1024
       scene gate
         frames 1-48 12000
         choice at 25 for 1000 ms
         on left storm within 250 ms
         then hall
       scene hall
         frames 1-48 12000
       scene storm
         frames 1-240 12000
         frames 241-720 40000

   The storm waits for a full buffer, as NOTES.md says, but its light first ten seconds would have
   filled it anyway. Make frames 241-720 a scene of their own, and that pause is 0. With
   `--keep-order left@0`, both games first stall after frame 363, and the split one ends 2,667 ms
   sooner. With 2,048 sectors the pause is 6,042 ms. Should a scene wait only if that spares a stall?
2. **`fit` gives up when the buffer is too large.** For that story it says
   `No buffer that was tried meets every limit.`, since it tries only 1,024 sectors and up. Yet 256
   serves, and from there `fit` finds 20. A designer would take the message to mean that the buffer
   is too small. Should `fit` try smaller sizes before it gives up?
3. **One "play again" button spoils a large story's layout, with no warning.** In the first story of
   test/large.sh, add `on again room0` to room999. The total goes from 0 to 95,875 ms, with pauses
   of up to 11 s. With `max_pause_ms 250`, 76 limits are missed. Yet the order room0, room999,
   room1, room998 and so on, each followed by its mishap, adds up to 834 ms and meets them all, as
   pinning it shows. With 200 rooms, the totals are 6,000 ms and 125.
4. **A second button to the same scene can worsen the layout.** It adds no branch, but giving each
   choice one changed the order or the total of 30 of the 400 random stories. The total was worse in
   20, by up to 12%, and better in none. That fits README.md's warning of a shorter search, but
   these have only 6 to 14 scenes, of at most 60 frames.
5. **A large buffer can make planning slow, which README.md doesn't mention.** Take three scenes,
   r0 to r2, of 7,200, 7,224 and 7,248 frames sized `24000 9000 9000`. Each has a choice that's open
   from its first frame to its last, a button to each of the others, and a `then` to itself. `plan`
   takes 0.03 s with 4,096 sectors, and 71 s and 3 GB with 65,536, which is hardly a small buffer.
   Unlike the bug above, it needs no limit, and takes 62 s even with `--keep-order`. Two other
   shapes are slow at the default size: a still menu of 300 two-minute clips that's held for 30 s
   takes 48 s, and test/large.sh's first story takes 41 s with 10,000 scenes and 165 s with 20,000.
