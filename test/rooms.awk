# Writes a story of 2,000 scenes and 210,000 frames, whose mishaps are all at the end.
BEGIN {
  rooms = 1000
  for (i = 0; i < rooms; i++) {
    frames = 60 + i * 37 % 180
    print "scene room" i
    print "frames 1-" frames, 16000 + i * 911 % 14000, 9000, 9000
    print "choice at", frames - 23, "for 1000 ms"
    if (i + 1 < rooms) print "on left room" i + 1
    if (i + 4 < rooms) print "on right room" i + 4
    print "on sword mishap" i
    print "then mishap" i
  }
  for (i = 0; i < rooms; i++) print "scene mishap" i "\nframes 1-60 10000\nthen room" i
}
