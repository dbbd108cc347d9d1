track_us 6000              # settings come first
buffer_sectors 64

scene gate                 # the game begins with the scene that's written first
  frames 1-48 12000        # these frames have 12,000 bytes each
  choice at 37 for 500 ms  # the cue frame, and the reaction time
  on jump hall             # a button, and where it leads
  then moat                # where the story goes if nothing is pressed

scene hall                 # a scene with no `then` is an ending
  frames 1-240 12000

scene moat
  frames 1-24 12000
  then gate
