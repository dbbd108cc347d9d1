# Sir Wobble and the Dragon's Teapot
#
# The scenes are in the order that a writer would think of them: the way to win, then the side
# trips, and then all the mishaps.

frame_rate 24
sector_bytes 2048
sectors_per_turn 32
sectors_per_tick 12
settle_ms 40
track_us 1500
buffer_sectors 256

scene drawbridge
  frames 1-240 24000 9000 9000 9000
  choice at 217 for 1000 ms
  on jump great_hall
  on dive drain
  then moat

scene great_hall
  frames 1-300 26000 11000 11000 11000
  choice at 283 for 750 ms
  on left stairs
  on right kitchen
  then armor

scene stairs
  frames 1-150 22000 10000 10000
  frames 151-180 30000  # The steps fall away, faster than the disc can keep up with.
  frames 181-260 22000 10000 10000
  choice at 243 for 750 ms
  on jump library
  then tumble

scene library
  frames 1-420 18000 7000 7000 7000
  choice at 400 for 3000 ms  # A riddle. The last picture is held while the player thinks.
  on left lair
  on right kitchen
  then bookworm

scene lair
  frames 1-480 28000 12000 12000
  choice at 469 for 500 ms
  on duck teapot
  on sword toast
  then toast

scene teapot
  frames 1-360 24000 10000 10000

scene drain
  frames 1-280 16000 8000 8000
  choice at 257 for 1000 ms
  on left kitchen
  then moat

scene kitchen
  frames 1-340 26000 12000 12000
  choice at 323 for 750 ms
  on duck dumbwaiter
  then soup

scene dumbwaiter
  frames 1-120 14000 6000
  then library

scene moat
  frames 1-72 20000 10000
  then drawbridge

scene armor
  frames 1-60 24000 12000
  then great_hall

scene tumble
  frames 1-84 24000 14000
  then great_hall

scene soup
  frames 1-72 20000 10000
  then kitchen

scene bookworm
  frames 1-96 18000 8000
  then library

scene toast
  frames 1-72 28000 14000
  then lair
