buffer_sectors 1024

scene gate
  frames 1-48 12000
  choice at 25 for 1000 ms
  on left storm within 250 ms
  then hall

scene hall
  frames 1-48 12000

scene storm
  frames 1-24 12000
  frames 25-120 40000  # These play faster than the disc can keep up with.
