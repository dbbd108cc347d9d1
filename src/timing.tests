import ./samples { small_story }

// A tick is 4 beats, so the frames are due at beats 0, 4, 8 and 12.
fn timings_with(buffer_sectors: Int) -> List<Timing> {
  small_story(buffer_sectors, "scene a;frames 1-4 3 1 3 20").timings[0]
}

test "a notice allows for all the later frames, whatever the buffer" {
  expect timings_with(each(20, 99)).map(timing => timing.notice) == [15, 16, 19, 20]
}

test "a deadline allows for the later frames only until one finds no room" {
  expect timings_with(99).map(timing => timing.deadline) == [-12, -11, -8, 12]

  // The last frame has no room until the third is shown, at beat 8.
  expect timings_with(20).map(timing => timing.deadline) == [0, 4, 7, 12]
}
