import ./samples { small_story }

// A tick is 4 beats, a turn is 8, and the head crosses a track in 1. Each scene fills 10 tracks.
fn crossroads(buffer_sectors: Int) -> Story {
  scenes = """
    scene cross
      frames 1-40 2
      choice at 30 for 500 ms
      on left west
      on right east
      on up east
      then pit
    scene west
      frames 1-40 2
    scene east
      frames 1-40 2
    scene pit
      frames 1-40 2
    """

  small_story(buffer_sectors, scenes, track_us: 25_000)
}

fn first_tour(story: Story, order: [SceneId]) -> List<(SceneId, Size)> {
  Disc(story, order).tours[0].map(lead => (lead.scene, lead.frames))
}

test "a lead-in lasts as long as the head may take to come back" {
  // For west that's 20 beats of seek, 16 of turning and 2 of reading, which is 10 ticks.
  expect first_tour(crossroads(100), [0, 1, 2, 3]) == [(1, 10), (2, 7), (3, 40)]
}

test "the head visits the nearest branch first" {
  expect first_tour(crossroads(100), [1, 3, 0, 2]).map(stop => stop.0) == [2, 3, 1]

  // West and east are equally far from the scene's start, but the head sets off from its end.
  expect first_tour(crossroads(100), [1, 0, 2, 3]).map(stop => stop.0) == [2, 3, 1]
}

test "a small buffer is shared, and each branch gets at least a frame" {
  expect first_tour(crossroads(24), [0, 1, 2, 3]) == [(1, 4), (2, 4), (3, 40)]
  expect first_tour(crossroads(2), [0, 1, 2, 3]) == [(1, 1), (2, 1), (3, 40)]
}

const three_ways = "scene a;frames 1 2;choice at 1 for 100 ms;on x b;on y c;then d;"

test "each later stop is the nearest to the one before it" {
  // The scene ends at sector 20. Then b is at 10, c at 0 and d at 35.
  branches = "scene b;frames 1 8;scene c;frames 1 10;scene d;frames 1 1;then e;scene e;frames 1 15"
  story = small_story(24, three_ways + branches)
  expect first_tour(story, [2, 1, 0, 4, 3]).map(stop => stop.0) == [1, 2, 3]
}

test "the room that a short branch doesn't need goes to the rest" {
  // b leaves 23 sectors, so c's share is 11 and not 8.
  branches = "scene b;frames 1 1;scene c;frames 1-80 1;scene d;frames 1 1"
  story = small_story(24, three_ways + branches)
  expect first_tour(story, [0, 1, 2, 3]) == [(1, 1), (2, 11), (3, 1)]
}

test "room is kept for the first frames, unless they can't all fit" {
  branches = "scene b;frames 1-80 1;scene c;frames 1-80 1;scene d;frames 1 "

  // They leave 12 sectors, so each gets 4 more.
  expect first_tour(small_story(24, three_ways + branches + "10"), [0, 1, 2, 3])
    == [(1, 5), (2, 5), (3, 1)]
  expect first_tour(small_story(24, three_ways + branches + "22"), [0, 1, 2, 3])
    == [(1, 1), (2, 1), (3, 1)]
  expect first_tour(small_story(24, three_ways + branches + "23"), [0, 1, 2, 3])
    == [(1, 8), (2, 8), (3, 1)]
}

test "a lead-in is longer when a large frame is on its way" {
  // Coming back to b takes 16 beats of seek and 16 of turning. Nine small frames would cover that,
  // but then the 11th would be late.
  branches = "scene b;frames 1-10 1;frames 11 20;frames 12 1;scene c;frames 1 1;scene d;frames 1 1"
  story = small_story(120, three_ways + branches)
  expect first_tour(story, [0, 1, 2, 3])[0] == (1, 11)
}
