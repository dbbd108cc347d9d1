import ./samples

test "a sweep goes both ways round a loop" {
  scenes = List.filled_by(6, id => "scene s{id};frames 1 1;then s{(id + 1) % 6}")
  neighbors = find_neighbors(samples.small_story(8, scenes.join(";")))
  expect sweep(neighbors, 0) == [0, 1, 5, 2, 4, 3]
}

test "a sketch has every scene once" (seed: u32) {
  story = samples.random_story(seed, 30)
  expect run(story).sorted() == story.script_order()
}
