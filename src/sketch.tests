import ./samples

test "a sweep goes both ways round a loop" {
  scenes = List.filled_by(6, id => "scene s{id};frames 1 1;then s{(id + 1) % 6}")
  neighbors = find_neighbors(samples.small_story(8, scenes.join(";")))
  expect sweep(neighbors, 0) == [0, 1, 5, 2, 4, 3]
}

test "a sketch has every scene once" (seed: u32) {
  story = samples.random_story(seed, 30)
  expect run(story).sorted() == story.written_order()
}

test "a sketch around pins has every scene once, and the pins in place" (seed: u32) {
  story = samples.with_random_pins(samples.random_story(seed, 30), seed)
  expect run(story).sorted() == story.written_order() and story.pins.are_in_place(run(story))
}

test "a pin in the middle doubles an order back" {
  pins = Pins { by_place: Map.of_pairs([(4, 0)]) }
  expect fold(pins, [0, 1, 2, 3, 4, 5, 6, 7]) == [2, 1, 3, 4, 0, 5, 6, 7]
}

test "wherever one scene is pinned, a fold keeps neighbors close" {
  order = List.filled_by(30, id => SceneId(id))
  folded = fold(Pins { by_place: Map.of_pairs([(each(0..30), each(0..30))]) }, order)
  places = order.map(scene => folded.find(scene) else panic("a fold loses no scene"))
  for scene in 1..30 { expect (places[scene] - places[scene - 1]).abs() <= 4 }
}
