test "the loose scenes keep their order around the pins" {
  pins = Pins { by_place: Map.of_pairs([(4, 0), (1, 3)]) }
  expect pins.loose_scenes([0, 4, 3, 1, 2]) == [4, 1, 2]
  expect pins.put_in_place([0, 4, 3, 1, 2]) == [4, 3, 1, 2, 0]
  expect pins.put_in_place([4, 1, 2]) == [4, 3, 1, 2, 0]
  expect pins.are_in_place([4, 3, 1, 2, 0]) and not pins.are_in_place([4, 1, 3, 2, 0])
}

test "with no pins, every order stays as it is" (order: List<SceneId>) {
  pins = Pins {}
  expect pins.put_in_place(order) == order and pins.are_in_place(order)
}
