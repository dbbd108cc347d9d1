// Scene 0 has two frames of 3 sectors, which are both in the buffer.
fn loaded() -> Buffer {
  var buffer = Buffer(10, 0, 2)
  for _ in 0..2 {
    buffer.load(3)
    buffer.land()
  }

  buffer
}

test "a frame takes room while it's on its way, but can't be played yet" {
  var buffer = Buffer(10, 0, 2)
  buffer.load(3)
  expect buffer.has_room(7) and not buffer.has_room(8) and not buffer.has_next_frame()
  buffer.land()
  expect buffer.play(3) == Picture { scene: 0, index: 0 }
  expect buffer.has_room(10) and not buffer.has_next_frame()
}

test "a choice frees the other branches, and the cut keeps the chosen one" {
  var buffer = loaded()
  for scene in [1, 1, 2] {
    buffer.load_ahead(scene, 1)
    buffer.land()
  }

  expect buffer.used == 9
  buffer.keep_only(1)
  expect buffer.used == 8
  expect [buffer.play(3).index, buffer.play(3).index] == [0, 1]
  buffer.cut_to(1, 5)
  expect buffer.used == 2 and buffer.play(1) == Picture { scene: 1, index: 0 }
}

test "a scene that follows itself is read afresh" {
  var buffer = loaded()
  buffer.load_ahead(0, 3)
  expect [buffer.play(3).index, buffer.play(3).index] == [0, 1]
  buffer.cut_to(0, 2)
  expect not buffer.has_next_frame()
  buffer.land()
  expect buffer.play(3) == Picture { scene: 0, index: 0 }
}
