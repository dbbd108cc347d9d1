import ./samples

test "the search works on the branches behind a missed limit, and on no others" {
  story = samples.small_story(
    8,
    "max_stall_ms 100;scene a;frames 1 1;choice at 1 for 1 ms;"
      + "on x b within 0 ms;then c;scene b;frames 1 1;then a;scene c;frames 1 1;then d;scene d;frames 1 1",
  )
  var found = try_order(story, story.written_order()).survey
  for branch in found.pauses.keys() { found.pauses[branch].longest = 5 }
  found.stalls = [1, 1, 1, 2]
  expect behind_misses(story, found).map(branch => (branch.from, branch.to)).sorted()
    == [(0, 1), (0, 1), (0, 2), (2, 3), (2, 3)]
}

test "a move for a sore branch takes its loose end to its pinned one" {
  pins = Pins { by_place: Map.of_pairs([(0, 0)]) }
  order = List.filled_by(100, id => SceneId(id))
  sore = [each(Branch { from: 0, to: 99 }, Branch { from: 99, to: 0 })]
  var rng = random.new(0)
  moves = List.filled_by(200, _ => pins.put_in_place(propose(pins, order, sore, edit rng)))
  expect moves.all(moved => moved.sorted() == order)

  // Half of them aren't blind.
  expect moves.count(moved => moved[..4].has(99)) > 80
}
