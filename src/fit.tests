import ./disc { Disc }
import ./exhaustive { plain_excess, plain_survey }
import ./machine { Machine }
import ./samples

// Whether the disc that `plan` would lay out has the pins that were asked for, and no player meets
// a freeze on it that's over its limit.
fn plainly_serves(story: Story, sectors: Int, keeps_order: Bool) -> Bool {
  if story.scenes.any(scene => scene.frames.any(frame => frame.sectors > sectors)) { return false }
  resized = samples.changed(story, machine: Machine { ..story.machine, buffer_sectors: sectors })
  order = if keeps_order { story.written_order() } else { arrange.choose(resized).best.order }
  misses_a_pin = story.pins.by_place.any((place, scene) => order[place] != scene)
  if misses_a_pin and not keeps_order { return false }
  found = plain_survey(Disc(resized, order))
  story.limits.all.all(limit => plain_excess(story, found, limit) == 0)
}

test "the size serves, one less doesn't, and it's no more than the first multiple that does" (
  seed: u32,
  keeps_order: Bool,
) {
  unpinned = samples.with_random_limits(samples.random_story(seed, 3), seed)
  for story in [unpinned, samples.with_random_pins(unpinned, seed)] {
    check_size(story, keeps_order)
  }
}

fn check_size(story: Story, keeps_order: Bool) {
  first = [1, 2, 4, 8, 16]
    .map(multiple => multiple * story.machine.buffer_sectors)
    .filter(sectors => plainly_serves(story, sectors, keeps_order))
    .min()

  found = run(story, if keeps_order { :keep_order } else { :rearrange })
  expect (found is none) == (first is none)
  if found is some(fit) and first is some(most) {
    expect fit.sectors() <= most and plainly_serves(story, fit.sectors(), keeps_order)
    expect not plainly_serves(story, fit.sectors() - 1, keeps_order)
  }
}

fn size_for(lines: Str) -> Amount? { run(samples.parse_lines(lines), :rearrange)?.sectors() }

test "with loose limits, the buffer comes down to the largest frame" {
  largest = each(1, 2, 7)
  expect size_for(
    "sector_bytes 1;buffer_sectors {each(largest, 1_000_000_000)};max_pause_ms 9000;"
      + "scene a;frames 1-5 1;then b;scene b;frames 1-3 1 {largest}"
  ) == largest
}

// To play with no stall, the buffer has to hold nearly all of this scene.
const heavy = "sector_bytes 1;sectors_per_tick 1;max_stall_ms 0;scene a"

test "sixteen times the story's size is tried, and no more" {
  expect size_for("buffer_sectors 100;{heavy};frames 1-16 100") == 1600
  expect size_for("buffer_sectors 100;{heavy};frames 1-17 100") is none
}
