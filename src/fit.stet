// Sizes the buffer. A larger one can add a pause, and each size gets its own layout, so the sizes
// that serve needn't be one range. This finds the lower end of one such range.
import ./arrange { Mode, Outcome }
import ./machine { Amount, max_amount }
import ./story { Story }
import ./verdict

const multiples = [1, 2, 4, 8, 16]

// The story with a buffer that serves, and how it was arranged.
pub data Fit { story: Story, outcome: Outcome }

pub fn Fit.sectors(self) -> Amount { @story.machine.buffer_sectors }

// This is none unless the size serves: it holds every frame, and its plan misses no limit or pin.
fn try_size(story: Story, sectors: Amount, mode: Mode) -> Fit? {
  claim (result is not none)
    == (story.with_buffer(sectors) is some(tried)
      and verdict.are_all_met(tried, arrange.run(tried, mode).best.survey)
      and (mode is :keep_order or story.pins.are_in_place(arrange.run(tried, mode).best.order)))
  claim if result is some(fit) { fit.sectors() == sectors and fit.is_true(story, mode) }

  resized = try story.with_buffer(sectors)
  outcome = arrange.run(resized, mode)
  if not verdict.misses(resized, outcome.best.survey).is_empty() { return none }
  if mode.misses_a_pin(story, outcome.best.order) { return none }
  Fit { story: resized, outcome }
}

// Only its buffer differs from the story's, it's arranged as `plan` would do it, and it misses
// nothing.
spec fn Fit.is_true(self, story: Story, mode: Mode) -> Bool {
  story.with_buffer(@sectors()) returns _
    and identical(story.with_buffer(@sectors()), some(@story))
    and arrange.run(@story, mode) returns _
    and identical(@outcome, arrange.run(@story, mode))
    and verdict.are_all_met(@story, @outcome.best.survey)
    and (mode is :keep_order or story.pins.are_in_place(@outcome.best.order))
}

spec fn fails_to_serve(story: Story, sectors: Int, mode: Mode) -> Bool {
  sectors == 0
    or (1 <= sectors <= max_amount
      and try_size(story, sectors, mode) returns _
      and try_size(story, sectors, mode) is none)
}

pub fn run(story: Story, mode: Mode) -> Fit? {
  claim if result is some(fit) {
    fit.is_true(story, mode) and fails_to_serve(story, fit.sectors() - 1, mode)
  }

  // It gives up only if no multiple serves, and its answer is no more than any that does.
  claim every multiple in [1, 2, 4, 8, 16] {
    size = min(story.machine.buffer_sectors * multiple, 1_000_000_000)
    fails_to_serve(story, size, mode) or (result is some(fit) and fit.sectors() <= size)
  }

  var too_small: Size = story.largest_frame() - 1
  for done, multiple in multiples {
    invariant every earlier in multiples[..done] {
      fails_to_serve(story, min(story.machine.buffer_sectors * earlier, max_amount), mode)
    }

    // The sizes never go down, so one that serves is above all those that failed.
    invariant too_small
      <= if done == 0 {
        story.machine.buffer_sectors - 1
      } else {
        min(story.machine.buffer_sectors * multiples[done - 1], max_amount)
      }

    sectors = min(story.machine.buffer_sectors * multiple, max_amount)
    if sectors == too_small { break }  // The cap has been tried already.
    if try_size(story, sectors, mode) is some(enough) {
      return narrow(story, too_small, enough, mode)
    }

    too_small = sectors
  }

  none
}

// Halves the gap between a size that doesn't serve and one that does, until they're neighbors.
fn narrow(story: Story, too_small: Size, take enough: Fit, mode: Mode) -> Fit {
  proved require too_small < enough.sectors()
  proved require fails_to_serve(story, too_small, mode), enough.is_true(story, mode)

  claim result.is_true(story, mode) and fails_to_serve(story, result.sectors() - 1, mode)

  var low = too_small, high = enough
  while low + 1 < high.sectors() {
    // Only the two ends are known, so nothing is assumed about the sizes between them.
    invariant fails_to_serve(story, low, mode) and high.is_true(story, mode)

    middle = (low + high.sectors()) / 2
    if try_size(story, middle, mode) is some(smaller) { high = smaller } else { low = middle }
  }

  high
}
