// Sizes the buffer. A larger one can add a pause, and each size gets its own layout, so the sizes
// that serve needn't be one range. This finds the lower end of one such range.
import ./arrange { Outcome }
import ./machine { Amount, max_amount }
import ./story { Story }
import ./verdict

const multiples = [1, 2, 4, 8, 16]

// The story with a buffer that serves, and how it was arranged.
pub data Fit { story: Story, outcome: Outcome }

pub fn Fit.sectors(self) -> Amount { @story.machine.buffer_sectors }

// This is none unless the size serves: it holds every frame, and its plan meets every limit and has
// every pin in place. Pins don't count when the written order is kept.
fn try_size(story: Story, sectors: Amount, keeps_order: Bool) -> Fit? {
  claim (result is not none)
    == (story.with_buffer(sectors) is some(tried)
      and verdict.are_all_met(tried, arrange.run(tried, keeps_order).best.survey)
      and (keeps_order or story.pins.are_in_place(arrange.run(tried, keeps_order).best.order)))
  claim if result is some(fit) { fit.sectors() == sectors and fit.is_true(story, keeps_order) }

  resized = try story.with_buffer(sectors)
  outcome = arrange.run(resized, keeps_order)
  if not verdict.misses(resized, outcome.best.survey).is_empty() { return none }
  if not keeps_order and not story.pins.are_in_place(outcome.best.order) { return none }
  Fit { story: resized, outcome }
}

// Only its buffer differs from the story's, it's arranged as `plan` would do it, and it misses
// nothing.
spec fn Fit.is_true(self, story: Story, keeps_order: Bool) -> Bool {
  story.with_buffer(@sectors()) returns _
    and identical(story.with_buffer(@sectors()), some(@story))
    and arrange.run(@story, keeps_order) returns _
    and identical(@outcome, arrange.run(@story, keeps_order))
    and verdict.are_all_met(@story, @outcome.best.survey)
    and (keeps_order or story.pins.are_in_place(@outcome.best.order))
}

spec fn fails_to_serve(story: Story, sectors: Int, keeps_order: Bool) -> Bool {
  sectors == 0
    or (1 <= sectors <= max_amount
      and try_size(story, sectors, keeps_order) returns _
      and try_size(story, sectors, keeps_order) is none)
}

pub fn run(story: Story, keeps_order: Bool) -> Fit? {
  claim if result is some(fit) {
    fit.is_true(story, keeps_order) and fails_to_serve(story, fit.sectors() - 1, keeps_order)
  }

  // It gives up only if no multiple serves, and its answer is no more than any that does.
  claim every multiple in [1, 2, 4, 8, 16] {
    size = min(story.machine.buffer_sectors * multiple, 1_000_000_000)
    fails_to_serve(story, size, keeps_order) or (result is some(fit) and fit.sectors() <= size)
  }

  var too_small: Size = story.largest_frame() - 1
  for done, multiple in multiples {
    invariant every earlier in multiples[..done] {
      fails_to_serve(story, min(story.machine.buffer_sectors * earlier, max_amount), keeps_order)
    }

    // The sizes never go down, so one that serves is above all those that failed.
    invariant too_small
      <= if done == 0 {
        story.machine.buffer_sectors - 1
      } else {
        min(story.machine.buffer_sectors * multiples[done - 1], max_amount)
      }

    sectors = min(story.machine.buffer_sectors * multiple, max_amount)
    if sectors == too_small { break }  // The cap has been tried already.
    if try_size(story, sectors, keeps_order) is some(enough) {
      return narrow(story, too_small, enough, keeps_order)
    }

    too_small = sectors
  }

  none
}

// Halves the gap between a size that doesn't serve and one that does, until they're neighbors.
fn narrow(story: Story, too_small: Size, take enough: Fit, keeps_order: Bool) -> Fit {
  proved require too_small < enough.sectors()
  proved require fails_to_serve(story, too_small, keeps_order), enough.is_true(story, keeps_order)

  claim result.is_true(story, keeps_order)
    and fails_to_serve(story, result.sectors() - 1, keeps_order)

  var low = too_small, high = enough
  while low + 1 < high.sectors() {
    // Only the two ends are known, so nothing is assumed about the sizes between them.
    invariant fails_to_serve(story, low, keeps_order) and high.is_true(story, keeps_order)

    middle = (low + high.sectors()) / 2
    if try_size(story, middle, keeps_order) is some(smaller) {
      high = smaller
    } else {
      low = middle
    }
  }

  high
}
