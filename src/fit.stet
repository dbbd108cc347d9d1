// Sizes the buffer. A larger one can add a pause, and each size gets its own layout, so the sizes
// that meet every limit needn't be one range. This finds the lower end of one such range.
import ./arrange { Outcome }
import ./machine { Amount, max_amount }
import ./story { Story }
import ./verdict

const multiples = [1, 2, 4, 8, 16]

// The story with a buffer that serves, and how it was arranged.
pub data Fit { story: Story, outcome: Outcome }

pub fn Fit.sectors(self) -> Amount { @story.machine.buffer_sectors }

// This is none unless the size serves: it holds every frame, and its plan meets every limit.
fn try_size(story: Story, sectors: Amount, keeps_order: Bool) -> Fit? {
  resized = try story.with_buffer(sectors)
  outcome = arrange.run(resized, keeps_order)
  if not verdict.misses(resized, outcome.best.survey).is_empty() { return none }
  Fit { story: resized, outcome }
}

pub fn run(story: Story, keeps_order: Bool) -> Fit? {
  var too_small: Size = story.largest_frame() - 1
  for multiple in multiples {
    sectors = min(story.machine.buffer_sectors * multiple, max_amount)
    if sectors == too_small { break }  // The cap has been tried already.
    if try_size(story, sectors, keeps_order) is some(enough) {
      return narrow(story, too_small, enough, keeps_order)
    }

    too_small = sectors
  }

  none
}

// Halves the gap between a size that doesn't serve and one that does, until they're neighbors.
fn narrow(story: Story, too_small: Size, take enough: Fit, keeps_order: Bool) -> Fit {
  var low = too_small, high = enough
  while low + 1 < high.sectors() {
    middle = (low + high.sectors()) / 2
    if try_size(story, middle, keeps_order) is some(smaller) {
      high = smaller
    } else {
      low = middle
    }
  }

  high
}
