// How early each frame has to be read. This depends on the machine and its buffer, but not on the
// layout, so it's worked out once for a story.
import ./machine { Machine }
import ./story { Frame }

// Both figures are in beats, and suppose that the head reads straight on from this frame.
pub data Timing {
  // Only for planning a lead-in. It's how long before the frame is due the head has to begin
  // reading it, to get it and all the later ones in time if the buffer never fills.
  notice: Size,

  // Only for deciding when a scene begins. It's the latest that the frame may arrive, counting from
  // that beginning, for the head to get it and each later one in time, until the scene is all read
  // or there's no room for the next.
  deadline: Int,
}

// The timing of each of a scene's frames.
pub fn work_out(frames: [Frame], machine: Machine) -> List<Timing> {
  tick = machine.sectors_per_tick

  // Each frame starts with what it needs for itself, and then allows for those after it.
  var timings =
    List.filled_by(frames.size, at => Timing { notice: frames[at].sectors, deadline: at * tick })
  var blocker = frames.size - 1  // the last frame that has to be shown before `next` has room
  for next in reverse 1..frames.size {
    end = frames[next].offset + frames[next].sectors
    while blocker > 0 and end - frames[blocker].offset <= machine.buffer_sectors { blocker -= 1 }

    // The head is ready for `next` as the frame before it arrives. That's soon enough if `next`
    // would then be in time, or would find no room. The blocker frees its room on the first beat of
    // its tick, before the head looks, so the last beat with no room is one earlier. The scene's
    // first frame blocks none, since it's shown at once.
    var latest = timings[next].deadline - frames[next].sectors
    if blocker > 0 { latest = max(latest, blocker * tick - 1) }
    timings[next - 1].deadline = min(timings[next - 1].deadline, latest)
    timings[next - 1].notice += max(timings[next].notice - tick, 0)
  }

  timings
}
