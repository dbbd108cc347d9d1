// A slow and plain survey, to check the real one and the printed plan against.
import ./cabinet { Cabinet }
import ./disc { Disc }
import ./story { Story, SceneId, Branch, Limit }
import ./survey { Survey, Pause }

// A cabinet, with what a player with a stopwatch would know.
data Watched { cabinet: Cabinet, came_from: SceneId?, has_begun: Bool, frozen: Size }

// Visits every state, one step at a time, and takes no short cuts.
pub fn plain_survey(disc: Disc) -> Survey {
  var found = Survey { start_up: 0, pauses: Map(), stalls: disc.story.scenes.map(_ => Size(0)) }
  var states = Set<Watched>(), done = 0
  states.add(Watched { cabinet: Cabinet(disc), came_from: none, has_begun: false, frozen: 0 })
  while done < states.size {
    var state = copy states.key_at(done)
    done += 1
    scene = state.cabinet.scene()
    if state.cabinet.prompt is :open(_) and disc.story.scenes[scene].exit is :choice(choice) {
      for button in 0..choice.buttons.size {
        var pressed = copy state
        pressed.cabinet.press(disc, button)
        states.add(pressed)
      }
    }

    match state.cabinet.step(disc) {
      :frozen => state.frozen += 1
      :cut => (state.came_from, state.has_begun, state.frozen) = (scene, false, 0)
      :shown(_) if not state.has_begun => {
        if state.came_from is some(from) {
          branch = Branch { from, to: scene }
          known = found.pauses.get(branch) else Pause { shortest: 1_000_000, longest: 0 }
          found.pauses[branch] = Pause {
            shortest: min(known.shortest, state.frozen),
            longest: max(known.longest, state.frozen),
          }
        } else {
          found.start_up = state.frozen
        }

        (state.came_from, state.has_begun, state.frozen) = (none, true, 0)
      }
      else => {}
    }

    if state.has_begun { found.stalls[scene] = max(found.stalls[scene], state.frozen) }
    states.add(state)
  }

  found
}

pub fn plain_longest(found: Survey, limit: Limit) -> Int {
  match limit.freeze {
    :pause(branch) => found.pauses[branch].longest
    :stall(scene) => found.stalls[scene]
  }
}

// Counts the ticks of the freeze that end after its limit.
pub fn plain_excess(story: Story, found: Survey, limit: Limit) -> Int {
  ticks = List.filled_by(plain_longest(found, limit), tick => tick + 1)
  ticks.count(tick => tick * 1000 > limit.ms * story.machine.frame_rate)
}
