// A story as it's pressed: its layout, and the plan for reading ahead that suits that layout.
import ./layout { Layout }
import ./story { Story, SceneId }

// The first frames of a branch, which are read before the player has chosen.
pub data LeadIn { scene: SceneId, frames: Size }

pub type Disc {
  pub readonly story: read Story,
  pub readonly layout: Layout,

  // For each scene, its branches in the order that the head visits them.
  pub readonly tours: List<List<LeadIn>>,
}

pub fn Disc.new(story: Story, order: [SceneId]) -> Disc {
  layout = Layout(story.scene_sectors(), order)
  tours = List.filled_by(story.scenes.size, id => plan_tour(story, layout, id))
  Disc { story, layout, tours }
}

pub fn Disc.first_sector(self, scene: SceneId, index: Size) -> Size {
  @layout.starts[scene] + @story.scenes[scene].frames[index].offset
}

// The branches share the buffer equally, and what one doesn't need goes to the rest.
fn plan_tour(story: Story, layout: Layout, id: SceneId) -> List<LeadIn> {
  stops = nearest_first(story, layout, id)
  var tour = List<LeadIn>(), room: Size = story.machine.buffer_sectors
  for at, scene in stops {
    frames = story.scenes[scene].frames
    farthest = stops[at + 1..]
      .map(later => story.machine.seek_beats(layout.starts[later], layout.starts[scene]))
      .max()

    // The head has nowhere to go after the last stop, so it stays and reads on.
    seek = farthest else {
      tour.push(LeadIn { scene, frames: frames.size })
      break
    }

    // On its way back it may have a read to finish, and then the sector may have just gone by.
    detour = seek + 2 * story.machine.sectors_per_turn
    share = room / (stops.size - at)
    var count = 1, sectors: Size = frames[0].sectors
    while count < frames.size
        and count * story.machine.sectors_per_tick < detour + frames[count].notice
        and sectors + frames[count].sectors <= share {
      sectors += frames[count].sectors
      count += 1
    }

    tour.push(LeadIn { scene, frames: count })
    room = max(room - sectors, 0)  // A first frame is read even if it's more than its share.
  }

  tour
}

// From the end of the scene, the head always goes to the nearest branch that it hasn't visited.
fn nearest_first(story: Story, layout: Layout, id: SceneId) -> List<SceneId> {
  var left = story.scenes[id].branches(), stops = List<SceneId>()
  var sector = layout.starts[id] + story.scenes[id].sectors()
  while left.find_min_by(scene => (layout.starts[scene] - sector).abs()) is some(nearest) {
    scene = left.remove(nearest)
    stops.push(scene)
    sector = layout.starts[scene]
  }

  stops
}
