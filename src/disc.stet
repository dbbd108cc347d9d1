// A story as it's pressed: its layout, and the plan for reading ahead that suits that layout.
import ./buffer { Picture }
import ./layout { Layout }
import ./story { Story, Scene, SceneId, frames_ascend }

// The first frames of a branch, which are read before the player has chosen.
pub data LeadIn { scene: SceneId, frames: Size }

pub type Disc {
  pub readonly story: read Story,
  pub readonly layout: Layout,

  // For each scene, its branches in the order that the head visits them.
  pub readonly tours: List<List<LeadIn>>,
}
  claim @tours.size == @story.scenes.size and @layout.starts.size == @story.scenes.size
  claim every id, tour in @tours { visits_each_branch(tour, @story.scenes[id]) }

// A tour has the start of every scene that can follow, once, and of no other.
pub spec fn visits_each_branch(tour: [LeadIn], scene: Scene) -> Bool {
  (every lead in tour { scene.leads_to(lead.scene) and lead.frames > 0 })
    and (every next: SceneId {
      if scene.leads_to(next) {
        any lead in tour { lead.scene == next }
      }
    })
    and every b in 0..tour.size {
      every a in 0..b { tour[a].scene != tour[b].scene }
    }
}

pub fn Disc.new(story: Story, order: [SceneId]) -> Disc {
  claim identical(result.story, story) and result.layout.order == order

  layout = Layout(story.scene_sectors(), order)
  tours = List.filled_by(story.scenes.size, id => plan_tour(story, layout, id))
  Disc { story, layout, tours }
}

// Where a frame's sectors begin and end. Both are 0 if the story has no such frame.
pub spec fn Disc.start_of(self, picture: Picture) -> Int {
  frame = @story.scenes.get(picture.scene)?.frames.get(picture.index) else return 0
  @layout.starts[picture.scene] + frame.offset
}

pub spec fn Disc.end_of(self, picture: Picture) -> Int {
  frame = @story.scenes.get(picture.scene)?.frames.get(picture.index) else return 0
  @start_of(picture) + frame.sectors
}

pub fn Disc.first_sector(self, scene: SceneId, index: Size) -> Size {
  claim result == @start_of(Picture { scene, index })

  @layout.starts[scene] + @story.scenes[scene].frames[index].offset
}

// No two frames share a sector, whether they're in the same scene or not.
pub proof fn frames_never_overlap(story: Story, order: [SceneId], a: Picture, b: Picture) {
  require a.scene < story.scenes.size, a.index < story.scenes[a.scene].frames.size
  require b.scene < story.scenes.size, b.index < story.scenes[b.scene].frames.size
  require a != b

  claim if Disc(story, order) returns disc {
    disc.end_of(a) <= disc.start_of(b) or disc.end_of(b) <= disc.start_of(a)
  }

  // The layout keeps the scenes apart, so it's enough that each frame lies inside its own.
  frames_ascend(story.scenes[a.scene].frames, story.machine)
  frames_ascend(story.scenes[b.scene].frames, story.machine)  // The same goes for the other.
}

// Each branch has room kept for its first frame. They share the rest of the buffer equally, and
// what one doesn't need goes to those after it.
fn plan_tour(story: Story, layout: Layout, id: SceneId) -> List<LeadIn> {
  claim visits_each_branch(result, story.scenes[id])

  stops = nearest_first(story, layout, id)
  kept = room_to_keep(story, stops)
  var tour = List<LeadIn>(), spare = story.machine.buffer_sectors - kept.sum()
  for at, scene in stops {
    invariant tour.size == at
    invariant every i in 0..at { tour[i].scene == stops[i] and tour[i].frames > 0 }

    frames = story.scenes[scene].frames
    farthest = stops[at + 1..]
      .map(later => story.machine.seek_beats(layout.starts[later], layout.starts[scene]))
      .max()

    // The head has nowhere to go after the last stop, so it stays and reads on.
    seek = farthest else {
      tour.push(LeadIn { scene, frames: frames.size })
      break
    }

    // On its way back it may have a read to finish, and then the sector may have just gone by.
    // That's a usual trip and not the worst, since a longer lead-in delays the later stops.
    detour = seek + 2 * story.machine.sectors_per_turn
    share = kept[at] + spare / (stops.size - at)
    var count = 1, sectors: Size = frames[0].sectors
    while count < frames.size
        and count * story.machine.sectors_per_tick < detour + story.timings[scene][count].notice
        and sectors + frames[count].sectors <= share {
      sectors += frames[count].sectors
      count += 1
    }

    tour.push(LeadIn { scene, frames: count })
    spare = max(spare + kept[at] - sectors, 0)  // A first frame may be more than its share.
  }

  prove tour.map(lead => lead.scene) == stops
  tour
}

// The size of each one's first frame, or nothing for any if those can't all fit.
fn room_to_keep(story: Story, branches: [SceneId]) -> List<Int> {
  sizes = branches.map(scene => Int(story.scenes[scene].frames[0].sectors))
  if sizes.sum() <= story.machine.buffer_sectors { sizes } else { branches.map(_ => 0) }
}

// From the end of the scene, the head always goes to the nearest branch that it hasn't visited.
fn nearest_first(story: Story, layout: Layout, id: SceneId) -> List<SceneId> {
  claim is_permutation(result, story.scenes[id].branches())

  var left = story.scenes[id].branches(), stops = List<SceneId>()
  var sector = layout.starts[id] + story.scenes[id].sectors()
  while left.find_min_by(scene => (layout.starts[scene] - sector).abs()) is some(nearest) {
    invariant is_permutation(stops + left, story.scenes[id].branches())

    scene = left.remove(nearest)
    stops.push(scene)
    sector = layout.starts[scene]
  }

  stops
}
