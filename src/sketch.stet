// The overall shape of a layout. A draft only slides a scene a short way, so it can't bring the
// ends of a long loop together. A sketch does that, and leaves the details to a draft.
import ./story { Story, SceneId }

pub fn run(story: Story) -> List<SceneId> { sweep(find_neighbors(story), 0) }

// For each scene, those that it leads to or that lead to it.
fn find_neighbors(story: Story) -> List<List<SceneId>> {
  var neighbors = List.filled(story.scenes.size, List<SceneId>())
  for from, scene in story.scenes {
    for to in scene.branches() {
      neighbors[from].push(to)
      neighbors[to].push(from)
    }
  }

  neighbors
}

// All the scenes, nearest to the root first. It follows branches backward too, so it goes both ways
// round a loop, and lays the two halves side by side.
fn sweep(neighbors: [List<SceneId>], root: SceneId) -> List<SceneId> {
  var found = Set.of([root]), done = 0
  while done < found.size {
    found.extend(neighbors[found.key_at(done)])
    done += 1
  }

  found.into_list()
}
