// The overall shape of a layout. A draft only slides a scene a short way, so it can't close a long
// loop, or bring the story round to a far pin. A sketch does those, and leaves the details to it.
import ./draft
import ./story { Story, SceneId }

const sections = 8  // Sweeps begin at the ends of this many equal parts of the story.

// Sweeps the story from a few scenes, lays each sweep both ways, and takes what strains least.
pub fn run(story: Story) -> List<SceneId> {
  neighbors = find_neighbors(story)
  sweeps = roots(sweep(neighbors, 0)).map(root => sweep(neighbors, root))
  sketches = sweeps + sweeps.map(order => order.reversed())
  sketches.min_by(order => draft.strain(story, order)) else panic("there's always a root")
}

// For each scene, those that it leads to or that lead to it.
fn find_neighbors(story: Story) -> List<List<SceneId>> {
  var neighbors = List.filled(story.scenes.size, List<SceneId>())
  for from, scene in story.scenes {
    for to in scene.branches() {
      neighbors[from].push(to)
      neighbors[to].push(from)
    }
  }

  neighbors
}

// All the scenes, nearest to the root first. It follows branches backward too, so it goes both ways
// round a loop, and lays the two halves side by side.
fn sweep(neighbors: [List<SceneId>], root: SceneId) -> List<SceneId> {
  var found = Set.of([root]), done = 0
  while done < found.size {
    found.extend(neighbors[found.key_at(done)])
    done += 1
  }

  found.into_list()
}

// The scenes to try at an edge of the disc, from all along the order.
fn roots(order: [SceneId]) -> List<SceneId> {
  var found = Set<SceneId>()
  for section in 0..=sections { found.add(order[(order.size - 1) * section / sections]) }
  found.into_list()
}
