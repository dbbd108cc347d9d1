// The overall shape of a layout. A draft only slides a scene a short way, so it can't close a long
// loop, or bring the story round to a far pin. A sketch does those, and leaves the details to it.
import graph
import ./draft
import ./pins { Pins }
import ./story { Story, SceneId }

const sections = 8  // Sweeps begin at the ends of this many equal parts of the story.
const max_folds = 8

// Sweeps the story from a few scenes, lays each sweep both ways, and takes what strains least.
pub fn run(story: Story) -> List<SceneId> {
  neighbors = find_neighbors(story)
  sweeps = roots(story.pins, sweep(neighbors, 0)).map(root => sweep(neighbors, root))
  sketches = (sweeps + sweeps.map(order => order.reversed())).map(order => fold(story.pins, order))
  sketches.min_by(order => draft.total_strain(story, order)) else panic("there's always a root")
}

// For each scene, those that it leads to or that lead to it.
fn find_neighbors(story: Story) -> List<List<SceneId>> {
  var neighbors = List.filled(story.scenes.size, List<SceneId>())
  for from, scene in story.scenes {
    for to in scene.branches() {
      neighbors[from].push(to)
      neighbors[to].push(from)
    }
  }

  neighbors
}

// All the scenes, nearest to the root first. It follows branches backward too, so it goes both ways
// round a loop, and lays the two halves side by side.
fn sweep(neighbors: [List<SceneId>], root: SceneId) -> List<SceneId> {
  graph.reachable([root], scene => neighbors[scene]).into_list()
}

// The scenes to try at an edge of the disc: some from all along the order, and the outermost pins.
fn roots(pins: Pins, order: [SceneId]) -> List<SceneId> {
  var found = Set<SceneId>()
  for section in 0..=sections { found.add(order[(order.size - 1) * section / sections]) }
  places = pins.by_place.keys()
  for outermost in [places.min(), places.max()] {
    if outermost is some(place) { found.add(pins.by_place[place]) }
  }

  found.into_list()
}

// A pinned scene's position in an order, and the place that it should have.
data Anchor { at: Size, place: Size }

// Pleats an order, like a ribbon, so that each pinned scene takes its neighbors along to its place.
// One pin's pleat can shift another pin, so it may take a few goes.
fn fold(pins: Pins, order: [SceneId]) -> List<SceneId> {
  places = Map.of_pairs(pins.by_place.map((place, scene) => (scene, place)))
  var folded = copy order
  for _ in 0..max_folds {
    if pins.are_in_place(folded) { break }
    var anchors = List<Anchor>()
    for at, scene in folded {
      if places.get(scene) is some(place) { anchors.push(Anchor { at, place }) }
    }

    var targets = List.filled(folded.size, 0.0)
    for at, scene in folded { targets[scene] = target(anchors, at) }
    folded.sort_by(scene => targets[scene])
  }

  pins.put_in_place(folded)
}

// Where the scene at this position should go. It moves as little as it can while getting no further
// from the anchor on either side, apart from any stretching that it takes to span the two.
fn target(anchors: [Anchor], at: Size) -> F64 {
  next = anchors.partition_point(anchor => anchor.at < at)
  around = anchors[max(next - 1, 0)..min(next + 1, anchors.size)]
  stretch = if around is [a, b] {
    max(F64((b.place - a.place).abs()) / F64(b.at - a.at), 1.0)
  } else {
    1.0
  }

  var place = F64(at)
  for anchor in around {
    slack = stretch * F64((at - anchor.at).abs())
    place = place.clamp(F64(anchor.place) - slack, F64(anchor.place) + slack)
  }

  place
}
