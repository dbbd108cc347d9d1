// A first arrangement, made without running the cabinet, which pulls each scene's branches close
// to its end. It's quick even for thousands of scenes.
import ./layout { Layout }
import ./story { Story, SceneId, Branch }

const reach = 32  // how many places a scene may slide in one pass
const max_passes = 24

// Slides one scene at a time to the place where the hops to and from it strain least. A
// branch's strain is multiplied by its weight, if it has one.
pub fn tighten(story: Story, order: [SceneId], weights: Map<Branch, F64> = Map()) -> List<SceneId> {
  var draft = Draft(story, order, weights)
  for _ in 0..max_passes {
    before = copy draft.order
    for scene in before { draft.slide(scene) }
    if draft.order == before { break }
  }

  draft.order
}

// The head's trip from the end of one scene to the start of another.
data Hop { from: SceneId, to: SceneId, weight: F64 }

type Draft {
  order: List<SceneId>,

  // These are by scene.
  places: List<Size>,  // its position in `order`
  starts: List<Size>,
  sizes: List<Size>,
  hops: List<List<Hop>>,  // those that it's either end of
}

fn Draft.new(story: Story, order: [SceneId], weights: Map<Branch, F64>) -> Draft {
  sizes = story.scene_sectors()
  var places = List.filled(order.size, Size(0)), hops = List.filled(order.size, List<Hop>())
  for place, from in order {
    places[from] = place
    for to in story.scenes[from].branches() {
      if to == from { continue }  // No move changes that hop's length.
      hop = Hop { from, to, weight: weights.get(Branch { from, to }) else 1.0 }
      hops[from].push(hop)
      hops[to].push(hop)
    }
  }

  Draft { order, places, starts: Layout(sizes, order).starts, sizes, hops }
}

fn Draft.slide(edit self, scene: SceneId) {
  home = @places[scene]
  var best = home, least = 0.0
  for end in [max(home - reach, 0), min(home + reach, @order.size - 1)] {
    var change = 0.0
    while @places[scene] != end {
      other = @neighbor(scene, end)
      before = @strain(scene, other)
      @trade_places(scene, other)
      change += @strain(scene, other) - before
      if change < least { (best, least) = (@places[scene], change) }
    }

    @move_to(scene, home)
  }

  @move_to(scene, best)
}

// The scene next to this one, on the way to a place.
fn Draft.neighbor(self, scene: SceneId, place: Size) -> SceneId {
  @order[@places[scene] + (place - @places[scene]).sign()]
}

fn Draft.move_to(edit self, scene: SceneId, place: Size) {
  while @places[scene] != place { @trade_places(scene, @neighbor(scene, place)) }
}

// The two have to be neighbors, so that no other scene moves.
fn Draft.trade_places(edit self, a: SceneId, b: SceneId) {
  (inner, outer) = if @places[a] < @places[b] { (a, b) } else { (b, a) }
  @starts[outer] = @starts[inner]
  @starts[inner] += @sizes[outer]
  @order.swap(@places[a], @places[b])
  @places.swap(a, b)
}

// The strain on all the hops that touch either scene. It's the square of a hop's length, since the
// buffer can hide several short seeks but not one long one.
fn Draft.strain(self, a: SceneId, b: SceneId) -> F64 {
  var total = 0.0
  for hop in @hops[a] { total += hop.weight * @length(hop).powi(2) }
  for hop in @hops[b] {
    if hop.from != a and hop.to != a { total += hop.weight * @length(hop).powi(2) }
  }

  total
}

fn Draft.length(self, hop: Hop) -> F64 {
  F64(@starts[hop.to] - @starts[hop.from] - @sizes[hop.from])
}
