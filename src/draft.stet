// A first arrangement, made without running the cabinet, which pulls each scene's branches close
// to its end. It's quick even for thousands of scenes.
import ./layout { Layout }
import ./story { Story, SceneId, Branch }

const reach = 32  // how many places a scene may slide in one pass
const max_passes = 24

// Slides one loose scene at a time to the place where the hops strain least, and keeps the pins in
// place. A branch's strain is multiplied by its weight, if it has one.
pub fn tighten(story: Story, order: [SceneId], weights: Map<Branch, F64> = Map()) -> List<SceneId> {
  claim story.pins.are_in_place(result)

  var draft = Draft(story, order, weights)
  for _ in 0..max_passes {
    before = copy draft.order
    for scene in before { draft.slide(scene) }
    if draft.order == before { break }
  }

  story.pins.put_in_place(draft.order)  // A draft's order has only the loose scenes.
}

// The strain on all of an order's hops, which is what `tighten` makes smaller.
pub fn total_strain(story: Story, order: [SceneId]) -> F64 {
  draft = Draft(story, order, Map())
  draft.hops.sum(hops => hops.sum(hop => draft.hop_strain(hop))) / 2.0  // Each is listed twice.
}

// The head's trip from the end of one scene to the start of another.
data Hop { from: SceneId, to: SceneId, weight: F64 }

fn Hop.touches(self, scene: SceneId) -> Bool { @from == scene or @to == scene }

type Draft {
  order: List<SceneId>,               // of the loose scenes
  pinned_after: List<List<SceneId>>,  // for each place in `order`, those that lie before the next

  // These are by scene.
  places: List<Size>,  // its position in `order`, if it's loose
  starts: List<Size>,
  sizes: List<Size>,
  hops: List<List<Hop>>,  // those that it's either end of
}

fn Draft.new(story: Story, order: [SceneId], weights: Map<Branch, F64>) -> Draft {
  sizes = story.scene_sectors()
  placed = story.pins.put_in_place(order)
  var loose = List<SceneId>(), pinned_after = List<List<SceneId>>()
  var places = List.filled(placed.size, Size(0)), hops = List.filled(placed.size, List<Hop>())
  for place, from in placed {
    if not story.pins.by_place.has(place) {
      places[from] = loose.size
      loose.push(from)
      pinned_after.push([])
    } else if not loose.is_empty() {
      pinned_after[loose.size - 1].push(from)
    }

    for to in story.scenes[from].branches() {
      if to == from { continue }  // No move changes that hop's length.
      hop = Hop { from, to, weight: weights.get(Branch { from, to }) else 1.0 }
      hops[from].push(hop)
      hops[to].push(hop)
    }
  }

  Draft { order: loose, pinned_after, places, starts: Layout(sizes, placed).starts, sizes, hops }
}

fn Draft.slide(edit self, scene: SceneId) {
  home = @places[scene]
  var best = home, least = 0.0
  for end in [max(home - reach, 0), min(home + reach, @order.size - 1)] {
    var change = 0.0
    while @places[scene] != end {
      other = @neighbor(scene, end)
      before = @strain_around(scene, other)
      @trade_places(scene, other)
      change += @strain_around(scene, other) - before
      if change < least { (best, least) = (@places[scene], change) }
    }

    @move_to(scene, home)
  }

  @move_to(scene, best)
}

// The scene next to this one, on the way to a place.
fn Draft.neighbor(self, scene: SceneId, place: Size) -> SceneId {
  @order[@places[scene] + (place - @places[scene]).sign()]
}

fn Draft.move_to(edit self, scene: SceneId, place: Size) {
  while @places[scene] != place { @trade_places(scene, @neighbor(scene, place)) }
}

// The two have to be neighbors, so that no other scene moves but the pinned ones between them.
// Those keep their places, but not their sectors.
fn Draft.trade_places(edit self, a: SceneId, b: SceneId) {
  (inner, outer) = if @places[a] < @places[b] { (a, b) } else { (b, a) }
  shift = @sizes[outer] - @sizes[inner]
  for pinned in @pinned_after[@places[inner]] { @starts[pinned] += shift }
  (@starts[inner], @starts[outer]) = (@starts[outer] + shift, @starts[inner])
  @order.swap(@places[a], @places[b])
  @places.swap(a, b)
}

// The strain on just the hops that trading these two neighbors would change.
fn Draft.strain_around(self, a: SceneId, b: SceneId) -> F64 {
  var total = 0.0
  for hop in @hops[a] { total += @hop_strain(hop) }
  for hop in @hops[b] {
    if not hop.touches(a) { total += @hop_strain(hop) }
  }

  // A hop between two of these counts twice, but a trade doesn't change its length.
  for pinned in @pinned_after[min(@places[a], @places[b])] {
    for hop in @hops[pinned] {
      if not hop.touches(a) and not hop.touches(b) { total += @hop_strain(hop) }
    }
  }

  total
}

// It goes by the square of the hop's length, since the buffer can hide several short seeks but not
// one long one.
fn Draft.hop_strain(self, hop: Hop) -> F64 {
  hop.weight * F64(@starts[hop.to] - @starts[hop.from] - @sizes[hop.from]).powi(2)
}
