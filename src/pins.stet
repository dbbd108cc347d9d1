// The places on the disc that the designer has chosen. A scene that isn't pinned is *loose*.
import ./story { SceneId }

// A place is a position in an order, so it counts from 0, where a story's text counts from 1.
pub data Pins { by_place: Map<Size, SceneId> = Map() }

pub fn Pins.are_set(self) -> Bool { not @by_place.is_empty() }

pub fn Pins.are_in_place(self, order: [SceneId]) -> Bool {
  claim result == every place, scene in @by_place { place < order.size and order[place] == scene }

  @by_place.all((place, scene) => order.get(place) == scene)
}

pub fn Pins.loose_scenes(self, order: [SceneId]) -> List<SceneId> {
  pinned = Set.of(@by_place.values())
  order.filter(scene => not pinned.has(scene))
}

// Puts each pinned scene in its place, whether or not `order` has it. The loose scenes fill the
// other places, and keep their order.
pub fn Pins.put_in_place(self, order: [SceneId]) -> List<SceneId> {
  claim @are_in_place(result)

  loose = @loose_scenes(order)
  size = loose.size + @by_place.size
  if @by_place.any((place, _) => place >= size) { panic("every pin is on the disc") }
  var placed = List<SceneId>(), used = 0
  for place in 0..size {
    invariant placed.size == place
    invariant every at, scene in @by_place { at >= place or placed[at] == scene }

    if @by_place.get(place) is some(scene) {
      placed.push(scene)
    } else {
      placed.push(loose[used])
      used += 1
    }
  }

  placed
}
