// The places on the disc that the designer has chosen. A scene that isn't pinned is *loose*.
import ./story { SceneId }

// A place is a position in an order, so it counts from 0, where a story's text counts from 1.
pub data Pins { by_place: Map<Size, SceneId> = Map() }
