// Where the scenes lie along the spiral: end to end, from sector 0 outward.
import ./story { SceneId }

pub type Layout {
  pub readonly order: List<SceneId>,
  pub readonly starts: List<Size>,  // each scene's first sector, by its id
}

// `sizes` has the number of sectors in each scene.
pub fn Layout.new(sizes: [Size], take order: List<SceneId>) -> Layout {
  // Each scene has one place, and no two scenes share a sector.
  claim result.order == old order and result.starts.size == sizes.size
  claim every a in 0..sizes.size {
    every b in 0..sizes.size {
      a == b
        or result.starts[a] + sizes[a] <= result.starts[b]
        or result.starts[b] + sizes[b] <= result.starts[a]
    }
  }

  // They lie in that order, with no gaps.
  claim every at, scene in result.order {
    result.starts[scene]
      == if at == 0 {
        0
      } else {
        result.starts[result.order[at - 1]] + sizes[result.order[at - 1]]
      }
  }

  var starts = List.filled(sizes.size, Size(0)), is_placed = List.filled(sizes.size, false)
  var next: Size = 0
  for done, scene in order {
    invariant next == if done == 0 { 0 } else { starts[order[done - 1]] + sizes[order[done - 1]] }
    invariant every at in 0..done { order[at] < sizes.size and is_placed[order[at]] }

    invariant every a in 0..sizes.size {
      if is_placed[a] { starts[a] + sizes[a] <= next }
    }

    invariant every a in 0..sizes.size {
      every b in 0..sizes.size {
        if a != b and is_placed[a] and is_placed[b] {
          starts[a] + sizes[a] <= starts[b] or starts[b] + sizes[b] <= starts[a]
        }
      }
    }

    if is_placed[scene] { panic("an order names a scene only once") }
    is_placed[scene] = true
    starts[scene] = next
    next += sizes[scene]
  }

  if is_placed.has(false) { panic("an order names every scene") }
  Layout { order, starts }
}

expect Layout([5, 7, 2], [2, 0, 1]).starts == [2, 7, 0]
