// The tables that `plan` prints.
import unicode
import ./layout { Layout }
import ./story { Story }

pub fn layout_table(story: Story, layout: Layout) -> Text {
  var rows: List<List<Text>> = [["scene", "frames", "sectors", "tracks"]]
  for id in layout.order {
    scene = story.scenes[id]
    first = layout.starts[id]
    last = first + scene.sectors() - 1
    rows.push([
      scene.name,
      span(scene.first_number, scene.first_number + scene.frames.size - 1),
      span(first, last),
      span(story.machine.track_of(first), story.machine.track_of(last)),
    ])
  }

  unicode.format_table(rows, [:left, :right, :right, :right])
}

fn span(first: Int, last: Int) -> Text {
  if first == last { "{first}" } else { "{first}-{last}" }
}
