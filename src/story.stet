// A cartoon as its designer describes it, before it has a place on the disc.
import graph
import ./machine { Machine, Amount, LimitMs }
import ./pins { Pins }
import ./timing { Timing }

pub type SceneId = Size  // A position in Story.scenes. Play begins with scene 0.

pub type Story {
  pub readonly machine: Machine,
  pub readonly scenes: List<Scene>,
  pub readonly limits: Limits,
  pub readonly pins: Pins,
  pub readonly timings: List<List<Timing>>,  // by scene and frame
}
  claim every scene in @scenes { is_playable(scene, @machine) }

pub fn Story.new(
  machine: Machine,
  take scenes: List<Scene>,
  take limits: Limits,
  take pins: Pins,
) -> Story {
  proved require every scene in scenes { is_playable(scene, machine) }

  timings = scenes.map(scene => timing.work_out(scene.frames, machine))
  Story { machine, scenes, limits, pins, timings }
}

// The same story with another buffer, or none if that can't hold its largest frame.
pub fn Story.with_buffer(self, buffer_sectors: Amount) -> Story? {
  claim (result is none) == (buffer_sectors < @largest_frame())
  claim if result is some(story) {
    story.machine == Machine { ..@machine, buffer_sectors }
      and story.scenes == @scenes
      and story.limits == @limits
      and story.pins == @pins
  }

  if buffer_sectors < @largest_frame() { return none }
  Story(Machine { ..@machine, buffer_sectors }, @scenes, @limits, @pins)
}

pub fn Story.largest_frame(self) -> Amount {
  claim every scene in @scenes {
    every frame in scene.frames { frame.sectors <= result }
  }

  claim result == 1 or any scene in @scenes {
    any frame in scene.frames { frame.sectors == result }
  }

  var largest: Amount = 1
  for scene in @scenes {
    for frame in scene.frames { largest = max(largest, frame.sectors) }
  }

  largest
}

pub data Scene {
  name: Text,
  first_number: Size,  // the designer's number for frames[0]
  frames: List<Frame>,
  exit: Exit,
}

// A frame fills whole sectors.
pub data Frame {
  offset: Size,  // from the start of its scene
  sectors: Amount,
}

pub type Exit = ending | then(SceneId) | choice(Choice)

pub data Choice {
  cue: Size,    // the position of the frame that opens it
  ticks: Size,  // the player's reaction time
  buttons: List<Button>,
  fallback: SceneId,  // where the story goes when the time runs out
}

pub data Button { name: Text, scene: SceneId }

pub data Branch { from: SceneId, to: SceneId }

pub type Freeze = pause(Branch) | stall(SceneId)

pub data Limit { freeze: Freeze, ms: LimitMs }

pub data Limits {
  // The branches' limits, in the order of each branch's first line, and then the scenes'.
  all: List<Limit>,

  // Whether the designer wrote any, even a `max_pause_ms` that has no branch to apply to.
  are_set: Bool,
}

// A frame that didn't fit the buffer, or a cue that never came, would stop a game for good.
pub spec fn is_playable(scene: Scene, machine: Machine) -> Bool {
  scene.frames.size > 0
    and are_packed(scene.frames, machine)
    and if scene.exit is :choice(choice) { choice.cue < scene.frames.size and choice.ticks > 0 }
}

// The frames lie end to end from the start of their scene, and each fits in the buffer.
pub spec fn are_packed(frames: [Frame], machine: Machine) -> Bool {
  every at, frame in frames {
    frame.sectors <= machine.buffer_sectors
      and frame.offset == if at == 0 { 0 } else { frames[at - 1].offset + frames[at - 1].sectors }
  }
}

pub proof fn frames_ascend(frames: [Frame], machine: Machine) {
  require are_packed(frames, machine)

  claim every b in 0..frames.size {
    every a in 0..b { frames[a].offset + frames[a].sectors <= frames[b].offset }
  }
}

pub fn Scene.sectors(self) -> Size {
  last = @frames[@frames.size - 1]
  last.offset + last.sectors
}

pub spec fn Scene.leads_to(self, next: SceneId) -> Bool {
  match @exit {
    :ending => false
    :then(scene) => scene == next
    :choice(choice) => choice.fallback == next
      or any button in choice.buttons { button.scene == next }
  }
}

// The scenes that can come next, once each.
pub fn Scene.branches(self) -> List<SceneId> {
  claim every next: SceneId { result.has(next) == @leads_to(next) }
  claim every b in 0..result.size {
    every a in 0..b { result[a] != result[b] }
  }

  match @exit {
    :ending => []
    :then(next) => [next]
    :choice(choice) => {
      var scenes = Set.of(choice.buttons.map(button => button.scene))
      scenes.add(choice.fallback)
      scenes.into_list()
    }
  }
}

// The scenes that a player can reach, with those that take fewer branches first.
pub fn Story.breadth_first(self) -> List<SceneId> {
  graph.reachable([SceneId(0)], scene => @scenes[scene].branches()).into_list()
}

pub fn Story.scene_sectors(self) -> List<Size> { @scenes.map(scene => scene.sectors()) }

// The scenes as they stand in the story's text. The output calls this "the story's own order".
pub fn Story.written_order(self) -> List<SceneId> {
  claim result == range_list(0, @scenes.size)

  List.filled_by(@scenes.size, id => id)
}
