// The picture buffer. It holds the frames that the current scene has yet to play, and the first
// frames of the scenes that might follow.
//
// A frame takes up its room from when the head sets off for it, until it goes on screen. Each
// scene's frames arrive and leave in order, so a few counts say exactly which ones are here.
import ./story { Story, SceneId }

// What has been read of one scene.
pub data Run {
  scene: SceneId,
  frames: Size = 0,           // how many have been given room, from its first
  sectors: Size = 0,          // the room that they still take up
  is_arriving: Bool = false,  // whether the head is still fetching the last of them
}

pub fn Run.landed(self) -> Int { @frames - Int(@is_arriving) }

fn Run.add(edit self, sectors: Size) {
  @frames += 1
  @sectors += sectors
  @is_arriving = true
}

// A frame, by its position in its scene.
pub data Picture { scene: SceneId, index: Size }

pub type Buffer {
  pub readonly capacity: Size,
  pub readonly used: Size = 0,
  pub readonly current: Run,
  pub readonly length: Size,           // how many frames the current scene has
  pub readonly played: Size = 0,       // how many of those have left
  pub readonly ahead: List<Run> = [],  // the branches, in the order that they were read
}
  // It never holds more than its size.
  claim @used == @current.sectors + @ahead.sum(run => run.sectors) and @used <= @capacity

  // No branch gets any room while the current scene has a frame that still needs some.
  claim @ahead.is_empty() or @current.frames == @length

  // Only the frame that was last given room can be on its way.
  claim if @current.is_arriving { @ahead.is_empty() and @current.frames > 0 }
  claim every at, run in @ahead {
    if run.is_arriving { at == @ahead.size - 1 and run.frames > 0 }
  }

// The frame that's on its way.
pub spec fn Buffer.arriving(self) -> Picture? {
  run = @ahead.last() else @current
  if run.is_arriving { Picture { scene: run.scene, index: run.frames - 1 } } else { none }
}

// Its own size, and the room that it counts for its frames, are what the story says.
pub spec fn Buffer.counts_true_sizes(self, story: Story) -> Bool {
  @capacity == story.machine.buffer_sectors
    and @played <= @current.landed()
    and @current.has_true_size(story, @played)
    and every run in @ahead { run.frames > 0 and run.has_true_size(story, 0) }
}

spec fn Run.has_true_size(self, story: Story, played: Size) -> Bool {
  scene = story.scenes.get(@scene) else return false
  played <= @frames <= scene.frames.size
    and @sectors == scene.frames[played..@frames].sum(frame => frame.sectors)
}

pub fn Buffer.new(capacity: Size, scene: SceneId, length: Size) -> Buffer {
  Buffer { capacity, current: Run { scene }, length }
}

pub fn Buffer.has_room(self, sectors: Size) -> Bool { sectors <= @capacity - @used }
pub fn Buffer.has_whole_scene(self) -> Bool { @current.frames == @length }
pub fn Buffer.has_next_frame(self) -> Bool { @played < @current.landed() }
pub fn Buffer.is_played_out(self) -> Bool { @played == @length }

// Gives room to the current scene's next frame.
pub fn Buffer.load(edit self, sectors: Size) {
  require not @has_whole_scene(), @has_room(sectors)
  proved require @arriving() is none

  claim @current.landed() == (old @current).landed()

  @current.add(sectors)
  @used += sectors
}

// Gives room to a branch's next frame. It's either the last branch that was read, or a new one.
pub fn Buffer.load_ahead(edit self, scene: SceneId, sectors: Size) {
  require @has_whole_scene(), @has_room(sectors)
  proved require @arriving() is none

  claim @ahead.sum(run => run.frames) == (old @ahead).sum(run => run.frames) + 1

  // The current scene keeps every frame that it had.
  claim @current == old @current and @played == old @played
  claim @used == old @used + sectors and @ahead.last()?.scene == scene

  if @ahead.last()?.scene != scene { @ahead.push(Run { scene }) }
  @ahead[@ahead.size - 1].add(sectors)
  @used += sectors
}

// Notes that the head has finished its read.
pub fn Buffer.land(edit self) {
  @current.is_arriving = false
  if not @ahead.is_empty() { @ahead[@ahead.size - 1].is_arriving = false }
}

// Hands over the next frame, whose size is `sectors`, and frees its room.
pub fn Buffer.play(edit self, sectors: Size) -> Picture {
  require @has_next_frame()

  @current.sectors -= sectors
  @used -= sectors
  @played += 1
  Picture { scene: @current.scene, index: @played - 1 }
}

// Frees the room of every other branch.
pub fn Buffer.keep_only(edit self, scene: SceneId) {
  claim every run in @ahead { run.scene == scene and (old @ahead).has(run) }
  claim @current == old @current and @played == old @played

  kept = @branch(scene)
  @ahead.clear()
  if kept.frames > 0 { @ahead.push(kept) }
  @used = @current.sectors + @ahead.sum(run => run.sectors)
}

// Makes a branch the current scene, with whatever was read of it.
pub fn Buffer.cut_to(edit self, scene: SceneId, length: Size) {
  require @is_played_out()

  // The frames that it starts with were read for that scene, and for no other.
  claim @current.scene == scene and @played == 0
  claim @current.frames == 0 or (old @ahead).has(@current)

  run = @branch(scene)
  self = Buffer { capacity: @capacity, used: run.sectors, current: run, length }
}

fn Buffer.branch(self, scene: SceneId) -> Run {
  @ahead.first_where(run => run.scene == scene) else Run { scene }
}
