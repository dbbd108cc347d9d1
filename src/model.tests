// A slow and plain cabinet, to check the real one against. It goes a beat at a time on an absolute
// clock, copies sectors off a platter into slots, and shows whatever it finds in them. All that it
// takes from the program is the story, the scenes' order and the plan for reading ahead.
import random
import ./buffer { Picture }
import ./cabinet { Cabinet, Event }
import ./disc { Disc }
import ./samples
import ./story { Story, Choice }

// One sector of the buffer. It's empty until the head fills it.
data Slot { meant_for: Picture, is_ahead: Bool, contents: Picture? = none }

data Read { next: Int, end: Int, arrives_at: Int }

pub type Model {
  platter: List<Picture>,
  now: Int = 0,
  slots: List<Slot> = [],
  head_at: Int = 0,
  read: Read? = none,
  pub readonly scene: Size = 0,
  pub readonly shown: Size = 0,
  ticks_spent: Int = 0,  // of the player's time
  chosen: Size? = none,
}

pub fn Model.new(disc: Disc) -> Model {
  var platter = List<Picture>()
  for scene in disc.layout.order {
    for index, frame in disc.story.scenes[scene].frames {
      for _ in 0..frame.sectors { platter.push(Picture { scene, index }) }
    }
  }

  Model { platter }
}

pub fn Model.open_choice(self, disc: Disc) -> Choice? {
  :choice(choice) = disc.story.scenes[@scene].exit else return none
  if @shown > choice.cue and @chosen is none { choice } else { none }
}

fn Model.next_scene(self, disc: Disc) -> Size? {
  if disc.story.scenes[@scene].exit is :then(next) { next } else { @chosen }
}

pub fn Model.choose(edit self, scene: Size) {
  @chosen = scene
  @slots.retain(slot => not slot.is_ahead or slot.meant_for.scene == scene)
}

fn Model.slots_for(self, picture: Picture, is_ahead: Bool) -> List<Slot> {
  @slots.filter(slot => slot.meant_for == picture and slot.is_ahead == is_ahead)
}

fn Model.is_in(self, index: Size) -> Bool {
  slots = @slots_for(Picture { scene: @scene, index }, false)
  not slots.is_empty() and slots.all(slot => slot.contents is not none)
}

// The first frame on the wish list that has no slots, and whether it belongs to a branch.
fn Model.wish(self, disc: Disc) -> (Picture, Bool)? {
  for index in @shown..disc.story.scenes[@scene].frames.size {
    picture = Picture { scene: @scene, index }
    if @slots_for(picture, false).is_empty() { return (picture, false) }
  }

  var branches = disc.tours[@scene].map(lead => (lead.scene, lead.frames))
  if @next_scene(disc) is some(next) { branches = [(next, disc.story.scenes[next].frames.size)] }
  for (scene, frames) in branches {
    for index in 0..frames {
      picture = Picture { scene, index }
      if @slots_for(picture, true).is_empty() { return (picture, true) }
    }
  }

  none
}

fn Model.beat(edit self, disc: Disc, capacity: Int) {
  machine = disc.story.machine
  turn = machine.sectors_per_turn
  if @read is none and @wish(disc) is some((picture, is_ahead)) {
    size = @platter.count(sector => sector == picture)
    if @slots.size + size <= capacity {
      for _ in 0..size { @slots.push(Slot { meant_for: picture, is_ahead }) }
      first = @platter.find(picture) else panic("every frame is on the platter")
      tracks = (first / turn - @head_at / turn).abs()
      micros = if tracks == 0 { 0 } else { machine.settle_ms * 1000 + tracks * machine.track_us }
      var beats = 0
      while beats * 1_000_000 < micros * machine.frame_rate * machine.sectors_per_tick {
        beats += 1
      }

      @read = Read { next: first, end: first + size, arrives_at: @now + beats }
    }
  }

  if @read is some(read) and @now >= read.arrives_at and @now % turn == read.next % turn {
    if @slots.find_where(slot => slot.contents is none) is some(empty) {
      @slots[empty].contents = @platter[read.next]
    }

    @head_at = read.next + 1
    @read = if @head_at < read.end { Read { ..read, next: @head_at } } else { none }
  }

  @now += 1
}

// The next frame to read is one of the current scene's, and there's no room for it.
fn Model.lacks_room(self, disc: Disc) -> Bool {
  @wish(disc) is some((picture, false))
    and @slots.size + @platter.count(sector => sector == picture)
      > disc.story.machine.buffer_sectors
}

// Tries the whole scene with a buffer that never fills, to see whether any frame would be late.
fn Model.would_keep_up(self, disc: Disc) -> Bool {
  var trial = copy self
  for index in 0..disc.story.scenes[@scene].frames.size {
    if not trial.is_in(index) { return false }
    for _ in 0..disc.story.machine.sectors_per_tick { trial.beat(disc, 1_000_000) }
  }

  true
}

// Plays the scene with the real buffer, to see whether the head finds no room before a frame is
// late.
fn Model.would_fill_up(self, disc: Disc) -> Bool {
  var trial = copy self
  while trial.is_in(trial.shown) {
    _ = trial.show()
    for _ in 0..disc.story.machine.sectors_per_tick {
      if trial.read is none and trial.lacks_room(disc) { return true }
      trial.beat(disc, disc.story.machine.buffer_sectors)
    }
  }

  false
}

fn Model.should_begin(self, disc: Disc) -> Bool {
  is_full = @slots.all(slot => slot.contents is not none) and @lacks_room(disc)
  is_full or @would_keep_up(disc) or @would_fill_up(disc)
}

fn Model.show(edit self) -> Picture {
  due = Picture { scene: @scene, index: @shown }
  picture = @slots_for(due, false)[0].contents else panic("it's in")
  @slots.retain(slot => slot.is_ahead or slot.meant_for != due)
  @shown += 1
  picture
}

pub fn Model.step(edit self, disc: Disc) -> Event {
  scene = disc.story.scenes[@scene]
  if @open_choice(disc) is some(choice) and @ticks_spent == choice.ticks {
    @choose(choice.fallback)
    return :timed_out
  }

  is_over = @shown == scene.frames.size
  if is_over and scene.exit is :ending { return :ended }
  if is_over and @next_scene(disc) is some(next) {
    (@scene, @shown, @ticks_spent, @chosen) = (next, 0, 0, none)
    for edit slot in @slots { slot.is_ahead = false }
    return :cut
  }

  var event = if is_over { Event.held } else { Event.frozen }
  if not is_over and @is_in(@shown) and (@shown > 0 or @should_begin(disc)) {
    event = :shown(@show())
  }

  if @open_choice(disc) is not none and event != :frozen { @ticks_spent += 1 }
  for _ in 0..disc.story.machine.sectors_per_tick { @beat(disc, disc.story.machine.buffer_sectors) }

  event
}

test "the cabinet does what the plain one does, tick for tick" (seed: u32) {
  compare_games(samples.random_story(seed), seed)
}

test "it does so when scenes have light and heavy stretches" (seed: u32) {
  compare_games(samples.uneven_story(seed), seed)
}

fn compare_games(story: Story, seed: u32) {
  disc = Disc(story, samples.random_order(story, seed))
  var cabinet = Cabinet(disc), model = Model(disc), player = random.new(seed)
  for _ in 0..120 {
    expect cabinet.step(disc) == model.step(disc)
    expect cabinet.buffer.used == model.slots.size
    expect (cabinet.prompt is :open(_)) == (model.open_choice(disc) is not none)
    if model.open_choice(disc) is some(choice) and player.below(5) == 0 {
      button = player.below(choice.buttons.size)
      cabinet.press(disc, button)
      model.choose(choice.buttons[button].scene)
    }
  }
}
