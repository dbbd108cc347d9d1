// The cabinet as it runs. Each tick moves the screen, the reaction timer and the head together.
part cabinet_rules

import ./buffer { Buffer, Picture, Run }
import ./disc { Disc }
import ./head { Head }
import ./machine { Machine }
import ./story { Scene, SceneId }

// How far the current scene has got with deciding what follows it.
pub type Prompt =
  | ending  // Nothing follows.
  | before_cue
  | open(Size)  // The player has this many ticks left.
  | settled(SceneId)

pub type Event =
  // Each of these lasts a tick.
  | shown(Picture)
  | frozen  // The picture waits for the disc.
  | held    // The scene is over, and its last picture waits for the player.
  // These take no time.
  | timed_out
  | cut
  | ended

// It holds no absolute time, so two cabinets that are equal have the same future.
pub type Cabinet { pub readonly buffer: Buffer, pub readonly prompt: Prompt, head: Head }

// A cabinet that has just been switched on.
pub fn Cabinet.new(disc: Disc) -> Cabinet {
  claim result.is_sound(disc)
  claim result.buffer.current == Run { scene: 0 } and result.buffer.played == 0

  first = disc.story.scenes[0]
  Cabinet {
    buffer: Buffer(disc.story.machine.buffer_sectors, 0, first.frames.size),
    prompt: first_prompt(first),
    head: Head(),
  }
}

pub fn Cabinet.scene(self) -> SceneId { @buffer.current.scene }

fn first_prompt(scene: Scene) -> Prompt {
  match scene.exit {
    :ending => :ending
    :then(next) => :settled(next)
    :choice(_) => :before_cue
  }
}

// Takes the choice's button at that position, as pressed during the tick that has just gone by.
pub fn Cabinet.press(edit self, disc: Disc, button: Size) {
  require @prompt is :open(_)
  proved require @is_sound(disc)

  claim @is_sound(disc) and takes_no_time(old self, self)

  // The story goes where that button leads, and the current scene loses nothing.
  claim disc.story.scenes[@scene()].exit is :choice(offered)
    and @prompt == :settled(offered.buttons[button].scene)
  claim @buffer.current == old @buffer.current and @buffer.played == old @buffer.played

  :choice(choice) = disc.story.scenes[@scene()].exit else panic("only a choice opens a prompt")
  @settle(choice.buttons[button].scene)
}

// If it has come round to an earlier moment with nothing changed but the timer, it would go round
// the same way until the time is up. This takes all the whole rounds off the timer.
pub fn Cabinet.skip_rounds(edit self, disc: Disc, earlier: Cabinet) {
  proved require @is_sound(disc)

  claim @is_sound(disc) and @buffer == old @buffer and @head == old @head

  if @buffer == earlier.buffer
      and @head == earlier.head
      and earlier.prompt is :open(had)
      and @prompt is :open(left)
      and left < had {
    @prompt = :open(left % (had - left))
  }
}

fn Cabinet.settle(edit self, next: SceneId) {
  @prompt = :settled(next)
  @buffer.keep_only(next)
}

pub fn Cabinet.step(edit self, disc: Disc) -> Event {
  proved require @is_sound(disc)

  claim @is_sound(disc)
  claim plays_in_order(disc, old self, result, self)
  claim moves_on(disc.story.scenes[(old self).scene()], old self, result)
  claim keeps_time(disc.story.scenes[(old self).scene()], old self, result, self)

  // The head keeps the same time as the screen.
  claim if result is :shown(_) | :frozen | :held {
    head_takes_a_tick(disc.story.machine, old self, self)
  } else {
    takes_no_time(old self, self)
  }

  // Every read goes through these two methods, so their claims also cover a read that begins and
  // ends within the tick.
  claim never uses Buffer.load except [Cabinet.fetch]
  claim never uses Buffer.load_ahead except [Cabinet.fetch]
  claim never uses Head.begin_read except [Cabinet.fetch]
  claim never uses Buffer.land except [Cabinet.pass_beats]
  claim never uses Head.spin except [Cabinet.pass_beats]

  // Once a scene has begun, the picture freezes only for a frame that hasn't arrived.
  claim if result is :frozen { @buffer.played == 0 or not (old @buffer).has_next_frame() }

  // Any freeze, even before the first frame, waits for a part of the scene that's getting nearer.
  claim if result is :frozen {
    (old self).work_left() > 0 and makes_progress(old self, self)
  }

  // No frame of the current scene is dropped before it has been shown.
  claim result is :cut or @buffer.current.landed() >= (old @buffer).current.landed()

  // While the scene waits for a frame that isn't here, the player loses no time.
  claim if old @prompt is :open(left) and left > 0 {
    (old @buffer).has_next_frame() or (old @buffer).is_played_out() or @prompt == old @prompt
  }

  scene = disc.story.scenes[@scene()]
  if @prompt is :open(0) {
    :choice(choice) = scene.exit else panic("only a choice opens a prompt")
    @settle(choice.fallback)
    return :timed_out
  }

  if @buffer.is_played_out() {
    if @prompt is :ending { return :ended }
    if @prompt is :settled(next) {
      @buffer.cut_to(next, disc.story.scenes[next].frames.size)
      @prompt = first_prompt(disc.story.scenes[next])
      return :cut
    }
  }

  event = @run_screen(disc, scene)
  @run_timer(scene, event)
  @run_head(disc)
  event
}

fn Cabinet.run_screen(edit self, disc: Disc, scene: Scene) -> Event {
  if @buffer.is_played_out() { return :held }
  if not @buffer.has_next_frame() { return :frozen }
  if @buffer.played == 0 and not @should_begin(disc, scene) { return :frozen }
  :shown(@buffer.play(scene.frames[@buffer.played].sectors))
}

// One clean pause at the cut looks better than a stutter after it. So a scene begins only when the
// rest of it would arrive in time, or when waiting can't help: the buffer is full, or it would fill
// before any frame is late.
fn Cabinet.should_begin(self, disc: Disc, scene: Scene) -> Bool {
  run = @buffer.current
  if run.landed() == scene.frames.size { return true }
  missing = scene.frames[run.landed()]
  if not run.is_arriving and not @buffer.has_room(missing.sectors) { return true }

  arrival = if run.is_arriving {
    @head.busy
  } else {
    first = disc.first_sector(run.scene, run.landed())
    @head.beats_until(disc.story.machine, first) + missing.sectors
  }

  arrival <= disc.story.timings[run.scene][run.landed()].deadline
}

// The tick that shows the cue is the first of the player's time.
fn Cabinet.run_timer(edit self, scene: Scene, event: Event) {
  if event is :shown(picture) and scene.exit is :choice(choice) and picture.index == choice.cue {
    @prompt = :open(choice.ticks)
  }

  if @prompt is :open(left) and event is not :frozen { @prompt = :open(left - 1) }
}

// Each read begins on the beat that the one before it ends.
fn Cabinet.run_head(edit self, disc: Disc) {
  proved require @is_sound(disc)

  claim @is_sound(disc) and head_takes_a_tick(disc.story.machine, old self, self)
  claim @buffer.current.landed() >= (old @buffer).current.landed()
  claim if (old self).can_progress(disc) { makes_progress(old self, self) }

  machine = disc.story.machine
  var beats_left: Size = machine.sectors_per_tick
  while @head.busy < beats_left {
    spec passed = machine.sectors_per_tick - beats_left

    // The beats that are left make up just one tick.
    invariant (@head.angle + beats_left) % machine.sectors_per_turn
      == (old @head.angle + machine.sectors_per_tick) % machine.sectors_per_turn

    // After the first time round, a new read is always under way.
    invariant (self == old self and passed == 0)
      or (old @head.busy < machine.sectors_per_tick and @buffer.arriving() is not none)
    decreases (beats_left, Int(@head.busy == 0))

    beats_left -= @head.busy
    @pass_beats(disc, @head.busy)
    if not @fetch(disc) { break }
  }

  @pass_beats(disc, beats_left)
}

fn Cabinet.pass_beats(edit self, disc: Disc, beats: Size) {
  proved require @is_sound(disc)

  claim @is_sound(disc)

  // A frame arrives when the last beat of its read has gone by, and no sooner.
  claim @head.busy == max(old @head.busy - beats, 0)
  claim if beats < old @head.busy { @buffer == old @buffer } else { @buffer.arriving() is none }

  @head.spin(disc.story.machine, beats)
  if @head.busy == 0 { @buffer.land() }
}

// Sends the head for the next frame. Returns false if none is wanted, or there's no room for it.
fn Cabinet.fetch(edit self, disc: Disc) -> Bool {
  proved require @is_sound(disc), @head.busy == 0

  claim @is_sound(disc)
  claim if result { @buffer.arriving() is not none } else { self == old self }

  // The read lasts as long as it takes to reach that frame's first sector and pass over them all.
  claim if @buffer.arriving() is some(picture) {
    first = disc.first_sector(picture.scene, picture.index)
    @head.busy == (old @head).beats_until(disc.story.machine, first) + disc.end_of(picture) - first
  }

  wanted = @wanted(disc) else return false
  sectors = disc.story.scenes[wanted.scene].frames[wanted.index].sectors
  if not @buffer.has_room(sectors) { return false }

  if @buffer.has_whole_scene() {
    @buffer.load_ahead(wanted.scene, sectors)
  } else {
    @buffer.load(sectors)
  }

  @head.begin_read(disc.story.machine, disc.first_sector(wanted.scene, wanted.index), sectors)
  true
}

// The frame to read next. The current scene comes first, and then the scene that's sure to follow
// it, or while that's undecided, the lead-in of each branch.
fn Cabinet.wanted(self, disc: Disc) -> Picture? {
  if not @buffer.has_whole_scene() {
    return Picture { scene: @scene(), index: @buffer.current.frames }
  }

  have = @buffer.ahead.last()?.frames else 0
  if @prompt is :settled(next) {
    if have == disc.story.scenes[next].frames.size { return none }
    return Picture { scene: next, index: have }
  }

  tour = disc.tours[@scene()]
  visited = @buffer.ahead.size
  if visited > 0 and have < tour[visited - 1].frames {
    return Picture { scene: tour[visited - 1].scene, index: have }
  }

  Picture { scene: (try tour.get(visited)).scene, index: 0 }
}
