// The terms that the cabinet's claims use. None of this runs.
part of cabinet

// True of a new cabinet, and kept by every step and press, so it holds throughout any game.
pub spec fn Cabinet.is_sound(self, disc: Disc) -> Bool {
  @follows_story(disc)
    and @follows_tour(disc)
    and @buffer.counts_true_sizes(disc.story)
    and if @buffer.arriving() is some(picture) {
      @head.busy > 0 and @head.sector == disc.end_of(picture)
    }
}

// The prompt is the one that the story gives for this point in the scene.
spec fn Cabinet.follows_story(self, disc: Disc) -> Bool {
  scene = disc.story.scenes.get(@buffer.current.scene) else return false
  if @buffer.length != scene.frames.size { return false }
  match scene.exit {
    :ending => @prompt == :ending
    :then(next) => @prompt == :settled(next)
    :choice(choice) => match @prompt {
      :ending => false
      :before_cue => @buffer.played <= choice.cue
      :open(left) => @buffer.played > choice.cue and left < choice.ticks
      :settled(next) => @buffer.played > choice.cue and scene.leads_to(next)
    }
  }
}

// Branches are read in the order of the tour. Once the next scene is known, only it is kept.
spec fn Cabinet.follows_tour(self, disc: Disc) -> Bool {
  ahead = @buffer.ahead
  if @prompt is :settled(next) {
    return ahead.size <= 1 and every run in ahead { run.scene == next }
  }

  tour = disc.tours.get(@buffer.current.scene) else return false
  ahead.size <= tour.size and every at, run in ahead { run.scene == tour[at].scene }
}

// After a scene's last frame the game ends if that's an ending, and otherwise cuts as soon as the
// next scene is known. It's held only while the player still has time.
spec fn moves_on(scene: Scene, before: Cabinet, event: Event) -> Bool {
  if before.prompt is :open(0) { return event is :timed_out }
  if before.buffer.played != scene.frames.size { return event is :shown(_) | :frozen }
  if scene.exit is :ending { return event is :ended }
  if before.prompt is :open(_) { event is :held } else { event is :cut }
}

// Each picture is the next of the current scene, and has arrived. The scene changes only after its
// last frame, and only to the one that was settled on.
spec fn plays_in_order(disc: Disc, before: Cabinet, event: Event, after: Cabinet) -> Bool {
  was = before.buffer
  now = after.buffer
  stays = now.current.scene == was.current.scene and now.length == was.length
  match event {
    :shown(picture) => {
      picture.scene == was.current.scene
        and picture.index == was.played
        and picture.index < was.current.frames - Int(was.current.is_arriving)
        and stays
        and now.played == was.played + 1
    }
    :cut => {
      was.played == was.length
        and before.prompt == :settled(now.current.scene)
        and now.played == 0
        and now.length == disc.story.scenes[now.current.scene].frames.size
        and match disc.story.scenes[now.current.scene].exit {
          :ending => after.prompt == :ending
          :then(next) => after.prompt == :settled(next)
          :choice(_) => after.prompt == :before_cue
        }
    }
    :held | :ended => was.played == was.length and stays and now.played == was.played
    :frozen | :timed_out => stays and now.played == was.played
  }
}

// The timer starts full at the cue, and loses a tick only when the picture isn't waiting for the
// disc. The story takes the fallback only when it's empty.
spec fn keeps_time(scene: Scene, before: Cabinet, event: Event, after: Cabinet) -> Bool {
  if event is :shown(picture) and scene.exit is :choice(choice) and picture.index == choice.cue {
    return after.prompt is :open(left) and left == choice.ticks - 1
  }

  :open(had) = before.prompt
    else return event is not :timed_out and (event is :cut or after.prompt == before.prompt)

  match event {
    :frozen => after.prompt == before.prompt
    :shown(_) | :held => after.prompt is :open(left) and left == had - 1
    :timed_out =>
      had == 0 and scene.exit is :choice(choice) and after.prompt == :settled(choice.fallback)
    :cut | :ended => false
  }
}

// The disc turns by just one tick. A read that outlasts it leaves its frame on the way.
spec fn head_takes_a_tick(machine: Machine, before: Cabinet, after: Cabinet) -> Bool {
  beats = machine.sectors_per_tick
  if after.head.angle != (before.head.angle + beats) % machine.sectors_per_turn { return false }
  if before.head.busy <= beats {
    return (after.buffer.arriving() is none) == (after.head.busy == 0)
  }

  after.head.busy == before.head.busy - beats
    and after.buffer.current.landed() == before.buffer.current.landed()
    and after.buffer.ahead == before.buffer.ahead
}

// The head stays as it is, and no frame arrives.
spec fn takes_no_time(before: Cabinet, after: Cabinet) -> Bool {
  was = before.buffer
  now = after.buffer
  after.head == before.head
    and (now.current == was.current or now.current.frames == 0 or was.ahead.has(now.current))
    and every run in now.ahead { was.ahead.has(run) }
}

// How many more times the head has to begin or end a read before all of the scene has arrived.
pub spec fn Cabinet.work_left(self) -> Int {
  2 * @buffer.length - @buffer.current.frames - @buffer.current.landed()
}

pub spec fn Cabinet.busy_beats(self) -> Int { @head.busy }

// A read of the current scene has begun or ended, or else the head is nearer to being free.
spec fn makes_progress(before: Cabinet, after: Cabinet) -> Bool {
  after.work_left() < before.work_left()
    or (after.work_left() == before.work_left() and after.busy_beats() < before.busy_beats())
}

// Some of the scene has yet to arrive, and the head isn't standing idle for want of room.
spec fn Cabinet.can_progress(self, disc: Disc) -> Bool {
  run = @buffer.current
  missing = disc.story.scenes.get(run.scene)?.frames.get(run.landed()) else return false
  @head.busy > 0 or @buffer.has_room(missing.sectors)
}
