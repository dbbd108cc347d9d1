// Finds every freeze that any player could meet, by running the cabinet down every route with
// every button pressed at every moment.
//
// That ends even if the story loops, since a cabinet has only so many states. Routes also run
// together quickly, as a full buffer forgets how it was filled.
import ./cabinet { Cabinet }
import ./disc { Disc }
import ./story { Branch, Freeze }

// How often, in frames, a run looks for an earlier one that it has joined.
const checkpoint_gap = 16

// The ticks for which the picture is frozen between a scene's end and the next one's first frame.
pub data Pause { shortest: Size, longest: Size }

pub data Survey {
  start_up: Size,  // the ticks before the first picture
  pauses: Map<Branch, Pause>,
  stalls: List<Size>,  // for each scene, the most ticks that it's frozen once it has begun
  steps: Size = 0,     // roughly how much work it took to find out
}

// The total of the longest freezes, in ticks.
pub fn Survey.total(self) -> Size {
  claim (result > 0) == @has_freeze()

  @pauses.values().sum(pause => pause.longest) + @stalls.sum()
}

// Whether any player could meet a pause or a stall. The wait for the first picture doesn't count.
pub fn Survey.has_freeze(self) -> Bool {
  claim result
    == ((any _, pause in @pauses { pause.longest > 0 }) or any ticks in @stalls { ticks > 0 })

  @pauses.any((_, pause) => pause.longest > 0) or @stalls.any(ticks => ticks > 0)
}

pub fn Survey.longest(self, freeze: Freeze) -> Size {
  match freeze {
    :pause(branch) => (@pauses.get(branch) else panic("a survey takes every branch")).longest
    :stall(scene) => @stalls[scene]
  }
}

// This stops at the first freeze and then carries on, which costs nothing. It's so that it begins
// with the same call as `run_if_no_freeze`, which is how the prover knows that the two agree.
pub fn run(disc: Disc) -> Survey {
  var surveyor = explore_to_first_freeze(disc)
  if surveyor.has_freeze { surveyor.explore(disc, :end) }
  surveyor.found
}

// The same survey if the disc has no freeze, and otherwise none. It gives up at the first scene
// that shows one, which usually costs far less than a whole survey.
pub fn run_if_no_freeze(disc: Disc) -> Survey? {
  claim if run(disc) returns whole { (result is none) == whole.has_freeze() }
  claim if result is some(found) { run(disc) returns _ and identical(found, run(disc)) }

  surveyor = explore_to_first_freeze(disc)
  if surveyor.has_freeze { none } else { surveyor.found }
}

fn explore_to_first_freeze(disc: Disc) -> Surveyor {
  claim result.is_sound(disc) and (result.has_freeze or result.waiting.is_empty())

  var surveyor = Surveyor(disc)
  surveyor.explore(disc, :first_freeze)
  surveyor
}

// Runs until the scene's first frame has been shown, and returns the ticks that it waited.
fn begin_scene(edit cabinet: Cabinet, disc: Disc) -> Size {
  proved require cabinet.is_sound(disc)

  claim cabinet.is_sound(disc)

  // No freeze lasts for ever, wherever in a game it starts.
  claim terminates

  var ticks: Size = 0
  while cabinet.step(disc) is :frozen {
    decreases (cabinet.work_left(), cabinet.busy_beats())

    ticks += 1
  }

  ticks
}

// A survey that's under way.
type Surveyor {
  found: Survey,
  waiting: List<Cabinet>,               // each has just shown the first frame of a scene
  visited: Map<Cabinet, Size> = Map(),  // the most that a run had stalled when it got there
  has_freeze: Bool = false,             // whether `found` has one yet, without looking through it
}

spec fn Surveyor.is_sound(self, disc: Disc) -> Bool {
  @has_freeze == @found.has_freeze() and every cabinet in @waiting { cabinet.is_sound(disc) }
}

fn Surveyor.new(disc: Disc) -> Surveyor {
  var cabinet = Cabinet(disc)
  start_up = begin_scene(edit cabinet, disc)
  stalls = List.filled(disc.story.scenes.size, Size(0))
  Surveyor { found: Survey { start_up, pauses: Map(), stalls }, waiting: [cabinet] }
}

type Until = first_freeze | end

// Plays the scenes that are waiting, and those that they lead to.
fn Surveyor.explore(edit self, disc: Disc, until: Until) {
  proved require @is_sound(disc)

  claim @is_sound(disc) and (@has_freeze or not old @has_freeze)
  claim @waiting.is_empty() or (until is :first_freeze and @has_freeze)

  while @waiting.pop() is some(next) {
    @play_scene(disc, next, 0)
    if until is :first_freeze and @has_freeze { return }
  }
}

// Plays on to the next scene without pressing, and also tries each press on the way.
fn Surveyor.play_scene(edit self, disc: Disc, take start: Cabinet, stalled_before: Size) {
  proved require @is_sound(disc), start.is_sound(disc)

  claim @is_sound(disc) and (@has_freeze or not old @has_freeze)

  var cabinet = start, stalled = stalled_before
  var at_rest: Cabinet? = none  // as it was when a hold last changed the buffer
  from = cabinet.scene()
  loop {
    invariant @is_sound(disc) and cabinet.is_sound(disc)

    undecided = if cabinet.prompt is :open(_) { some(copy cabinet) } else { none }
    event = cabinet.step(disc)
    @found.steps += 1

    // A press only changes what's read ahead, so until that begins, a later one does the same.
    can_put_off = cabinet.prompt is :open(_) and not cabinet.buffer.has_whole_scene()
    if not can_put_off and undecided is some(before) { @try_buttons(disc, before, stalled) }

    match event {
      :shown(picture) => {
        if picture.index % checkpoint_gap == 0 and not @visit(cabinet, stalled) { return }
      }
      :frozen => {
        stalled += 1
        @has_freeze = true
        @found.stalls[from] = max(@found.stalls[from], stalled)
      }
      :held => {
        // Once the head is idle, only the disc's angle changes, so the presses begin to repeat.
        if at_rest is some(earlier) and earlier.buffer == cabinet.buffer {
          cabinet.skip_rounds(disc, earlier)
        } else {
          at_rest = copy cabinet
        }
      }
      :timed_out => {}
      :cut => break
      :ended => return
    }
  }

  ticks = begin_scene(edit cabinet, disc)
  @found.steps += ticks + 1
  if ticks > 0 { @has_freeze = true }
  branch = Branch { from, to: cabinet.scene() }
  edit pause = @found.pauses.get_or_insert(branch, Pause { shortest: ticks, longest: ticks })
  pause = Pause { shortest: min(pause.shortest, ticks), longest: max(pause.longest, ticks) }
  if @visit(cabinet, 0) { @waiting.push(cabinet) }
}

// A pressed cabinet has no more to decide in this scene, so this recurses only one level.
fn Surveyor.try_buttons(edit self, disc: Disc, undecided: Cabinet, stalled: Size) {
  proved require @is_sound(disc), undecided.is_sound(disc)

  claim @is_sound(disc) and (@has_freeze or not old @has_freeze)

  :choice(choice) =
    disc.story.scenes[undecided.scene()].exit else panic("only a choice opens a prompt")
  for button in 0..choice.buttons.size {
    var pressed = copy undecided
    pressed.press(disc, button)
    @play_scene(disc, pressed, stalled)
  }
}

// Returns false if going on from here would find nothing new.
fn Surveyor.visit(edit self, cabinet: Cabinet, stalled: Size) -> Bool {
  if @visited.get(cabinet) is some(most) and most >= stalled { return false }
  @visited[cabinet] = stalled
  true
}
