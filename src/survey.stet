// Finds every freeze that any player could meet, by running the cabinet down every route with
// every button pressed at every moment.
//
// That ends even if the story loops, since a cabinet has only so many states. Routes also run
// together quickly, as a full buffer forgets how it was filled.
import ./cabinet { Cabinet }
import ./disc { Disc }
import ./story { Branch, Freeze }

// How often, in frames, a run looks for an earlier one that it has joined.
const checkpoint_gap = 16

// The ticks for which the picture is frozen between a scene's end and the next one's first frame.
pub data Pause { shortest: Size, longest: Size }

pub data Survey {
  start_up: Size,  // the ticks before the first picture
  pauses: Map<Branch, Pause>,
  stalls: List<Size>,  // for each scene, the most ticks that it's frozen once it has begun
  steps: Size = 0,     // roughly how much work it took to find out
}

// The total of the longest freezes, in ticks.
pub fn Survey.total(self) -> Size {
  claim (result > 0) == @has_freeze()

  @pauses.values().sum(pause => pause.longest) + @stalls.sum()
}

pub spec fn Survey.has_freeze(self) -> Bool {
  (any _, pause in @pauses { pause.longest > 0 }) or any ticks in @stalls { ticks > 0 }
}

pub fn Survey.longest(self, freeze: Freeze) -> Size {
  match freeze {
    :pause(branch) => (@pauses.get(branch) else panic("a survey takes every branch")).longest
    :stall(scene) => @stalls[scene]
  }
}

pub fn run(disc: Disc) -> Survey { finish(disc, search_until_freeze(disc)) }

// The survey of a disc that has no pause or stall. It gives up at the first scene that shows one.
pub fn run_if_smooth(disc: Disc) -> Survey? {
  claim if run(disc) returns whole { (result is none) == whole.has_freeze() }
  claim if result is some(found) { run(disc) returns _ and identical(found, run(disc)) }

  search = search_until_freeze(disc)
  if search.has_frozen { none } else { finish(disc, search) }
}

fn search_until_freeze(disc: Disc) -> Search {
  claim result.is_sound(disc) and (result.has_frozen or result.waiting.is_empty())

  var cabinet = Cabinet(disc)
  start_up = begin_scene(edit cabinet, disc)
  stalls = List.filled(disc.story.scenes.size, Size(0))
  var search = Search { found: Survey { start_up, pauses: Map(), stalls }, waiting: [cabinet] }
  while not search.has_frozen and search.waiting.pop() is some(next) {
    invariant search.is_sound(disc)

    search.play_scene(disc, next, 0)
  }

  search
}

fn finish(disc: Disc, take begun: Search) -> Survey {
  proved require begun.is_sound(disc), begun.has_frozen or begun.waiting.is_empty()

  claim result.has_freeze() == old begun.has_frozen

  var search = begun
  while search.waiting.pop() is some(next) {
    invariant search.is_sound(disc) and (search.has_frozen or search.waiting.is_empty())

    search.play_scene(disc, next, 0)
  }

  search.found
}

// Runs until the scene's first frame has been shown, and returns the ticks that it waited.
fn begin_scene(edit cabinet: Cabinet, disc: Disc) -> Size {
  proved require cabinet.is_sound(disc)

  claim cabinet.is_sound(disc)

  // No freeze lasts for ever, wherever in a game it starts.
  claim terminates

  var ticks: Size = 0
  while cabinet.step(disc) is :frozen {
    decreases (cabinet.work_left(), cabinet.busy_beats())

    ticks += 1
  }

  ticks
}

type Search {
  found: Survey,
  waiting: List<Cabinet>,               // each has just shown the first frame of a scene
  visited: Map<Cabinet, Size> = Map(),  // the most that a run had stalled when it got there
  has_frozen: Bool = false,             // whether `found` has a pause or a stall yet
}

spec fn Search.is_sound(self, disc: Disc) -> Bool {
  @has_frozen == @found.has_freeze() and every cabinet in @waiting { cabinet.is_sound(disc) }
}

// Plays on to the next scene without pressing, and also tries each press on the way.
fn Search.play_scene(edit self, disc: Disc, take start: Cabinet, stalled_before: Size) {
  proved require @is_sound(disc), start.is_sound(disc)

  claim @is_sound(disc) and (@has_frozen or not old @has_frozen)

  var cabinet = start, stalled = stalled_before
  var at_rest: Cabinet? = none  // as it was when a hold last changed the buffer
  from = cabinet.scene()
  loop {
    invariant @is_sound(disc) and cabinet.is_sound(disc)

    undecided = if cabinet.prompt is :open(_) { some(copy cabinet) } else { none }
    event = cabinet.step(disc)
    @found.steps += 1

    // A press only changes what's read ahead, so until that begins, a later one does the same.
    can_put_off = cabinet.prompt is :open(_) and not cabinet.buffer.has_whole_scene()
    if not can_put_off and undecided is some(before) { @try_buttons(disc, before, stalled) }

    match event {
      :shown(picture) => {
        if picture.index % checkpoint_gap == 0 and not @visit(cabinet, stalled) { return }
      }
      :frozen => {
        stalled += 1
        @has_frozen = true
        @found.stalls[from] = max(@found.stalls[from], stalled)
      }
      :held => {
        // Once the head is idle, only the disc's angle changes, so the presses begin to repeat.
        if at_rest is some(earlier) and earlier.buffer == cabinet.buffer {
          cabinet.skip_rounds(disc, earlier)
        } else {
          at_rest = copy cabinet
        }
      }
      :timed_out => {}
      :cut => break
      :ended => return
    }
  }

  ticks = begin_scene(edit cabinet, disc)
  @found.steps += ticks + 1
  if ticks > 0 { @has_frozen = true }
  branch = Branch { from, to: cabinet.scene() }
  edit pause = @found.pauses.get_or_insert(branch, Pause { shortest: ticks, longest: ticks })
  pause = Pause { shortest: min(pause.shortest, ticks), longest: max(pause.longest, ticks) }
  if @visit(cabinet, 0) { @waiting.push(cabinet) }
}

// A pressed cabinet has no more to decide in this scene, so this recurses only one level.
fn Search.try_buttons(edit self, disc: Disc, undecided: Cabinet, stalled: Size) {
  proved require @is_sound(disc), undecided.is_sound(disc)

  claim @is_sound(disc) and (@has_frozen or not old @has_frozen)

  :choice(choice) =
    disc.story.scenes[undecided.scene()].exit else panic("only a choice opens a prompt")
  for button in 0..choice.buttons.size {
    var pressed = copy undecided
    pressed.press(disc, button)
    @play_scene(disc, pressed, stalled)
  }
}

// Returns false if going on from here would find nothing new.
fn Search.visit(edit self, cabinet: Cabinet, stalled: Size) -> Bool {
  if @visited.get(cabinet) is some(most) and most >= stalled { return false }
  @visited[cabinet] = stalled
  true
}
