// The page's state, and the clock that runs it.
import ./marble
import ./place { step_seconds }
import ./plane { Vector }
import ./pointers { Pointers, Target }
import ./posts { move_post }
import ./procession { Procession }
import ./score { Score }
import ./sculpture { Sculpture }
import ./sound
import ./soundness { SoundTrack }
import ./stroke { Stroke }
import ./wake { Wakes }
import ./workshop

// A hidden tab gets no frames, so a longer gap than this counts as this.
const longest_frame = 0.05

const slow_motion = 0.35
const strokes_to_a_pluck = 6

// Marbles that are heaped against the bell, or in a narrow valley, never give Play itself its cue.
// It plucks them after this many steps, which is longer than any wait on a built-in track.
const patience = 8 * place.steps_a_second

// It's what Start over gives. After a save, the game goes on with the wire that it had.
pub var track = soundness.built_in(:classic)
pub var sculpture = opening(@track)
pub var pointers = Pointers()
pub var playing: Stroke? = none
pub var score = Score {}
pub var wakes = Wakes(@sculpture)
pub var is_paused = Window.matches_media("(prefers-reduced-motion: reduce)")
pub var is_slow = false
pub var is_automatic = false

// How many marbles have been sent for, and are still waiting their turn in the lift.
var orders = 0
var automatic_strokes = 0
var idle_steps = 0

pub live procession = Procession.of(@sculpture)
pub live can_send = @orders < @sculpture.marbles.in_tray()

task run {
  run while not @is_paused and not workshop.is_open

  var last_frame = await Window.next_frame()
  var owed = 0.0
  loop {
    now = await Window.next_frame()
    owed += min((now - last_frame) / 1000.0, longest_frame)
      * (if @is_slow { slow_motion } else { 1.0 })
    last_frame = now
    steps = (owed / step_seconds).floor()
    owed -= steps * step_seconds
    advance(steps.to_int_clamped())
  }
}

// A button that's let go in another window is never reported.
task let_go_on_blur {
  loop {
    await Window.wait_for(["blur"])
    let_go()
  }
}

pub fn let_go() {
  for pointer in @pointers.all() { cancel(pointer) }
}

fn advance(steps: Int) {
  is_idle = @is_automatic and @playing is none and not @pointers.is_holding()
  @idle_steps = if is_idle { @idle_steps + steps } else { 0 }
  if @is_automatic { lend_a_hand() }
  @orders = min(@orders, @sculpture.marbles.in_tray())
  if @orders > 0 and @sculpture.marbles.send() { @orders -= 1 }
  for _ in 0..steps {
    if edit @playing is some(current) and not current.step(edit @sculpture) {
      sound.twang(current.grip.pull.length())
      @playing = none
    }

    @pointers.step(edit @sculpture)
    @sculpture.step()
    @score.record(@sculpture)
    for happening in @sculpture.happenings { sound.play(happening) }
  }

  @wakes.follow(@sculpture, F64(steps) * step_seconds)
}

// The sculpture keeps half of its marbles in play, and pumps and plucks itself, except while
// someone has hold of it.
fn lend_a_hand() {
  if @sculpture.marbles.in_tray() > marble.count / 2 { @orders = max(@orders, 1) }
  if @playing is not none or @pointers.is_holding() { return }
  if @idle_steps > patience { return begin(stroke.pluck(@sculpture)) }
  timely = stroke.timely_pump(@sculpture) else return
  @automatic_strokes += 1
  @playing = if @automatic_strokes % strokes_to_a_pluck == 0 {
    stroke.pluck(@sculpture)
  } else {
    timely
  }
}

// A new stroke takes over from the last, so a press counts at the moment when it's made.
fn begin(take next: Stroke?) {
  if next is none { return }
  @playing = next
  @is_paused = false
}

pub fn pump() { begin(stroke.pump(@sculpture)) }

pub fn pluck() { begin(stroke.pluck(@sculpture)) }

pub fn send() {
  if not @can_send { return }
  @orders += 1
  @is_paused = false
}

pub fn toggle_automatic() {
  @is_automatic = not @is_automatic
  if @is_automatic { @is_paused = false }
}

pub fn toggle_pause() { @is_paused = not @is_paused }

pub fn resume() { @is_paused = false }

pub fn toggle_slow() { @is_slow = not @is_slow }

pub fn choose(chosen: SoundTrack) {
  @track = chosen
  start_over()
}

pub fn start_next_on(saved: SoundTrack) { @track = saved }

pub fn opening(chosen: SoundTrack) -> Sculpture { Sculpture(chosen.track) }

pub fn start_over() {
  @sculpture = opening(@track)
  @pointers = Pointers()
  @playing = none
  @orders = 0
  @idle_steps = 0
  @score = Score {}
  @wakes = Wakes(@sculpture)
}

// Nothing moves during a pause, so touching the sculpture ends one.
pub fn press(pointer: Int, at: Vector, target: Target, pixel: F64) {
  @is_paused = false
  @pointers.press(edit @sculpture, pointer, at, target, pixel: pixel)
}

pub fn move(pointer: Int, to: Vector) { @pointers.move(edit @sculpture, pointer, to) }

pub fn release(pointer: Int) {
  if @pointers.grip_of(pointer) is some(grip) { sound.twang(grip.pull.length()) }
  begin(@pointers.release(edit @sculpture, pointer))
}

pub fn cancel(pointer: Int) { _ = @pointers.release(edit @sculpture, pointer) }

pub fn nudge_post(post: Int, by: Vector) {
  @is_paused = false
  move_post(edit @sculpture.wire, post, @sculpture.wire.posts[post].goal + by)
}
