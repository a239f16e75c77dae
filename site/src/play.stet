// The page's state, and the clock that runs it.
import ./place { step_seconds }
import ./plane { Vector }
import ./pointers { Pointers, Target }
import ./sculpture { Sculpture }
import ./track
import ./wake { Wakes }

// A hidden tab gets no frames, so a longer gap than this counts as this.
const longest_frame = 0.05

pub var sculpture = Sculpture(track.classic)
pub var pointers = Pointers()
pub var wakes = Wakes(@sculpture)
pub var is_paused = Window.matches_media("(prefers-reduced-motion: reduce)")
pub var is_slow = false

task run {
  run while not @is_paused

  var last_frame = await Window.next_frame()
  var owed = 0.0
  loop {
    now = await Window.next_frame()
    owed += min((now - last_frame) / 1000.0, longest_frame) * (if @is_slow { 0.35 } else { 1.0 })
    last_frame = now
    steps = (owed / step_seconds).floor()
    owed -= steps * step_seconds
    advance(steps.to_int_clamped())
  }
}

fn advance(steps: Int) {
  for _ in 0..steps {
    @pointers.step(edit @sculpture)
    @sculpture.step()
  }

  @wakes.follow(@sculpture)
}

pub fn toggle_pause() { @is_paused = not @is_paused }

pub fn toggle_slow() { @is_slow = not @is_slow }

pub fn start_over() {
  @sculpture = Sculpture(track.classic)
  @pointers = Pointers()
  @wakes = Wakes(@sculpture)
}

// Nothing moves during a pause, so touching the sculpture ends one.
pub fn press(pointer: Int, at: Vector, target: Target) {
  @is_paused = false
  @pointers.press(@sculpture, pointer, at, target)
}

pub fn move(pointer: Int, to: Vector) { @pointers.move(edit @sculpture, pointer, to) }

pub fn release(pointer: Int) { @pointers.release(pointer) }

pub fn nudge_post(post: Int, by: Vector) {
  @is_paused = false
  @sculpture.wire.move_post(post, @sculpture.wire.posts[post].goal + by)
}
