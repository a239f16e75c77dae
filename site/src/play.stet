// The page's state, and the clock that runs it.
import ./place { step_seconds }
import ./sculpture { Sculpture }
import ./track
import ./wake { Wakes }

// A hidden tab gets no frames, so a longer gap than this counts as this.
const longest_frame = 0.05

pub var sculpture = Sculpture(track.classic)
pub var wakes = Wakes(@sculpture)
pub var is_paused = Window.matches_media("(prefers-reduced-motion: reduce)")
pub var is_slow = false

task run {
  run while not @is_paused

  var last_frame = await Window.next_frame()
  var owed = 0.0
  loop {
    now = await Window.next_frame()
    owed += min((now - last_frame) / 1000.0, longest_frame) * (if @is_slow { 0.35 } else { 1.0 })
    last_frame = now
    steps = (owed / step_seconds).floor()
    owed -= steps * step_seconds
    advance(steps.to_int_clamped())
  }
}

fn advance(steps: Int) {
  for _ in 0..steps { @sculpture.step() }
  @wakes.follow(@sculpture)
}

pub fn toggle_pause() { @is_paused = not @is_paused }

pub fn toggle_slow() { @is_slow = not @is_slow }

pub fn start_over() {
  @sculpture = Sculpture(track.classic)
  @wakes = Wakes(@sculpture)
}
