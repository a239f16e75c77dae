// The buttons under the sculpture.
import icons { Icon }
import ./play

pub view Controls() {
  <div class="controls">
    <div class="row" role="group" aria-label="Settings">
      <button class="ghost" aria-pressed={play.is_slow} on.click={play.toggle_slow()}>
        <Icon name={icons.snail}/>"Slow"
      </button>
      <button class="ghost" on.click={play.toggle_pause()}>
        if play.is_paused {
          <Icon name={icons.play}/>"Play"
        } else {
          <Icon name={icons.pause}/>"Pause"
        }
      </button>
      <button class="ghost" on.click={play.start_over()}>
        <Icon name={icons.rotate_ccw}/>"Start over"
      </button>
    </div>
  </div>
}
