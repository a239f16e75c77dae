// The list of tracks, and the buttons that act on the current one.
import icons { Icon }
import ./library
import ./track { Shape }
import ./workshop

pub view Tracks() {
  <div class="segmented" role="group" aria-label="Track">
    for shape in Shape.all {
      <button
        aria-pressed={library.choice == :built_in(shape)}
        on.click={library.choose_built_in(shape)}
      >
        {shape.title}
      </button>
    }
    if library.unsaved is some(unsaved) {
      <button aria-pressed={library.choice == :unsaved} on.click={library.choose_unsaved(unsaved)}>
        "Unsaved"
      </button>
    }
  </div>
}

pub view TrackButtons() {
  <div class="row" role="group" aria-label="This track">
    <button id="bend" on.click={workshop.open()}><Icon name={icons.spline}/>"Bend"</button>
  </div>
}
