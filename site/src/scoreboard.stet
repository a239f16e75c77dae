// The figures over the sculpture, and the things to try under it.
import icons { Icon }
import ./marble
import ./play
import ./score { Feat }

pub view Figures() {
  live in_tray = play.sculpture.marbles.in_tray()

  <dl class="figures">
    <div><dt>"Out"</dt><dd>{marble.count - @in_tray}</dd></div>
    <div><dt>"In the tray"</dt><dd>{@in_tray}</dd></div>
    <div><dt>"Loops"</dt><dd>{play.score.loops}</dd></div>
    <div><dt>"Best toss"</dt><dd>{play.score.best_toss}</dd></div>
    <div><dt>"Bells"</dt><dd>{play.score.rings}</dd></div>
  </dl>
}

table advice(feat: Feat) -> Str {
  :bell  => "It's like pushing a swing. Lift the valley each time that its arrow lights, or press Pump."
  :toss  => "Draw the wire down under a crowd of marbles and let go, or press Pluck."
  :loops => "Keep pumping, or squeeze the loop smaller. Drag a post's knob to reshape the run."
  :crowd => "Send them up the lift, or drop them on. A steel marble's hollow gathers the glass ones."
}

pub view Feats() {
  <ul class="feats" aria-label="Things to try">
    for feat in Feat.all {
      progress = play.score.progress(feat)
      <li class.done={progress == feat.target}>
        <h2>
          <Icon name={if progress == feat.target { icons.circle_check } else { icons.circle }}/>
          "{feat.title} "
          <small>"{progress} of {feat.target}"</small>
        </h2>
        <p>{advice(feat)}</p>
      </li>
    }
  </ul>
}
