import widgets/dialog
import widgets/toasts
import ./bench { Bench }
import ./bench_view { BenchControls, BenchHelp, BenchRefusal, BenchStage }
import ./controls { Controls }
import ./library
import ./library_view { Tracks }
import ./link
import ./opening_links
import ./play
import ./posts
import ./rules { Marbles }
import ./scoreboard { Feats, Figures }
import ./sculpture { Sculpture }
import ./shelf
import ./stage { Stage }
import ./tuning
import ./wire { Wire }
import ./workshop

// Nothing on the page gets round the rules, by making up moves or places for the marbles.
claim never uses Marbles.step except [Sculpture.step]
claim never uses Marbles.new except [play.opening]

// Nor does anything take a post past its limits.
claim never uses Wire.aim_post except [posts.move_post]

// A saved track is lost only to Delete or to a save under its name, and both ask first.
claim never uses Storage.set except [shelf.keep, shelf.erase]
claim before shelf.erase(_) { dialog.confirm returned true }

claim before shelf.keep(_, _, may_replace) {
  if may_replace { dialog.confirm returned true }
}

// Only Run, Cancel and a link can drop the workbench or replace "Unsaved", and a link asks first.
claim never uses workshop.close except [workshop.run, BenchControls, opening_links.open_linked]
claim never uses library.choose_unsaved except [workshop.run, Tracks, opening_links.open_linked]

claim before opening_links.open_linked(track) {
  opening_links.loss_to(track) returned none or dialog.confirm returned true
}

// Save, Copy link and Bend each take the track as it stands.
claim before shelf.keep(_, track, _) {
  any tuning.of(_) returned made { identical(made, track) }
}

claim before link.of(track) {
  any tuning.of(_) returned made { identical(made, track) }
}

claim before Bench.new(track) {
  any tuning.of(_) returned made { identical(made, track) }
}

// A game's moved posts carry over to Start over only once they've been saved.
claim before play.start_next_on(track) {
  any shelf.keep(_, saved, may_replace) returned room {
    identical(saved, track) and (may_replace or room is :free)
  }
}

view Page() {
  <main
    class="dark"
    on.keydown={
      if workshop.is_open { bench_view.hear_key(event) } else { controls.hear_key(event) }
    }
  >
    <header>
      <hgroup>
        <h1>"The Sagging Marble Loop"</h1>
        <p>
          if workshop.is_open {
            "Drag the wire into hills and valleys, add a loop, and press Run to try it."
          } else {
            "Grab the wire. Lift it as marbles sweep through a valley, or pull it down and let go."
          }
        </p>
      </hgroup>
      <Figures/>
    </header>
    <div class="frame">
      if workshop.bench is some(bench) {
        <BenchStage bench={bench}/><BenchRefusal/>
      } else {
        <Stage/>
      }
    </div>
    <p class="turn-hint muted">"Turn your phone sideways for a bigger sculpture."</p>
    if workshop.bench is some(bench) {
      <BenchControls bench={bench}/>
      <BenchHelp/>
    } else {
      <Controls/>
      <Feats/>
    }
    <dialog.ConfirmDialog/>
    <toasts.ToastList/>
  </main>
}
