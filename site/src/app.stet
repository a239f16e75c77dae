import ./controls { Controls }
import ./scoreboard { Feats, Figures }
import ./stage { Stage }

view Page() {
  <main class="dark" on.keydown={controls.hear_key(event)}>
    <header>
      <hgroup>
        <h1>"The Sagging Marble Loop"</h1>
        <p>
          "Grab the wire. Lift it as marbles sweep through a valley, or pull it down and let go."
        </p>
      </hgroup>
      <Figures/>
    </header>
    <div class="frame"><Stage/></div>
    <p class="turn-hint muted">"Turn your phone sideways for a bigger sculpture."</p>
    <Controls/>
    <Feats/>
  </main>
}
