import ./controls { Controls }
import ./play
import ./rules { Marbles }
import ./scoreboard { Feats, Figures }
import ./sculpture { Sculpture }
import ./stage { Stage }

// Nothing on the page gets round the rules, by making up moves or places for the marbles.
claim never uses Marbles.step except [Sculpture.step]
claim never uses Marbles.new except [play.opening]

view Page() {
  <main class="dark" on.keydown={controls.hear_key(event)}>
    <header>
      <hgroup>
        <h1>"The Sagging Marble Loop"</h1>
        <p>
          "Grab the wire. Lift it as marbles sweep through a valley, or pull it down and let go."
        </p>
      </hgroup>
      <Figures/>
    </header>
    <div class="frame"><Stage/></div>
    <p class="turn-hint muted">"Turn your phone sideways for a bigger sculpture."</p>
    <Controls/>
    <Feats/>
  </main>
}
