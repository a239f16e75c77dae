import ./controls { Controls }
import ./stage { Stage }

view Page() {
  <main class="dark">
    <header>
      <hgroup>
        <h1>"The Sagging Marble Loop"</h1>
        <p>"A marble run made of soft spring wire."</p>
      </hgroup>
    </header>
    <div class="frame"><Stage/></div>
    <Controls/>
  </main>
}
