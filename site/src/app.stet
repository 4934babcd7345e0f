import ./views/releases { Releases }
import ./views/seating { Seats, StartingSpin }
import ./views/stage { Stage }

view Page() {
  <div class="circus dark">
    <header>
      <h1>"The Strongwoman's Band"</h1>
    </header>
    <main>
      <Stage/>
      <div class="under"><Seats/><StartingSpin/></div>
      <aside><Releases/></aside>
    </main>
  </div>
}
