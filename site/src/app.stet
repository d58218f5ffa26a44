// One Drop a Day: a window washer's week on the side of an office tower.
import ./views/stage { Stage }

view Page() {
  <main class="game light">
    <header><h1>"One Drop a Day"</h1></header>
    <div class="stage"><Stage/></div>
  </main>
}
