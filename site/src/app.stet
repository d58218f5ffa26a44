// One Drop a Day: a window washer's week on the side of an office tower.
import widgets/dialog
import ./game
import ./views/controls { Controls, ShiftClock }
import ./views/friday { Friday }
import ./views/morning { Morning }
import ./views/notebook { LeadList, NewsList }
import ./views/stage { Stage }
import ./views/strip { Strip }
import ./words/narration { narrate }

view Page() {
  <main class="game light">
    <header><h1>"One Drop a Day"</h1></header>
    <div class="stage">
      <Stage/>
      if game.week.seat() is some(seat) {
        <ShiftClock seat={seat}/>
        <Strip seat={seat}/>
        <div class="dock">
          <p role="status">{narrate(game.week, seat)}</p>
          <Controls/>
        </div>
      }
    </div>
    <aside>
      if game.week.is_over {
        <Friday/>
      } else {
        if game.week.seat() is none { <Morning/> }
        <NewsList/>
        <LeadList/>
      }
    </aside>
    <dialog.ConfirmDialog/>
  </main>
}
