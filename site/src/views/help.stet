// The rules, in a player's words.
import widgets/dialog
import widgets/shortcuts
import ../rules/people { soap_minutes }
import ./keys { seat_commands }

pub view Help(on.close) {
  <dialog.Dialog class="help" aria-label="How to play" on.close={on.close()}>
    <header>
      <h2>"How to play"</h2>
      <button on.click={on.close()}>"Close"</button>
    </header>
    <ul>
      <li>
        <b>"One drop a day."</b>
        " You have from nine until ten for one column, and the seat never goes back up. You may wash a column again on another day."
      </li>
      <li>
        <b>"Linger"</b>
        " to see the next of a strip's three panels. Some strips end in news, some show a trouble, and many are only office life."
      </li>
      <li>
        <b>"Tap"</b>
        " to see someone's diary. People keep the same hours every day, and nobody shows a secret at their own desk."
      </li>
      <li>
        <b>"Gossip"</b>
        " with a bystander, whose strip is only office life, once you've watched all three panels. Each will tell you one rumor a day: who has a secret or is troubled, and where they go and when. A rumor gives you nothing to write, so go and see for yourself."
        " People to watch keeps the whisper and the words for as long as that person is listed, unless your news changes their plans."
      </li>
      <li>
        <b>"Write"</b>
        " news for the person it concerns. Look for the same thing in both strips, or for a face in a thought. Soap lasts {soap_minutes} minutes, so you can leave a note for someone who's about to come in."
      </li>
      <li>
        <b>"Two of the six stories"</b>
        " need an answer carried back. All six can be mended in one week, though seldom at the first try."
      </li>
    </ul>
    <shortcuts.Sheet commands={seat_commands}/>
    <p class="hint">
      "A to E choose a column. 1 writes the first piece of news that you carry, 2 the second, and so on."
    </p>
    <p class="hint">
      "Click in the notebook or Tab to it, and ↓ and ↑ scroll it until you press Escape or make a move."
    </p>
  </dialog.Dialog>
}
