import widgets/dialog
import widgets/shortcuts
import ../commands

pub view Help() {
  <dialog.Dialog aria-label="How to play" on.close={commands.close_help()}>
    <h2 tabindex="-1" autofocus>"How to play"</h2>
    <p>
      <b class="ada">"Ada"</b> " lives from Monday to Sunday, and " <b class="otto">"Otto"</b>
      " from Sunday to Monday. Get each gift to its occasion."
    </p>
    <ol>
      <li>
        <b>"Draw their lines."</b>
        " Drag a line, or click a marker to send its owner there. They walk one place in six hours, so a line that's pulled takes its neighbors along."
      </li>
      <li>
        <b>"Make them meet."</b>
        " Wherever the lines touch, there's a heart and a card. Time spent together is one meeting, and things change hands in the middle of it."
      </li>
      <li>
        <b>"Say who gives what."</b>
        " Ada carries things forward, and Otto carries them back. Neither can give what they haven't got yet."
      </li>
      <li>
        <b>"Mind the paradoxes."</b>
        " If each got a gift from the other, it came from nowhere, and won't do for a real one."
      </li>
      <li>
        <b>"In a week apart, hide things."</b>
        " They may meet once, or not at all. A stay at the hiding place is a visit, whose card lets them leave or take things at its middle, if they're alone then. Whoever left it, a gift lies there toward Sunday, growing older, until it's next taken."
      </li>
    </ol>
    <p>"While the chart has the focus, the arrow keys move along the week and pull the line."</p>
    <shortcuts.Sheet commands={commands.commands}/>
    <footer>
      <button class="primary" on.click={commands.close_help()}>"Back to the week"</button>
    </footer>
  </dialog.Dialog>
}
