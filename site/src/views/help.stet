import widgets/dialog
import widgets/shortcuts
import ../state/commands

pub view Help() {
  <dialog.Dialog aria-label="How it works" on.close={commands.close_help()}>
    <h2 tabindex="-1" autofocus>"How it works"</h2>
    <ol>
      <li>
        <b>"Draw "</b>
        "someone, with three or more evenly spaced stripes, rungs or buttons. "
        "A line joins the figure that it touches. To keep one apart, press New figure."
      </li>
      <li>
        <b>"Move "</b>
        "a figure by dragging it, or draw a loop round some lines and drag those. "
        "You can Copy what's picked, Remove it, or Make one figure of it."
      </li>
      <li>
        <b>"Pull "</b>
        "them upward. The plain parts grow, and the marks multiply. "
        "Push them down again to get your drawing back."
      </li>
      <li>
        <b>"Same height "</b>
        "is there with Pull. It pulls everyone up to the highest top, "
        "but doesn't stretch a ball. It can stretch a sun that has rays."
      </li>
      <li><b>"Link "</b>"each person to an umbrella, and they'll all keep hold of it."</li>
      <li><b>"X-ray "</b>"shows which slices will stretch, and which marks will repeat."</li>
    </ol>
    <p>"Example and Blank page put your drawing away. " <b>"Last drawing "</b> "brings it back."</p>
    <details>
      <summary>"Keys"</summary>
      <p>"Tab to a knob, and pull it with the arrow keys."</p>
      <shortcuts.Sheet commands={commands.keys}/>
      <p>"With Move, Tab to a figure and press Enter to pick it. Then these keys work."</p>
      <shortcuts.Sheet commands={commands.pick_keys}/>
    </details>
    <button class="primary" on.click={commands.close_help()}>"Got it"</button>
  </dialog.Dialog>
}
