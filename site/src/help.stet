// The rules and the controls, in a dialog.
import widgets/dialog
import widgets/shortcuts
import ./keys

pub view Help(on.close) {
  <dialog.Dialog class="help" aria-label="How to play" on.close={on.close()}>
    <h2 tabindex="-1" autofocus>"How to play"</h2>
    <ol>
      <li>
        "Make the monogram with "
        <b>"one stroke"</b>
        ". Each step from dot to dot takes a drop of ink."
      </li>
      <li>
        "A step with both dots under one slab gets "
        <b>"one twin"</b>
        ", shifted that slab's way. Twins are never doubled again."
      </li>
      <li>
        "Between them, the stroke and its twins must cover the figure "<b>"and nothing else"</b>"."
      </li>
    </ol>
    <h3 class="caption">"Mouse or finger"</h3>
    <p>
      "Drag through the dots, or tap the corners. Drag back to rub out. Press either end of your line to carry on from there, or its middle to cut it back. If the pen can draw straight there along the figure, it does that instead."
    </p>
    <h3 class="caption">"Strays"</h3>
    <p>
      "“Rub out strays” takes away each step that's outside the figure, or whose twin is. If that would break your line, the longest line that's left stays."
    </p>
    <h3 class="caption">"Keyboard"</h3>
    <p>
      "Move to a dot, and press Space to put the pen down. Pressing it again picks the pen up, or once you've drawn, switches ends."
    </p>
    <shortcuts.Sheet class="keys" commands={keys.commands}/>
    <button class="primary" on.click={on.close()}>"Back to the page"</button>
  </dialog.Dialog>
}
