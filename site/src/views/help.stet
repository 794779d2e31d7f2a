import icons { Icon }
import widgets/dialog
import widgets/shortcuts
import ../state/keyboard

pub view Help() {
  var is_open = false

  <button on.click={@is_open = true}><Icon name={icons.info}/>"Help"</button>
  if @is_open {
    <dialog.Dialog aria-label="How to order" on.close={@is_open = false}>
      // The focus starts here, or the dialog would open scrolled to its button.
      <h2 tabindex="-1" autofocus>"How to order"</h2>
      <ol>
        <li>
          "Pick a groove from the list, or tap in your own. Pin the hits that you can't do without."
        </li>
        <li>
          "Choose a bar length and its grouping. An odd meter is only twos and threes in a row."
        </li>
        <li>
          "Press Play, try the three recipes, and say the cook's words until the bar feels natural."
        </li>
      </ol>
      <h3>"Seasoning the new bar"</h3>
      <p>
        "In an odd meter, choose a tool under the new bar, and then tap the bar, or its close-up on a phone."
      </p>
      <ul>
        <li>
          <b>"Move: "</b>
          "tap a hit, and then a yellow step. Hits on one step go together, and can't pass their neighbors."
        </li>
        <li><b>"Drop: "</b>"tap any hit that isn't pinned, or an added stroke."</li>
        <li>
          <b>"Rescue: "</b>
          "choose a dropped hit from the list. It rejoins the hits from its step, or else you tap a yellow step."
        </li>
        <li>
          <b>"Add soft, mid or loud: "</b>
          "tap a silent place. Added strokes have a dashed ring. Tap one to change its accent, or with its own accent to take it away."
        </li>
        <li>
          <b>"Steady spatula "</b>
          "makes the spatula play every eighth note of this bar, in one press. "
          "Scrapes on eighth notes stay, and the gaps get soft ones. "
          "Those in between go unless they're pinned, and your groove's can be rescued."
        </li>
        <li><b>"As the cook made it "</b>"takes all the seasoning off this bar."</li>
      </ul>
      <p>
        "With keys, Tab from the tools into the bar, move by the arrows, and press Enter or Space to tap. "
        "Escape cancels a move or a rescue."
      </p>
      <p>
        "Each meter, grouping and recipe keeps its own seasoning. Changing your groove's strokes takes it all off, "
        "and pinning a hit takes it off any bar that lacks that hit. "
        "The seasoned groove then goes to Recent, in the groove list, and Undo brings it back too."
      </p>
      <p>
        "Hits never change their order, and a pinned one may move but is never dropped. "
        "Back to 4/4 always gives you your own bar again."
      </p>
      <shortcuts.Sheet commands={keyboard.commands}/>
      <footer><button class="primary" on.click={@is_open = false}>"Got it"</button></footer>
    </dialog.Dialog>
  }
}
