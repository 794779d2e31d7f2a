import icons { Icon }
import widgets/dialog
import widgets/shortcuts
import ../state/keyboard

pub view Help() {
  var is_open = false

  <button on.click={@is_open = true}><Icon name={icons.info}/>"Help"</button>
  if @is_open {
    <dialog.Dialog aria-label="How to order" on.close={@is_open = false}>
      <h2>"How to order"</h2>
      <ol>
        <li>
          "Pick a groove from the list, or tap in your own. Pin the hits that you can't do without."
        </li>
        <li>
          "Choose a bar length and its grouping. An odd meter is only twos and threes in a row."
        </li>
        <li>
          "Press Play, try the three recipes, and say the cook's words until the bar feels natural."
        </li>
      </ol>
      <p>
        "Hits never change their order, and a pinned one may move but is never dropped. "
        "Back to 4/4 always gives you your own bar again."
      </p>
      <shortcuts.Sheet commands={keyboard.commands}/>
      <footer><button class="primary" on.click={@is_open = false}>"Got it"</button></footer>
    </dialog.Dialog>
  }
}
