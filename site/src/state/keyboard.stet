import widgets/shortcuts { Command }
import ../rules/recipe { Recipe }
import ./counter
import ./history
import ./player
import ./shaker

pub type Shortcut = play_or_stop | cook(Recipe) | undo | redo

pub const commands: List<Command<Shortcut>> = [
  Command { id: Shortcut.play_or_stop, label: "Play or stop", keys: "p" },
  Command { id: Shortcut.cook(:sunny), label: Recipe.sunny.label, keys: "1" },
  Command { id: Shortcut.cook(:scrambled), label: Recipe.scrambled.label, keys: "2" },
  Command { id: Shortcut.cook(:boiled), label: Recipe.boiled.label, keys: "3" },
  Command { id: Shortcut.undo, label: "Undo", keys: "mod+z" },
  Command { id: Shortcut.redo, label: "Redo", keys: "mod+shift+z" },
]

var listener = shortcuts.Listener()

pub fn press(event: KeyEvent) {
  if event.key == "Escape" { return shaker.let_go() }
  shortcut = @listener.press(event, commands) else return
  match shortcut {
    :play_or_stop => if not event.repeat { player.play_or_stop() }
    :cook(recipe) => counter.choose(:recipe(recipe))
    :undo | :redo => undo_or_redo(shortcut)
  }
}

// This stands apart so that app.stet can claim that no other key changes the groove.
fn undo_or_redo(shortcut: Shortcut) {
  proved require shortcut is :undo | :redo

  if shortcut is :undo { history.undo_change() } else { history.redo_change() }
}
