// The ways to take a groove away.
import browser
import icons { Icon }
import ../sound/midi
import ../state/address
import ../state/counter
import ../state/player

pub view ToGo() {
  <button on.click={address.copy_link()}><Icon name={icons.link}/>"Copy link"</button>
  <button disabled={counter.outcome is :refused(_)} on.click={download_midi()}>
    <Icon name={icons.download}/>"MIDI to go"
  </button>
}

fn download_midi() {
  :served(dish) = counter.outcome else return
  signature = counter.order.way.meter.signature
  name = "eggs-in-{signature.name.replace("_", "-")}-{counter.order.way.recipe.name}.mid"
  Files.download(File([midi.file(dish.bar, signature, player.tempo)], name))
}
