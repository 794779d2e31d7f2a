// The ways to take a groove away.
import icons { Icon }
import ../state/address

pub view ToGo() {
  <button on.click={address.copy_link()}><Icon name={icons.link}/>"Copy link"</button>
}
