// The order and the tempo are kept in the page's address, so a reload, a bookmark or a shared link
// brings them back.
import browser
import router
import widgets/toasts
import ../rules/link
import ./counter
import ./player { Tempo }

live current = (link.write(counter.order), player.tempo)
live in_address = (router.query("order"), router.query("bpm"))

// The address is written as soon as the order changes, or Back brings up an older one. The router
// keeps within a browser's limit on how often that may be.
task follow_the_order {
  claim restore.calls.size <= 1

  restore()
  loop {
    before = (@current, @in_address)
    await until (@current, @in_address) != before
    write_address()
  }
}

fn restore() {
  if Tempo.of(router.query("bpm")?.to_int() else 0) is some(tempo) { player.set_tempo(tempo) }
  code = router.query("order") else return
  if link.parse(code) is some(order) {
    counter.start_from(order)
  } else {
    toasts.show(
      "The cook couldn't read the order in that link, so here's the usual.",
      kind: :warning,
    )
  }
}

fn write_address() { router.replace("?order={@current.0}&bpm={@current.1}") }

pub action copy_link() {
  skip if running

  write_address()
  if await Clipboard.write("{window.origin}{Window.address()}") {
    toasts.show("Link copied.", kind: :success)
  } else {
    toasts.show("This browser wouldn't copy the link. It's in the address bar.", kind: :warning)
  }
}
